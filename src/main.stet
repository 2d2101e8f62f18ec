import cli
import io
import system
import ./crowding
import ./drive { Choice }
import ./report
import ./request { Input, Request }
import ./rules { counted }
import ./screens { Marker, View }
import ./whole

// Chooses the center and zoom of a dashboard map. It reads a request in JSON, and prints a line of
// JSON for each step. It exits with 1 if a step has no possible view, and 2 if the request is
// wrong.
data Options {
  file: cli.FileOrDash?,  // the request, or else standard input
}

Options is cli.Cli { file as "FILE" }

fn complain(exit_code: u8, message: Str) -> u8 {
  io.report(exit_code, "best-view: {system.unquoted_line(message)}")
}

fn main() -> u8 {
  // Apart from the help, all that it prints is one answer to all that it read.
  claim never uses Stdout except [cli.read, cli.report, answer]
  claim answer.calls.size <= 1
  claim before answer(source) {
    any io.Reader.read_all(_, _) returned bytes { bytes == source }
  }

  claim after io.Reader.read_all(_, _) returned _ { answer called }
  claim every answer(_) returned code { result == code }

  // A request that couldn't be read is never taken for a drive with no steps.
  claim if answer never called { result == 2 or cli.read failed _ }

  options = cli.read<Options>("best-view") catch e { return cli.report(e) }
  source = io.reader_or_stdin(options.file?.path()).read_all() catch e { return complain(2, "{e}") }
  answer(source)
}

// Prints the views for a request, and returns the exit code.
fn answer(source: [u8]) -> u8 {
  claim never uses Stdout except [report.print]
  claim report.print.calls.size <= 1
  claim before report.print(scene, steps, choices) {
    any request.parse(given) returned asked {
      given == source
        and identical(scene, asked.scene)
        and steps == asked.steps
        and drive.is_right_plan(scene, asked.steps, asked.min_gain, choices)
    }
  }

  claim if request.parse failed _ {
    result == 2 and report.print never called
  } else {
    report.print called
  }

  claim if report.print failed _ { result == 3 }
  claim every report.print(_, _, choices) returned _ { result == Int(choices.has(:impossible)) }

  asked = request.parse(source) catch e { return complain(2, e.message) }
  choices = drive.plan(asked.scene, asked.steps, asked.min_gain)
  report.print(asked.scene, asked.steps, choices) catch e {
    return complain(3, "the output is incomplete: {e}")
  }

  first = choices.find(:impossible) else return 0
  others = choices.count(choice => choice is :impossible) - 1
  more = if others > 0 { " and {others} more" } else { "" }
  complain(1, "no view keeps the required markers clear at step {first + 1}{more}")
}

// The first rule, from end to end. In each view that `answer` prints, every point that the supplier
// required has a marker that's all on the screen and clear of the panels' true shapes.
pub proof fn required_markers_are_whole(
  input: Input,
  asked: Request,
  choices: [Choice],
  step: Int,
) {
  require request.is_request_for(asked, input)
  require drive.is_right_plan(asked.scene, asked.steps, asked.min_gain, choices)
  require 0 <= step < request.steps_in(input).size
  claim asked.steps[step].size == request.steps_in(input)[step].size
  claim if choices[step].scored() is some(scored) {
    every marker in asked.steps[step] {
      whole.is_whole(asked.scene.screen, input.panels else [], marker, scored.view)
    }
  }

  if choices[step].scored() is some(scored) {
    prove every marker in asked.steps[step] {
      whole.is_whole(asked.scene.screen, input.panels else [], marker, scored.view)
    } by {
      whole.shown_means_whole(asked.scene.screen, input.panels else [], marker, scored.view)
    }
  }
}

// With `declutter`, any two places that a line names are at least `gap` pixels apart on the screen.
pub proof fn shown_places_keep_the_gap(
  input: Input,
  asked: Request,
  required: [Marker],
  view: View,
  a: Int,
  b: Int,
) {
  require request.is_request_for(asked, input), input.zooms.has(view.zoom)
  require a != b,
    counted(asked.scene, required, view).has(a),
    counted(asked.scene, required, view).has(b)

  spec screen = asked.scene.screen
  spec places = asked.scene.places
  claim if input.declutter is some(given) {
    crowding.are_drawn_apart(
      screen,
      places[a].marker,
      places[b].marker,
      view.zoom,
      view.x,
      given.gap,
    )
  }

  if input.declutter is some(given) {
    crowding.apart_unless_crowding(
      screen,
      places[a].marker,
      places[b].marker,
      view.zoom,
      view.x,
      given.gap,
    )
  }
}
