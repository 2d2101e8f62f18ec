import cli
import io
import system
import ./drive
import ./report
import ./request

// Chooses the center and zoom of a dashboard map. It reads a request in JSON, and prints a line of
// JSON for each step. It exits with 1 if a step has no possible view, and 2 if the request is
// wrong.
data Options {
  file: cli.FileOrDash?,  // the request, or else standard input
}

Options is cli.Cli { file as "FILE" }

fn complain(exit_code: u8, message: Str) -> u8 {
  io.report(exit_code, "best-view: {system.unquoted_line(message)}")
}

fn main() -> u8 {
  options = cli.read<Options>("best-view") catch e { return cli.report(e) }
  source = io.reader_or_stdin(options.file?.path()).read_all() catch e { return complain(2, "{e}") }
  asked = request.parse(source) catch e { return complain(2, e.message) }
  choices = drive.plan(asked.scene, asked.steps, asked.min_gain)
  io.with_stdout(
    add => for at, choice in choices { add(report.line(asked.scene, at + 1, choice) + "\n") }
  ) catch e {
    return complain(3, "the output is incomplete: {e}")
  }

  first = choices.find(:impossible) else return 0
  others = choices.count(choice => choice is :impossible) - 1
  more = if others > 0 { " and {others} more" } else { "" }
  complain(1, "no view keeps the required markers clear at step {first + 1}{more}")
}
