// Writes each step's choice as a line of JSON.
import io
import json { Json }
import ./drive { Choice }
import ./mercator { Degrees }
import ./screens { View, is_shown }
import ./search { Scene, Scored }

data ViewLine is Json {
  step: Int,
  status: Text,
  zoom: Int,
  center: Center,
  score: Int,
  shown: List<Text>,
  overlap: Bool?,  // It's true, or else it's left out.
}

data Center { lat: F64, lon: F64, x: Int, y: Int }
data ImpossibleLine is Json { step: Int, status: Text }

table status(choice: Choice) -> Str {
  :first(_)    => "first"
  :kept(_)     => "kept"
  :forced(_)   => "forced"
  :improved(_) => "improved"
  :impossible  => "impossible"
}

spec fn is_status_of(word: Str, choice: Choice) -> Bool {
  match choice {
    :first(_) => word == "first"
    :kept(_) => word == "kept"
    :forced(_) => word == "forced"
    :improved(_) => word == "improved"
    :impossible => word == "impossible"
  }
}

// The line has this view and its score, and names every place that it shows, in the scene's order.
spec fn describes(told: ViewLine, scene: Scene, scored: Scored) -> Bool {
  view = scored.view
  (degrees, world) = (mercator.center_of(view), 256 << view.zoom)
  told.zoom == view.zoom
    and told.center.x == if world < scene.screen.width { view.x } else { view.x.floor_mod(world) }
    and told.center.y == view.y
    and identical(told.center.lat, degrees.lat)
    and identical(told.center.lon, degrees.lon)
    and told.score == scored.score
    and if scored.is_crowded { told.overlap == true } else { told.overlap is none }
    and told.shown
      == scene.places
        .filter(place => is_shown(scene.screen, place.marker, view.zoom, view.x, view.y))
        .map(place => place.name)
}

// The text is one line of JSON, which tells any reader this step's choice.
pub spec fn is_line_for(text: [u8], scene: Scene, step: Int, choice: Choice) -> Bool {
  if choice.scored() is some(scored) {
    any told: ViewLine {
      json.spells(text, told)
        and told.step == step
        and is_status_of(told.status, choice)
        and describes(told, scene, scored)
    }
  } else {
    any told: ImpossibleLine {
      json.spells(text, told) and told.step == step and is_status_of(told.status, choice)
    }
  }
}

pub fn line(scene: Scene, step: Int, choice: Choice) -> Text {
  claim is_line_for(result, scene, step, choice)

  scored = choice.scored() else return json.encode(ImpossibleLine { step, status: status(choice) })
  view = scored.view
  Degrees { lat, lon } = mercator.center_of(view)
  json.encode(ViewLine {
    step,
    status: status(choice),
    zoom: view.zoom,
    center: Center { lat, lon, x: mercator.column_of(view, scene.screen.width), y: view.y },
    score: scored.score,
    shown: scene.places
      .filter(place => scene.screen.shows(place.marker, view))
      .map(place => place.name),
    overlap: if scored.is_crowded { true } else { none },
  })
}

// Prints a line for each step, in order, and nothing else.
pub fn print(scene: Scene, choices: [Choice]) {
  claim if succeeds {
    io.printed()
      == range_list(0, choices.size).flat_map(at => line(scene, at + 1, choices[at]).bytes + ['\n'])
  }

  io.with_stdout(add => for at in 0..choices.size { add(line(scene, at + 1, choices[at]) + "\n") })
}
