// Writes each step's choice as a line of JSON.
import json { Json }
import ./drive { Choice }
import ./mercator { Degrees }
import ./search { Scene }

data ViewLine is Json {
  step: Int,
  status: Text,
  zoom: Int,
  center: Center,
  score: Int,
  shown: List<Text>,
}

data Center { lat: F64, lon: F64, x: Int, y: Int }
data ImpossibleLine is Json { step: Int, status: Text }

table status(choice: Choice) -> Str {
  :first(_)    => "first"
  :kept(_)     => "kept"
  :forced(_)   => "forced"
  :improved(_) => "improved"
  :impossible  => "impossible"
}

pub fn line(scene: Scene, step: Int, choice: Choice) -> Text {
  scored = choice.scored() else return json.encode(ImpossibleLine { step, status: status(choice) })
  view = scored.view
  Degrees { lat, lon } = mercator.center_of(view)
  json.encode(ViewLine {
    step,
    status: status(choice),
    zoom: view.zoom,
    center: Center { lat, lon, x: mercator.column_of(view), y: view.y },
    score: scored.score,
    shown: scene.places
      .filter(place => scene.screen.shows(place.marker, view))
      .map(place => place.name),
  })
}
