// Writes each step's choice as a line of JSON.
import io
import json { Json }
import ./declutter { followers_of }
import ./drive { Choice }
import ./mercator { Degrees }
import ./overlay { Overlay }
import ./rules { Scored, counted }
import ./scenes { Required, Scene }
import ./screens { Marker, View, shows_all }
import ./shown { shown_in }

data ViewLine is Json {
  step: Int,
  status: Text,
  zoom: Int,
  center: Center,
  score: Int,
  shown: List<Text>,
  groups: List<List<Size>>?,  // It's left out unless the request has `declutter`.
  overlap: Bool?,             // It's true, or else it's left out.
}

data Center { lat: F64, lon: F64, x: Int, y: Int }
data ImpossibleLine is Json { step: Int, status: Text }

table status(choice: Choice) -> Str {
  :first(_)    => "first"
  :kept(_)     => "kept"
  :forced(_)   => "forced"
  :improved(_) => "improved"
  :impossible  => "impossible"
}

spec fn is_status_of(word: Str, choice: Choice) -> Bool {
  match choice {
    :first(_) => word == "first"
    :kept(_) => word == "kept"
    :forced(_) => word == "forced"
    :improved(_) => word == "improved"
    :impossible => word == "impossible"
  }
}

// The line has this view and its score, and names every place whose marker can be seen, in the
// scene's order.
spec fn describes(told: ViewLine, scene: Scene, required: [Marker], scored: Scored) -> Bool {
  view = scored.view
  (degrees, world) = (mercator.center_of(view), 256 << view.zoom)
  told.zoom == view.zoom
    and told.center.x == if world < scene.screen.width { view.x } else { view.x.floor_mod(world) }
    and told.center.y == view.y
    and identical(told.center.lat, degrees.lat)
    and identical(told.center.lon, degrees.lon)
    and told.score == scored.score
    and if scored.has_overlap { told.overlap == true } else { told.overlap is none }
    and are_names_seen(told.shown, scene, required, view)
    and if scene.groupings.get(view.zoom) is some(grouping) {
      told.groups is some(groups)
        and are_groups_of(groups, counted(scene, required, view), grouping.leaders)
    } else {
      told.groups is none
    }
}

spec fn are_groups_of(groups: [List<Size>], shown: [Int], leaders: [Size]) -> Bool {
  groups.size == shown.size
    and every at, leader in shown { groups[at] == [leader] + followers_of(leaders, leader) }
}

spec fn are_names_seen(names: [Text], scene: Scene, required: [Marker], view: View) -> Bool {
  shown = counted(scene, required, view)
  names.size == shown.size
    and every at, place in shown { scene.places.get(place)?.name == names[at] }
}

// The text is one line of JSON, which tells any reader this step's choice.
pub spec fn is_line_for(
  text: [u8],
  scene: Scene,
  required: [Marker],
  step: Int,
  choice: Choice,
) -> Bool {
  if choice.scored() is some(scored) {
    any told: ViewLine {
      json.spells(text, told)
        and told.step == step
        and is_status_of(told.status, choice)
        and describes(told, scene, required, scored)
    }
  } else {
    any told: ImpossibleLine {
      json.spells(text, told) and told.step == step and is_status_of(told.status, choice)
    }
  }
}

pub spec fn shows_required(scene: Scene, required: [Marker], choice: Choice) -> Bool {
  choice.scored() is not some(scored)
    or shows_all(scene.screen, required, scored.view.zoom, scored.view.x, scored.view.y)
}

pub fn line(scene: Scene, required: [Marker], step: Int, choice: Choice) -> Text {
  proved require shows_required(scene, required, choice)
  claim is_line_for(result, scene, required, step, choice)

  scored = choice.scored() else return json.encode(ImpossibleLine { step, status: status(choice) })
  view = scored.view
  Degrees { lat, lon } = mercator.center_of(view)
  shown = shown_in(scene, Overlay(required, view.zoom), view)
  json.encode(ViewLine {
    step,
    status: status(choice),
    zoom: view.zoom,
    center: Center { lat, lon, x: mercator.column_of(view, scene.screen.width), y: view.y },
    score: scored.score,
    shown: shown.map(at => scene.places[at].name),
    groups: scene.groupings.get(view.zoom).map(grouping => shown.map(at => grouping.members(at))),
    overlap: if scored.has_overlap { true } else { none },
  })
}

// Prints a line for each step, in order, and nothing else.
pub fn print(scene: Scene, steps: [Required], choices: [Choice]) {
  proved require steps.size == choices.size
    and every at in 0..steps.size { shows_required(scene, steps[at], choices[at]) }
  claim if succeeds {
    io.printed() == range_list(0, choices.size)
      .flat_map(at => line(scene, steps[at], at + 1, choices[at]).bytes + ['\n'])
  }

  io.with_stdout(
    add => for at in 0..choices.size { add(line(scene, steps[at], at + 1, choices[at]) + "\n") }
  )
}
