import random
import ./crowding { Gap }
import ./model
import ./places { Weight }
import ./samples { box, marker_at }
import ./screens { Screen }

fn place_at(x: Int, y: Int, weight: Weight) -> Place {
  Place { name: "{x},{y}", marker: marker_at(x, y), weight }
}

fn scene_of(places: [Place], panels: [Rect] = [], zooms: [Zoom] = [10], gap: Gap? = none) -> Scene {
  Scene(Screen(20, 10, panels), zooms, places, gap)
}

const car = marker_at(100, 100)

test "with no places, the car is in the middle at the closest zoom" {
  expect best_view(scene_of([], zooms: [8, 10, 9]), [car])
    == Scored { view: View { zoom: 10, x: 101, y: 101 }, score: 0 }
}

test "a tie puts the required markers together in the middle, whichever comes first" {
  turn = marker_at(110, 104)
  expect best_view(scene_of([]), each([car, turn], [turn, car]))?.view
    == View { zoom: 10, x: 106, y: 103 }
}

test "of centers that are equally near the middle, the northern wins, and then the western" {
  expect best_view(scene_of([], [box(9, 4, 2, 2)]), [car])?.view == View { zoom: 10, x: 101, y: 99 }
  expect best_view(scene_of([], [box(9, 0, 2, 10)]), [car])?.view
    == View { zoom: 10, x: 99, y: 101 }
}

test "where the turn fits on either side of the car, a tie keeps them together" {
  // The screen is as wide as the world, and these are pixels of zoom 0.
  scene = Scene(Screen(256, 10, []), [0], [])
  (turn_x, center_x) = each((110, 106), (90, 96))
  required = [marker_at(100 << 10, 100 << 10), marker_at(turn_x << 10, 100 << 10)]
  expect best_view(scene, required)?.view == View { zoom: 0, x: center_x, y: 101 }
}

test "two light places together beat a heavier one" {
  scene = scene_of([place_at(85, 100, 5), place_at(112, 100, 3), place_at(118, 100, 3)])
  expect best_view(scene, [car]) == Scored { view: View { zoom: 10, x: 110, y: 101 }, score: 6 }
}

test "a heap earns only its leader's weight, so the view goes elsewhere" {
  places = [place_at(85, 100, 5), place_at(117, 100, 3), place_at(118, 100, 3)]
  expect best_view(scene_of(places), [car])?.score == 6
  expect best_view(scene_of(places, gap: 0), [car])
    == Scored { view: View { zoom: 10, x: 95, y: 101 }, score: 5 }
}

test "a place that would lose one pixel earns nothing" {
  expect best_view(scene_of([place_at(119, 100, 7)]), [car])?.score == 0
}

test "it zooms out for a place" {
  best = best_view(scene_of([place_at(130, 100, 7)], zooms: [8, 9, 10]), [car])
  expect best?.score == 7 and best?.view.zoom == 9
}

test "a closer zoom wins a tie with a wider one that's searched first" {
  best = best_view(scene_of([place_at(110, 100, 7)], zooms: each([9, 10], [10, 9, 10])), [car])
  expect best?.score == 7 and best?.view.zoom == 10
}

test "no weight is worth covering the car" {
  scene = scene_of([place_at(118, 100, 1_000_000_000)], [box(0, 0, 1, 10)])
  expect best_view(scene, [car]) == Scored { view: View { zoom: 10, x: 101, y: 101 }, score: 0 }
}

test "a wider zoom wins if only that one has the required markers apart" {
  // The turn's box is west of its position, so zooming in slides it under the car.
  turn = marker_at(104, 100)
  offset = Marker { ..turn, icon: screens.Icon { ..turn.icon, anchor_x: 4 } }
  best = best_view(scene_of([], zooms: [10, 9]), [car, offset])
  expect best?.view.zoom == 9 and best?.has_overlap == false
}

test "it finds the one gap that the car fits" {
  panels = [box(0, 0, 20, 3), box(0, 5, 20, 5), box(0, 0, 4, 10), box(6, 0, 14, 10)]
  expect best_view(scene_of([], panels), [car])?.view == View { zoom: 10, x: 106, y: 102 }
}

test "impossible views" {
  expect best_view(scene_of([]), [car, marker_at(119, 100)]) is none
  expect best_view(scene_of([]), [marker_at(0, 0, 21, 1)]) is none
  expect best_view(scene_of([], [box(1, 0, 18, 10)]), [car]) is none
  expect best_view(scene_of([], zooms: []), [car]) is none
}

test "the search agrees with a look at every center, ties included" (seed: u32) {
  var rng = random.new(seed)
  scene = model.random_scene(edit rng)
  required = List.filled_by(1 + rng.below(3), _ => model.random_marker(edit rng))
  expect best_view(scene, required) == model.plain_best(scene, required)
}
