import random
import ./model
import ./samples { marker_at }

// With its center at the origin, this shows any of the model's markers.
fn roomy() -> Screen { Screen(60, 60, []) }

test "a tall marker hides a place, whatever starts in the rows between" {
  screen = roomy()
  overlay = Overlay([marker_at(20, 8), marker_at(0, 0, 2, 30), marker_at(20, 20)], 10)
  expect not overlay.has_overlap(screen)
  expect overlay.hides(screen, marker_at(1, 29)) and not overlay.hides(screen, marker_at(1, 30))
}

test "a marker that's required twice overlaps itself" {
  car = marker_at(5, 5)
  expect Overlay([car, marker_at(9, 5), car], 10).has_overlap(roomy())
}

test "many markers agree with a look at every pixel" (seed: u32) {
  var rng = random.new(seed)
  (screen, view) = (roomy(), View { zoom: 10, x: 0, y: 0 })
  markers = List.filled_by(rng.below(20), _ => model.random_marker(edit rng))
  overlay = Overlay(markers, 10)
  expect overlay.has_overlap(screen) == model.plain_overlap(screen, markers, view)

  place = model.random_marker(edit rng)
  expect overlay.hides(screen, place)
    == markers.any(above => model.plain_overlap(screen, [above, place], view))
}
