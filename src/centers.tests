import random
import ./goals { Prize }
import ./model
import ./samples { box }
import ./screens { Screen }

test "going by rows finds the center that the sweep does, ties included" (seed: u32) {
  var rng = random.new(seed)
  (width, height) = (10 + rng.below(30), 8 + rng.below(16))
  panels = List.filled_by(
    rng.below(30),
    _ => box(rng.below(width), rng.below(height), 1 + rng.below(6), 1),
  )
  required = List.filled_by(1 + rng.below(2), _ => model.random_marker(edit rng))
  prizes = List.filled_by(rng.below(40), _ => Prize {
    marker: model.random_marker(edit rng),
    weight: rng.below(4),
  })

  icons = (required + prizes.map(prize => prize.marker)).map(marker => marker.icon)
  screen = Screen(width, height, panels)
  (ragged, simple) = (ClearSpots(screen, icons), ClearSpots(screen))
  expect ragged.known is :ragged(_) and simple.known is :simple(_)

  window = screen.reach(required[0], 10, 0)
  goal = Goal { zoom: 10, window, required, prizes, least: 0 }
  best = best_center(simple, goal)
  expect best_center(ragged, goal) == best
  expect best_center(ClearSpots(screen, icons.first_items(1)), goal) == best

  most = best?.height else 0
  for spots in [ragged, simple] {
    expect best_center(spots, Goal { ..goal, least: most }) == best
    expect best_center(spots, Goal { ..goal, least: most + 1 }) is none
  }
}
