import random
import ./model
import ./samples { box }

test "going by rows finds the center that the sweep does, ties included" (seed: u32) {
  var rng = random.new(seed)
  (width, height) = (10 + rng.below(30), 8 + rng.below(16))
  panels = List.filled_by(
    rng.below(30),
    _ => box(rng.below(width), rng.below(height), 1 + rng.below(6), 1),
  )
  required = List.filled_by(1 + rng.below(2), _ => model.random_marker(edit rng))
  prizes = List.filled_by(rng.below(40), _ => Prize {
    marker: model.random_marker(edit rng),
    weight: rng.below(4),
  })

  icons = (required + prizes.map(prize => prize.marker)).map(marker => marker.icon)
  screen = Screen(width, height, panels)
  (by_rows, swept) = (ClearSpots(screen, icons), ClearSpots(screen))
  expect by_rows.known is :ragged(_) and swept.known is :simple(_)

  window = screen.reach(required[0], 10, 0)
  goal = Goal { zoom: 10, window, required, prizes, least: 0 }
  best = best_center(swept, goal)
  expect best_center(by_rows, goal) == best
  expect best_center(ClearSpots(screen, icons.first_items(1)), goal) == best

  most = best?.height else 0
  for spots in [by_rows, swept] {
    expect best_center(spots, Goal { ..goal, least: most }) == best
    expect best_center(spots, Goal { ..goal, least: most + 1 }) is none
  }
}
