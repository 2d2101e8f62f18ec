import random
import ./samples { box }

fn grid_of(boxes: [Rect]) -> Grid {
  var grid = Grid(boxes)
  for added in boxes { grid.add(added) }
  grid
}

test "the box that was added first is found, though another is in an earlier cell" {
  expect grid_of([box(90, 90, 2, 2), box(50, 50, 2, 2), box(0, 0, 2, 2)])
      .find_or_end(box(0, 0, 51, 51))
    == 1
}

test "a box that only touches isn't found" {
  (x, y) = each((-8, -5), (-2, -5), (-5, -8), (-5, -2))
  expect grid_of([box(-5, -5, 3, 3)]).find_or_end(box(x, y, 3, 3)) == 1
}

test "an empty grid has nothing to find" { expect grid_of([]).find_or_end(box(0, 0, 1, 1)) == 0 }

// Most are small, and some are long, tall or both.
fn random_box(edit rng: random.Rng) -> Rect {
  (widest, tallest) = ([3, 3, 3, 40][rng.below(4)], [3, 3, 3, 40][rng.below(4)])
  box(rng.below(60) - 40, rng.below(60) - 40, 1 + rng.below(widest), 1 + rng.below(tallest))
}

test "it agrees with a look at every box, whatever sizes it expected" (seed: u32) {
  var rng = random.new(seed)
  var grid = Grid(List.filled_by(rng.below(3), _ => random_box(edit rng)))
  for count in 0..30 {
    rect = random_box(edit rng)
    expect grid.find_or_end(rect) == (grid.boxes.find_where(had => had.overlaps(rect)) else count)
    grid.add(rect)
  }
}
