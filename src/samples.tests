// Builds small scenes for the tests.
import random
import ./polygons { Corner, Outline }
import ./rects { Rect }
import ./screens { Icon, Marker, Offset }

pub fn box(x: Int, y: Int, width: Int, height: Int) -> Rect {
  Rect { left: x, top: y, right: x + width, bottom: y + height }
}

// A marker whose top left corner is at this pixel of zoom 10.
pub fn marker_at(x: Int, y: Int, width: Int = 2, height: Int = 2) -> Marker {
  Marker { x: x << 22, y: y << 22, icon: Icon { width, height, anchor_x: 0, anchor_y: 0 } }
}

// An outline near (x, y) that often goes on along its last edge's line, either way, or returns to a
// corner. So it has spurs, seams with corners on them, and edges that are traced several times.
pub fn random_retracing(edit rng: random.Rng, x: Int, y: Int) -> Outline {
  var points: List<Corner> = [(Offset(x), Offset(y))], across = 1, down = 2
  for _ in 0..2 + rng.below(8) {
    if rng.below(4) == 0 {
      points.push(points[rng.below(points.size)])
      continue
    }

    if rng.below(3) == 0 { (across, down) = (rng.below(7) - 3, rng.below(7) - 3) }
    (last, times) = (points[points.size - 1], rng.below(5) - 2)
    points.push((Offset(last.0 + times * across), Offset(last.1 + times * down)))
  }

  points
}
