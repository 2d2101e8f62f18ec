import random
import ./drafts { polygon }
import ./polygons { Outline }
import ./samples { box }
import ./shape_model { plain_covers }

fn covers(pieces: [Rect], x: Int, y: Int) -> Bool { pieces.any(rect => rect.has(x, y)) }

// Draws a screen that's 8 pixels wide.
fn picture(shape: Shape, height: Side) -> List<Text> {
  pieces = shape.rects(height)
  List.filled_by(
    height,
    y => List.filled_by(8, x => if covers(pieces, x, y) { "#" } else { "." }).join(""),
  )
}

test "an L takes two rectangles" {
  expect polygon([(0, 0), (6, 0), (6, 2), (2, 2), (2, 5), (0, 5)]).rects(9)
    == [box(0, 0, 6, 2), box(0, 2, 2, 3)]
}

test "a slanted edge covers the pixels that it cuts" {
  expect picture(polygon([(0, 0), (7, 0), (0, 3)]), 4)
    == ["#######.", "#####...", "###.....", "........"]
}

test "a notch stays clear" {
  expect picture(polygon([(0, -4), (8, -4), (8, 3), (6, 3), (6, 1), (2, 1), (2, 3), (0, 3)]), 3)
    == ["########", "##....##", "##....##"]
}

test "a dial in a corner" {
  expect picture(:circle(Circle { x: 0, y: 0, radius: 5 }), 6)
    == ["#####...", "#####...", "#####...", "####....", "###.....", "........"]
}

test "the largest shapes cover the screen" {
  most = screens.max_side
  expect picture(:circle(Circle { x: 0, y: 0, radius: most }), 2) == ["########", "########"]
  expect picture(polygon([(-most, -most), (most, -most), (most, most)]), 2)
    == ["########", ".#######"]
}

type Near = Int where -2 <= it <= 9
type Radius = Int where 1 <= it <= 9

fn expect_exact(shape: Shape) {
  pieces = shape.rects(8)
  expect pieces.all(rect => not rect.is_empty())
  for y in 0..8 {
    for x in 0..8 { expect covers(pieces, x, y) == plain_covers(shape, x, y) }
  }
}

test "a circle covers just the pixels that reach into it" (x: Near, y: Near, radius: Radius) {
  expect_exact(:circle(Circle { x, y, radius }))
}

test "a polygon covers just the pixels in which it winds around some area" (
  three: [(Near, Near); 3],
  more: List<(Near, Near)>,
) {
  expect_exact(polygon((three + more.first_items(6)).map(p => (Offset(p.0), Offset(p.1)))))
}

test "so does one that retraces its lines, in whole or in part" (seed: u32) {
  var rng = random.new(seed)
  expect_exact(polygon(samples.random_retracing(edit rng, rng.below(8), rng.below(8))))
}

test "the thinnest sliver covers the pixels that it enters, and the longest seam covers none" {
  // Its area is half a pixel, and its slopes are as near to each other as any two can be.
  most = screens.max_side
  sliver = polygon([(-most, -most), (most - 1, most), (most - 2, most - 1)])
  expect picture(sliver, 3) == ["#.......", "##......", ".##....."]
  expect_exact(sliver)
  expect polygon([(-most, -most), (most - 1, most), (-most, -most)]).rects(8).is_empty()
}

test "a polygon that goes round twice leaves no hole" {
  twice: Outline = [(0, 0), (7, 0), (7, 3), (0, 3), (0, 0), (7, 0), (7, 3), (0, 3)]
  expect picture(polygon(twice), 4) == ["#######.", "#######.", "#######.", "........"]
}

// The small shapes above have only gentle slopes and small products.
test "a shape of any size is exact along its border" (seed: u32) {
  var rng = random.new(seed)
  most = screens.max_side
  points = List.filled_by(
    3 + rng.below(10),
    _ => (Offset(rng.below(2 * most + 1) - most), Offset(rng.below(2 * most + 1) - most)),
  )

  dial = Circle { x: points[0].0, y: points[0].1, radius: 1 + rng.below(most) }
  for shape in [polygon(points), :circle(dial)] {
    pieces = shape.rects(300)
    y = rng.below(300)
    borders = pieces.flat_map(rect => if rect.top <= y < rect.bottom {
      [rect.left, rect.right]
    } else {
      []
    })

    for border in borders + points.map(point => Int(point.0)) {
      for x in border - 1..=border { expect covers(pieces, x, y) == plain_covers(shape, x, y) }
    }
  }
}
