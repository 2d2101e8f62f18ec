import ./samples { box }

fn covers(pieces: [Rect], x: Int, y: Int) -> Bool { pieces.any(rect => rect.has(x, y)) }
fn polygon(points: Outline) -> Shape { :polygon(Polygon { points }) }

// Draws a screen that's 8 pixels wide.
fn picture(shape: Shape, height: Side) -> List<Text> {
  pieces = shape.rects(height)
  List.filled_by(
    height,
    y => List.filled_by(8, x => if covers(pieces, x, y) { "#" } else { "." }).join(""),
  )
}

test "an L takes two rectangles" {
  expect polygon([(0, 0), (6, 0), (6, 2), (2, 2), (2, 5), (0, 5)]).rects(9)
    == [box(0, 0, 6, 2), box(0, 2, 2, 3)]
}

test "a slanted edge covers the pixels that it cuts" {
  expect picture(polygon([(0, 0), (7, 0), (0, 3)]), 4)
    == ["#######.", "#####...", "###.....", "........"]
}

test "a notch stays clear" {
  expect picture(polygon([(0, -4), (8, -4), (8, 3), (6, 3), (6, 1), (2, 1), (2, 3), (0, 3)]), 3)
    == ["########", "##....##", "##....##"]
}

test "a dial in a corner" {
  expect picture(:circle(Circle { x: 0, y: 0, radius: 5 }), 6)
    == ["#####...", "#####...", "#####...", "####....", "###.....", "........"]
}

test "the largest shapes cover the screen" {
  most = screens.max_side
  expect picture(:circle(Circle { x: 0, y: 0, radius: most }), 2) == ["########", "########"]
  expect picture(polygon([(-most, -most), (most, -most), (most, most)]), 2)
    == ["########", ".#######"]
}

type Near = Int where -2 <= it <= 9
type Radius = Int where 1 <= it <= 9

test "a circle covers just the pixels that reach into it" (x: Near, y: Near, radius: Radius) {
  pieces = Shape.circle(Circle { x, y, radius }).rects(8)
  for row in 0..8 {
    for column in 0..8 {
      (across, down) = (x.clamp(column, column + 1) - x, y.clamp(row, row + 1) - y)
      expect covers(pieces, column, row) == (across * across + down * down < radius * radius)
    }
  }
}

// Which side of the line from a to b the point is on. The point is in quarters of a pixel.
fn side(a: (Offset, Offset), b: (Offset, Offset), x: Int, y: Int) -> Int {
  ((b.0 - a.0) * (y - 4 * a.1) - (b.1 - a.1) * (x - 4 * a.0)).sign()
}

fn cuts_pixel(a: (Offset, Offset), b: (Offset, Offset), x: Int, y: Int) -> Bool {
  sides = [(0, 0), (4, 0), (0, 4), (4, 4)].map(c => side(a, b, 4 * x + c.0, 4 * y + c.1))
  sides.has(1)
    and sides.has(-1)
    and min(a.0, b.0) <= x < max(a.0, b.0)
    and min(a.1, b.1) <= y < max(a.1, b.1)
}

// Counts the edges that pass above the pixel's middle, where the program looks along rows.
fn winding_at(edges: [((Offset, Offset), (Offset, Offset))], x: Int, y: Int) -> Int {
  edges.sum(((a, b)) => {
    turn = side(a, b, 4 * x + 2, 4 * y + 2)
    Int(a.0 <= x < b.0 and turn > 0) - Int(b.0 <= x < a.0 and turn < 0)
  })
}

test "a polygon covers just the pixels that it cuts or winds around" (
  three: [(Near, Near); 3],
  more: List<(Near, Near)>,
) {
  points = (three + more.first_items(6)).map(p => (Offset(p.0), Offset(p.1)))
  edges = List.filled_by(points.size, at => (points[at], points[(at + 1) % points.size]))
  pieces = polygon(points).rects(8)
  expect pieces.all(rect => not rect.is_empty())
  for y in 0..8 {
    for x in 0..8 {
      is_cut = edges.any(((a, b)) => cuts_pixel(a, b, x, y))
      expect covers(pieces, x, y) == (is_cut or winding_at(edges, x, y) != 0)
    }
  }
}
