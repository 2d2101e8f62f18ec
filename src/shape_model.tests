// Which pixels a shape covers, worked out one at a time. This calls nothing of the program's.
import ./screens { Offset }
import ./shapes { Shape }

pub fn plain_covers(shape: Shape, x: Int, y: Int) -> Bool {
  match shape {
    :rectangle(r) => r.x <= x < r.x + r.width and r.y <= y < r.y + r.height
    :circle(circle) => {
      across = Int(circle.x).clamp(x, x + 1) - circle.x
      down = Int(circle.y).clamp(y, y + 1) - circle.y
      across * across + down * down < circle.radius * circle.radius
    }
    :polygon(polygon) => {
      points = polygon.points
      edges = List.filled_by(points.size, at => (points[at], points[(at + 1) % points.size]))
      edges.any(((a, b)) => cuts_pixel(a, b, x, y)) or winding_at(edges, x, y) != 0
    }
  }
}

// Which side of the line from a to b the point is on. The point is in quarters of a pixel.
fn side(a: (Offset, Offset), b: (Offset, Offset), x: Int, y: Int) -> Int {
  ((b.0 - a.0) * (y - 4 * a.1) - (b.1 - a.1) * (x - 4 * a.0)).sign()
}

fn cuts_pixel(a: (Offset, Offset), b: (Offset, Offset), x: Int, y: Int) -> Bool {
  sides = [(0, 0), (4, 0), (0, 4), (4, 4)].map(c => side(a, b, 4 * x + c.0, 4 * y + c.1))
  sides.has(1)
    and sides.has(-1)
    and min(a.0, b.0) <= x < max(a.0, b.0)
    and min(a.1, b.1) <= y < max(a.1, b.1)
}

// Counts the edges that pass above the pixel's middle, where the program looks along rows.
fn winding_at(edges: [((Offset, Offset), (Offset, Offset))], x: Int, y: Int) -> Int {
  edges.sum(((a, b)) => {
    turn = side(a, b, 4 * x + 2, 4 * y + 2)
    Int(a.0 <= x < b.0 and turn > 0) - Int(b.0 <= x < a.0 and turn < 0)
  })
}
