// Which pixels a shape covers, worked out one at a time. This calls nothing of the program's.
import ./screens { Offset }
import ./shapes { Shape }

pub fn plain_covers(shape: Shape, x: Int, y: Int) -> Bool {
  match shape {
    :rectangle(r) => r.x <= x < r.x + r.width and r.y <= y < r.y + r.height
    :circle(circle) => {
      across = Int(circle.x).clamp(x, x + 1) - circle.x
      down = Int(circle.y).clamp(y, y + 1) - circle.y
      across * across + down * down < circle.radius * circle.radius
    }
    :polygon(polygon) => winds_around_area(polygon.points, x, y)
  }
}

// An exact number. Its denominator is positive.
data Fraction { over: i128, under: i128 }

fn fraction(over: i128, under: i128 = 1) -> Fraction {
  if under < 0 { Fraction { over: -over, under: -under } } else { Fraction { over, under } }
}

fn is_less(a: Fraction, b: Fraction) -> Bool { a.over * b.under < b.over * a.under }

// A number from each of the gaps that the cuts leave between 0 and 1.
fn between(cuts: [Fraction]) -> List<Fraction> {
  (low, high) = (fraction(0), fraction(1))
  var ends = cuts.filter(cut => is_less(low, cut) and is_less(cut, high)) + [low, high]
  ends.sort_with((a, b) => is_less(a, b))

  var found = List<Fraction>()
  for at in 1..ends.size {
    (a, b) = (ends[at - 1], ends[at])
    if is_less(a, b) { found.push(fraction(a.over + b.over, a.under + b.under)) }
  }

  found
}

// An edge that goes through the pixel's column. From the pixel's top left corner, it's the line
// y = (start + rise * x) / run, and `run` is negative if it goes west.
data Edge { start: i128, rise: i128, run: i128 }

fn Edge.y_at(self, x: Fraction) -> Fraction {
  fraction(@start * x.under + @rise * x.over, @run * x.under)
}

fn Edge.x_meeting(self, other: Edge) -> Fraction? {
  apart = @rise * other.run - other.rise * @run
  if apart == 0 { none } else { fraction(other.start * @run - @start * other.run, apart) }
}

// The edges cut the pixel into parts that have area, and this tries a point inside each. It counts
// the edges that pass above that point, where the program looks along rows.
fn winds_around_area(points: [(Offset, Offset)], x: Int, y: Int) -> Bool {
  var edges = List<Edge>()
  for at, from in points {
    to = points[(at + 1) % points.size]
    if (from.0 <= x) == (to.0 <= x) { continue }
    (run, rise) = (to.0 - from.0, to.1 - from.1)
    edges.push(Edge { start: (from.1 - y) * run + (x - from.0) * rise, rise, run })
  }

  lines = edges + [Edge { start: 0, rise: 0, run: 1 }, Edge { start: 1, rise: 0, run: 1 }]
  meetings = edges.flat_map(edge => lines.filter_map(line => edge.x_meeting(line)))
  between(meetings).any(across => between(edges.map(edge => edge.y_at(across))).any(down => {
    above = edges.filter(edge => is_less(edge.y_at(across), down))
    2 * above.count(edge => edge.run > 0) != above.size
  }))
}
