// Turns a panel's shape into rectangles. They hold every pixel that the shape covers any part of.
//
// A shape's coordinates are the lines between pixels, so (0, 0) is the screen's top left corner.
import json { Json }
import ./rects { Rect }
import ./screens { Offset, Side }

pub type Shape = rectangle(Rectangle) | circle(Circle) | polygon(Polygon)

pub Shape is Json { tag = :member("shape") }

pub data Rectangle { x: Offset, y: Offset, width: Side, height: Side }
pub data Circle { x: Offset, y: Offset, radius: Side }
pub data Polygon { points: Outline }
pub type Outline = List<(Offset, Offset)> where it.size >= 3, "needs at least three points"

// The columns from `left` up to `right`, in one row.
data Span { left: Int, right: Int }

// An edge's way through one row. Its direction is 1 if it goes down, and -1 if it goes up.
data Crossing { middle: F64, span: Span, direction: Int }

// May leave out what's above or below the screen.
pub fn Shape.rects(self, screen_height: Side) -> List<Rect> {
  match self {
    :rectangle(r) => [Rect { left: r.x, top: r.y, right: r.x + r.width, bottom: r.y + r.height }]
    :circle(circle) => stack_rows(screen_height, row => circle.spans(row))
    :polygon(polygon) => stack_rows(screen_height, row => polygon.spans(row))
  }
}

// Rows that are alike share their rectangles, since each rectangle adds to the search's work.
fn stack_rows(height: Side, spans_in: fn(Int) -> List<Span>) -> List<Rect> {
  var stacked = List<Rect>(), above = List<Span>()
  for row in 0..height {
    spans = spans_in(row)
    if spans == above {
      for at in stacked.size - spans.size..stacked.size { stacked[at].bottom = row + 1 }
    } else {
      for span in spans {
        stacked.push(Rect { left: span.left, top: row, right: span.right, bottom: row + 1 })
      }

      above = spans
    }
  }

  stacked
}

fn Circle.spans(self, row: Int) -> List<Span> {
  rise = max(row - @y, @y - (row + 1))  // The circle is widest at the row's edge that's nearer.
  if rise >= @radius { return [] }

  half_width = (@radius * @radius - rise * rise - 1).isqrt() + 1
  [Span { left: @x - half_width, right: @x + half_width }]
}

// Where an outline crosses itself, all that it winds around is covered. That's the safer of the two
// usual ways to fill it.
fn Polygon.spans(self, row: Int) -> List<Span> {
  var crossings = List<Crossing>()
  for at, from in @points {
    if crossing(from, @points[(at + 1) % @points.size], row) is some(found) {
      crossings.push(found)
    }
  }

  crossings.sort_by(found => found.middle)
  var spans = List<Span>(), open: Span? = none, winding = 0
  for found in crossings {
    so_far = open else found.span
    span = Span {
      left: min(so_far.left, found.span.left),
      right: max(so_far.right, found.span.right),
    }

    winding += found.direction
    open = if winding == 0 { none } else { span }
    if winding == 0 and span.left < span.right { spans.push(span) }
  }

  spans
}

// Corners are on the lines between rows, so an edge goes right through a row or stays out of it.
fn crossing(from: (Offset, Offset), to: (Offset, Offset), row: Int) -> Crossing? {
  if (from.1 <= row) == (to.1 <= row) { return none }

  // These are the edge's x at the top and the bottom of the row, times its height.
  (upper, lower) = if from.1 < to.1 { (from, to) } else { (to, from) }
  (width, height) = (lower.0 - upper.0, lower.1 - upper.1)
  enters = upper.0 * height + width * (row - upper.1)
  leaves = enters + width
  Crossing {
    middle: F64(enters + leaves) / F64(2 * height),
    span: Span {
      left: min(enters, leaves).floor_div(height),
      right: max(enters, leaves).ceil_div(height),
    },
    direction: (to.1 - from.1).sign(),
  }
}
