// Turns a panel's shape into rectangles. They hold every pixel that the shape covers any part of.
//
// A shape's coordinates are the lines between pixels, so (0, 0) is the screen's top left corner.
import json { Json }
import ./rects { AnyPoint, Rect, any_holds, holds }
import ./screens { Offset, Side }

pub type Shape = rectangle(Rectangle) | circle(Circle) | polygon(Polygon)

pub Shape is Json { tag = :member("shape") }

pub data Rectangle { x: Offset, y: Offset, width: Side, height: Side }
pub data Circle { x: Offset, y: Offset, radius: Side }
pub data Polygon { points: Outline }
pub type Outline = List<(Offset, Offset)> where it.size >= 3, "needs at least three points"

// The columns from `left` up to `right`, in one row.
data Span { left: Int, right: Int }

// An edge's way through one row. Its direction is 1 if it goes down, and -1 if it goes up.
data Crossing { middle: F64, span: Span, direction: Int }

// The pixel's nearest point is inside the circle.
spec fn circle_covers(circle: Circle, x: Int, y: Int) -> Bool {
  across = max(0, max(x - circle.x, circle.x - (x + 1)))
  down = max(0, max(y - circle.y, circle.y - (y + 1)))
  across * across + down * down < circle.radius * circle.radius
}

spec fn any_span_has(spans: [Span], x: Int) -> Bool {
  any span in spans { span.left <= x < span.right }
}

// May leave out what's above or below the screen.
pub fn Shape.rects(self, screen_height: Side) -> List<Rect> {
  claim if self is :circle(circle) {
    every p: AnyPoint {
      if 0 <= p.y < screen_height {
        any_holds(result, p.x, p.y) == circle_covers(circle, p.x, p.y)
      }
    }
  }

  match self {
    :rectangle(r) => [Rect { left: r.x, top: r.y, right: r.x + r.width, bottom: r.y + r.height }]
    :circle(circle) => stack_rows(screen_height, row => circle.spans(row))
    :polygon(polygon) => stack_rows(screen_height, row => polygon.spans(row))
  }
}

// Rows that are alike share their rectangles, since each rectangle adds to the search's work.
fn stack_rows(height: Side, spans_in: fn(Int) -> List<Span>) -> List<Rect> {
  proved require every row in 0..height {
    every span in spans_in(row) { span.left < span.right }
  }

  claim every rect in result { not rect.is_empty() }
  claim every p: AnyPoint {
    if 0 <= p.y < height {
      any_holds(result, p.x, p.y) == any_span_has(spans_in(p.y), p.x)
    }
  }

  var stacked = List<Rect>(), above = List<Span>()
  for row in 0..height {
    invariant is_stack(stacked, above, row)
    invariant every p: AnyPoint {
      if 0 <= p.y < row {
        any_holds(stacked, p.x, p.y) == any_span_has(spans_in(p.y), p.x)
      }
    }

    spans = spans_in(row)
    if spans == above {
      lengthen(edit stacked, spans, row)
    } else {
      start_row(edit stacked, spans, row)
      above = spans
    }
  }

  stacked
}

// The rectangles are all above `row`, and the last ones are the spans of the row before it.
spec fn is_stack(stacked: [Rect], spans: [Span], row: Int) -> Bool {
  first = stacked.size - spans.size
  first >= 0
    and (every rect in stacked { rect.left < rect.right and rect.top < rect.bottom <= row })
    and every at in first..stacked.size {
      stacked[at].left == spans[at - first].left
        and stacked[at].right == spans[at - first].right
        and stacked[at].bottom == row
    }
}

spec fn adds_row(before: [Rect], after: [Rect], spans: [Span], row: Int) -> Bool {
  every p: AnyPoint {
    any_holds(after, p.x, p.y)
      == (any_holds(before, p.x, p.y) or (p.y == row and any_span_has(spans, p.x)))
  }
}

fn lengthen(edit stacked: List<Rect>, spans: [Span], row: Int) {
  proved require is_stack(stacked, spans, row)
  claim is_stack(stacked, spans, row + 1) and adds_row(old stacked, stacked, spans, row)

  first = stacked.size - spans.size
  for at in first..stacked.size {
    invariant stacked.size == old stacked.size
    invariant every k in 0..stacked.size {
      stacked[k]
        == if first <= k < at {
          Rect { ..(old stacked)[k], bottom: row + 1 }
        } else {
          (old stacked)[k]
        }
    }

    stacked[at].bottom = row + 1
  }
}

fn start_row(edit stacked: List<Rect>, spans: [Span], row: Int) {
  proved require is_stack(stacked, [], row)
  proved require every span in spans { span.left < span.right }
  claim is_stack(stacked, spans, row + 1) and adds_row(old stacked, stacked, spans, row)

  for at, span in spans {
    invariant is_stack(stacked, spans[..at], row + 1)
    invariant adds_row(old stacked, stacked, spans[..at], row)

    stacked.push(Rect { left: span.left, top: row, right: span.right, bottom: row + 1 })
  }
}

fn Circle.spans(self, row: Int) -> List<Span> {
  claim every span in result { span.left < span.right }
  claim every p: AnyPoint { any_span_has(result, p.x) == circle_covers(self, p.x, row) }

  rise = max(row - @y, @y - (row + 1))  // The circle is widest at the row's edge that's nearer.
  if rise >= @radius { return [] }

  half_width = (@radius * @radius - rise * rise - 1).isqrt() + 1
  [Span { left: @x - half_width, right: @x + half_width }]
}

// Where an outline crosses itself, all that it winds around is covered. That's the safer of the two
// usual ways to fill it.
fn Polygon.spans(self, row: Int) -> List<Span> {
  claim every span in result { span.left < span.right }

  var crossings = List<Crossing>()
  for at, from in @points {
    if crossing(from, @points[(at + 1) % @points.size], row) is some(found) {
      crossings.push(found)
    }
  }

  crossings.sort_by(found => found.middle)
  var spans = List<Span>(), open: Span? = none, winding = 0
  for found in crossings {
    so_far = open else found.span
    span = Span {
      left: min(so_far.left, found.span.left),
      right: max(so_far.right, found.span.right),
    }

    winding += found.direction
    open = if winding == 0 { none } else { span }
    if winding == 0 and span.left < span.right { spans.push(span) }
  }

  spans
}

// Corners are on the lines between rows, so an edge goes right through a row or stays out of it.
fn crossing(from: (Offset, Offset), to: (Offset, Offset), row: Int) -> Crossing? {
  if (from.1 <= row) == (to.1 <= row) { return none }

  // These are the edge's x at the top and the bottom of the row, times its height.
  (upper, lower) = if from.1 < to.1 { (from, to) } else { (to, from) }
  (width, height) = (lower.0 - upper.0, lower.1 - upper.1)
  enters = upper.0 * height + width * (row - upper.1)
  leaves = enters + width
  Crossing {
    middle: F64(enters + leaves) / F64(2 * height),
    span: Span {
      left: min(enters, leaves).floor_div(height),
      right: max(enters, leaves).ceil_div(height),
    },
    direction: (to.1 - from.1).sign(),
  }
}
