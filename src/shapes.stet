// Turns a panel's shape into rectangles. They hold every pixel that the shape covers any part of.
//
// A shape's coordinates are the lines between pixels, so (0, 0) is the screen's top left corner.
import json { Json }
import ./polygons { Polygon, polygon_covers }
import ./rects { AnyPoint, Rect, Span, any_holds, any_span_has }
import ./screens { Offset, Side }

pub type Shape = rectangle(Rectangle) | circle(Circle) | polygon(Polygon)

pub Shape is Json { tag = :member("shape") }

pub data Rectangle { x: Offset, y: Offset, width: Side, height: Side }
pub data Circle { x: Offset, y: Offset, radius: Side }

// The shape covers some part of the pixel.
pub spec fn covers_pixel(shape: Shape, x: Int, y: Int) -> Bool {
  match shape {
    :rectangle(r) => r.x <= x < r.x + r.width and r.y <= y < r.y + r.height
    :circle(circle) => circle_covers(circle, x, y)
    :polygon(polygon) => polygon_covers(polygon.points, x, y)
  }
}

// The pixel's nearest point is inside the circle.
spec fn circle_covers(circle: Circle, x: Int, y: Int) -> Bool {
  across = max(0, max(x - circle.x, circle.x - (x + 1)))
  down = max(0, max(y - circle.y, circle.y - (y + 1)))
  across * across + down * down < circle.radius * circle.radius
}

// In the screen's rows, the rectangles hold just the pixels that the shapes cover.
pub spec fn are_rects_of(rects: [Rect], shapes: [Shape], screen_height: Int) -> Bool {
  (every rect in rects { rect.left < rect.right and rect.top < rect.bottom })
    and every p: AnyPoint {
      if 0 <= p.y < screen_height {
        any_holds(rects, p.x, p.y) == any shape in shapes { covers_pixel(shape, p.x, p.y) }
      }
    }
}

pub fn rects_of(shapes: [Shape], screen_height: Side) -> List<Rect> {
  claim are_rects_of(result, shapes, screen_height)

  var all = List<Rect>()
  for shape in shapes { all.append(shape.rects(screen_height)) }

  all
}

// May leave out what's above or below the screen.
fn Shape.rects(self, screen_height: Side) -> List<Rect> {
  claim every rect in result { not rect.is_empty() }
  claim every p: AnyPoint {
    if 0 <= p.y < screen_height { any_holds(result, p.x, p.y) == covers_pixel(self, p.x, p.y) }
  }

  match self {
    :rectangle(r) => [Rect { left: r.x, top: r.y, right: r.x + r.width, bottom: r.y + r.height }]
    :circle(circle) => stack_rows(screen_height, row => circle.spans(row))
    :polygon(polygon) => stack_rows(screen_height, row => polygon.spans(row))
  }
}

// Rows that are alike share their rectangles, since each rectangle adds to the search's work.
fn stack_rows(height: Side, spans_in: fn(Int) -> List<Span>) -> List<Rect> {
  proved require every row in 0..height {
    every span in spans_in(row) { span.left < span.right }
  }

  claim every rect in result { not rect.is_empty() }
  claim every p: AnyPoint {
    if 0 <= p.y < height {
      any_holds(result, p.x, p.y) == any_span_has(spans_in(p.y), p.x)
    }
  }

  var stacked = List<Rect>(), above = List<Span>()
  for row in 0..height {
    // This is why `lengthen` can find the rectangles of the row above.
    invariant is_stack(stacked, above, row)

    spans = spans_in(row)
    if spans == above {
      lengthen(edit stacked, spans, row)
    } else {
      start_row(edit stacked, spans, row)
      above = spans
    }
  }

  stacked
}

// The rectangles are all above `row`, and the last ones are the spans of the row before it.
spec fn is_stack(stacked: [Rect], spans: [Span], row: Int) -> Bool {
  first = stacked.size - spans.size
  first >= 0
    and (every rect in stacked { rect.left < rect.right and rect.top < rect.bottom <= row })
    and every at in first..stacked.size {
      stacked[at].left == spans[at - first].left
        and stacked[at].right == spans[at - first].right
        and stacked[at].bottom == row
    }
}

// `after` holds what `before` did, and the spans in this row.
spec fn adds_row(before: [Rect], after: [Rect], spans: [Span], row: Int) -> Bool {
  every p: AnyPoint {
    any_holds(after, p.x, p.y)
      == (any_holds(before, p.x, p.y) or (p.y == row and any_span_has(spans, p.x)))
  }
}

fn lengthen(edit stacked: List<Rect>, spans: [Span], row: Int) {
  proved require is_stack(stacked, spans, row)
  claim is_stack(stacked, spans, row + 1) and adds_row(old stacked, stacked, spans, row)

  first = stacked.size - spans.size
  for at in first..stacked.size { stacked[at].bottom = row + 1 }
}

fn start_row(edit stacked: List<Rect>, spans: [Span], row: Int) {
  proved require is_stack(stacked, [], row)
  proved require every span in spans { span.left < span.right }
  claim is_stack(stacked, spans, row + 1) and adds_row(old stacked, stacked, spans, row)

  for span in spans {
    stacked.push(Rect { left: span.left, top: row, right: span.right, bottom: row + 1 })
  }
}

fn Circle.spans(self, row: Int) -> List<Span> {
  claim every span in result { span.left < span.right }
  claim every p: AnyPoint { any_span_has(result, p.x) == circle_covers(self, p.x, row) }

  rise = max(row - @y, @y - (row + 1))  // The circle is widest at the row's edge that's nearer.
  if rise >= @radius { return [] }

  half_width = (@radius * @radius - rise * rise - 1).isqrt() + 1
  [Span { left: @x - half_width, right: @x + half_width }]
}
