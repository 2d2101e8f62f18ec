// A region that's kept row by row, so that any one row can be read at once, however many rectangles
// it took.
import ./rects { AnyPoint, Rect, Span, depth }

pub type Stencil { top: Int, rows: List<List<Span>> }

pub spec fn depth_in_row(spans: [Span], x: Int) -> Int {
  spans.count(span => span.left <= x < span.right)
}

// How many of its spans hold the point.
pub spec fn depth_at(stencil: Stencil, x: Int, y: Int) -> Int {
  at = y - stencil.top
  if 0 <= at < stencil.rows.size { depth_in_row(stencil.rows[at], x) } else { 0 }
}

// Leaves out whatever isn't in the `height` rows from `top` down.
pub fn Stencil.new(top: Int, height: Size, pieces: [Rect]) -> Stencil {
  claim every p: AnyPoint {
    depth_at(result, p.x, p.y)
      == if top <= p.y < top + height { depth(pieces, p.x, p.y) } else { 0 }
  }

  var rows = List.filled(height, List<Span>())
  for piece in pieces {
    span = Span { left: piece.left, right: piece.right }
    push_to_each(edit rows, piece.top - top, piece.bottom - top, span)
  }

  Stencil { top, rows }
}

fn push_to_each(edit rows: List<List<Span>>, from: Int, to: Int, span: Span) {
  claim rows.size == old rows.size
  claim every row in 0..rows.size {
    rows[row] == if from <= row < to { (old rows)[row] + [span] } else { (old rows)[row] }
  }

  for row in max(from, 0)..min(to, rows.size) { rows[row].push(span) }
}

pub fn Stencil.row(self, y: Int) -> [Span] {
  claim every p: AnyPoint { depth_in_row(result, p.x) == depth_at(self, p.x, y) }

  if 0 <= y - @top < @rows.size { @rows[y - @top] } else { [] }
}

pub fn Stencil.has(self, x: Int, y: Int) -> Bool {
  claim result == (depth_at(self, x, y) > 0)

  @row(y).any(span => span.left <= x < span.right)
}
