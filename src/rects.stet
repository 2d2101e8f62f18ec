// Rectangles of whole pixels, and cutting holes in them.

// Has its left column and top row, but not its right column or bottom row. It may be empty.
pub data Rect { left: Int, top: Int, right: Int, bottom: Int }

// The columns from `left` up to `right`, in one row.
pub data Span { left: Int, right: Int }

// Lets a claim speak of every point, however far away.
pub spec data AnyPoint { x: Int, y: Int }

pub spec fn holds(rect: Rect, x: Int, y: Int) -> Bool {
  rect.left <= x < rect.right and rect.top <= y < rect.bottom
}

pub spec fn any_holds(rects: [Rect], x: Int, y: Int) -> Bool {
  any rect in rects { holds(rect, x, y) }
}

pub spec fn any_span_has(spans: [Span], x: Int) -> Bool {
  any span in spans { span.left <= x < span.right }
}

// How many of the rectangles hold the point.
pub spec fn depth(rects: [Rect], x: Int, y: Int) -> Int { rects.count(rect => holds(rect, x, y)) }

pub fn Rect.has(self, x: Int, y: Int) -> Bool { @left <= x < @right and @top <= y < @bottom }

pub fn Rect.is_empty(self) -> Bool { @left >= @right or @top >= @bottom }

pub fn Rect.overlaps(self, other: Rect) -> Bool { not @intersection(other).is_empty() }

pub fn Rect.intersection(self, other: Rect) -> Rect {
  Rect {
    left: max(@left, other.left),
    top: max(@top, other.top),
    right: min(@right, other.right),
    bottom: min(@bottom, other.bottom),
  }
}

// Covers what's left of `whole` outside the holes, with rectangles that don't overlap.
pub fn subtract(whole: Rect, holes: [Rect]) -> List<Rect> {
  claim every p: AnyPoint {
    depth(result, p.x, p.y)
      == Int(holds(whole, p.x, p.y) and every hole in holes { not holds(hole, p.x, p.y) })
  }

  var pieces = List<Rect>()
  push_unless_empty(edit pieces, whole)
  for hole in holes { pieces = without_hole(pieces, hole) }

  pieces
}

fn without_hole(pieces: [Rect], hole: Rect) -> List<Rect> {
  claim every p: AnyPoint {
    depth(result, p.x, p.y) == if holds(hole, p.x, p.y) { 0 } else { depth(pieces, p.x, p.y) }
  }

  var rest = List<Rect>()
  for piece in pieces { push_around(edit rest, piece, hole) }

  rest
}

// Pushes the parts of `piece` that are above, below and beside the hole.
fn push_around(edit out: List<Rect>, piece: Rect, hole: Rect) {
  claim every p: AnyPoint {
    depth(out, p.x, p.y)
      == depth(old out, p.x, p.y) + Int(holds(piece, p.x, p.y) and not holds(hole, p.x, p.y))
  }

  cut = piece.intersection(hole)
  if cut.is_empty() { return out.push(piece) }

  push_unless_empty(edit out, Rect { ..piece, bottom: cut.top })
  push_unless_empty(edit out, Rect { ..piece, top: cut.bottom })
  push_unless_empty(edit out, Rect { ..cut, left: piece.left, right: cut.left })
  push_unless_empty(edit out, Rect { ..cut, left: cut.right, right: piece.right })
}

fn push_unless_empty(edit out: List<Rect>, rect: Rect) {
  claim every p: AnyPoint {
    depth(out, p.x, p.y) == depth(old out, p.x, p.y) + Int(holds(rect, p.x, p.y))
  }

  if not rect.is_empty() { out.push(rect) }
}
