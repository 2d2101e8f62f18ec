// Which pixels a polygon covers. The rule comes first, and then the code that fills a row by it.
//
// That code finds each edge's passage through the row. Passages on the same track are added up, to
// tell borders from seams. Each then becomes a crossing, and the row is filled between those.
import ./rects { AnyPoint, Span, any_span_has }
import ./screens { Offset, max_side }

pub data Polygon { points: Outline }
pub type Corner = (Offset, Offset)
pub type Outline = List<Corner> where it.size >= 3, "needs at least three points"

// The outline winds around some part of the pixel that has area. Either a border cuts through the
// pixel, and the outline winds around at least one side of that, or else the whole pixel is like
// its middle. So where an outline crosses itself, all that it winds around is covered. That's the
// safer of the two usual ways to fill it.
pub spec fn polygon_covers(points: [Corner], x: Int, y: Int) -> Bool {
  is_cut(points, points.size, x, y) or winding(points, points.size, x, y) != 0
}

// One of the first `count` edges cuts through the pixel, and is a border there. It's a seam instead
// if the outline goes up its line as often as down, since both its sides are then alike.
spec fn is_cut(points: [Corner], count: Int, x: Int, y: Int) -> Bool {
  if not 0 < count <= points.size { return false }

  (from, to) = (points[count - 1], points[count % points.size])
  is_cut(points, count - 1, x, y)
    or (cuts(from, to, x, y) and descents(points, points.size, from, to, y) != 0)
}

// How many more of the first `count` edges go down through row `y` than up, along this line.
spec fn descents(points: [Corner], count: Int, from: Corner, to: Corner, y: Int) -> Int {
  if not 0 < count <= points.size { return 0 }

  (start, end) = (points[count - 1], points[count % points.size])
  descents(points, count - 1, from, to, y)
    + if are_on_line(from, to, start, end) { Int(end.1 > y) - Int(start.1 > y) } else { 0 }
}

spec fn are_on_line(from: Corner, to: Corner, a: Corner, b: Corner) -> Bool {
  opaque
  side(from, to, 2 * a.0, 2 * a.1) == 0 and side(from, to, 2 * b.0, 2 * b.1) == 0
}

// What the first `count` edges add to the winding number of the pixel's middle.
spec fn winding(points: [Corner], count: Int, x: Int, y: Int) -> Int {
  if not 0 < count <= points.size { return 0 }
  winding(points, count - 1, x, y) + turn(points[count - 1], points[count % points.size], x, y)
}

// The edge goes through the pixel's row, and has corners of the pixel on both of its sides.
spec fn cuts(from: Corner, to: Corner, x: Int, y: Int) -> Bool {
  (a, b) = (side(from, to, 2 * x, 2 * y), side(from, to, 2 * x + 2, 2 * y))
  (c, d) = (side(from, to, 2 * x, 2 * y + 2), side(from, to, 2 * x + 2, 2 * y + 2))
  min(from.1, to.1) <= y < max(from.1, to.1)
    and (a < 0 or b < 0 or c < 0 or d < 0)
    and (a > 0 or b > 0 or c > 0 or d > 0)
}

// 1 if the edge goes down on the left of the pixel's middle, and -1 if it goes up there.
spec fn turn(from: Corner, to: Corner, x: Int, y: Int) -> Int {
  middle = side(from, to, 2 * x + 1, 2 * y + 1)
  Int(from.1 <= y < to.1 and middle < 0) - Int(to.1 <= y < from.1 and middle > 0)
}

// Its sign says which side of the edge a point is on. The point is in half pixels.
spec fn side(from: Corner, to: Corner, x: Int, y: Int) -> Int {
  (to.0 - from.0) * (y - 2 * from.1) - (to.1 - from.1) * (x - 2 * from.0)
}

pub fn Polygon.spans(self, row: Int) -> List<Span> {
  claim every span in result { span.left < span.right }
  claim every p: AnyPoint {
    any_span_has(result, p.x) == polygon_covers(@points, p.x, row)
  }

  var crossings = @crossings(row)
  crossings.sort_by(found => found.span.left)
  fill(crossings)
}

fn Polygon.crossings(self, row: Int) -> List<Crossing> {
  claim every found in result { found.span.left <= found.span.right }
  claim result.sum(found => found.direction) == 0
  claim every p: AnyPoint { is_filled(result, p.x) == polygon_covers(@points, p.x, row) }

  descents_along = @descents_along(row)
  var crossings = List<Crossing>()
  for at, from in @points {
    invariant crossings.sum(found => found.direction)
      == Int(@points[at % @points.size].1 > row) - Int(@points[0].1 > row)
    invariant every p: AnyPoint {
      (cuts_at(crossings, p.x) > 0) == is_cut(@points, at, p.x, row)
    }

    invariant every p: AnyPoint {
      is_cut(@points, at, p.x, row) or winding_at(crossings, p.x) == winding(@points, at, p.x, row)
    }

    to = @corner_after(at)
    way = passage(from, to, row) else continue
    proof passage_stands_for_edge(from, to, row)
    proof descents_are_on_track(@points, @points.size, from, to, row)
    is_seam = (descents_along.get(way.track()) else 0) == 0
    crossings.push(if is_seam { way.as_seam() } else { way.as_border() })
  }

  crossings
}

fn Polygon.corner_after(self, at: Size) -> Corner {
  require at < @points.size
  claim result == @points[(at + 1) % @points.size]

  @points[if at + 1 == @points.size { 0 } else { at + 1 }]
}

// An edge's way through one row. `enters` and `leaves` are its x at the top and the bottom of the
// row, times its height. Its direction is 1 if it goes down, and -1 if it goes up.
data Passage { enters: Int, leaves: Int, height: Height, direction: Int }
type Height = Int where 1 <= it <= 2 * max_side

// Corners are on the lines between rows, so an edge goes right through a row or stays out of it.
fn passage(from: Corner, to: Corner, row: Int) -> Passage? {
  if (from.1 <= row) == (to.1 <= row) { return none }

  (upper, lower) = if from.1 < to.1 { (from, to) } else { (to, from) }
  (width, height) = (lower.0 - upper.0, lower.1 - upper.1)
  enters = upper.0 * height + width * (row - upper.1)
  Passage { enters, leaves: enters + width, height, direction: (to.1 - from.1).sign() }
}

spec fn cuts_column(way: Passage, x: Int) -> Bool {
  min(way.enters, way.leaves) < x * way.height + way.height
    and x * way.height < max(way.enters, way.leaves)
}

// It passes on the left of the column's middle.
spec fn is_left_of(way: Passage, x: Int) -> Bool {
  way.enters + way.leaves < (2 * x + 1) * way.height
}

// A passage has all that the rule asks of its edge in that row.
proof fn passage_stands_for_edge(from: Corner, to: Corner, row: Int) {
  claim if passage(from, to, row) is some(way) {
    way.direction == Int(to.1 > row) - Int(from.1 > row) and every p: AnyPoint {
      cuts(from, to, p.x, row) == cuts_column(way, p.x)
        and turn(from, to, p.x, row) == if is_left_of(way, p.x) { way.direction } else { 0 }
    }
  }
}

// A passage's line. Two passages have the same one only if they coincide.
data Track { enters: i128, leaves: i128 }

fn Passage.track(self) -> Track {
  Track { enters: fine_quotient(@enters, @height), leaves: fine_quotient(@leaves, @height) }
}

// A height is under 2^17, so 34 more bits tell any two such fractions apart.
fn fine_quotient(number: Int, height: Height) -> i128 {
  (i128(number) * (1 << 34)).floor_div(height)
}

proof fn fine_quotient_is_exact(a: Int, a_height: Height, b: Int, b_height: Height) {
  claim (fine_quotient(a, a_height) == fine_quotient(b, b_height)) == (a * b_height == b * a_height)

  // If the quotients are equal, the cross products differ by less than 1.
  spec a_rest = a * (1 << 34) - fine_quotient(a, a_height) * a_height
  spec b_rest = b * (1 << 34) - fine_quotient(b, b_height) * b_height
  prove 0 <= a_rest < a_height and 0 <= b_rest < b_height
  prove 0 <= a_rest * b_height < 1 << 34 and 0 <= b_rest * a_height < 1 << 34
}

// For each track, how many more edges go down it than up.
fn Polygon.descents_along(self, row: Int) -> Map<Track, Int> {
  claim every track: Track {
    (result.get(track) else 0) == descents_on(@points, @points.size, track, row)
  }

  var counts = Map<Track, Int>()
  for at, from in @points {
    invariant every track: Track {
      (counts.get(track) else 0) == descents_on(@points, at, track, row)
    }

    way = passage(from, @corner_after(at), row) else continue
    counts.get_or_insert(way.track(), 0) += way.direction
  }

  counts
}

spec fn descents_on(points: [Corner], count: Int, track: Track, row: Int) -> Int {
  if not 0 < count <= points.size { return 0 }

  descents_on(points, count - 1, track, row)
    + if passage(points[count - 1], points[count % points.size], row) is some(way)
        and way.track() == track {
          way.direction
        } else {
          0
        }
}

proof fn descents_are_on_track(points: [Corner], count: Int, from: Corner, to: Corner, row: Int) {
  claim if passage(from, to, row) is some(way) {
    descents(points, count, from, to, row) == descents_on(points, count, way.track(), row)
  }

  if 0 < count <= points.size {
    descents_are_on_track(points, count - 1, from, to, row)
    same_track_is_same_line(from, to, points[count - 1], points[count % points.size], row)
  }
}

proof fn same_track_is_same_line(from: Corner, to: Corner, start: Corner, end: Corner, row: Int) {
  claim if passage(from, to, row) is some(a) and passage(start, end, row) is some(b) {
    (a.track() == b.track()) == are_on_line(from, to, start, end)
  }

  if passage(from, to, row) is some(a) and passage(start, end, row) is some(b) {
    fine_quotient_is_exact(a.enters, a.height, b.enters, b.height)
    fine_quotient_is_exact(a.leaves, a.height, b.leaves, b.height)

    // Each side of the claim says that the edges are parallel, and the second starts on the first's
    // line. Where a passage enters and leaves says so by way of these two sums.
    spec slant = (to.0 - from.0) * (end.1 - start.1) - (to.1 - from.1) * (end.0 - start.0)
    spec aside = (to.0 - from.0) * (start.1 - from.1) - (to.1 - from.1) * (start.0 - from.0)
    spec entering = aside * (end.1 - start.1) + slant * (row - start.1)
    prove are_on_line(from, to, start, end) == (slant == 0 and aside == 0)
    prove (a.enters * b.height == b.enters * a.height) == (entering == 0)
    prove (a.leaves * b.height == b.leaves * a.height) == (entering + slant == 0)
    prove (entering == 0 and entering + slant == 0) == (slant == 0 and aside == 0)
  }
}

// The columns that a passage cuts, and its direction, which counts for all those after them.
data Crossing { span: Span, direction: Int }

// A border covers each column that it cuts, and counts in the winding of all those beyond.
fn Passage.as_border(self) -> Crossing {
  claim result.direction == @direction and result.span.left <= result.span.right
  claim every p: AnyPoint {
    cuts_column(self, p.x) == (result.span.left <= p.x < result.span.right)
      and (cuts_column(self, p.x) or is_left_of(self, p.x) == (result.span.right <= p.x))
  }

  span = Span {
    left: min(@enters, @leaves).floor_div(@height),
    right: max(@enters, @leaves).ceil_div(@height),
  }

  Crossing { span, direction: @direction }
}

// A seam covers no column. It still counts in the winding of those whose middles are beyond it.
fn Passage.as_seam(self) -> Crossing {
  claim result.direction == @direction and result.span.left == result.span.right
  claim every p: AnyPoint { is_left_of(self, p.x) == (result.span.right <= p.x) }

  beyond = (@enters + @leaves + @height).floor_div(2 * @height)
  Crossing { span: Span { left: beyond, right: beyond }, direction: @direction }
}

// How many of the crossings cut through this column.
spec fn cuts_at(crossings: [Crossing], x: Int) -> Int {
  crossings.count(found => found.span.left <= x < found.span.right)
}

spec fn winding_at(crossings: [Crossing], x: Int) -> Int {
  crossings.sum(found => if found.span.right <= x { found.direction } else { 0 })
}

spec fn is_filled(crossings: [Crossing], x: Int) -> Bool {
  cuts_at(crossings, x) > 0 or winding_at(crossings, x) != 0
}

// Takes the crossings from left to right, and ends a span wherever their directions cancel out.
fn fill(crossings: [Crossing]) -> List<Span> {
  proved require every found in crossings { found.span.left <= found.span.right }
  proved require every i in 0..crossings.size {
    every j in i..crossings.size { crossings[i].span.left <= crossings[j].span.left }
  }

  proved require crossings.sum(found => found.direction) == 0
  claim every span in result { span.left < span.right }
  claim every p: AnyPoint { any_span_has(result, p.x) == is_filled(crossings, p.x) }

  var spans = List<Span>(), open: Span? = none, turns = 0
  for at, found in crossings {
    invariant turns == crossings[..at].sum(found => found.direction)
    invariant (open is none) == (turns == 0)

    // An open span counts as going on forever.
    invariant every p: AnyPoint {
      is_filled(crossings[..at], p.x)
        == (any_span_has(spans, p.x) or (open is some(run) and run.left <= p.x))
    }

    // No later crossing changes what's left of the latest one. From there on, a column is either
    // cut or beyond all the crossings so far.
    invariant every p: AnyPoint {
      if at == 0 or crossings[at - 1].span.left <= p.x {
        if cuts_at(crossings[..at], p.x) > 0 {
          any_span_has(spans, p.x) or (open is some(run) and p.x < run.right)
        } else {
          not any_span_has(spans, p.x)
            and (open is not some(run) or run.right <= p.x)
            and winding_at(crossings[..at], p.x) == turns
        }
      }
    }

    so_far = open else found.span
    span = Span { left: so_far.left, right: max(so_far.right, found.span.right) }
    turns += found.direction
    open = if turns == 0 { none } else { span }
    if turns == 0 and span.left < span.right { spans.push(span) }
  }

  spans
}
