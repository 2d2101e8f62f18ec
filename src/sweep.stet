// Piles up weighted rectangles, and sweeps down their rows to find the highest point.
//
// A pile keeps only its rectangles' corners. Its height at a point is the sum of the corners that
// are neither right of that point nor below it. So a rectangle costs the same however large it is,
// and a row with no corners is the same as the one above it.
import ./rects { AnyPoint, Rect, Span, holds }

data Corner { column: Size, change: Int }
data Edge { left: Size, right: Size, change: Int }

// Rows and columns count from the window's top left. There's one more of each than the window has,
// for the corners on its far edges.
pub type Pile { pub readonly window: Rect, rows: List<List<Corner>> }
  claim @window.left < @window.right and @window.top < @window.bottom
  claim @rows.size == @window.bottom - @window.top + 1

pub data Peak { x: Int, y: Int, height: Int }

// The highest point of one row.
data RowPeak { column: Size, height: Int }

spec fn row_total(row: [Corner], column: Int) -> Int {
  row.sum(corner => if corner.column <= column { corner.change } else { 0 })
}

spec fn total(rows: [List<Corner>], column: Int) -> Int { rows.sum(row => row_total(row, column)) }

// The total weight of the rectangles that hold this point of the window.
pub spec fn height_at(pile: Pile, x: Int, y: Int) -> Int {
  if not holds(pile.window, x, y) { return 0 }
  total(pile.rows[..y - pile.window.top + 1], x - pile.window.left)
}

pub fn Pile.new(window: Rect) -> Pile {
  require not window.is_empty()
  claim result.window == window
  claim every p: AnyPoint { height_at(result, p.x, p.y) == 0 }

  Pile { window, rows: List.filled(window.bottom - window.top + 1, List<Corner>()) }
}

// Leaves out whatever is outside the window.
pub fn Pile.add(edit self, rect: Rect, weight: Int) {
  claim @window == old @window
  claim every p: AnyPoint {
    height_at(self, p.x, p.y)
      == height_at(old self, p.x, p.y)
        + if holds(@window, p.x, p.y) and holds(rect, p.x, p.y) { weight } else { 0 }
  }

  part = rect.intersection(@window)
  if part.is_empty() { return }

  (left, right) = (part.left - @window.left, part.right - @window.left)
  width = @window.right - @window.left
  add_edge(edit @rows, width, part.top - @window.top, Edge { left, right, change: weight })
  add_edge(edit @rows, width, part.bottom - @window.top, Edge { left, right, change: -weight })
}

// Raises the edge's columns, in this row and all that are below it.
fn add_edge(edit rows: List<List<Corner>>, width: Size, row: Size, edge: Edge) {
  require row < rows.size, edge.left <= edge.right
  claim rows.size == old rows.size
  claim every p: AnyPoint {
    if 0 <= p.x < width and 0 <= p.y < rows.size {
      total(rows[..p.y + 1], p.x)
        == total((old rows)[..p.y + 1], p.x)
          + if row <= p.y and edge.left <= p.x < edge.right { edge.change } else { 0 }
    }
  }

  // This keeps a pile's memory in proportion to its window, however many rectangles it gets.
  if rows[row].size > 2 * width { rows[row] = merged(rows[row], width) }
  rows[row].push(Corner { column: edge.left, change: edge.change })
  rows[row].push(Corner { column: edge.right, change: -edge.change })
}

// The same row, with one corner for each column.
fn merged(row: [Corner], width: Size) -> List<Corner> {
  claim result.size == width
  claim every column in 0..width { row_total(result, column) == row_total(row, column) }

  var steps = List.filled(width + 1, 0)
  add_corners(edit steps, row)
  var corners = List<Corner>()
  for column in 0..width {
    invariant every upto in 0..width {
      row_total(corners, upto) == steps[..min(upto + 1, column)].sum()
    }

    corners.push(Corner { column, change: steps[column] })
  }

  corners
}

// The square of the distance from a point to the window's middle, in half pixels.
pub spec fn off_middle(window: Rect, x: Int, y: Int) -> Int {
  across = 2 * x + 1 - window.left - window.right
  down = 2 * y + 1 - window.top - window.bottom
  across * across + down * down
}

// The peak is nearer to the window's middle than (x, y), or as near and no later in reading order.
pub spec fn wins_tie(peak: Peak, window: Rect, x: Int, y: Int) -> Bool {
  (ours, theirs) = (off_middle(window, peak.x, peak.y), off_middle(window, x, y))
  ours < theirs or (ours == theirs and (peak.y < y or (peak.y == y and peak.x <= x)))
}

// The peak is higher than a point of this height at (x, y), or as high and wins the tie.
pub spec fn outranks(peak: Peak, window: Rect, x: Int, y: Int, height: Int) -> Bool {
  height < peak.height or (height == peak.height and wins_tie(peak, window, x, y))
}

pub spec fn is_ahead(peak: Peak, gains: Pile, x: Int, y: Int) -> Bool {
  outranks(peak, gains.window, x, y, height_at(gains, x, y))
}

// The highest point of `gains` where `blocks` has no height.
pub fn highest_free_point(gains: Pile, blocks: Pile) -> Peak? {
  require gains.window == blocks.window
  claim if result is some(peak) { is_free_point(peak, gains, blocks) }
  claim every p: AnyPoint {
    if holds(gains.window, p.x, p.y) and height_at(blocks, p.x, p.y) == 0 {
      result is some(peak) and is_ahead(peak, gains, p.x, p.y)
    }
  }

  row_peaks(gains, blocks).min_by(peak => peak.rank(gains.window))
}

spec fn is_free_point(peak: Peak, gains: Pile, blocks: Pile) -> Bool {
  holds(gains.window, peak.x, peak.y)
    and height_at(blocks, peak.x, peak.y) == 0
    and height_at(gains, peak.x, peak.y) == peak.height
}

// For each row that has a point where `blocks` has no height, the highest such point of `gains`.
pub fn row_peaks(gains: Pile, blocks: Pile) -> List<Peak> {
  require gains.window == blocks.window
  claim every peak in result { is_free_point(peak, gains, blocks) }
  claim every p: AnyPoint {
    if holds(gains.window, p.x, p.y) and height_at(blocks, p.x, p.y) == 0 {
      any peak in result { peak.y == p.y and is_ahead(peak, gains, p.x, p.y) }
    }
  }

  window = gains.window
  width = window.right - window.left
  var gain_steps = List.filled(width + 1, 0), block_steps = List.filled(width + 1, 0)
  var in_row: RowPeak? = none, peaks = List<Peak>()
  for row in 0..window.bottom - window.top {
    invariant are_steps_of(gain_steps, gains.rows[..row])
      and are_steps_of(block_steps, blocks.rows[..row])
    invariant row == 0 or is_row_peak(in_row, gain_steps, block_steps)
    invariant every p: AnyPoint {
      if holds(window, p.x, p.y) and p.y < window.top + row and height_at(blocks, p.x, p.y) == 0 {
        any peak in peaks { peak.y == p.y and is_ahead(peak, gains, p.x, p.y) }
      }
    }

    if row == 0 or not gains.rows[row].is_empty() or not blocks.rows[row].is_empty() {
      add_corners(edit gain_steps, gains.rows[row])
      add_corners(edit block_steps, blocks.rows[row])
      in_row = row_peak(gain_steps, block_steps)
    }

    prove are_steps_of(gain_steps, gains.rows[..row + 1])

    if in_row is some(found) { peaks.push(found.in_window(window, window.top + row)) }
  }

  peaks
}

// The same point, as one of row `y` of the window.
fn RowPeak.in_window(self, window: Rect, y: Int) -> Peak {
  claim result == Peak { x: window.left + @column, y, height: @height }

  // Within a row, the column that's nearer to its middle is nearer to the window's too.
  spec width = window.right - window.left
  claim every column in 0..width {
    if wins_tie_in_row(self, width, column) { wins_tie(result, window, window.left + column, y) }
  } by {
    squares_keep_order(2 * @column + 1 - width, 2 * column + 1 - width)
  }

  Peak { x: window.left + @column, y, height: @height }
}

proof fn squares_keep_order(a: Int, b: Int) {
  claim if a.abs() < b.abs() { a * a < b * b }
  claim if a.abs() == b.abs() { a * a == b * b }
}

// The lowest wins.
pub fn Peak.rank(self, window: Rect) -> (Int, Int, Int, Int) {
  (-@height, @off_middle(window), @y, @x)
}

// The square of the distance to the window's middle, in half pixels.
pub fn Peak.off_middle(self, window: Rect) -> Int {
  claim result == off_middle(window, @x, @y)

  across = 2 * @x + 1 - window.left - window.right
  down = 2 * @y + 1 - window.top - window.bottom
  across * across + down * down
}

// A row is kept as steps, which say how much higher each column is than the one before it.
spec fn level(steps: [Int], column: Int) -> Int {
  if 0 <= column < steps.size { steps[..column + 1].sum() } else { 0 }
}

spec fn are_steps_of(steps: [Int], rows: [List<Corner>]) -> Bool {
  every column in 0..steps.size { level(steps, column) == total(rows, column) }
}

// The peak is nearer to the row's middle than `column`, or as near and no further right.
spec fn wins_tie_in_row(peak: RowPeak, width: Int, column: Int) -> Bool {
  (ours, theirs) = ((2 * peak.column + 1 - width).abs(), (2 * column + 1 - width).abs())
  ours < theirs or (ours == theirs and peak.column <= column)
}

spec fn is_ahead_in_row(peak: RowPeak, gains: [Int], column: Int) -> Bool {
  level(gains, column) < peak.height
    or (level(gains, column) == peak.height and wins_tie_in_row(peak, gains.size - 1, column))
}

spec fn is_row_peak(found: RowPeak?, gains: [Int], blocks: [Int]) -> Bool {
  (found is not some(peak)
      or (peak.column < gains.size - 1
        and level(blocks, peak.column) == 0
        and level(gains, peak.column) == peak.height))
    and every column in 0..gains.size - 1 {
      if level(blocks, column) == 0 { found is some(best) and is_ahead_in_row(best, gains, column) }
    }
}

fn add_corners(edit steps: List<Int>, row: [Corner]) {
  claim steps.size == old steps.size
  claim every column in 0..steps.size {
    level(steps, column) == level(old steps, column) + row_total(row, column)
  }

  for corner in row { steps[corner.column] += corner.change }
}

fn row_peak(gains: [Int], blocks: [Int]) -> RowPeak? {
  require gains.size == blocks.size, gains.size > 0
  claim is_row_peak(result, gains, blocks)

  width = gains.size - 1
  var best: RowPeak? = none, height = 0, blocked = 0
  for column in 0..width {
    invariant height == gains[..column].sum() and blocked == blocks[..column].sum()
    invariant if best is some(peak) {
      peak.column < column
        and level(blocks, peak.column) == 0
        and level(gains, peak.column) == peak.height
    }

    height += gains[column]
    blocked += blocks[column]
    if blocked != 0 { continue }

    // Of two columns, the later is nearer the middle if the point halfway between is left of that.
    if best is not some(rival)
        or height > rival.height
        or (height == rival.height and rival.column + column < width - 1) {
      best = RowPeak { column, height }
    }
  }

  best
}

// A single row of a pile. It costs less than a pile to raise a great many parts of it.
pub type Line { pub readonly window: Rect, steps: List<Int> }
  claim @window.left < @window.right and @steps.size == @window.right - @window.left + 1

pub spec fn height_on(line: Line, x: Int) -> Int { level(line.steps, x - line.window.left) }

// It starts at the same height all along.
pub fn Line.new(window: Rect, height: Int) -> Line {
  require not window.is_empty()
  claim result.window == window
  claim every x in window.left..window.right { height_on(result, x) == height }

  var steps = List.filled(window.right - window.left + 1, 0)
  steps[0] = height
  Line { window, steps }
}

// Leaves out whatever is outside the window.
pub inline fn Line.add(edit self, span: Span, weight: Int) {
  claim @window == old @window
  claim every x in @window.left..@window.right {
    height_on(self, x)
      == height_on(old self, x) + if span.left <= x < span.right { weight } else { 0 }
  }

  (left, right) = (max(span.left, @window.left), min(span.right, @window.right))
  if left >= right { return }

  @steps[left - @window.left] += weight
  @steps[right - @window.left] -= weight
}

// The highest point of `gains` where `blocks` has no height, if they're both row `y` of their
// window.
pub fn highest_free_on(gains: Line, blocks: Line, y: Int) -> Peak? {
  require gains.window == blocks.window
  spec window = gains.window
  claim if result is some(peak) {
    peak.y == y
      and window.left <= peak.x < window.right
      and height_on(blocks, peak.x) == 0
      and height_on(gains, peak.x) == peak.height
  }

  claim every x in window.left..window.right {
    if height_on(blocks, x) == 0 {
      result is some(peak) and outranks(peak, window, x, y, height_on(gains, x))
    }
  }

  found = try row_peak(gains.steps, blocks.steps)
  found.in_window(gains.window, y)
}
