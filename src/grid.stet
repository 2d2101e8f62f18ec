// Finds the first of many boxes that a rectangle overlaps, without looking at those far from it.
//
// The plane is cut into equal cells, and a box is listed in each cell that it has a pixel in.
import ./rects { Rect, holds }

type Length = Int where it >= 1
data CellSize { width: Length, height: Length }
data Cell { column: Int, row: Int }

pub type Grid {
  pub readonly boxes: List<Rect>,
  cell_size: CellSize,
  cells: Map<Cell, List<Size>>,
  bounds: Rect,  // No box reaches outside this.
}
  claim every box in @boxes { is_inside(box, @bounds) }
  claim every at, box in @boxes { is_listed(@cells, cells_under(box, @cell_size), at) }

spec fn is_inside(box: Rect, bounds: Rect) -> Bool {
  bounds.left <= box.left
    and bounds.top <= box.top
    and box.right <= bounds.right
    and box.bottom <= bounds.bottom
}

spec fn is_listed(cells: Map<Cell, List<Size>>, block: Rect, at: Int) -> Bool {
  every cell: Cell {
    if holds(block, cell.column, cell.row) { lists(cells, cell, at) }
  }
}

spec fn lists(cells: Map<Cell, List<Size>>, cell: Cell, at: Int) -> Bool {
  cells.get(cell) is some(listed) and listed.has(at)
}

// The columns and rows of the cells that the rectangle has a pixel in.
fn cells_under(rect: Rect, size: CellSize) -> Rect {
  Rect {
    left: rect.left.floor_div(size.width),
    top: rect.top.floor_div(size.height),
    right: rect.right.ceil_div(size.width),
    bottom: rect.bottom.ceil_div(size.height),
  }
}

// The grid starts empty. `expected` only sets the size of its cells, and any box may be added.
pub fn Grid.new(expected: [Rect]) -> Grid {
  claim result.boxes.is_empty()

  Grid {
    boxes: [],
    cell_size: CellSize {
      width: cell_length(expected.map(box => box.right - box.left)),
      height: cell_length(expected.map(box => box.bottom - box.top)),
    },
    cells: Map(),
    bounds: Rect { left: 0, top: 0, right: 0, bottom: 0 },
  }
}

// Twice the root mean square. However the sizes are mixed, the average box is then in just a few
// cells. Going by the longest would let one huge box put all the small ones in a single cell.
fn cell_length(lengths: [Int]) -> Length {
  if lengths.is_empty() { return 1 }
  2 * (lengths.sum(length => length * length) / lengths.size).isqrt() + 1
}

pub fn Grid.add(edit self, box: Rect) {
  claim @boxes == old @boxes + [box]

  list_in(edit @cells, cells_under(box, @cell_size), @boxes.size)
  @boxes.push(box)
  @bounds = Rect {
    left: min(@bounds.left, box.left),
    top: min(@bounds.top, box.top),
    right: max(@bounds.right, box.right),
    bottom: max(@bounds.bottom, box.bottom),
  }
}

fn list_in(edit cells: Map<Cell, List<Size>>, block: Rect, at: Size) {
  claim is_listed(cells, block, at) and keeps_all(cells, old cells)

  for row in block.top..block.bottom {
    invariant is_listed(cells, Rect { ..block, bottom: row }, at) and keeps_all(cells, old cells)

    for column in block.left..block.right {
      invariant is_listed(cells, Rect { ..block, bottom: row }, at) and keeps_all(cells, old cells)
      invariant every done in block.left..column { lists(cells, Cell { column: done, row }, at) }

      cells.get_or_insert(Cell { column, row }, []).push(at)
    }
  }
}

spec fn keeps_all(cells: Map<Cell, List<Size>>, earlier: Map<Cell, List<Size>>) -> Bool {
  every cell: Cell {
    every at: Size {
      if lists(earlier, cell, at) { lists(cells, cell, at) }
    }
  }
}

// The cell of the top left pixel that two rectangles share.
spec fn first_shared(a: Rect, b: Rect, size: CellSize) -> Cell {
  opaque

  claim if a.overlaps(b) {
    holds(cells_under(a, size), result.column, result.row)
      and holds(cells_under(b, size), result.column, result.row)
  } by {
    cell_is_between(a.left, max(a.left, b.left), a.right, size.width)
    cell_is_between(b.left, max(a.left, b.left), b.right, size.width)
    cell_is_between(a.top, max(a.top, b.top), a.bottom, size.height)
    cell_is_between(b.top, max(a.top, b.top), b.bottom, size.height)
  }

  Cell {
    column: max(a.left, b.left).floor_div(size.width),
    row: max(a.top, b.top).floor_div(size.height),
  }
}

proof fn cell_is_between(from: Int, pixel: Int, to: Int, length: Length) {
  require from <= pixel < to
  claim from.floor_div(length) <= pixel.floor_div(length) < to.ceil_div(length)
}

// The index of the first box that shares a pixel with `rect`, or else the number of boxes.
pub fn Grid.find_or_end(self, rect: Rect) -> Size {
  claim result == @boxes.size or (result < @boxes.size and @boxes[result].overlaps(rect))
  claim every at in 0..result { not @boxes[at].overlaps(rect) }

  var first = @boxes.size
  if not rect.overlaps(@bounds) { return first }

  block = cells_under(rect, @cell_size)
  for row in block.top..block.bottom {
    for column in block.left..block.right {
      // Any earlier box that overlaps is listed in a cell that's still to come.
      invariant every at in 0..first {
        cell = first_shared(@boxes[at], rect, @cell_size)
        if @boxes[at].overlaps(rect) {
          cell.row > row or (cell.row == row and cell.column >= column)
        }
      }

      listed = @cells.get(Cell { column, row }) else continue
      spec before = first
      for nth, at in listed {
        invariant first <= before
          and every done in listed[..nth] { done >= first or not @boxes[done].overlaps(rect) }

        if at < first and @boxes[at].overlaps(rect) { first = at }
      }
    }
  }

  first
}
