import ./samples { box }

type Small = Int where 0 <= it <= 9
data Patch { x: Small, y: Small, width: Small, height: Small, weight: Small }

fn Patch.rect(self) -> Rect { box(@x - 3, @y - 3, @width, @height) }

fn pile_of(window: Rect, patches: [Patch]) -> Pile {
  var pile = Pile(window)
  for patch in patches { pile.add(patch.rect(), patch.weight) }
  pile
}

fn weight_at(patches: [Patch], x: Int, y: Int) -> Int {
  patches.sum(patch => if patch.rect().has(x, y) { Int(patch.weight) } else { 0 })
}

test "with nothing to gain, the middle wins" {
  window = box(10, 20, 5, 7)
  expect highest_free_point(Pile(window), Pile(window)) == Peak { x: 12, y: 23, height: 0 }
}

test "rectangles that only touch don't add up" {
  window = box(0, 0, 9, 1)
  var gains = Pile(window)
  gains.add(box(0, 0, 2, 1), 3)
  gains.add(box(2, 0, 7, 1), 2)
  expect highest_free_point(gains, Pile(window)) == Peak { x: 1, y: 0, height: 3 }
}

test "a window that's all blocked has no point" {
  window = box(0, 0, 4, 4)
  var blocks = Pile(window)
  blocks.add(box(-9, -9, 99, 99), 1)
  expect highest_free_point(Pile(window), blocks) is none
}

test "the sweep agrees with a look at every point, ties included" (
  gains: List<Patch>,
  blocks: List<Patch>,
  width: Small,
  height: Small,
) {
  window = box(-1, 0, width + 1, height + 1)
  var free = List<Peak>()
  for y in 0..=height {
    for x in -1..width {
      if weight_at(blocks, x, y) == 0 { free.push(Peak { x, y, height: weight_at(gains, x, y) }) }
    }
  }

  free.sort_by(
    peak => (
      -peak.height,
      (F64(peak.x + 1) - F64(width) / 2.0).powi(2) + (F64(peak.y) - F64(height) / 2.0).powi(2),
    )
  )
  expect highest_free_point(pile_of(window, gains), pile_of(window, blocks)) == free.first()
}

fn line_of(window: Rect, patches: [Patch], y: Int) -> Line {
  var line = Line(window, 0)
  for patch in patches {
    rect = patch.rect()
    if rect.top <= y < rect.bottom {
      line.add(Span { left: rect.left, right: rect.right }, patch.weight)
    }
  }

  line
}

test "lines have the same peaks as a pile's rows" (
  gains: List<Patch>,
  blocks: List<Patch>,
  width: Small,
) {
  window = box(-1, 0, width + 1, 6)
  peaks = List.filled_by(
    6,
    y => highest_free_on(line_of(window, gains, y), line_of(window, blocks, y), y),
  )
  expect peaks.filter_map(peak => peak)
    == row_peaks(pile_of(window, gains), pile_of(window, blocks))
}

test "a pile of many rectangles stays small, and loses no weight" {
  window = box(0, 0, 10, 3)
  var gains = Pile(window)
  for n in 0..1000 { gains.add(box(n % 10, 1, 3, 1), n % 10) }
  expect gains.rows.all(row => row.size <= 22)
  expect highest_free_point(gains, Pile(window)) == Peak { x: 9, y: 1, height: 2400 }
}
