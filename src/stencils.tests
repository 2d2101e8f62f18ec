import ./samples { box }

type Small = Int where 0 <= it <= 9

test "a stencil has the points of its pieces" (pieces: List<(Small, Small, Small, Small)>) {
  boxes = pieces.map(((x, y, width, height)) => box(x - 3, y - 3, width, height))
  stencil = Stencil(-3, 18, boxes)
  for y in -4..16 {
    for x in -4..16 {
      expect stencil.has(x, y) == boxes.any(piece => piece.has(x, y))
    }
  }
}
