import ./samples { marker_at }

test pixel {
  100 << 22, 10      => 100
  100 << 22, 11      => 200
  101 << 22, 9       => 51
  (101 << 22) - 1, 9 => 50
  -3 << 20, 10       => -1
  1 << 40, 0         => 256
  1 << 40, 30        => 274_877_906_944
}

test "markers that touch don't overlap" {
  (screen, car) = (Screen(20, 10, []), marker_at(5, 3, 4, 3))
  (x, y) = each((3, 3), (9, 3), (5, 1), (5, 6))
  expect not screen.overlaps(car, marker_at(x, y), 10)
  expect screen.overlaps(car, marker_at(4, 2), 10) and screen.overlaps(car, marker_at(8, 5), 10)
}

test "markers a world apart overlap only if the map repeats" {
  (a, b) = (marker_at(0, 0), marker_at(255 << 10, 0))
  expect Screen(256, 10, []).overlaps(a, b, 0) and Screen(256, 10, []).overlaps(b, a, 0)
  expect not Screen(257, 10, []).overlaps(a, b, 0)
}
