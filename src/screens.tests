import ./samples { box, marker_at }

test pixel {
  100 << 22, 10      => 100
  100 << 22, 11      => 200
  101 << 22, 9       => 51
  (101 << 22) - 1, 9 => 50
  -3 << 20, 10       => -1
  1 << 40, 0         => 256
  1 << 40, 30        => 274_877_906_944
}

// This view draws each pixel of the map at the same pixel of a screen that's 20 by 10.
const home = View { zoom: 10, x: 10, y: 5 }

test "a marker may touch the screen's edge, but not cross it" {
  screen = Screen(20, 10, [])
  expect screen.shows(marker_at(0, 0), home) and screen.shows(marker_at(18, 8), home)
  (x, y) = each((-1, 0), (0, -1), (19, 8), (18, 9))
  expect not screen.shows(marker_at(x, y), home)
}

test "a marker may touch a panel, but not share a pixel with it" {
  screen = Screen(20, 10, [box(5, 3, 4, 4)])
  expect screen.shows(marker_at(3, 3), home) and screen.shows(marker_at(8, 7), home)
  expect not screen.shows(marker_at(4, 2), home) and not screen.shows(marker_at(8, 6), home)
}

test "a pin stands above its position" {
  screen = Screen(20, 10, [])
  icon = Icon { width: 4, height: 6, anchor_x: 2, anchor_y: 6 }
  expect screen.shows(Marker { ..marker_at(2, 10), icon }, home)
  expect not screen.shows(Marker { ..marker_at(2, 5), icon }, home)
}

test "each center that shows a marker is in just one rectangle" {
  marker = marker_at(100, 50, 3, 2)
  icons: List<Icon> = if each(true, false) { [marker.icon] } else { [] }
  screen = Screen(21, 10, [box(-2, -2, 8, 5), box(4, 1, 5, 5), box(15, 8, 6, 2)], icons)
  window = box(each(85, 94), 40, 21, 20)
  centers = screen.centers_showing(marker, 10, window)
  for y in window.top..window.bottom {
    for x in window.left..window.right {
      expect centers.count(rect => rect.has(x, y))
        == Int(screen.shows(marker, View { zoom: 10, x, y }))
    }
  }
}

test "only a screen with ragged panels has stencils, and they show the same markers" {
  marker = marker_at(100, 50, 3, 2)
  expect Screen(800, 480, [box(0, 0, 200, 90)], [marker.icon]).stencils.is_empty()

  slope = List.filled_by(30, y => box(0, y, y + 1, 1))
  (quick, plain) = (Screen(40, 30, slope, [marker.icon]), Screen(40, 30, slope))
  expect quick.stencils.has(marker.icon)
  for y in 30..70 {
    for x in 75..125 {
      view = View { zoom: 10, x, y }
      expect quick.shows(marker, view) == plain.shows(marker, view)
    }
  }
}

test "markers that touch don't overlap" {
  (screen, car) = (Screen(20, 10, []), marker_at(5, 3, 4, 3))
  (x, y) = each((3, 3), (9, 3), (5, 1), (5, 6))
  expect not screen.overlaps(car, marker_at(x, y), 10)
  expect screen.overlaps(car, marker_at(4, 2), 10) and screen.overlaps(car, marker_at(8, 5), 10)
}

test "markers a world apart overlap only if the map repeats" {
  (a, b) = (marker_at(0, 0), marker_at(255 << 10, 0))
  expect Screen(256, 10, []).overlaps(a, b, 0) and Screen(256, 10, []).overlaps(b, a, 0)
  expect not Screen(257, 10, []).overlaps(a, b, 0)
}
