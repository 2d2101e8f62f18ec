import ./samples { box, marker_at }

// This view draws each pixel of the map at the same pixel of a screen that's 20 by 10.
const home = View { zoom: 10, x: 10, y: 5 }

test "a marker may touch the screen's edge, but not cross it" {
  spots = ClearSpots(Screen(20, 10, []))
  expect spots.shows(marker_at(0, 0), home) and spots.shows(marker_at(18, 8), home)
  (x, y) = each((-1, 0), (0, -1), (19, 8), (18, 9))
  expect not spots.shows(marker_at(x, y), home)
}

test "a marker may touch a panel, but not share a pixel with it" {
  spots = ClearSpots(Screen(20, 10, [box(5, 3, 4, 4)]))
  expect spots.shows(marker_at(3, 3), home) and spots.shows(marker_at(8, 7), home)
  expect not spots.shows(marker_at(4, 2), home) and not spots.shows(marker_at(8, 6), home)
}

test "a pin stands above its position" {
  spots = ClearSpots(Screen(20, 10, []))
  icon = Icon { width: 4, height: 6, anchor_x: 2, anchor_y: 6 }
  expect spots.shows(Marker { ..marker_at(2, 10), icon }, home)
  expect not spots.shows(Marker { ..marker_at(2, 5), icon }, home)
}

test "each center that shows a marker is in just one rectangle" {
  marker = marker_at(100, 50, 3, 2)
  icons: List<Icon> = if each(true, false) { [marker.icon] } else { [] }

  // The short screen counts as ragged, and the tall one doesn't.
  height = each(10, 400)
  panels = [box(-2, -2, 8, 5), box(4, 1, 5, 5), box(15, 8, 6, 2)]
  spots = ClearSpots(Screen(21, height, panels), icons)
  expect (spots.known is :ragged(_)) == (height == 10 and not icons.is_empty())

  window = box(each(85, 94), 35 + height / 2, 21, 20)
  centers = spots.centers_showing(marker, 10, window)
  for y in window.top..window.bottom {
    for x in window.left..window.right {
      expect centers.count(rect => rect.has(x, y))
        == Int(spots.shows(marker, View { zoom: 10, x, y }))
    }
  }
}

test "only a screen with ragged panels has stencils, and they show the same markers" {
  marker = marker_at(100, 50, 3, 2)
  expect ClearSpots(Screen(800, 480, [box(0, 0, 200, 90)]), [marker.icon]).known is :simple(_)

  slope = Screen(40, 30, List.filled_by(30, y => box(0, y, y + 1, 1)))
  (quick, plain) = (ClearSpots(slope, [marker.icon]), ClearSpots(slope))
  expect quick.known is :ragged(stencils) and stencils.has(marker.icon)
  for y in 30..70 {
    for x in 75..125 {
      view = View { zoom: 10, x, y }
      expect quick.shows(marker, view) == plain.shows(marker, view)
    }
  }
}
