// Which of two views wins if they have the same score. NOTES.md gives this rule in words.
import ./screens { Marker, Screen, View, Zoom, is_shift, pixel, shift_at }

// A tie goes to the closest zoom, then to the view that has the required markers closest together,
// then to the center that's nearest to putting them in the middle of the screen, then to the
// northern one and then to the western.
pub spec fn wins_tie(
  screen: Screen,
  required: [Marker],
  view: View,
  zoom: Zoom,
  x: Int,
  y: Int,
) -> Bool {
  if view.zoom != zoom { return view.zoom > zoom }

  wider_by = spread(screen, required, zoom, view.x) - spread(screen, required, zoom, x)
  if wider_by != 0 { return wider_by < 0 }

  ours = off_center(screen, required, zoom, view.x, view.y)
  theirs = off_center(screen, required, zoom, x, y)
  is_western = easting(screen, required, zoom, view.x) <= easting(screen, required, zoom, x)
  ours < theirs or (ours == theirs and (view.y < y or (view.y == y and is_western)))
}

// The smallest box around some markers, in the map's pixels, as a view with center `x` draws them.
pub spec data Bounds { left: Int, top: Int, right: Int, bottom: Int }

pub spec fn bounds_of(screen: Screen, markers: [Marker], zoom: Zoom, x: Int) -> Bounds {
  last = markers.last() else return Bounds { left: 0, top: 0, right: 0, bottom: 0 }
  left = pixel(last.x, zoom) + shift_at(screen, last, zoom, x) - last.icon.anchor_x
  top = pixel(last.y, zoom) - last.icon.anchor_y
  (right, bottom) = (left + last.icon.width, top + last.icon.height)
  if markers.size == 1 { return Bounds { left, top, right, bottom } }

  others = bounds_of(screen, markers[..markers.size - 1], zoom, x)
  Bounds {
    left: min(left, others.left),
    top: min(top, others.top),
    right: max(right, others.right),
    bottom: max(bottom, others.bottom),
  }
}

// How wide the box around the markers is. That depends on which of their copies the view draws.
pub spec fn spread(screen: Screen, markers: [Marker], zoom: Zoom, x: Int) -> Int {
  bounds = bounds_of(screen, markers, zoom, x)
  bounds.right - bounds.left
}

// How far this center puts the box around the markers from the middle of the screen. It's the
// square of the distance, in half pixels.
pub spec fn off_center(screen: Screen, markers: [Marker], zoom: Zoom, x: Int, y: Int) -> Int {
  opaque
  bounds = bounds_of(screen, markers, zoom, x)
  (screen_left, screen_top) = (x - screen.width / 2, y - screen.height / 2)
  across = (2 * screen_left + screen.width) - (bounds.left + bounds.right)
  down = (2 * screen_top + screen.height) - (bounds.top + bounds.bottom)
  across * across + down * down
}

// How far east a center is, on the copy of the world that has the first marker's own position.
// Centers that are whole worlds apart give the same view, and have the same easting.
pub spec fn easting(screen: Screen, markers: [Marker], zoom: Zoom, x: Int) -> Int {
  if markers.first() is some(first) { x - shift_at(screen, first, zoom, x) } else { x }
}

pub proof fn bounds_follow_center(
  screen: Screen,
  markers: [Marker],
  zoom: Zoom,
  x: Int,
  shift: Int,
) {
  require is_shift(screen, zoom, shift), markers.size > 0

  spec bounds = bounds_of(screen, markers, zoom, x)
  claim bounds_of(screen, markers, zoom, x - shift)
    == Bounds { ..bounds, left: bounds.left - shift, right: bounds.right - shift }

  screens.shift_follows_center(screen, markers[markers.size - 1], zoom, x, shift)
  if markers.size > 1 {
    bounds_follow_center(screen, markers[..markers.size - 1], zoom, x, shift)
  }
}
