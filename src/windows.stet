// Finds the centers that keep all the required markers on the screen, whatever the panels cover.
// They form a few rectangles, called windows, and the search looks nowhere else.
import ./rects { AnyPoint, Rect, any_holds, holds }
import ./screens { Marker, Screen, Zoom, is_shown, shows_all }
import ./ties { Bounds, bounds_of, easting }

// They hold every center that shows all the markers, with the first one at its own position.
pub spec fn are_windows(windows: [Rect], screen: Screen, markers: [Marker], zoom: Zoom) -> Bool {
  (every window in windows { is_window(window, screen, markers, zoom) }) and every p: AnyPoint {
    if shows_all(screen, markers, zoom, p.x, p.y) and easting(screen, markers, zoom, p.x) == p.x {
      any_holds(windows, p.x, p.y)
    }
  }
}

// All of its centers draw the same copies of the markers.
pub spec fn is_window(window: Rect, screen: Screen, markers: [Marker], zoom: Zoom) -> Bool {
  0 < window.right - window.left <= screen.width
    and 0 < window.bottom - window.top <= screen.height
    and every x in window.left..window.right {
      is_reach_of(window, screen, bounds_of(screen, markers, zoom, x))
        and easting(screen, markers, zoom, x) == x
    }
}

// The window is the centers that keep all of `bounds` on the screen.
spec fn is_reach_of(window: Rect, screen: Screen, bounds: Bounds) -> Bool {
  window.left == bounds.right + screen.width / 2 - screen.width
    and window.top == bounds.bottom + screen.height / 2 - screen.height
    and window.right == bounds.left + screen.width / 2 + 1
    and window.bottom == bounds.top + screen.height / 2 + 1
}

// The centers that keep every marker on the screen. There's a window for each way of fitting them
// on it, so usually one. But a screen that shows most of the world may have room for the turn on
// either side of the car. Together the windows are no larger than the screen, which is what bounds
// the sweep's work.
pub fn windows_for(screen: Screen, markers: [Marker], zoom: Zoom) -> List<Rect> {
  require markers.size > 0
  claim are_windows(result, screen, markers, zoom)

  first = screen.reach(markers[0], zoom, 0)
  var windows: List<Rect> = if first.is_empty() { [] } else { [first] }
  for at in 1..markers.size {
    // Each marker narrows the windows of those before it.
    invariant are_windows(windows, screen, markers[..at], zoom)

    windows = all_narrowed(windows, screen, markers[..at + 1], zoom)
  }

  windows
}

fn all_narrowed(windows: [Rect], screen: Screen, markers: [Marker], zoom: Zoom) -> List<Rect> {
  proved require markers.size > 1, are_windows(windows, screen, markers[..markers.size - 1], zoom)
  claim are_windows(result, screen, markers, zoom)

  var parts = List<Rect>()
  for at, window in windows {
    invariant every p: AnyPoint {
      if any_holds(windows[..at], p.x, p.y) and shows_all(screen, markers, zoom, p.x, p.y) {
        any_holds(parts, p.x, p.y)
      }
    }

    parts.append(narrowed(window, screen, markers, zoom))
  }

  parts
}

// The parts of the window that keep the last of the markers on the screen too.
fn narrowed(window: Rect, screen: Screen, markers: [Marker], zoom: Zoom) -> List<Rect> {
  proved require markers.size > 1, is_window(window, screen, markers[..markers.size - 1], zoom)
  claim every part in result { is_window(part, screen, markers, zoom) }
  claim every p: AnyPoint {
    if holds(window, p.x, p.y) and is_shown(screen, markers[markers.size - 1], zoom, p.x, p.y) {
      any_holds(result, p.x, p.y)
    }
  }

  marker = markers[markers.size - 1]
  screen.copies(marker, zoom, window)
    .map(shift => window.intersection(screen.reach(marker, zoom, shift)))
}
