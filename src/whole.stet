// The search knows the panels only as rectangles. This proves that a marker which it counts as
// shown is whole among their true shapes, and the other way round. Nothing here runs.
import ./rects { AnyPoint, any_holds, holds }
import ./screens { Marker, Screen, View, is_shown, pixel, shift_at }
import ./shapes { Shape, are_rects_of, covers_pixel }

// How many worlds east of the marker's position one of its copies is.
spec data Laps { count: Int }

// Some copy of the marker is whole. A map that's narrower than the screen has only the one.
pub spec fn is_whole(screen: Screen, shapes: [Shape], marker: Marker, view: View) -> Bool {
  world = 256 << view.zoom
  any laps: Laps {
    (laps.count == 0 or world >= screen.width)
      and is_whole_at(screen, shapes, marker, view, laps.count * world)
  }
}

// Drawn `east` pixels from its position, every pixel of the marker is on the screen, and no shape
// covers any part of it.
spec fn is_whole_at(
  screen: Screen,
  shapes: [Shape],
  marker: Marker,
  view: View,
  east: Int,
) -> Bool {
  left = pixel(marker.x, view.zoom) + east - marker.icon.anchor_x - (view.x - screen.width / 2)
  top = pixel(marker.y, view.zoom) - marker.icon.anchor_y - (view.y - screen.height / 2)
  every p: AnyPoint {
    if left <= p.x < left + marker.icon.width and top <= p.y < top + marker.icon.height {
      is_visible(screen, shapes, p)
    }
  }
}

spec fn is_visible(screen: Screen, shapes: [Shape], p: AnyPoint) -> Bool {
  0 <= p.x < screen.width
    and 0 <= p.y < screen.height
    and every shape in shapes { not covers_pixel(shape, p.x, p.y) }
}

// No hidden marker counts as shown, and no whole one counts as hidden.
pub proof fn shown_means_whole(screen: Screen, shapes: [Shape], marker: Marker, view: View) {
  require are_rects_of(screen.panels, shapes, screen.height)
  claim is_shown(screen, marker, view.zoom, view.x, view.y)
    == is_whole(screen, shapes, marker, view)

  spec world = 256 << view.zoom
  spec shift = shift_at(screen, marker, view.zoom, view.x)
  copy_shown_means_whole(screen, shapes, marker, view, shift)

  // The copy that the search looks at is one of the marker's.
  spec drawn = Laps { count: shift.floor_div(world) }
  prove drawn.count * world == shift

  // No other can be whole.
  prove every laps: Laps {
    if (laps.count == 0 or world >= screen.width)
        and is_whole_at(screen, shapes, marker, view, laps.count * world) {
      laps.count * world == shift
    }
  } by {
    copy_shown_means_whole(screen, shapes, marker, view, laps.count * world)
    screens.only_copy_on_screen(screen, marker, view.zoom, laps.count * world, view.x)
  }
}

proof fn copy_shown_means_whole(
  screen: Screen,
  shapes: [Shape],
  marker: Marker,
  view: View,
  shift: Int,
) {
  require are_rects_of(screen.panels, shapes, screen.height)
  claim screens.is_copy_shown(screen, marker, view.zoom, shift, view.x, view.y)
    == is_whole_at(screen, shapes, marker, view, shift)

  spec left =
    pixel(marker.x, view.zoom) + shift - marker.icon.anchor_x - (view.x - screen.width / 2)
  spec top = pixel(marker.y, view.zoom) - marker.icon.anchor_y - (view.y - screen.height / 2)
  spec right = left + marker.icon.width
  spec bottom = top + marker.icon.height
  if is_whole_at(screen, shapes, marker, view, shift) {
    prove is_visible(screen, shapes, AnyPoint { x: left, y: top })
    prove is_visible(screen, shapes, AnyPoint { x: right - 1, y: bottom - 1 })
    prove every panel in screen.panels {
      right <= panel.left or panel.right <= left or bottom <= panel.top or panel.bottom <= top
    } by {
      spec corner = AnyPoint { x: max(left, panel.left), y: max(top, panel.top) }
      prove if corner.x < right and corner.y < bottom { is_visible(screen, shapes, corner) }
      prove if holds(panel, corner.x, corner.y) { any_holds(screen.panels, corner.x, corner.y) }
    }
  }
}
