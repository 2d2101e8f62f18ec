// What a screen with panels shows of the map, in a given view.
import ./rects { AnyPoint, Rect, holds }

pub const max_side = 65_535
pub const max_zoom = 30

// A marker's position is kept in the pixels of this zoom, which is finer than any view's.
pub const fine_zoom = 32

pub type Side = Int where 1 <= it <= max_side
pub type Offset = Int where -max_side <= it <= max_side
pub type Zoom = Int where 0 <= it <= max_zoom

// The world is 2^40 fine pixels wide. A position across the 180th meridian may be beyond its edge.
pub type Fine = Int where -(1 << 41) <= it <= 1 << 41

// The box that's drawn for a marker. The anchor is the point of the box that sits on the marker's
// position, measured from the box's top left corner.
pub data Icon { width: Side, height: Side, anchor_x: Offset, anchor_y: Offset }
pub data Marker { x: Fine, y: Fine, icon: Icon }

// x and y are the map's pixel that's drawn in the middle of the screen.
pub data View { zoom: Zoom, x: Int, y: Int }

pub type Screen {
  pub readonly width: Side,
  pub readonly height: Side,
  pub readonly panels: List<Rect>,
}

pub fn Screen.new(width: Side, height: Side, panels: [Rect]) -> Screen {
  claim result.width == width and result.height == height and result.panels == panels

  Screen { width, height, panels }
}

// With its anchor at (x, y), the icon is all on the screen and shares no pixel with a panel.
pub spec fn is_clear(screen: Screen, icon: Icon, x: Int, y: Int) -> Bool {
  (left, top) = (x - icon.anchor_x, y - icon.anchor_y)
  (right, bottom) = (left + icon.width, top + icon.height)
  0 <= left
    and right <= screen.width
    and 0 <= top
    and bottom <= screen.height
    and every panel in screen.panels {
      right <= panel.left or panel.right <= left or bottom <= panel.top or panel.bottom <= top
    }
}

// The view with this zoom and center shows all of the marker.
pub spec fn is_shown(screen: Screen, marker: Marker, zoom: Zoom, x: Int, y: Int) -> Bool {
  is_copy_shown(screen, marker, zoom, shift_at(screen, marker, zoom, x), x, y)
}

pub spec fn shows_all(screen: Screen, markers: [Marker], zoom: Zoom, x: Int, y: Int) -> Bool {
  every marker in markers { is_shown(screen, marker, zoom, x, y) }
}

// The world repeats from east to west, and so does a marker. A copy is named by its shift, which is
// how many pixels east of the marker's position it is.
pub spec fn is_copy_shown(
  screen: Screen,
  marker: Marker,
  zoom: Zoom,
  shift: Int,
  x: Int,
  y: Int,
) -> Bool {
  is_clear(
    screen,
    marker.icon,
    pixel(marker.x, zoom) + shift - x + screen.width / 2,
    pixel(marker.y, zoom) - y + screen.height / 2,
  )
}

pub fn world_size(zoom: Zoom) -> Int { 256 << zoom }

// A map that's narrower than the screen is drawn just once.
pub fn Screen.repeats(self, zoom: Zoom) -> Bool { world_size(zoom) >= @width }

// The map has a copy of everything this far east.
pub spec fn is_shift(screen: Screen, zoom: Zoom, shift: Int) -> Bool {
  opaque
  if screen.repeats(zoom) { shift.floor_mod(world_size(zoom)) == 0 } else { shift == 0 }
}

// The only copy that a view with this center could show, which is the first that doesn't cross the
// screen's left edge. The next one is a whole world further on, so it's off the screen.
pub spec fn shift_at(screen: Screen, marker: Marker, zoom: Zoom, x: Int) -> Int {
  opaque

  claim is_shift(screen, zoom, result)

  left = left_edge(screen, marker, zoom, x)
  if screen.repeats(zoom) { left.floor_mod(world_size(zoom)) - left } else { 0 }
}

// The screen's column where the marker's box starts, if it isn't shifted.
pub spec fn left_edge(screen: Screen, marker: Marker, zoom: Zoom, x: Int) -> Int {
  pixel(marker.x, zoom) - marker.icon.anchor_x - x + screen.width / 2
}

// The two boxes share a pixel, as a view with center `x` draws them. Touching isn't enough.
pub spec fn share_pixel(screen: Screen, a: Marker, b: Marker, zoom: Zoom, x: Int) -> Bool {
  a_left = left_edge(screen, a, zoom, x) + shift_at(screen, a, zoom, x)
  b_left = left_edge(screen, b, zoom, x) + shift_at(screen, b, zoom, x)
  (a_top, b_top) = (pixel(a.y, zoom) - a.icon.anchor_y, pixel(b.y, zoom) - b.icon.anchor_y)
  max(a_left, b_left) < min(a_left + a.icon.width, b_left + b.icon.width)
    and max(a_top, b_top) < min(a_top + a.icon.height, b_top + b.icon.height)
}

// No two of the markers overlap. One that's listed twice overlaps itself.
pub spec fn are_apart(screen: Screen, markers: [Marker], zoom: Zoom, x: Int) -> Bool {
  every at in 0..markers.size {
    every other in markers[..at] { not share_pixel(screen, other, markers[at], zoom, x) }
  }
}

// No edge, panel or required marker hides any part of a place's marker.
pub spec fn is_seen(
  screen: Screen,
  required: [Marker],
  marker: Marker,
  zoom: Zoom,
  x: Int,
  y: Int,
) -> Bool {
  is_shown(screen, marker, zoom, x, y)
    and every above in required { not share_pixel(screen, above, marker, zoom, x) }
}

pub proof fn only_copy_on_screen(screen: Screen, marker: Marker, zoom: Zoom, shift: Int, x: Int) {
  about is_shift(screen, zoom, shift), shift_at(screen, marker, zoom, x)
  claim if is_shift(screen, zoom, shift)
      and 0 <= left_edge(screen, marker, zoom, x) + shift < screen.width {
    shift_at(screen, marker, zoom, x) == shift
  }
}

// A center that's whole worlds away draws each marker at the same spot.
pub proof fn shift_follows_center(screen: Screen, marker: Marker, zoom: Zoom, x: Int, shift: Int) {
  require is_shift(screen, zoom, shift)
  claim shift_at(screen, marker, zoom, x - shift) == shift_at(screen, marker, zoom, x) - shift
}

pub fn Screen.shift(self, marker: Marker, zoom: Zoom, x: Int) -> Int {
  claim result == shift_at(self, marker, zoom, x)

  // The world's size is a power of two, and a mask is much quicker than a division.
  left = pixel(marker.x, zoom) - marker.icon.anchor_x - x + @width / 2
  if @repeats(zoom) { (left & (world_size(zoom) - 1)) - left } else { 0 }
}

// The nearest whole pixel at this zoom. Halfway between two, it's the later one.
pub fn pixel(position: Fine, zoom: Zoom) -> Fine { ((position >> (fine_zoom - 1 - zoom)) + 1) >> 1 }

// The other claims call `pixel` as the code does, so they wouldn't notice a slip in it.
pub proof fn pixel_is_nearest(position: Fine, zoom: Zoom) {
  spec size = 1 << (fine_zoom - zoom)
  claim -size <= 2 * (position - pixel(position, zoom) * size) < size
}

// The screen's pixels where the anchor can be with the icon all on the screen.
pub fn Screen.spots_inside(self, icon: Icon) -> Rect {
  Rect {
    left: icon.anchor_x,
    top: icon.anchor_y,
    right: @width - icon.width + icon.anchor_x + 1,
    bottom: @height - icon.height + icon.anchor_y + 1,
  }
}

// The centers that put the copy's anchor on one of the spots. As the center goes one way, the
// marker goes the other, so this is their mirror image.
pub fn Screen.centers_for(self, spots: Rect, marker: Marker, zoom: Zoom, shift: Int) -> Rect {
  x = pixel(marker.x, zoom) + shift + @width / 2 + 1
  y = pixel(marker.y, zoom) + @height / 2 + 1
  Rect {
    left: x - spots.right,
    top: y - spots.bottom,
    right: x - spots.left,
    bottom: y - spots.top,
  }
}

// The centers that keep this copy on the screen, though a panel may cover it.
pub fn Screen.reach(self, marker: Marker, zoom: Zoom, shift: Int) -> Rect {
  claim result.right - result.left <= @width and result.bottom - result.top <= @height
  claim every p: AnyPoint {
    if is_copy_shown(self, marker, zoom, shift, p.x, p.y) { holds(result, p.x, p.y) }
  }

  @centers_for(@spots_inside(marker.icon), marker, zoom, shift)
}

// The shifts of the copies that some center in the window keeps on the screen. The window is no
// wider than the screen, so there are at most two.
pub fn Screen.copies(self, marker: Marker, zoom: Zoom, window: Rect) -> List<Int> {
  proved require window.right - window.left <= @width
  claim result.size <= 2 and (result.size < 2 or result[0] != result[1])
  claim every shift in result {
    is_shift(self, zoom, shift) and @reach(marker, zoom, shift).overlaps(window)
  }

  claim every p: AnyPoint {
    if holds(window, p.x, p.y) and is_shown(self, marker, zoom, p.x, p.y) {
      result.has(shift_at(self, marker, zoom, p.x))
    }
  }

  var shifts = List<Int>()
  (west, east) = (@shift(marker, zoom, window.left), @shift(marker, zoom, window.right - 1))
  if @reach(marker, zoom, west).overlaps(window) { shifts.push(west) }
  if east != west and @reach(marker, zoom, east).overlaps(window) { shifts.push(east) }

  shifts
}

// The map's row where the marker's box starts.
pub fn top_of(marker: Marker, zoom: Zoom) -> Int { pixel(marker.y, zoom) - marker.icon.anchor_y }

// Whether the markers overlap, which is the same in every view at this zoom that shows them both.
pub fn Screen.overlaps(self, a: Marker, b: Marker, zoom: Zoom) -> Bool {
  claim every p: AnyPoint {
    if is_shown(self, a, zoom, p.x, p.y) and is_shown(self, b, zoom, p.x, p.y) {
      result == share_pixel(self, a, b, zoom, p.x)
    }
  }

  if not -b.icon.height < top_of(b, zoom) - top_of(a, zoom) < a.icon.height { return false }

  across = (pixel(b.x, zoom) - b.icon.anchor_x) - (pixel(a.x, zoom) - a.icon.anchor_x)
  if not @repeats(zoom) { return -b.icon.width < across < a.icon.width }

  east = across.floor_mod(world_size(zoom))

  // A view draws b's nearest copy to the east of a, or else its nearest to the west.
  prove every p: AnyPoint {
    drawn = across + shift_at(self, b, zoom, p.x) - shift_at(self, a, zoom, p.x)
    drawn == east or drawn == east - world_size(zoom)
  }

  east < a.icon.width or world_size(zoom) - east < b.icon.width
}

// The zoom alone decides whether the required markers overlap.
pub proof fn apart_in_every_view(screen: Screen, markers: [Marker], view: View) {
  require shows_all(screen, markers, view.zoom, view.x, view.y)
  claim every p: AnyPoint {
    if shows_all(screen, markers, view.zoom, p.x, p.y) {
      are_apart(screen, markers, view.zoom, p.x) == are_apart(screen, markers, view.zoom, view.x)
    }
  }

  // `overlaps` answers for both views, and isn't given a center.
  prove every a in markers {
    every b in markers {
      screen.overlaps(a, b, view.zoom) == share_pixel(screen, a, b, view.zoom, view.x)
    }
  }
}
