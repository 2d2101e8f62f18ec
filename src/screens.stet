// What a screen with panels shows of the map, in a given view.
import ./rects { AnyPoint, Rect, depth, holds }

pub const max_side = 65_535
pub const max_zoom = 30

// A marker's position is kept in the pixels of this zoom, which is finer than any view's.
pub const fine_zoom = 32

pub type Side = Int where 1 <= it <= max_side
pub type Offset = Int where -max_side <= it <= max_side
pub type Zoom = Int where 0 <= it <= max_zoom

// The world is 2^40 fine pixels wide. A drive across the 180th meridian goes beyond its edge.
pub type Fine = Int where -(1 << 41) <= it <= 1 << 41

// The box that's drawn for a marker. The anchor is the point of the box that sits on the marker's
// position, measured from the box's top left corner.
pub data Icon { width: Side, height: Side, anchor_x: Offset, anchor_y: Offset }
pub data Marker { x: Fine, y: Fine, icon: Icon }

// x and y are the map's pixel that's drawn in the middle of the screen.
pub data View { zoom: Zoom, x: Int, y: Int }

pub type Screen {
  pub readonly width: Side,
  pub readonly height: Side,
  pub readonly panels: List<Rect>,
  // Many markers share an icon, so its clear spots are worked out only once.
  known_spots: Map<Icon, List<Rect>>,
}
  claim every icon, spots in @known_spots { are_clear_spots(spots, @width, @height, @panels, icon) }

// With its anchor at (x, y), the icon is all on the screen and shares no pixel with a panel.
pub spec fn is_clear(width: Int, height: Int, panels: [Rect], icon: Icon, x: Int, y: Int) -> Bool {
  (left, top) = (x - icon.anchor_x, y - icon.anchor_y)
  (right, bottom) = (left + icon.width, top + icon.height)
  0 <= left and right <= width and 0 <= top and bottom <= height and every panel in panels {
    right <= panel.left or panel.right <= left or bottom <= panel.top or panel.bottom <= top
  }
}

spec fn are_clear_spots(
  spots: [Rect],
  width: Int,
  height: Int,
  panels: [Rect],
  icon: Icon,
) -> Bool {
  every p: AnyPoint {
    depth(spots, p.x, p.y) == Int(is_clear(width, height, panels, icon, p.x, p.y))
  }
}

// The view with this zoom and center shows all of the marker.
pub spec fn is_shown(screen: Screen, marker: Marker, zoom: Zoom, x: Int, y: Int) -> Bool {
  is_clear(
    screen.width,
    screen.height,
    screen.panels,
    marker.icon,
    pixel(marker.x, zoom) - x + screen.width / 2,
    pixel(marker.y, zoom) - y + screen.height / 2,
  )
}

// The nearest whole pixel at this zoom. Halfway between two, it's the later one.
pub fn pixel(position: Fine, zoom: Zoom) -> Fine { ((position >> (fine_zoom - 1 - zoom)) + 1) >> 1 }

// The other claims call `pixel` as the code does, so they wouldn't notice a slip in it.
pub proof fn pixel_is_nearest(position: Fine, zoom: Zoom) {
  spec size = 1 << (fine_zoom - zoom)
  claim -size <= 2 * (position - pixel(position, zoom) * size) < size
}

// `icons` only makes later calls quicker. A marker may have any other icon too.
pub fn Screen.new(width: Side, height: Side, panels: [Rect], icons: [Icon] = []) -> Screen {
  claim result.width == width and result.height == height and result.panels == panels

  var known_spots = Map<Icon, List<Rect>>()
  for icon in icons {
    if not known_spots.has(icon) { known_spots[icon] = clear_spots(width, height, panels, icon) }
  }

  Screen { width, height, panels, known_spots }
}

// Where the anchor can be with the icon all on the screen.
fn spots_inside(width: Side, height: Side, icon: Icon) -> Rect {
  Rect {
    left: icon.anchor_x,
    top: icon.anchor_y,
    right: width - icon.width + icon.anchor_x + 1,
    bottom: height - icon.height + icon.anchor_y + 1,
  }
}

// Where the anchor puts some of the icon under the panel.
fn spots_under(panel: Rect, icon: Icon) -> Rect {
  Rect {
    left: panel.left - icon.width + icon.anchor_x + 1,
    top: panel.top - icon.height + icon.anchor_y + 1,
    right: panel.right + icon.anchor_x,
    bottom: panel.bottom + icon.anchor_y,
  }
}

fn clear_spots(width: Side, height: Side, panels: [Rect], icon: Icon) -> List<Rect> {
  claim are_clear_spots(result, width, height, panels, icon)

  rects.subtract(spots_inside(width, height, icon), panels.map(panel => spots_under(panel, icon)))
}

// The centers that put the marker's anchor on one of the spots. As the center goes one way, the
// marker goes the other, so this is their mirror image.
fn Screen.centers_for(self, spots: Rect, marker: Marker, zoom: Zoom) -> Rect {
  x = pixel(marker.x, zoom) + @width / 2 + 1
  y = pixel(marker.y, zoom) + @height / 2 + 1
  Rect {
    left: x - spots.right,
    top: y - spots.bottom,
    right: x - spots.left,
    bottom: y - spots.top,
  }
}

// The centers that keep the marker on the screen, though a panel may cover it.
pub fn Screen.reach(self, marker: Marker, zoom: Zoom) -> Rect {
  claim result.right - result.left <= @width and result.bottom - result.top <= @height
  claim every p: AnyPoint {
    if is_shown(self, marker, zoom, p.x, p.y) { holds(result, p.x, p.y) }
  }

  @centers_for(spots_inside(@width, @height, marker.icon), marker, zoom)
}

// The centers that show all of the marker, as rectangles that don't overlap.
pub fn Screen.centers_showing(self, marker: Marker, zoom: Zoom) -> List<Rect> {
  claim every p: AnyPoint {
    depth(result, p.x, p.y) == Int(is_shown(self, marker, zoom, p.x, p.y))
  }

  spots = @known_spots.get(marker.icon) else clear_spots(@width, @height, @panels, marker.icon)
  spec x = pixel(marker.x, zoom) + @width / 2
  spec y = pixel(marker.y, zoom) + @height / 2
  var centers = List<Rect>()
  for at, piece in spots {
    invariant every p: AnyPoint {
      depth(centers, p.x, p.y) == depth(spots[..at], x - p.x, y - p.y)
    }

    centers.push(@centers_for(piece, marker, zoom))
  }

  centers
}

pub fn Screen.shows(self, marker: Marker, view: View) -> Bool {
  claim result == is_shown(self, marker, view.zoom, view.x, view.y)

  x = pixel(marker.x, view.zoom) - view.x + @width / 2
  y = pixel(marker.y, view.zoom) - view.y + @height / 2
  spots_inside(@width, @height, marker.icon).has(x, y)
    and @panels.all(panel => not spots_under(panel, marker.icon).has(x, y))
}

// The harm itself, pixel by pixel: nothing of a marker that counts as shown is cut off or covered.
pub proof fn no_pixel_is_hidden(screen: Screen, marker: Marker, view: View, column: Int, row: Int) {
  require is_shown(screen, marker, view.zoom, view.x, view.y)
  require 0 <= column < marker.icon.width, 0 <= row < marker.icon.height

  spec x = pixel(marker.x, view.zoom) - marker.icon.anchor_x + column - (view.x - screen.width / 2)
  spec y = pixel(marker.y, view.zoom) - marker.icon.anchor_y + row - (view.y - screen.height / 2)
  claim 0 <= x < screen.width and 0 <= y < screen.height
  claim every panel in screen.panels { not holds(panel, x, y) }
}
