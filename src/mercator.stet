// Converts between degrees and the pixels of a Web Mercator map, which is 256 pixels wide at
// zoom 0.
import math { pi, tau }
import ./screens { Fine, Marker, Screen, Side, View, fine_zoom, shift_at, world_size }

// The map is square, so it ends short of the poles.
pub type Latitude = F64 where -85.051129 <= it <= 85.051129, "must be -85.051129 to 85.051129"
pub type Longitude = F64 where -180.0 <= it <= 180.0, "must be -180 to 180"

pub data Degrees { lat: F64, lon: F64 }

const fine_world = 256 << fine_zoom

// The world repeats from east to west. This picks the copy of `lon` that's nearest to `near`, which
// is the one that's drawn where the map is narrower than the screen.
pub fn fine_x(lon: Longitude, near: Longitude) -> Fine {
  laps = if lon - near > 180.0 { -1 } else if near - lon > 180.0 { 1 } else { 0 }
  to_fine(0.5 + lon / 360.0) + laps * fine_world
}

pub fn fine_y(lat: Latitude) -> Fine { to_fine(0.5 - lat.to_radians().tan().asinh() / tau) }

// Rounds down, so that `screens.pixel` gives what rounding just once would.
fn to_fine(share_of_world: F64) -> Fine {
  (share_of_world * F64(fine_world)).floor().to_int() else panic("degrees are in range")
}

// The center's column, counted east from the 180th meridian. A map that's narrower than the screen
// is drawn just once, so there the column isn't wrapped, which would move the map on the screen.
pub fn column_of(view: View, screen_width: Side) -> Int {
  if world_size(view.zoom) < screen_width { view.x } else { wrapped_column(view) }
}

// The harm of wrapping: a supplier who draws from the printed column, and gets another picture.
pub proof fn column_gives_same_view(screen: Screen, marker: Marker, view: View) {
  spec column = column_of(view, screen.width)
  claim shift_at(screen, marker, view.zoom, column) - column
    == shift_at(screen, marker, view.zoom, view.x) - view.x

  screens.shift_follows_center(screen, marker, view.zoom, view.x, view.x - column)
}

fn wrapped_column(view: View) -> Int { view.x.floor_mod(world_size(view.zoom)) }

pub fn center_of(view: View) -> Degrees {
  size = F64(world_size(view.zoom))
  Degrees {
    lat: (pi - tau * F64(view.y) / size).sinh().atan().to_degrees(),
    lon: F64(wrapped_column(view)) / size * 360.0 - 180.0,
  }
}
