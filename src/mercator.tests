import ./screens { Zoom, pixel }
import ./sketch

fn pixel_of(lat: Latitude, lon: Longitude, zoom: Zoom) -> (Int, Int) {
  (pixel(fine_x(lon, lon), zoom), pixel(fine_y(lat), zoom))
}

test "the middle and the corners of the world" {
  expect pixel_of(0.0, 0.0, 0) == (128, 128)
  expect pixel_of(85.051129, -180.0, 10) == (0, 0)
  expect pixel_of(-85.051129, 180.0, 10) == (262_144, 262_144)
}

test "the Brandenburg Gate is in its well-known tile" {
  (x, y) = pixel_of(52.51628, 13.37770, 17)
  expect (x / 256, y / 256) == (70_406, 42_987)
}

test "points across the 180th meridian are neighbors" {
  expect pixel(fine_x(-179.0, near: 179.0), 8) - pixel(fine_x(179.0, near: 179.0), 8) == 364
  expect pixel(fine_x(179.0, near: -179.0), 8) - pixel(fine_x(-179.0, near: -179.0), 8) == -364
  expect fine_x(-180.0, near: 170.0) == fine_x(180.0, near: 170.0)
}

test "a point is on the copy of the world that's nearest" (a: u16, b: u16) {
  (lon, near) = (F64(a) / 65_535.0 * 360.0 - 180.0, F64(b) / 65_535.0 * 360.0 - 180.0)
  expect (fine_x(lon, near) - fine_x(near, near)).abs() <= fine_world / 2
  expect (fine_x(lon, near) - fine_x(lon, lon)) % fine_world == 0
}

test "the copy changes only beyond halfway round the world" {
  expect fine_x(90.0, near: -90.0) == 3 << 38 and fine_x(-90.0, near: 90.0) == 1 << 38
  expect fine_x(90.0, near: -90.001) == -1 << 38 and fine_x(-90.0, near: 90.001) == 5 << 38
}

// The degrees come from another formula than the program's.
test "degrees go to the nearest pixel, at every zoom" (zoom: Zoom, x: u64, y: u64) {
  size = 256 << zoom
  (column, row) = (Int(x % u64(size)), Int(y % u64(size)))
  (past, step) = each((0.49, 0), (0.51, 1))
  lat = sketch.latitude((F64(row) + past) / F64(size))
  lon = sketch.longitude((F64(column) + past) / F64(size))
  expect pixel_of(lat, lon, zoom) == (column + step, row + step)
}

test "a center beyond the 180th meridian has an ordinary longitude" {
  expect center_of(View { zoom: 0, x: 320, y: 128 }) == Degrees { lat: 0.0, lon: -90.0 }
  expect center_of(View { zoom: 0, x: -64, y: 128 }) == Degrees { lat: 0.0, lon: 90.0 }
}

test "a column is wrapped unless the map is narrower than the screen" {
  view = View { zoom: 1, x: -12, y: 256 }
  expect column_of(view, 512) == 500 and column_of(view, 513) == -12
}

test "a center's degrees lead back to its pixel" (zoom: Zoom, x: u64, y: u64) {
  size = u64(256 << zoom)
  view = View { zoom, x: Int(x % size), y: Int(y % size) }
  center = center_of(view)
  expect pixel_of(center.lat, center.lon, zoom) == (view.x, view.y)
}
