// Builds small scenes for the tests.
import ./rects { Rect }
import ./screens { Icon, Marker }

pub fn box(x: Int, y: Int, width: Int, height: Int) -> Rect {
  Rect { left: x, top: y, right: x + width, bottom: y + height }
}

// A marker whose top left corner is at this pixel of zoom 10.
pub fn marker_at(x: Int, y: Int, width: Int = 2, height: Int = 2) -> Marker {
  Marker { x: x << 22, y: y << 22, icon: Icon { width, height, anchor_x: 0, anchor_y: 0 } }
}
