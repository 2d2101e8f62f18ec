// When two places' markers are too near each other for both to be drawn.
import ./grid { Grid }
import ./rects { Rect }
import ./screens { Marker, Screen, Zoom, max_side, pixel, top_of, world_size }

pub type Gap = Int where 0 <= it <= max_side

// All that crowding depends on, besides the two markers. It has no center and no step.
pub data Spacing { zoom: Zoom, gap: Gap, repeats: Bool }

pub fn Spacing.new(screen: Screen, zoom: Zoom, gap: Gap) -> Spacing {
  Spacing { zoom, gap, repeats: screen.repeats(zoom) }
}

spec data AnyCopy { shift: Int }

// Where the world repeats, any copy of b will do.
pub spec fn crowd(spacing: Spacing, a: Marker, b: Marker) -> Bool {
  opaque
  if not spacing.repeats { return crowds_copy(spacing, a, b, 0) }

  any other: AnyCopy {
    other.shift.floor_mod(world_size(spacing.zoom)) == 0 and crowds_copy(spacing, a, b, other.shift)
  }
}

// a's box, grown by the gap on all four sides, shares a pixel with b's, moved `shift` to the east.
spec fn crowds_copy(spacing: Spacing, a: Marker, b: Marker, shift: Int) -> Bool {
  (zoom, gap) = (spacing.zoom, spacing.gap)
  a_left = pixel(a.x, zoom) - a.icon.anchor_x
  b_left = pixel(b.x, zoom) - b.icon.anchor_x + shift
  (a_top, b_top) = (pixel(a.y, zoom) - a.icon.anchor_y, pixel(b.y, zoom) - b.icon.anchor_y)
  max(a_left - gap, b_left) < min(a_left + a.icon.width + gap, b_left + b.icon.width)
    and max(a_top - gap, b_top) < min(a_top + a.icon.height + gap, b_top + b.icon.height)
}

// The room that a marker needs on the map: its box, and the gap to its right and below it. Where
// the world repeats, it's that of the copy which starts on the world's first copy.
fn Spacing.room(self, marker: Marker) -> Rect {
  drawn = pixel(marker.x, @zoom) - marker.icon.anchor_x
  left = if @repeats { drawn.floor_mod(world_size(@zoom)) } else { drawn }
  top = top_of(marker, @zoom)
  Rect {
    left,
    top,
    right: left + marker.icon.width + @gap,
    bottom: top + marker.icon.height + @gap,
  }
}

fn moved_east(room: Rect, shift: Int) -> Rect {
  Rect { ..room, left: room.left + shift, right: room.right + shift }
}

// The markers that have been put on the map so far, at one zoom.
pub type Layout { pub readonly spacing: Spacing, pub readonly markers: List<Marker>, rooms: Grid }
  claim @rooms.boxes.size == @markers.size
  claim every at, marker in @markers { @rooms.boxes[at] == @spacing.room(marker) }

// The layout starts empty. `expected` only makes later calls quicker.
pub fn Layout.new(spacing: Spacing, expected: [Marker]) -> Layout {
  claim result.spacing == spacing and result.markers.is_empty()

  Layout { spacing, markers: [], rooms: Grid(expected.map(marker => spacing.room(marker))) }
}

pub fn Layout.add(edit self, marker: Marker) {
  claim @spacing == old @spacing and @markers == old @markers + [marker]

  @markers.push(marker)
  @rooms.add(@spacing.room(marker))
}

// The index of the first marker that this one crowds, or else the number of markers.
pub fn Layout.find_or_end(self, marker: Marker) -> Size {
  claim result == @markers.size
    or (result < @markers.size and crowd(@spacing, @markers[result], marker))
  claim every at in 0..result { not crowd(@spacing, @markers[at], marker) }

  room = @spacing.room(marker)
  first = @rooms.find_or_end(room)
  if not @spacing.repeats { return first }

  // Every room starts on the world's first copy, so no copy that's further off is nearer to one.
  world = world_size(@spacing.zoom)
  (east, west) = (moved_east(room, world), moved_east(room, -world))
  min(first, min(@rooms.find_or_end(east), @rooms.find_or_end(west)))
}
