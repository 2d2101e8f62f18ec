// When two places' markers are too near each other for both to be drawn.
import ./grid { Grid }
import ./rects { Rect }
import ./screens { Marker, Screen, Zoom, left_edge, max_side, pixel, shift_at, top_of, world_size }

pub type Gap = Int where 0 <= it <= max_side

// All that crowding depends on, besides the two markers. It has no center and no step.
pub data Spacing { zoom: Zoom, gap: Gap, repeats: Bool }

pub fn Spacing.new(screen: Screen, zoom: Zoom, gap: Gap) -> Spacing {
  Spacing { zoom, gap, repeats: screen.repeats(zoom) }
}

spec data AnyCopy { shift: Int }

// Where the world repeats, any copy of b will do.
pub spec fn crowd(spacing: Spacing, a: Marker, b: Marker) -> Bool {
  opaque
  if not spacing.repeats { return crowds_copy(spacing, a, b, 0) }

  any other: AnyCopy {
    other.shift.floor_mod(world_size(spacing.zoom)) == 0 and crowds_copy(spacing, a, b, other.shift)
  }
}

// a's box, grown by the gap on all four sides, shares a pixel with b's, moved `shift` to the east.
spec fn crowds_copy(spacing: Spacing, a: Marker, b: Marker, shift: Int) -> Bool {
  (zoom, gap) = (spacing.zoom, spacing.gap)
  a_left = pixel(a.x, zoom) - a.icon.anchor_x
  b_left = pixel(b.x, zoom) - b.icon.anchor_x + shift
  (a_top, b_top) = (pixel(a.y, zoom) - a.icon.anchor_y, pixel(b.y, zoom) - b.icon.anchor_y)
  max(a_left - gap, b_left) < min(a_left + a.icon.width + gap, b_left + b.icon.width)
    and max(a_top - gap, b_top) < min(a_top + a.icon.height + gap, b_top + b.icon.height)
}

// As a view with center `x` draws them, there are `gap` free columns or rows between the boxes.
pub spec fn are_drawn_apart(
  screen: Screen,
  a: Marker,
  b: Marker,
  zoom: Zoom,
  x: Int,
  gap: Int,
) -> Bool {
  a_left = left_edge(screen, a, zoom, x) + shift_at(screen, a, zoom, x)
  b_left = left_edge(screen, b, zoom, x) + shift_at(screen, b, zoom, x)
  a_left + a.icon.width + gap <= b_left
    or b_left + b.icon.width + gap <= a_left
    or top_of(a, zoom) + a.icon.height + gap <= top_of(b, zoom)
    or top_of(b, zoom) + b.icon.height + gap <= top_of(a, zoom)
}

pub proof fn apart_unless_crowding(
  screen: Screen,
  a: Marker,
  b: Marker,
  zoom: Zoom,
  x: Int,
  gap: Gap,
) {
  claim crowd(Spacing(screen, zoom, gap), a, b) or are_drawn_apart(screen, a, b, zoom, x, gap)

  spec shift = shift_at(screen, b, zoom, x) - shift_at(screen, a, zoom, x)
  any_copy_will_do(Spacing(screen, zoom, gap), a, b, AnyCopy { shift })
}

// The room that a marker needs on the map: its box, and the gap to its right and below it. Where
// the world repeats, it's that of the copy which starts on the world's first copy.
fn Spacing.room(self, marker: Marker) -> Rect {
  drawn = pixel(marker.x, @zoom) - marker.icon.anchor_x
  left = if @repeats { drawn.floor_mod(world_size(@zoom)) } else { drawn }
  top = top_of(marker, @zoom)
  Rect {
    left,
    top,
    right: left + marker.icon.width + @gap,
    bottom: top + marker.icon.height + @gap,
  }
}

fn moved_east(room: Rect, shift: Int) -> Rect {
  Rect { ..room, left: room.left + shift, right: room.right + shift }
}

spec fn rooms_meet(spacing: Spacing, a: Rect, b: Rect) -> Bool {
  world = world_size(spacing.zoom)
  meets(a, b, 0) or (spacing.repeats and (meets(a, b, world) or meets(a, b, -world)))
}

spec fn meets(a: Rect, b: Rect, shift: Int) -> Bool {
  max(a.left, b.left + shift) < min(a.right, b.right + shift)
    and max(a.top, b.top) < min(a.bottom, b.bottom)
}

// Every room starts on the world's first copy, so only the copies next to that one need a look.
proof fn crowding_is_rooms_meeting(spacing: Spacing, a: Marker, b: Marker) {
  claim crowd(spacing, a, b) == rooms_meet(spacing, spacing.room(a), spacing.room(b))

  spec zoom = spacing.zoom
  spec a_shift = spacing.room(a).left - (pixel(a.x, zoom) - a.icon.anchor_x)
  spec b_shift = spacing.room(b).left - (pixel(b.x, zoom) - b.icon.anchor_x)
  any_copy_will_do(spacing, a, b, AnyCopy { shift: b_shift - a_shift })
  any_copy_will_do(spacing, a, b, AnyCopy { shift: b_shift - a_shift + world_size(zoom) })
  any_copy_will_do(spacing, a, b, AnyCopy { shift: b_shift - a_shift - world_size(zoom) })
}

proof fn any_copy_will_do(spacing: Spacing, a: Marker, b: Marker, other: AnyCopy) {
  claim if spacing.repeats
      and other.shift.floor_mod(world_size(spacing.zoom)) == 0
      and crowds_copy(spacing, a, b, other.shift) {
    crowd(spacing, a, b)
  }
}

// It doesn't matter whose box is grown.
pub proof fn crowding_is_mutual(spacing: Spacing, a: Marker, b: Marker) {
  claim crowd(spacing, a, b) == crowd(spacing, b, a)

  crowding_is_rooms_meeting(spacing, a, b)
  crowding_is_rooms_meeting(spacing, b, a)  // Rooms meet in the same way from either side.
}

// The markers that have been put on the map so far, at one zoom.
pub type Layout { pub readonly spacing: Spacing, pub readonly markers: List<Marker>, rooms: Grid }
  claim @rooms.boxes.size == @markers.size
  claim every at, marker in @markers { @rooms.boxes[at] == @spacing.room(marker) }

// The layout starts empty. `expected` only makes later calls quicker.
pub fn Layout.new(spacing: Spacing, expected: [Marker]) -> Layout {
  claim result.spacing == spacing and result.markers.is_empty()

  Layout { spacing, markers: [], rooms: Grid(expected.map(marker => spacing.room(marker))) }
}

pub fn Layout.add(edit self, marker: Marker) {
  claim @spacing == old @spacing and @markers == old @markers + [marker]

  @markers.push(marker)
  @rooms.add(@spacing.room(marker))
}

// The index of the first marker that this one crowds, or else the number of markers.
pub fn Layout.find_or_end(self, marker: Marker) -> Size {
  claim result == @markers.size
    or (result < @markers.size and crowd(@spacing, @markers[result], marker))
  claim every at in 0..result { not crowd(@spacing, @markers[at], marker) }

  room = @spacing.room(marker)
  prove every at, other in @markers {
    crowd(@spacing, other, marker) == rooms_meet(@spacing, @rooms.boxes[at], room)
  } by {
    crowding_is_rooms_meeting(@spacing, other, marker)
  }

  first = @rooms.find_or_end(room)
  if not @spacing.repeats { return first }

  world = world_size(@spacing.zoom)
  (east, west) = (moved_east(room, world), moved_east(room, -world))
  min(first, min(@rooms.find_or_end(east), @rooms.find_or_end(west)))
}
