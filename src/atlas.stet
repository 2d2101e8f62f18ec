// Finds the places that a view might show, without looking at those far from it.
//
// The places are put in bundles of neighbors, and a search passes over each bundle that's out of
// its reach. The bundles are the same at every zoom. How well they're chosen affects only the
// speed.
import parallel
import ./indexes
import ./places { Place }
import ./rects { AnyPoint, Rect, holds }
import ./screens { Fine, Icon, Marker, Offset, Screen, Zoom, is_shown, pixel, world_size }

const bundle_size = 256

pub type Atlas { bundles: List<Bundle> }

// The indexes of some places, and the bounds of their markers.
data Bundle { members: List<Size>, across: Extent, down: Extent }

// The bounds of some markers' positions and anchors, along one axis.
data Extent { least: Fine, most: Fine, least_anchor: Offset, most_anchor: Offset }

spec fn is_within(position: Fine, anchor: Offset, extent: Extent) -> Bool {
  extent.least <= position <= extent.most and extent.least_anchor <= anchor <= extent.most_anchor
}

spec fn is_inside(marker: Marker, across: Extent, down: Extent) -> Bool {
  is_within(marker.x, marker.icon.anchor_x, across)
    and is_within(marker.y, marker.icon.anchor_y, down)
}

spec fn is_bundle_of(bundle: Bundle, places: [Place]) -> Bool {
  every at in bundle.members {
    at < places.size and is_inside(places[at].marker, bundle.across, bundle.down)
  }
}

pub spec fn is_atlas_of(atlas: Atlas, places: [Place]) -> Bool {
  (every bundle in atlas.bundles { is_bundle_of(bundle, places) }) and every at in 0..places.size {
    any bundle in atlas.bundles { bundle.members.has(at) }
  }
}

pub fn Atlas.new(places: [Place]) -> Atlas {
  claim is_atlas_of(result, places)

  var keyed = List.filled_by(places.size, at => (neighborhood(places[at].marker), Size(at)))
  parallel.sort_by_int(edit keyed, pair => pair.0)
  order = keyed.map(pair => pair.1)

  var bundles = List<Bundle>(), done = 0
  while done < order.size {
    invariant every at in order[..done] {
      any bundle in bundles { bundle.members.has(at) }
    }

    end = min(done + bundle_size, order.size)
    bundles.push(Bundle(places, order[done..end]))
    done = end
  }

  Atlas { bundles }
}

// Markers that are near each other mostly get numbers that are too, as this is their Z-order. One
// that's drawn far from its position would stretch its bundle, so those come apart from the rest.
fn neighborhood(marker: Marker) -> Int {
  offset = max(Int(marker.icon.anchor_x).abs(), Int(marker.icon.anchor_y).abs())
  ((offset / 256).bit_width() << 58) | (spaced_bits(marker.y) << 1) | spaced_bits(marker.x)
}

// The position's top 29 bits, with a 0 between each two.
fn spaced_bits(position: Fine) -> Int {
  var bits = (position + (1 << 41)) >> 14
  bits = (bits | (bits << 16)) & 0x0000_ffff_0000_ffff
  bits = (bits | (bits << 8)) & 0x00ff_00ff_00ff_00ff
  bits = (bits | (bits << 4)) & 0x0f0f_0f0f_0f0f_0f0f
  bits = (bits | (bits << 2)) & 0x3333_3333_3333_3333
  (bits | (bits << 1)) & 0x5555_5555_5555_5555
}

fn Bundle.new(places: [Place], members: [Size]) -> Bundle {
  require members.size > 0
  claim result.members == members and is_bundle_of(result, places)

  var (across, down) = extents_of(places[members[0]].marker)
  for at in members {
    own = extents_of(places[at].marker)
    (across, down) = (across.joined(own.0), down.joined(own.1))
  }

  Bundle { members, across, down }
}

fn extents_of(marker: Marker) -> (Extent, Extent) {
  (Extent(marker.x, marker.icon.anchor_x), Extent(marker.y, marker.icon.anchor_y))
}

fn Extent.new(position: Fine, anchor: Offset) -> Extent {
  Extent { least: position, most: position, least_anchor: anchor, most_anchor: anchor }
}

fn Extent.joined(self, other: Extent) -> Extent {
  Extent {
    least: min(@least, other.least),
    most: max(@most, other.most),
    least_anchor: min(@least_anchor, other.least_anchor),
    most_anchor: max(@most_anchor, other.most_anchor),
  }
}

// The first and the last of the map's pixels where one of the markers' boxes may start.
fn Extent.starts(self, zoom: Zoom) -> (Int, Int) {
  (pixel(@least, zoom) - @most_anchor, pixel(@most, zoom) - @least_anchor)
}

// The centers of some views at one zoom.
pub data Views { zoom: Zoom, centers: Rect }

// It's false only if none of the views shows any marker that's within these bounds.
fn Views.may_show_any(self, screen: Screen, across: Extent, down: Extent) -> Bool {
  claim every marker: Marker {
    if is_inside(marker, across, down) and is_ever_shown(screen, marker, self) { result }
  }

  (north, south) = down.starts(@zoom)
  top = @centers.top - screen.height / 2
  if south < top or north >= @centers.bottom - screen.height / 2 + screen.height { return false }

  // How far the last start is from the first column that any of the views shows.
  (west, east) = across.starts(@zoom)
  beyond = east - (@centers.left - screen.width / 2)
  nearest = if screen.repeats(@zoom) { beyond.floor_mod(world_size(@zoom)) } else { beyond }
  0 <= nearest < (east - west) + (@centers.right - @centers.left) + screen.width
}

pub fn Views.may_show(self, screen: Screen, marker: Marker) -> Bool {
  claim if is_ever_shown(screen, marker, self) { result }

  (across, down) = extents_of(marker)
  @may_show_any(screen, across, down)
}

pub spec fn is_ever_shown(screen: Screen, marker: Marker, views: Views) -> Bool {
  any p: AnyPoint {
    holds(views.centers, p.x, p.y) and is_shown(screen, marker, views.zoom, p.x, p.y)
  }
}

// The index of each place that one of the views shows, and of some others, rising.
pub fn Atlas.near(self, places: [Place], screen: Screen, views: Views) -> List<Size> {
  proved require is_atlas_of(self, places)
  claim indexes.are_rising_indexes(result, places.size)
  claim every at, place in places {
    if is_ever_shown(screen, place.marker, views) { result.has(at) }
  }

  var found = List<Size>()
  for nth, bundle in @bundles {
    invariant every at in found { at < places.size }
    invariant every done in @bundles[..nth] {
      every at in done.members {
        if is_ever_shown(screen, places[at].marker, views) { found.has(at) }
      }
    }

    if views.may_show_any(screen, bundle.across, bundle.down) { found.extend(bundle.members) }

    // It's quicker to look at every place than to sort this many.
    if found.size > places.size / 4 { return List.filled_by(places.size, at => Size(at)) }
  }

  found.sort_by_int(at => at)
  found.dedup()
  found
}

// The icons of the places that are on the screen, or nearly, in any of the views.
pub fn Atlas.icons_near(self, places: [Place], screen: Screen, all_views: [Views]) -> Set<Icon> {
  var icons = Set<Icon>()
  for bundle in @bundles {
    close = all_views.filter(views => views.may_show_any(screen, bundle.across, bundle.down))
    if close.is_empty() { continue }

    for at in bundle.members {
      marker = places[at].marker
      if icons.has(marker.icon) { continue }
      if close.any(views => views.may_show(screen, marker)) { icons.add(marker.icon) }
    }
  }

  icons
}
