// A step's required markers at one zoom. The supplier draws them on top of the places.
//
// A step may require a whole route, so a marker is compared only with those in the rows near it.
import ./rects { AnyPoint }
import ./screens { Marker, Screen, View, Zoom, are_apart, is_seen, is_shown, shows_all, top_of }
import ./spots { ClearSpots }

// Where the marker with this index starts.
data Entry { top: Int, at: Size }

pub type Overlay {
  pub readonly markers: List<Marker>,
  pub readonly zoom: Zoom,
  entries: List<Entry>,
  tallest: Int,
}
  claim @entries.sorted((a, b) => a.top < b.top)
  claim every at, marker in @markers {
    @entries.has(Entry { top: top_of(marker, @zoom), at }) and marker.icon.height <= @tallest
  }

pub fn Overlay.new(markers: [Marker], zoom: Zoom) -> Overlay {
  claim result.markers == markers and result.zoom == zoom

  var entries = List.filled_by(markers.size, at => Entry { top: top_of(markers[at], zoom), at })
  entries.sort_by_int(entry => entry.top)
  tallest = markers.map(marker => Int(marker.icon.height)).max() else 0
  Overlay { markers, zoom, entries, tallest }
}

// One of the first `count` markers overlaps this one.
fn Overlay.overlaps(self, screen: Screen, marker: Marker, count: Int) -> Bool {
  proved require 0 <= count <= @markers.size
  claim result == any above in @markers[..count] { screen.overlaps(above, marker, @zoom) }

  top = top_of(marker, @zoom)
  from = @entries.partition_point(entry => entry.top + @tallest <= top)
  for entry in @entries[from..] {
    if entry.top >= top + marker.icon.height { break }
    if entry.at < count and screen.overlaps(@markers[entry.at], marker, @zoom) { return true }
  }

  false
}

// Some of the markers overlap each other.
pub fn Overlay.has_overlap(self, screen: Screen) -> Bool {
  claim every p: AnyPoint {
    if shows_all(screen, @markers, @zoom, p.x, p.y) {
      result != are_apart(screen, @markers, @zoom, p.x)
    }
  }

  for at, marker in @markers {
    if @overlaps(screen, marker, at) { return true }
  }

  false
}

pub fn Overlay.hides(self, screen: Screen, marker: Marker) -> Bool {
  claim every p: AnyPoint {
    if is_shown(screen, marker, @zoom, p.x, p.y) and shows_all(screen, @markers, @zoom, p.x, p.y) {
      result != is_seen(screen, @markers, marker, @zoom, p.x, p.y)
    }
  }

  @overlaps(screen, marker, @markers.size)
}

// All of a place's marker can be seen in this view.
pub fn Overlay.leaves_whole(self, spots: ClearSpots, marker: Marker, view: View) -> Bool {
  claim if view.zoom == @zoom and shows_all(spots.screen, @markers, @zoom, view.x, view.y) {
    result == is_seen(spots.screen, @markers, marker, @zoom, view.x, view.y)
  }

  spots.shows(marker, view) and not @hides(spots.screen, marker)
}
