import random
import ./samples { box, marker_at }
import ./screens { View }
import ./spots { ClearSpots }

fn place_of(marker: Marker) -> Place { Place { name: "", marker, weight: 1 } }

test "a search passes over nearly all of the far places" {
  places = List.filled_by(10_000, at => place_of(marker_at(at % 100 * 50, at / 100 * 50)))
  near = Atlas(places)
    .near(places, Screen(20, 10, []), Views { zoom: 10, centers: box(2500, 2500, 1, 1) })
  expect near.has(5050) and near.size <= 4 * bundle_size
}

// The places are in a few heaps, which may be whole worlds apart or across the 180th meridian.
test "no place that a view shows is passed over, and nor is its icon" (seed: u32) {
  var rng = random.new(seed)
  (screen, zoom) = (Screen(1 + rng.below(600), 1 + rng.below(40), []), Zoom(rng.below(4)))
  heaps =
    List.filled_by(1 + rng.below(12), _ => (rng.below(1 << 41) - (1 << 40), rng.below(1 << 40)))
  places = List.filled_by(1 + rng.below(12 * bundle_size), _ => {
    (x, y) = heaps[rng.below(heaps.size)]
    far = if rng.below(4) == 0 { 900 } else { 2 }
    icon = Icon { width: 1, height: 1, anchor_x: rng.below(far) - far / 2, anchor_y: rng.below(2) }
    place_of(Marker { x: x + rng.below(1 << 34), y: y + rng.below(1 << 32), icon })
  })

  // Some of these views have this marker at the screen's very edge.
  marker = places[rng.below(places.size)].marker
  x = pixel(marker.x, zoom) - marker.icon.anchor_x + screen.width / 2 - rng.below(2) * screen.width
  y = screens.top_of(marker, zoom) + screen.height / 2 - rng.below(2) * screen.height
  views = Views { zoom, centers: box(x + (rng.below(3) - 1) * world_size(zoom), y, 2, 2) }

  (atlas, spots) = (Atlas(places), ClearSpots(screen))
  (near, icons) =
    (Set.of(atlas.near(places, screen, views)), atlas.icons_near(places, screen, [views]))
  for at, place in places {
    for corner in 0..4 {
      view = View { zoom, x: views.centers.left + corner % 2, y: y + corner / 2 }
      if spots.shows(place.marker, view) { expect near.has(at) and icons.has(place.marker.icon) }
    }
  }
}
