// SPEC.md's rules, worked out pixel by pixel on small random scenes. The `plain_` functions call
// nothing of the program's.
import random
import ./samples { box }
import ./screens { Icon, Marker, Screen, View, Zoom }
import ./search { Place, Scene }

// A marker within 12 pixels of the origin at zoom 10.
pub fn random_marker(edit rng: random.Rng) -> Marker {
  icon = Icon {
    width: 1 + rng.below(3),
    height: 1 + rng.below(3),
    anchor_x: rng.below(4) - 1,
    anchor_y: rng.below(4) - 1,
  }

  Marker { x: (rng.below(97) - 48) << 20, y: (rng.below(97) - 48) << 20, icon }
}

// Its panels may overlap or hang off the screen, and its zooms may repeat and are in no order.
pub fn random_scene(edit rng: random.Rng) -> Scene {
  panels = List.filled_by(
    rng.below(4),
    _ => box(rng.below(14) - 2, rng.below(11) - 2, 1 + rng.below(6), 1 + rng.below(5)),
  )
  places = List.filled_by(rng.below(9), at => Place {
    name: "p{at}",
    marker: random_marker(edit rng),
    weight: rng.below(6),
  })

  icons = places.first_items(3).map(place => place.marker.icon)
  Scene {
    screen: Screen(6 + rng.below(9), 5 + rng.below(7), panels, icons),
    zooms: List.filled_by(1 + rng.below(3), _ => Zoom(8 + rng.below(3))),
    places,
  }
}

fn plain_pixel(position: Int, zoom: Int) -> Int {
  size = Int(2).pow(32 - zoom)
  (position + size / 2).floor_div(size)
}

pub fn plain_shows(screen: Screen, marker: Marker, view: View) -> Bool {
  left = plain_pixel(marker.x, view.zoom) - marker.icon.anchor_x - (view.x - screen.width / 2)
  top = plain_pixel(marker.y, view.zoom) - marker.icon.anchor_y - (view.y - screen.height / 2)
  for y in top..top + marker.icon.height {
    for x in left..left + marker.icon.width {
      if x < 0 or y < 0 or x >= screen.width or y >= screen.height { return false }
      if screen.panels.any(p => p.left <= x < p.right and p.top <= y < p.bottom) { return false }
    }
  }

  true
}

// Returns none if the view hides a required marker.
pub fn plain_score(scene: Scene, required: [Marker], view: View) -> Int? {
  if not required.all(marker => plain_shows(scene.screen, marker, view)) { return none }
  scene.places.sum(p => if plain_shows(scene.screen, p.marker, view) { Int(p.weight) } else { 0 })
}

// The best score and the closest zoom that has it. No center that's further from the first marker
// than these could show it.
pub fn plain_best(scene: Scene, required: [Marker]) -> (Int, Int)? {
  var found = List<(Int, Int)>()
  for zoom in scene.zooms {
    (x, y) = (plain_pixel(required[0].x, zoom), plain_pixel(required[0].y, zoom))
    for down in -10..=10 {
      for across in -12..=12 {
        view = View { zoom, x: x + across, y: y + down }
        if plain_score(scene, required, view) is some(score) { found.push((score, zoom)) }
      }
    }
  }

  found.max()
}
