// SPEC.md's rules, worked out pixel by pixel on small random scenes. The `plain_` functions call
// nothing of the program's.
import random
import ./crowding { Gap }
import ./drive { Choice }
import ./places { Place }
import ./rules { Scored }
import ./samples { box }
import ./scenes { Required, Scene }
import ./screens { Icon, Marker, Screen, View, Zoom }

// A marker within 12 pixels of the origin at zoom 10.
pub fn random_marker(edit rng: random.Rng) -> Marker {
  icon = Icon {
    width: 1 + rng.below(3),
    height: 1 + rng.below(3),
    anchor_x: rng.below(4) - 1,
    anchor_y: rng.below(4) - 1,
  }

  Marker { x: (rng.below(97) - 48) << 20, y: (rng.below(97) - 48) << 20, icon }
}

// Its panels may overlap or hang off the screen, and its zooms may repeat and are in no order.
pub fn random_scene(edit rng: random.Rng, gap: Gap? = none) -> Scene {
  panels = List.filled_by(
    rng.below(4),
    _ => box(rng.below(14) - 2, rng.below(11) - 2, 1 + rng.below(6), 1 + rng.below(5)),
  )
  places = List.filled_by(rng.below(9), at => Place {
    name: "p{at}",
    marker: random_marker(edit rng),
    weight: rng.below(6),
  })

  screen = Screen(6 + rng.below(9), 5 + rng.below(7), panels)
  zooms = List.filled_by(1 + rng.below(3), _ => Zoom(8 + rng.below(3)))

  // It's made for a step that the test won't search, so it knows some icons and not others.
  Scene(screen, zooms, places, gap, steps: [Required([random_marker(edit rng)])])
}

fn plain_pixel(position: Int, zoom: Int) -> Int {
  size = Int(2).pow(32 - zoom)
  (position + size / 2).floor_div(size)
}

// Where the marker's top left corner is on the screen. A map that's at least as wide as the screen
// repeats, and this takes the first copy that isn't off to the left.
fn plain_corner(screen: Screen, marker: Marker, view: View) -> (Int, Int) {
  var left = plain_pixel(marker.x, view.zoom) - marker.icon.anchor_x - (view.x - screen.width / 2)
  world = 256 * Int(2).pow(view.zoom)
  if world >= screen.width {
    while left >= 0 { left -= world }
    while left < 0 { left += world }
  }

  top = plain_pixel(marker.y, view.zoom) - marker.icon.anchor_y - (view.y - screen.height / 2)
  (left, top)
}

fn plain_shows(screen: Screen, marker: Marker, view: View) -> Bool {
  (left, top) = plain_corner(screen, marker, view)
  for y in top..top + marker.icon.height {
    for x in left..left + marker.icon.width {
      if x < 0 or y < 0 or x >= screen.width or y >= screen.height { return false }
      if screen.panels.any(p => p.left <= x < p.right and p.top <= y < p.bottom) { return false }
    }
  }

  true
}

fn plain_pixels(screen: Screen, marker: Marker, view: View) -> List<(Int, Int)> {
  (left, top) = plain_corner(screen, marker, view)
  width = marker.icon.width
  List.filled_by(width * marker.icon.height, at => (left + at % width, top + at / width))
}

// Some pixel is drawn twice.
pub fn plain_overlap(screen: Screen, markers: [Marker], view: View) -> Bool {
  pixels = markers.flat_map(marker => plain_pixels(screen, marker, view))
  Set.of(pixels).size < pixels.size
}

// Tries each copy of b that's near enough for the tests' sizes, against a's grown box.
pub fn plain_crowd(screen: Screen, zoom: Zoom, gap: Int, a: Marker, b: Marker) -> Bool {
  view = View { zoom, x: 0, y: 0 }
  (a_left, a_top) = plain_corner(screen, a, view)
  (b_left, b_top) = plain_corner(screen, b, view)
  world = 256 * Int(2).pow(zoom)
  laps: List<Int> = if world >= screen.width { [-3, -2, -1, 0, 1, 2, 3] } else { [0] }
  columns = laps.flat_map(lap => List.filled_by(b.icon.width, at => b_left + lap * world + at))
  rows = List.filled_by(b.icon.height, at => b_top + at)
  columns.any(x => a_left - gap <= x < a_left + a.icon.width + gap)
    and rows.any(y => a_top - gap <= y < a_top + a.icon.height + gap)
}

// The groups at one zoom, in their leaders' order. Each has its leader first, and the rest rising.
pub fn plain_groups(
  screen: Screen,
  zooms: [Zoom],
  places: [Place],
  gap: Int,
  wanted: Zoom,
) -> List<List<Size>> {
  var groups = List<List<Size>>()
  for at in 0..places.size { groups.push([at]) }
  groups.sort_by_int(group => -places[group[0]].weight)
  groups = groups.filter(group => places[group[0]].is_favorite)
    + groups.filter(group => not places[group[0]].is_favorite)

  for zoom in reverse Set.of(zooms).keys().filter(zoom => zoom >= wanted).sorted() {
    var wider = List<List<Size>>()
    for group in groups {
      marker = places[group[0]].marker
      crowded =
        wider.find_where(led => plain_crowd(screen, zoom, gap, marker, places[led[0]].marker))
      if crowded is some(at) { wider[at].extend(group) } else { wider.push(group) }
    }

    groups = wider
  }

  for edit group in groups { group[1..].sort() }
  groups.sorted()
}

// The scene with just the places that have a marker at this zoom. `gap` is that of `declutter`.
pub fn plain_thinned(scene: Scene, gap: Int?, zoom: Zoom) -> Scene {
  given = gap else return scene
  groups = plain_groups(scene.screen, scene.zooms, scene.places, given, zoom)
  Scene(scene.screen, scene.zooms, groups.map(group => scene.places[group[0]]))
}

// The places that no edge, panel or required marker hides any part of.
pub fn plain_seen(scene: Scene, required: [Marker], view: View) -> List<Place> {
  scene.places.filter(
    place => plain_shows(scene.screen, place.marker, view)
      and not required.any(marker => plain_overlap(scene.screen, [marker, place.marker], view))
  )
}

// The groups whose leaders can be seen.
pub fn plain_groups_seen(
  scene: Scene,
  required: [Marker],
  view: View,
  gap: Int,
) -> List<List<Size>> {
  plain_groups(scene.screen, scene.zooms, scene.places, gap, view.zoom)
    .filter(group => plain_seen(scene, required, view).has(scene.places[group[0]]))
}

// Returns none if the view hides a required marker.
fn plain_score(scene: Scene, required: [Marker], view: View) -> Int? {
  if not required.all(marker => plain_shows(scene.screen, marker, view)) { return none }
  plain_seen(scene, required, view).sum(place => Int(place.weight))
}

// How wide the box around the markers is, and how far it is from the middle of the screen. That's
// the square of the distance, in half pixels.
fn plain_box(screen: Screen, markers: [Marker], view: View) -> (Int, Int) {
  var xs = List<Int>(), ys = List<Int>()
  for marker in markers {
    (left, top) = plain_corner(screen, marker, view)
    xs.extend([left, left + marker.icon.width])
    ys.extend([top, top + marker.icon.height])
  }

  xs.sort()
  ys.sort()
  (left, right, top, bottom) = (xs[0], xs[xs.size - 1], ys[0], ys[ys.size - 1])
  (right - left, (left + right - screen.width).pow(2) + (top + bottom - screen.height).pow(2))
}

// The views that may be used. No center that's further from the first marker than these could show
// it.
fn plain_usable(scene: Scene, required: [Marker], gap: Int?) -> List<Scored> {
  (most_across, most_down) = (scene.screen.width / 2 + 5, scene.screen.height / 2 + 5)
  var found = List<Scored>()
  for zoom in scene.zooms {
    (x, y) = (plain_pixel(required[0].x, zoom), plain_pixel(required[0].y, zoom))
    thinned = plain_thinned(scene, gap, zoom)
    for down in -most_down..=most_down {
      for across in -most_across..=most_across {
        view = View { zoom, x: x + across, y: y + down }
        score = plain_score(thinned, required, view) else continue
        found.push(Scored { view, score, has_overlap: plain_overlap(scene.screen, required, view) })
      }
    }
  }

  apart = found.filter(candidate => not candidate.has_overlap)
  if not apart.is_empty() { return apart }

  closest = found.map(candidate => candidate.view.zoom).max()
  found.filter(candidate => candidate.view.zoom == closest)
}

// Ties go as NOTES.md says.
pub fn plain_best(scene: Scene, required: [Marker], gap: Int? = none) -> Scored? {
  plain_usable(scene, required, gap).min_by(candidate => {
    view = candidate.view
    (width, off_middle) = plain_box(scene.screen, required, view)
    (car_left, _) = plain_corner(scene.screen, required[0], view)
    (-candidate.score, -view.zoom, width, off_middle, view.y, -car_left)
  })
}

pub fn plain_plan(
  scene: Scene,
  steps: [Required],
  min_gain: Int,
  gap: Int? = none,
) -> List<Choice> {
  var choices = List<Choice>(), last: View? = none
  for required in steps {
    best = plain_best(scene, required, gap) else {
      choices.push(:impossible)
      continue
    }

    if last is some(view) and plain_kept(scene, required, view, gap) is some(kept) {
      if best.score - kept.score < min_gain {
        choices.push(:kept(kept))
        continue
      }

      choices.push(:improved(best))
    } else {
      choices.push(if last is none { :first(best) } else { :forced(best) })
    }

    last = best.view
  }

  choices
}

// Returns none unless the view draws the same picture as one that may be used.
fn plain_kept(scene: Scene, required: [Marker], view: View, gap: Int?) -> Scored? {
  (screen, car) = (scene.screen, required[0])
  same = try plain_usable(scene, required, gap).first_where(
    usable => usable.view.zoom == view.zoom
      and plain_corner(screen, car, usable.view) == plain_corner(screen, car, view)
  )
  Scored { ..same, view }
}
