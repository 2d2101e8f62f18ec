// Chooses the best view for one set of required markers.
import ./rects { AnyPoint, Rect, depth, holds }
import ./screens { Marker, Screen, View, Zoom, is_shown, pixel }
import ./sweep { Pile, height_at }

pub type Weight = Int where 0 <= it <= 1_000_000_000
pub data Place { name: Text, marker: Marker, weight: Weight }

// All that stays the same during a drive.
pub data Scene { screen: Screen, zooms: List<Zoom>, places: List<Place> }

pub data Scored { view: View, score: Int }

pub spec fn shows_all(screen: Screen, markers: [Marker], zoom: Zoom, x: Int, y: Int) -> Bool {
  every marker in markers { is_shown(screen, marker, zoom, x, y) }
}

pub spec fn score_of(screen: Screen, places: [Place], zoom: Zoom, x: Int, y: Int) -> Int {
  places.sum(place => if is_shown(screen, place.marker, zoom, x, y) { place.weight } else { 0 })
}

// The view has an allowed zoom, shows every required marker, and has the score that it says.
pub spec fn is_valid(scene: Scene, required: [Marker], scored: Scored) -> Bool {
  view = scored.view
  scene.zooms.has(view.zoom)
    and shows_all(scene.screen, required, view.zoom, view.x, view.y)
    and scored.score == score_of(scene.screen, scene.places, view.zoom, view.x, view.y)
}

// The smallest box around some markers, in the map's pixels.
spec data Bounds { left: Int, top: Int, right: Int, bottom: Int }

spec fn bounds_of(markers: [Marker], zoom: Zoom) -> Bounds {
  last = markers.last() else return Bounds { left: 0, top: 0, right: 0, bottom: 0 }
  (left, top) = (pixel(last.x, zoom) - last.icon.anchor_x, pixel(last.y, zoom) - last.icon.anchor_y)
  (right, bottom) = (left + last.icon.width, top + last.icon.height)
  if markers.size == 1 { return Bounds { left, top, right, bottom } }

  others = bounds_of(markers[..markers.size - 1], zoom)
  Bounds {
    left: min(left, others.left),
    top: min(top, others.top),
    right: max(right, others.right),
    bottom: max(bottom, others.bottom),
  }
}

// How far this center puts the box around the markers from the middle of the screen. It's the
// square of the distance, in half pixels.
spec fn off_center(screen: Screen, markers: [Marker], zoom: Zoom, x: Int, y: Int) -> Int {
  opaque
  bounds = bounds_of(markers, zoom)
  (screen_left, screen_top) = (x - screen.width / 2, y - screen.height / 2)
  across = (2 * screen_left + screen.width) - (bounds.left + bounds.right)
  down = (2 * screen_top + screen.height) - (bounds.top + bounds.bottom)
  across * across + down * down
}

// A tie goes to the closest zoom, then to the center that's nearest to putting the required markers
// in the middle of the screen, then to the northern one and then to the western.
spec fn wins_tie(
  screen: Screen,
  required: [Marker],
  view: View,
  zoom: Zoom,
  x: Int,
  y: Int,
) -> Bool {
  if view.zoom != zoom { return view.zoom > zoom }

  ours = off_center(screen, required, zoom, view.x, view.y)
  theirs = off_center(screen, required, zoom, x, y)
  ours < theirs or (ours == theirs and (view.y < y or (view.y == y and view.x <= x)))
}

// No center at this zoom shows every required marker and beats `best`, by its score or in a tie. If
// `best` is none, then no center shows them all.
pub spec fn is_unbeaten_at(scene: Scene, required: [Marker], zoom: Zoom, best: Scored?) -> Bool {
  every p: AnyPoint {
    if shows_all(scene.screen, required, zoom, p.x, p.y) {
      score = score_of(scene.screen, scene.places, zoom, p.x, p.y)
      best is some(found)
        and score <= found.score
        and (score < found.score or wins_tie(scene.screen, required, found.view, zoom, p.x, p.y))
    }
  }
}

pub spec fn is_best(scene: Scene, required: [Marker], best: Scored?) -> Bool {
  (best is not some(found) or is_valid(scene, required, found))
    and every zoom in scene.zooms { is_unbeaten_at(scene, required, zoom, best) }
}

// Returns none if no view is possible.
pub fn best_view(scene: Scene, required: [Marker]) -> Scored? {
  require required.size > 0
  claim is_best(scene, required, result)

  var best: Scored? = none
  for at, zoom in scene.zooms {
    invariant if best is some(held) {
      is_valid(scene, required, held) and is_unbeaten_at(scene, required, held.view.zoom, best)
    }

    invariant every done in scene.zooms[..at] { is_unbeaten_at(scene, required, done, best) }

    found = best_at_zoom(scene, required, zoom) else continue
    if best is not some(rival) or (found.score, zoom) > (rival.score, rival.view.zoom) {
      best = found
    }
  }

  best
}

fn best_at_zoom(scene: Scene, required: [Marker], zoom: Zoom) -> Scored? {
  require required.size > 0
  proved require scene.zooms.has(zoom)
  claim if result is some(found) { found.view.zoom == zoom and is_valid(scene, required, found) }
  claim is_unbeaten_at(scene, required, zoom, result)

  window = shared_reach(scene.screen, required, zoom)
  if window.is_empty() { return none }

  gains = pile_of_gains(scene.screen, scene.places, zoom, window)
  blocks = pile_of_blocks(scene.screen, required, zoom, window)
  peak = try sweep.highest_free_point(gains, blocks)
  Scored { view: View { zoom, x: peak.x, y: peak.y }, score: peak.height }
}

// The centers that keep every marker on the screen. This is no larger than the screen, which is
// what bounds the sweep's work.
fn shared_reach(screen: Screen, markers: [Marker], zoom: Zoom) -> Rect {
  require markers.size > 0
  claim result.right - result.left <= screen.width and result.bottom - result.top <= screen.height
  claim every p: AnyPoint {
    if shows_all(screen, markers, zoom, p.x, p.y) { holds(result, p.x, p.y) }
  }

  // So the sweep breaks ties as `wins_tie` asks.
  claim every p: AnyPoint {
    sweep.off_middle(result, p.x, p.y) == off_center(screen, markers, zoom, p.x, p.y)
  }

  var window = screen.reach(markers[0], zoom)
  for at, marker in markers[1..] {
    invariant is_reach_of(window, screen, bounds_of(markers[..at + 1], zoom))

    window = window.intersection(screen.reach(marker, zoom))
  }

  window
}

// The window is the centers that keep all of `bounds` on the screen.
spec fn is_reach_of(window: Rect, screen: Screen, bounds: Bounds) -> Bool {
  window.left == bounds.right + screen.width / 2 - screen.width
    and window.top == bounds.bottom + screen.height / 2 - screen.height
    and window.right == bounds.left + screen.width / 2 + 1
    and window.bottom == bounds.top + screen.height / 2 + 1
}

// A pile whose height at each center is that center's score.
fn pile_of_gains(screen: Screen, places: [Place], zoom: Zoom, window: Rect) -> Pile {
  require not window.is_empty()
  claim result.window == window
  claim every p: AnyPoint {
    if holds(window, p.x, p.y) {
      height_at(result, p.x, p.y) == score_of(screen, places, zoom, p.x, p.y)
    }
  }

  var pile = Pile(window)
  for place in places {
    if screen.reach(place.marker, zoom).intersection(window).is_empty() { continue }
    add_where_shown(edit pile, screen, place.marker, zoom, place.weight)
  }

  pile
}

// A pile whose height at each center is the number of markers that it hides.
fn pile_of_blocks(screen: Screen, markers: [Marker], zoom: Zoom, window: Rect) -> Pile {
  require not window.is_empty()
  claim result.window == window
  claim every p: AnyPoint {
    if holds(window, p.x, p.y) {
      (height_at(result, p.x, p.y) == 0) == shows_all(screen, markers, zoom, p.x, p.y)
    }
  }

  var pile = Pile(window)
  for at, marker in markers {
    invariant every p: AnyPoint {
      if holds(window, p.x, p.y) {
        height_at(pile, p.x, p.y) >= 0
          and (height_at(pile, p.x, p.y) == 0) == shows_all(screen, markers[..at], zoom, p.x, p.y)
      }
    }

    pile.add(window, 1)
    add_where_shown(edit pile, screen, marker, zoom, -1)
  }

  pile
}

fn add_where_shown(edit pile: Pile, screen: Screen, marker: Marker, zoom: Zoom, weight: Int) {
  claim pile.window == old pile.window
  claim every p: AnyPoint {
    if holds(pile.window, p.x, p.y) {
      height_at(pile, p.x, p.y)
        == height_at(old pile, p.x, p.y)
          + if is_shown(screen, marker, zoom, p.x, p.y) { weight } else { 0 }
    }
  }

  centers = screen.centers_showing(marker, zoom)
  for at, piece in centers {
    invariant every p: AnyPoint {
      if holds(pile.window, p.x, p.y) {
        height_at(pile, p.x, p.y)
          == height_at(old pile, p.x, p.y) + weight * depth(centers[..at], p.x, p.y)
      }
    }

    pile.add(piece, weight)
  }
}
