// Chooses the best view for one set of required markers.
import ./rects { AnyPoint, Rect, depth, holds }
import ./screens { Marker, Screen, View, Zoom, is_shown }
import ./sweep { Pile, height_at }

pub type Weight = Int where 0 <= it <= 1_000_000_000
pub data Place { name: Text, marker: Marker, weight: Weight }

// All that stays the same during a drive.
pub data Scene { screen: Screen, zooms: List<Zoom>, places: List<Place> }

pub data Scored { view: View, score: Int }

pub spec fn shows_all(screen: Screen, markers: [Marker], zoom: Zoom, x: Int, y: Int) -> Bool {
  every marker in markers { is_shown(screen, marker, zoom, x, y) }
}

pub spec fn score_of(screen: Screen, places: [Place], zoom: Zoom, x: Int, y: Int) -> Int {
  places.sum(place => if is_shown(screen, place.marker, zoom, x, y) { place.weight } else { 0 })
}

// The view has an allowed zoom, shows every required marker, and has the score that it says.
pub spec fn is_valid(scene: Scene, required: [Marker], scored: Scored) -> Bool {
  view = scored.view
  scene.zooms.has(view.zoom)
    and shows_all(scene.screen, required, view.zoom, view.x, view.y)
    and scored.score == score_of(scene.screen, scene.places, view.zoom, view.x, view.y)
}

// No center at this zoom shows every required marker and beats `best`. If `best` is none, then no
// center shows them all.
pub spec fn is_unbeaten_at(scene: Scene, required: [Marker], zoom: Zoom, best: Scored?) -> Bool {
  every p: AnyPoint {
    if shows_all(scene.screen, required, zoom, p.x, p.y) {
      best is some(found) and score_of(scene.screen, scene.places, zoom, p.x, p.y) <= found.score
    }
  }
}

pub spec fn is_best(scene: Scene, required: [Marker], best: Scored?) -> Bool {
  (best is not some(found) or is_valid(scene, required, found))
    and every zoom in scene.zooms { is_unbeaten_at(scene, required, zoom, best) }
}

// Returns none if no view is possible. A tie goes to the closest zoom, and then to the center
// that's nearest to putting the required markers in the middle of the screen.
pub fn best_view(scene: Scene, required: [Marker]) -> Scored? {
  require required.size > 0
  claim is_best(scene, required, result)

  var best: Scored? = none
  for zoom in scene.zooms {
    found = best_at_zoom(scene, required, zoom) else continue
    if best is not some(rival) or (found.score, zoom) > (rival.score, rival.view.zoom) {
      best = found
    }
  }

  best
}

fn best_at_zoom(scene: Scene, required: [Marker], zoom: Zoom) -> Scored? {
  require required.size > 0
  proved require scene.zooms.has(zoom)
  claim if result is some(found) { is_valid(scene, required, found) }
  claim is_unbeaten_at(scene, required, zoom, result)

  window = shared_reach(scene.screen, required, zoom)
  if window.is_empty() { return none }

  gains = pile_of_gains(scene.screen, scene.places, zoom, window)
  blocks = pile_of_blocks(scene.screen, required, zoom, window)
  peak = try sweep.highest_free_point(gains, blocks)
  Scored { view: View { zoom, x: peak.x, y: peak.y }, score: peak.height }
}

// The centers that keep every marker on the screen. This is no larger than the screen, which is
// what bounds the sweep's work.
fn shared_reach(screen: Screen, markers: [Marker], zoom: Zoom) -> Rect {
  require markers.size > 0
  claim result.right - result.left <= screen.width and result.bottom - result.top <= screen.height
  claim every p: AnyPoint {
    if shows_all(screen, markers, zoom, p.x, p.y) { holds(result, p.x, p.y) }
  }

  var window = screen.reach(markers[0], zoom)
  for marker in markers[1..] { window = window.intersection(screen.reach(marker, zoom)) }

  window
}

// A pile whose height at each center is that center's score.
fn pile_of_gains(screen: Screen, places: [Place], zoom: Zoom, window: Rect) -> Pile {
  require not window.is_empty()
  claim result.window == window
  claim every p: AnyPoint {
    if holds(window, p.x, p.y) {
      height_at(result, p.x, p.y) == score_of(screen, places, zoom, p.x, p.y)
    }
  }

  var pile = Pile(window)
  for place in places {
    if screen.reach(place.marker, zoom).intersection(window).is_empty() { continue }
    add_where_shown(edit pile, screen, place.marker, zoom, place.weight)
  }

  pile
}

// A pile whose height at each center is the number of markers that it hides.
fn pile_of_blocks(screen: Screen, markers: [Marker], zoom: Zoom, window: Rect) -> Pile {
  require not window.is_empty()
  claim result.window == window
  claim every p: AnyPoint {
    if holds(window, p.x, p.y) {
      (height_at(result, p.x, p.y) == 0) == shows_all(screen, markers, zoom, p.x, p.y)
    }
  }

  var pile = Pile(window)
  for at, marker in markers {
    invariant every p: AnyPoint {
      if holds(window, p.x, p.y) {
        height_at(pile, p.x, p.y) >= 0
          and (height_at(pile, p.x, p.y) == 0) == shows_all(screen, markers[..at], zoom, p.x, p.y)
      }
    }

    pile.add(window, 1)
    add_where_shown(edit pile, screen, marker, zoom, -1)
  }

  pile
}

fn add_where_shown(edit pile: Pile, screen: Screen, marker: Marker, zoom: Zoom, weight: Int) {
  claim pile.window == old pile.window
  claim every p: AnyPoint {
    if holds(pile.window, p.x, p.y) {
      height_at(pile, p.x, p.y)
        == height_at(old pile, p.x, p.y)
          + if is_shown(screen, marker, zoom, p.x, p.y) { weight } else { 0 }
    }
  }

  centers = screen.centers_showing(marker, zoom)
  for at, piece in centers {
    invariant every p: AnyPoint {
      if holds(pile.window, p.x, p.y) {
        height_at(pile, p.x, p.y)
          == height_at(old pile, p.x, p.y) + weight * depth(centers[..at], p.x, p.y)
      }
    }

    pile.add(piece, weight)
  }
}
