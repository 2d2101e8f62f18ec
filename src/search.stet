// Chooses the best view for one set of required markers.
import ./atlas { Views }
import ./centers { Goal, Prize, winnings }
import ./indexes
import ./overlay { Overlay }
import ./places { Place }
import ./rects { AnyPoint, Rect, holds }
import ./rules { Scored, counts, is_best, is_unbeaten_at, is_unbeaten_by, is_valid, score_of }
import ./scenes { Scene }
import ./screens { Marker, View, Zoom, are_apart, shift_at, shows_all }
import ./sweep
import ./ties { easting, off_center, spread }
import ./windows { is_window, windows_for }

// Returns none if no view is possible.
pub fn best_view(scene: Scene, required: [Marker]) -> Scored? {
  require required.size > 0
  claim is_best(scene, required, result)

  // A wide zoom tends to show the most, and then the closer ones can be given up early.
  zooms = scene.zooms.sorted()
  var best: Scored? = none
  for at, zoom in zooms {
    invariant if best is some(held) {
      is_valid(scene, required, held)
        and not held.has_overlap
        and every later in zooms[at..] { held.view.zoom <= later }
    }

    invariant every done in zooms[..at] { is_preferred_to(scene, required, done, best) }

    wanted = Wanted { has_overlap: false, least: best?.score else 0 }
    best = best_at_zoom(scene, required, zoom, wanted) else continue
  }

  if best is not none { return best }

  for at, zoom in reverse zooms {
    invariant every done in zooms[at..] { is_unbeaten_at(scene, required, done, none) }

    found =
      best_at_zoom(scene, required, zoom, Wanted { has_overlap: true, least: 0 }) else continue
    return found
  }

  none
}

// No view at this zoom that has the required markers apart should be chosen over `best`.
spec fn is_preferred_to(scene: Scene, required: [Marker], zoom: Zoom, best: Scored?) -> Bool {
  every p: AnyPoint {
    if are_apart(scene.screen, required, zoom, p.x) {
      is_unbeaten_by(scene, required, zoom, best, p.x, p.y)
    }
  }
}

// The views that a search is for: those with an overlap or those without, that score at least
// `least`.
data Wanted { has_overlap: Bool, least: Int }

// Returns none if this zoom has no such view.
fn best_at_zoom(scene: Scene, required: [Marker], zoom: Zoom, wanted: Wanted) -> Scored? {
  require required.size > 0
  proved require scene.zooms.has(zoom)
  claim if result is some(found) {
    found.view.zoom == zoom
      and is_valid(scene, required, found)
      and found.has_overlap == wanted.has_overlap
      and found.score >= wanted.least
  }

  claim every p: AnyPoint {
    (are_apart(scene.screen, required, zoom, p.x) == wanted.has_overlap and result is none)
      or is_ruled_out(scene, required, zoom, wanted.least, result, p.x, p.y)
  }

  windows = windows_for(scene.screen, required, zoom)
  overlay = Overlay(required, zoom)
  if not windows.is_empty() and overlay.has_overlap(scene.screen) != wanted.has_overlap {
    return none
  }

  var best: Ranked? = none
  for at, window in windows {
    invariant best is not some(held) or is_ranked(held, scene, required, zoom, wanted)
    invariant every done in windows[..at] {
      is_unbeaten_in(scene, required, zoom, wanted.least, done, best)
    }

    found = best_in(scene, overlay, wanted, window) else continue
    if best is not some(rival) or found.rank() < rival.rank() { best = found }
  }

  // Any other center gives the same view as one in a window.
  prove every p: AnyPoint {
    is_ruled_out(scene, required, zoom, wanted.least, best?.scored, p.x, p.y)
  } by {
    spec shift = shift_at(scene.screen, required[0], zoom, p.x)
    rules.shift_changes_nothing(scene, required, zoom, p.x, p.y, shift)
    prove is_ruled_out(scene, required, zoom, wanted.least, best?.scored, p.x - shift, p.y)
  }

  best?.scored
}

// The center at (x, y) scores too little, or it doesn't beat `best`.
spec fn is_ruled_out(
  scene: Scene,
  required: [Marker],
  zoom: Zoom,
  least: Int,
  best: Scored?,
  x: Int,
  y: Int,
) -> Bool {
  score_of(scene, required, zoom, x, y) < least or is_unbeaten_by(scene, required, zoom, best, x, y)
}

// A view, with the `spread` and `off_center` of its required markers.
data Ranked { scored: Scored, spread: Int, off_center: Int }

// The lowest wins.
fn Ranked.rank(self) -> (Int, Int, Int, Int, Int) {
  (-@scored.score, @spread, @off_center, @scored.view.y, @scored.view.x)
}

spec fn is_ranked(
  ranked: Ranked,
  scene: Scene,
  required: [Marker],
  zoom: Zoom,
  wanted: Wanted,
) -> Bool {
  view = ranked.scored.view
  view.zoom == zoom
    and is_valid(scene, required, ranked.scored)
    and ranked.scored.has_overlap == wanted.has_overlap
    and ranked.scored.score >= wanted.least
    and ranked.spread == spread(scene.screen, required, zoom, view.x)
    and ranked.off_center == off_center(scene.screen, required, zoom, view.x, view.y)
    and view.x == easting(scene.screen, required, zoom, view.x)
}

spec fn is_unbeaten_in(
  scene: Scene,
  required: [Marker],
  zoom: Zoom,
  least: Int,
  window: Rect,
  best: Ranked?,
) -> Bool {
  every p: AnyPoint {
    if holds(window, p.x, p.y) {
      is_ruled_out(scene, required, zoom, least, best?.scored, p.x, p.y)
    }
  }
}

fn best_in(scene: Scene, overlay: Overlay, wanted: Wanted, window: Rect) -> Ranked? {
  spec required = overlay.markers
  spec zoom = overlay.zoom
  proved require scene.zooms.has(zoom), is_window(window, scene.screen, required, zoom)
  proved require every p: AnyPoint {
    if shows_all(scene.screen, required, zoom, p.x, p.y) {
      wanted.has_overlap != are_apart(scene.screen, required, zoom, p.x)
    }
  }

  claim result is not some(found) or is_ranked(found, scene, required, zoom, wanted)
  claim is_unbeaten_in(scene, required, zoom, wanted.least, window, result)

  // So the sweep breaks ties as `wins_tie` asks.
  prove every p: AnyPoint {
    if holds(window, p.x, p.y) {
      sweep.off_middle(window, p.x, p.y) == off_center(scene.screen, required, zoom, p.x, p.y)
    }
  }

  prizes = prizes_in(scene, overlay, window)
  goal = Goal { zoom: overlay.zoom, window, required: overlay.markers, prizes, least: wanted.least }
  peak = try centers.best_center(scene.screen, goal)
  Ranked {
    scored: Scored {
      view: View { zoom: overlay.zoom, x: peak.x, y: peak.y },
      score: peak.height,
      has_overlap: wanted.has_overlap,
    },
    spread: scene.screen.width + 1 - (window.right - window.left),
    off_center: peak.off_middle(window),
  }
}

spec fn earned(scene: Scene, required: [Marker], at: Int, zoom: Zoom, x: Int, y: Int) -> Int {
  if counts(scene, required, at, zoom, x, y) { scene.places[at].weight } else { 0 }
}

proof fn others_earn_nothing(
  scene: Scene,
  required: [Marker],
  near: [Int],
  zoom: Zoom,
  x: Int,
  y: Int,
) {
  require indexes.are_rising_indexes(near, scene.places.size)
  require every at in 0..scene.places.size {
    if counts(scene, required, at, zoom, x, y) { near.has(at) }
  }

  claim near.sum(at => earned(scene, required, at, zoom, x, y))
    == score_of(scene, required, zoom, x, y)

  indexes.filter_is_complete(near, scene.places.size, at => counts(scene, required, at, zoom, x, y))
  filter_sum(
    near,
    at => counts(scene, required, at, zoom, x, y),
    at => earned(scene, required, at, zoom, x, y),
  )
  filter_sum(
    range_list(0, scene.places.size),
    at => counts(scene, required, at, zoom, x, y),
    at => earned(scene, required, at, zoom, x, y),
  )
}

// The places that may count at a center in the window. No required marker hides them.
fn prizes_in(scene: Scene, overlay: Overlay, window: Rect) -> List<Prize> {
  claim every p: AnyPoint {
    if holds(window, p.x, p.y)
        and shows_all(scene.screen, overlay.markers, overlay.zoom, p.x, p.y) {
      winnings(scene.screen, result, overlay.zoom, p.x, p.y)
        == score_of(scene, overlay.markers, overlay.zoom, p.x, p.y)
    }
  }

  views = Views { zoom: overlay.zoom, centers: window }
  near = scene.leaders_near(views)
  var prizes = List<Prize>()
  for nth, at in near {
    invariant every p: AnyPoint {
      if holds(window, p.x, p.y)
          and shows_all(scene.screen, overlay.markers, overlay.zoom, p.x, p.y) {
        winnings(scene.screen, prizes, overlay.zoom, p.x, p.y)
          == near[..nth].sum(done => earned(scene, overlay.markers, done, overlay.zoom, p.x, p.y))
      }
    }

    Place { marker, weight, .. } = scene.places[at]
    if views.may_show(scene.screen, marker) and not overlay.hides(scene.screen, marker) {
      prizes.push(Prize { marker, weight })
    }
  }

  prove every p: AnyPoint {
    if holds(window, p.x, p.y) {
      near.sum(at => earned(scene, overlay.markers, at, overlay.zoom, p.x, p.y))
        == score_of(scene, overlay.markers, overlay.zoom, p.x, p.y)
    }
  } by {
    others_earn_nothing(scene, overlay.markers, near, overlay.zoom, p.x, p.y)
  }

  prizes
}
