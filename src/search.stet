// Searches the zooms for one step's best view, which rules.stet defines.
import ./atlas { Views }
import ./centers
import ./goals { Goal, Prize, winnings }
import ./indexes
import ./overlay { Overlay }
import ./places { Place }
import ./rects { AnyPoint, Rect, holds }
import ./rules { Scored, beats, counts, is_best, is_impossible_at, is_valid, score_of }
import ./scenes { Scene }
import ./screens { Marker, View, Zoom, are_apart, shift_at, shows_all }
import ./sweep
import ./ties { easting, off_center, spread }
import ./windows { is_window, windows_for }

// Returns none if no view is possible.
pub fn best_view(scene: Scene, required: [Marker]) -> Scored? {
  require required.size > 0
  claim is_best(scene, required, result)

  // A wide zoom tends to show the most, and then the closer ones can be given up early.
  zooms = scene.zooms.sorted()
  var best: Scored? = none
  for at, zoom in zooms {
    invariant if best is some(held) {
      is_valid(scene, required, held)
        and not held.has_overlap
        and every later in zooms[at..] { held.view.zoom <= later }
    }

    invariant every done in zooms[..at] { no_apart_view_beats(scene, required, done, best) }

    wanted = Wanted { has_overlap: false, least: best?.score else 0 }
    best = best_at_zoom(scene, required, zoom, wanted) else continue
  }

  if best is not none { return best }

  // No view has the required markers apart, so the closest zoom that shows them at all is used.
  for at, zoom in reverse zooms {
    invariant every done in zooms[at..] { is_impossible_at(scene, required, done) }

    found = best_at_zoom(scene, required, zoom, Wanted { has_overlap: true, least: 0 })
    if found is not none { return found }
  }

  none
}

// Of the views at this zoom that have the required markers apart, none beats `best`.
spec fn no_apart_view_beats(scene: Scene, required: [Marker], zoom: Zoom, best: Scored?) -> Bool {
  every p: AnyPoint {
    if are_apart(scene.screen, required, zoom, p.x) {
      not beats(scene, required, zoom, p.x, p.y, best)
    }
  }
}

// The views that a search is for: those with an overlap or those without, that score at least
// `least`.
data Wanted { has_overlap: Bool, least: Int }

// Returns none if this zoom has no such view.
fn best_at_zoom(scene: Scene, required: [Marker], zoom: Zoom, wanted: Wanted) -> Scored? {
  require required.size > 0
  proved require scene.zooms.has(zoom)
  claim if result is some(found) {
    found.view.zoom == zoom
      and is_valid(scene, required, found)
      and found.has_overlap == wanted.has_overlap
      and found.score >= wanted.least
  }

  claim every p: AnyPoint {
    (are_apart(scene.screen, required, zoom, p.x) == wanted.has_overlap and result is none)
      or not is_worth_finding(scene, required, zoom, p.x, p.y, wanted.least, result)
  }

  windows = windows_for(scene.screen, required, zoom)
  overlay = Overlay(required, zoom)
  if not windows.is_empty() and overlay.has_overlap(scene.screen) != wanted.has_overlap {
    return none
  }

  var best: Ranked? = none
  for at, window in windows {
    invariant best is not some(held) or is_ranked(held, scene, required, zoom, wanted)
    invariant every done in windows[..at] {
      is_exhausted(done, scene, required, zoom, wanted.least, best)
    }

    found = best_in(scene, overlay, wanted, window) else continue
    if best is not some(rival) or found.rank() < rival.rank() { best = found }
  }

  // Any other center gives the same view as one in a window.
  prove every p: AnyPoint {
    not is_worth_finding(scene, required, zoom, p.x, p.y, wanted.least, best?.scored)
  } by {
    spec shift = shift_at(scene.screen, required[0], zoom, p.x)
    rules.shift_changes_nothing(scene, required, zoom, p.x, p.y, shift)
    prove not is_worth_finding(scene, required, zoom, p.x - shift, p.y, wanted.least, best?.scored)
  }

  best?.scored
}

// The view with this zoom and center scores at least `least`, and beats `best`.
spec fn is_worth_finding(
  scene: Scene,
  required: [Marker],
  zoom: Zoom,
  x: Int,
  y: Int,
  least: Int,
  best: Scored?,
) -> Bool {
  score_of(scene, required, zoom, x, y) >= least and beats(scene, required, zoom, x, y, best)
}

// A view, with the `spread` and `off_center` of its required markers.
data Ranked { scored: Scored, spread: Int, off_center: Int }

// The lowest wins.
fn Ranked.rank(self) -> (Int, Int, Int, Int, Int) {
  (-@scored.score, @spread, @off_center, @scored.view.y, @scored.view.x)
}

spec fn is_ranked(
  ranked: Ranked,
  scene: Scene,
  required: [Marker],
  zoom: Zoom,
  wanted: Wanted,
) -> Bool {
  view = ranked.scored.view
  view.zoom == zoom
    and is_valid(scene, required, ranked.scored)
    and ranked.scored.has_overlap == wanted.has_overlap
    and ranked.scored.score >= wanted.least
    and ranked.spread == spread(scene.screen, required, zoom, view.x)
    and ranked.off_center == off_center(scene.screen, required, zoom, view.x, view.y)
    and view.x == easting(scene.screen, required, zoom, view.x)
}

// The window has no center left that's worth finding.
spec fn is_exhausted(
  window: Rect,
  scene: Scene,
  required: [Marker],
  zoom: Zoom,
  least: Int,
  best: Ranked?,
) -> Bool {
  every p: AnyPoint {
    if holds(window, p.x, p.y) {
      not is_worth_finding(scene, required, zoom, p.x, p.y, least, best?.scored)
    }
  }
}

fn best_in(scene: Scene, overlay: Overlay, wanted: Wanted, window: Rect) -> Ranked? {
  spec required = overlay.markers
  spec zoom = overlay.zoom
  proved require scene.zooms.has(zoom), is_window(window, scene.screen, required, zoom)
  proved require every p: AnyPoint {
    if shows_all(scene.screen, required, zoom, p.x, p.y) {
      wanted.has_overlap != are_apart(scene.screen, required, zoom, p.x)
    }
  }

  claim result is not some(found) or is_ranked(found, scene, required, zoom, wanted)
  claim is_exhausted(window, scene, required, zoom, wanted.least, result)

  // So the sweep breaks ties as `wins_tie` asks.
  prove every p: AnyPoint {
    if holds(window, p.x, p.y) {
      sweep.off_middle(window, p.x, p.y) == off_center(scene.screen, required, zoom, p.x, p.y)
    }
  }

  prizes = prizes_in(scene, overlay, window)
  goal = Goal { zoom: overlay.zoom, window, required: overlay.markers, prizes, least: wanted.least }
  peak = try centers.best_center(scene.spots, goal)
  Ranked {
    scored: Scored {
      view: View { zoom: overlay.zoom, x: peak.x, y: peak.y },
      score: peak.height,
      has_overlap: wanted.has_overlap,
    },
    spread: scene.screen.width + 1 - (window.right - window.left),
    off_center: peak.off_middle(window),
  }
}

spec fn earned(scene: Scene, required: [Marker], at: Int, zoom: Zoom, x: Int, y: Int) -> Int {
  if counts(scene, required, at, zoom, x, y) { scene.places[at].weight } else { 0 }
}

proof fn others_earn_nothing(
  scene: Scene,
  required: [Marker],
  near: [Int],
  zoom: Zoom,
  x: Int,
  y: Int,
) {
  require indexes.are_rising_indexes(near, scene.places.size)
  require every at in 0..scene.places.size {
    if counts(scene, required, at, zoom, x, y) { near.has(at) }
  }

  claim near.sum(at => earned(scene, required, at, zoom, x, y))
    == score_of(scene, required, zoom, x, y)

  indexes.filter_is_complete(near, scene.places.size, at => counts(scene, required, at, zoom, x, y))
  filter_sum(
    near,
    at => counts(scene, required, at, zoom, x, y),
    at => earned(scene, required, at, zoom, x, y),
  )
  filter_sum(
    range_list(0, scene.places.size),
    at => counts(scene, required, at, zoom, x, y),
    at => earned(scene, required, at, zoom, x, y),
  )
}

// The places that may count at a center in the window. No required marker hides them.
fn prizes_in(scene: Scene, overlay: Overlay, window: Rect) -> List<Prize> {
  claim every p: AnyPoint {
    if holds(window, p.x, p.y)
        and shows_all(scene.screen, overlay.markers, overlay.zoom, p.x, p.y) {
      winnings(scene.screen, result, overlay.zoom, p.x, p.y)
        == score_of(scene, overlay.markers, overlay.zoom, p.x, p.y)
    }
  }

  views = Views { zoom: overlay.zoom, centers: window }
  near = scene.leaders_near(views)
  var prizes = List<Prize>()
  for nth, at in near {
    invariant every p: AnyPoint {
      if holds(window, p.x, p.y)
          and shows_all(scene.screen, overlay.markers, overlay.zoom, p.x, p.y) {
        winnings(scene.screen, prizes, overlay.zoom, p.x, p.y)
          == near[..nth].sum(done => earned(scene, overlay.markers, done, overlay.zoom, p.x, p.y))
      }
    }

    Place { marker, weight, .. } = scene.places[at]
    if views.may_show(scene.screen, marker) and not overlay.hides(scene.screen, marker) {
      prizes.push(Prize { marker, weight })
    }
  }

  prove every p: AnyPoint {
    if holds(window, p.x, p.y) {
      near.sum(at => earned(scene, overlay.markers, at, overlay.zoom, p.x, p.y))
        == score_of(scene, overlay.markers, overlay.zoom, p.x, p.y)
    }
  } by {
    others_earn_nothing(scene, overlay.markers, near, overlay.zoom, p.x, p.y)
  }

  prizes
}
