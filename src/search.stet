// Chooses the best view for one set of required markers.
import ./atlas { Views }
import ./centers { Goal, Prize, winnings }
import ./indexes
import ./overlay { Overlay }
import ./places { Place }
import ./rects { AnyPoint, Rect, any_holds, holds }
import ./rules {
  Scored, counted, counts, is_best, is_unbeaten_at, is_unbeaten_by, is_valid, may_use, score_of,
}
import ./scenes { Scene }
import ./screens { Marker, Screen, View, Zoom, are_apart, is_shown, shift_at, shows_all }
import ./sweep
import ./ties { Bounds, bounds_of, easting, off_center, spread }

// Returns none if no view is possible.
pub fn best_view(scene: Scene, required: [Marker]) -> Scored? {
  require required.size > 0
  claim is_best(scene, required, result)

  // A wide zoom tends to show the most, and then the closer ones can be given up early.
  zooms = scene.zooms.sorted()
  var best: Scored? = none
  for at, zoom in zooms {
    invariant if best is some(held) {
      is_valid(scene, required, held)
        and not held.has_overlap
        and every later in zooms[at..] { held.view.zoom <= later }
    }

    invariant every done in zooms[..at] { is_preferred_to(scene, required, done, best) }

    wanted = Wanted { has_overlap: false, least: best?.score else 0 }
    best = best_at_zoom(scene, required, zoom, wanted) else continue
  }

  if best is not none { return best }

  for at, zoom in reverse zooms {
    invariant every done in zooms[at..] { is_unbeaten_at(scene, required, done, none) }

    found =
      best_at_zoom(scene, required, zoom, Wanted { has_overlap: true, least: 0 }) else continue
    return found
  }

  none
}

// No view at this zoom that has the required markers apart should be chosen over `best`.
spec fn is_preferred_to(scene: Scene, required: [Marker], zoom: Zoom, best: Scored?) -> Bool {
  every p: AnyPoint {
    if are_apart(scene.screen, required, zoom, p.x) {
      is_unbeaten_by(scene, required, zoom, best, p.x, p.y)
    }
  }
}

// Scores an earlier step's view at this one, whose best view is `best`. Returns none unless it may
// be used.
pub fn rescore(scene: Scene, required: [Marker], view: View, best: Scored) -> Scored? {
  proved require scene.zooms.has(view.zoom), is_best(scene, required, best)
  claim (result is not none) == may_use(scene, required, view.zoom, view.x, view.y)
  claim if result is some(kept) { kept.view == view and is_valid(scene, required, kept) }

  screen = scene.screen
  if not required.all(marker => screen.shows(marker, view)) { return none }

  // If the best view is apart, so are all at its zoom. If it isn't, no other zoom may be used.
  overlay = Overlay(required, view.zoom)
  has_overlap = overlay.has_overlap(screen)
  if has_overlap and view.zoom != best.view.zoom { return none }

  score = shown_in(scene, overlay, view).sum(at => Int(scene.places[at].weight))
  Scored { view, score, has_overlap }
}

pub fn shown_in(scene: Scene, overlay: Overlay, view: View) -> List<Size> {
  proved require overlay.zoom == view.zoom
  proved require shows_all(scene.screen, overlay.markers, view.zoom, view.x, view.y)
  claim result == counted(scene, overlay.markers, view)

  center = Rect { left: view.x, top: view.y, right: view.x + 1, bottom: view.y + 1 }
  near = scene.leaders_near(Views { zoom: view.zoom, centers: center })
  proof indexes.filter_is_complete(
    near,
    scene.places.size,
    at => counts(scene, overlay.markers, at, view.zoom, view.x, view.y),
  )
  var shown = List<Size>()
  for nth, at in near {
    invariant shown
      == near[..nth].filter(done => counts(scene, overlay.markers, done, view.zoom, view.x, view.y))

    if overlay.leaves_whole(scene.screen, scene.places[at].marker, view) { shown.push(at) }
  }

  shown
}

// The views that a search is for: those with an overlap or those without, that score at least
// `least`.
data Wanted { has_overlap: Bool, least: Int }

// Returns none if this zoom has no such view.
fn best_at_zoom(scene: Scene, required: [Marker], zoom: Zoom, wanted: Wanted) -> Scored? {
  require required.size > 0
  proved require scene.zooms.has(zoom)
  claim if result is some(found) {
    found.view.zoom == zoom
      and is_valid(scene, required, found)
      and found.has_overlap == wanted.has_overlap
      and found.score >= wanted.least
  }

  claim every p: AnyPoint {
    (are_apart(scene.screen, required, zoom, p.x) == wanted.has_overlap and result is none)
      or is_ruled_out(scene, required, zoom, wanted.least, result, p.x, p.y)
  }

  windows = windows_for(scene.screen, required, zoom)
  overlay = Overlay(required, zoom)
  if not windows.is_empty() and overlay.has_overlap(scene.screen) != wanted.has_overlap {
    return none
  }

  var best: Ranked? = none
  for at, window in windows {
    invariant best is not some(held) or is_ranked(held, scene, required, zoom, wanted)
    invariant every done in windows[..at] {
      is_unbeaten_in(scene, required, zoom, wanted.least, done, best)
    }

    found = best_in(scene, overlay, wanted, window) else continue
    if best is not some(rival) or found.rank() < rival.rank() { best = found }
  }

  // Any other center gives the same view as one in a window.
  prove every p: AnyPoint {
    is_ruled_out(scene, required, zoom, wanted.least, best?.scored, p.x, p.y)
  } by {
    spec shift = shift_at(scene.screen, required[0], zoom, p.x)
    rules.shift_changes_nothing(scene, required, zoom, p.x, p.y, shift)
    prove is_ruled_out(scene, required, zoom, wanted.least, best?.scored, p.x - shift, p.y)
  }

  best?.scored
}

// The center at (x, y) scores too little, or it doesn't beat `best`.
spec fn is_ruled_out(
  scene: Scene,
  required: [Marker],
  zoom: Zoom,
  least: Int,
  best: Scored?,
  x: Int,
  y: Int,
) -> Bool {
  score_of(scene, required, zoom, x, y) < least or is_unbeaten_by(scene, required, zoom, best, x, y)
}

// A view, with the `spread` and `off_center` of its required markers.
data Ranked { scored: Scored, spread: Int, off_center: Int }

// The lowest wins.
fn Ranked.rank(self) -> (Int, Int, Int, Int, Int) {
  (-@scored.score, @spread, @off_center, @scored.view.y, @scored.view.x)
}

spec fn is_ranked(
  ranked: Ranked,
  scene: Scene,
  required: [Marker],
  zoom: Zoom,
  wanted: Wanted,
) -> Bool {
  view = ranked.scored.view
  view.zoom == zoom
    and is_valid(scene, required, ranked.scored)
    and ranked.scored.has_overlap == wanted.has_overlap
    and ranked.scored.score >= wanted.least
    and ranked.spread == spread(scene.screen, required, zoom, view.x)
    and ranked.off_center == off_center(scene.screen, required, zoom, view.x, view.y)
    and view.x == easting(scene.screen, required, zoom, view.x)
}

spec fn is_unbeaten_in(
  scene: Scene,
  required: [Marker],
  zoom: Zoom,
  least: Int,
  window: Rect,
  best: Ranked?,
) -> Bool {
  every p: AnyPoint {
    if holds(window, p.x, p.y) {
      is_ruled_out(scene, required, zoom, least, best?.scored, p.x, p.y)
    }
  }
}

fn best_in(scene: Scene, overlay: Overlay, wanted: Wanted, window: Rect) -> Ranked? {
  spec required = overlay.markers
  spec zoom = overlay.zoom
  proved require scene.zooms.has(zoom), is_window(window, scene.screen, required, zoom)
  proved require every p: AnyPoint {
    if shows_all(scene.screen, required, zoom, p.x, p.y) {
      wanted.has_overlap != are_apart(scene.screen, required, zoom, p.x)
    }
  }

  claim result is not some(found) or is_ranked(found, scene, required, zoom, wanted)
  claim is_unbeaten_in(scene, required, zoom, wanted.least, window, result)

  // So the sweep breaks ties as `wins_tie` asks.
  prove every p: AnyPoint {
    if holds(window, p.x, p.y) {
      sweep.off_middle(window, p.x, p.y) == off_center(scene.screen, required, zoom, p.x, p.y)
    }
  }

  prizes = prizes_in(scene, overlay, window)
  goal = Goal { zoom: overlay.zoom, window, required: overlay.markers, prizes, least: wanted.least }
  peak = try centers.best_center(scene.screen, goal)
  Ranked {
    scored: Scored {
      view: View { zoom: overlay.zoom, x: peak.x, y: peak.y },
      score: peak.height,
      has_overlap: wanted.has_overlap,
    },
    spread: scene.screen.width + 1 - (window.right - window.left),
    off_center: peak.off_middle(window),
  }
}

// The centers that keep every marker on the screen. There's a window for each way of fitting them
// on it, so usually one. But a screen that shows most of the world may have room for the turn on
// either side of the car. Together the windows are no larger than the screen, which is what bounds
// the sweep's work.
fn windows_for(screen: Screen, markers: [Marker], zoom: Zoom) -> List<Rect> {
  require markers.size > 0
  claim are_windows(result, screen, markers, zoom)

  first = screen.reach(markers[0], zoom, 0)
  var windows: List<Rect> = if first.is_empty() { [] } else { [first] }
  for at in 1..markers.size {
    invariant are_windows(windows, screen, markers[..at], zoom)

    windows = all_narrowed(windows, screen, markers[..at + 1], zoom)
  }

  windows
}

fn all_narrowed(windows: [Rect], screen: Screen, markers: [Marker], zoom: Zoom) -> List<Rect> {
  proved require markers.size > 1, are_windows(windows, screen, markers[..markers.size - 1], zoom)
  claim are_windows(result, screen, markers, zoom)

  var parts = List<Rect>()
  for at, window in windows {
    invariant every p: AnyPoint {
      if any_holds(windows[..at], p.x, p.y) and shows_all(screen, markers, zoom, p.x, p.y) {
        any_holds(parts, p.x, p.y)
      }
    }

    parts.append(narrowed(window, screen, markers, zoom))
  }

  parts
}

// The parts of the window that keep the last of the markers on the screen too.
fn narrowed(window: Rect, screen: Screen, markers: [Marker], zoom: Zoom) -> List<Rect> {
  proved require markers.size > 1, is_window(window, screen, markers[..markers.size - 1], zoom)
  claim every part in result { is_window(part, screen, markers, zoom) }
  claim every p: AnyPoint {
    if holds(window, p.x, p.y) and is_shown(screen, markers[markers.size - 1], zoom, p.x, p.y) {
      any_holds(result, p.x, p.y)
    }
  }

  marker = markers[markers.size - 1]
  screen.copies(marker, zoom, window)
    .map(shift => window.intersection(screen.reach(marker, zoom, shift)))
}

// They hold every center that shows all the markers, with the first one at its own position.
spec fn are_windows(windows: [Rect], screen: Screen, markers: [Marker], zoom: Zoom) -> Bool {
  (every window in windows { is_window(window, screen, markers, zoom) }) and every p: AnyPoint {
    if shows_all(screen, markers, zoom, p.x, p.y) and easting(screen, markers, zoom, p.x) == p.x {
      any_holds(windows, p.x, p.y)
    }
  }
}

// All of its centers draw the same copies of the markers.
spec fn is_window(window: Rect, screen: Screen, markers: [Marker], zoom: Zoom) -> Bool {
  0 < window.right - window.left <= screen.width
    and 0 < window.bottom - window.top <= screen.height
    and every x in window.left..window.right {
      is_reach_of(window, screen, bounds_of(screen, markers, zoom, x))
        and easting(screen, markers, zoom, x) == x
    }
}

// The window is the centers that keep all of `bounds` on the screen.
spec fn is_reach_of(window: Rect, screen: Screen, bounds: Bounds) -> Bool {
  window.left == bounds.right + screen.width / 2 - screen.width
    and window.top == bounds.bottom + screen.height / 2 - screen.height
    and window.right == bounds.left + screen.width / 2 + 1
    and window.bottom == bounds.top + screen.height / 2 + 1
}

spec fn earned(scene: Scene, required: [Marker], at: Int, zoom: Zoom, x: Int, y: Int) -> Int {
  if counts(scene, required, at, zoom, x, y) { scene.places[at].weight } else { 0 }
}

proof fn others_earn_nothing(
  scene: Scene,
  required: [Marker],
  near: [Int],
  zoom: Zoom,
  x: Int,
  y: Int,
) {
  require indexes.are_rising_indexes(near, scene.places.size)
  require every at in 0..scene.places.size {
    if counts(scene, required, at, zoom, x, y) { near.has(at) }
  }

  claim near.sum(at => earned(scene, required, at, zoom, x, y))
    == score_of(scene, required, zoom, x, y)

  indexes.filter_is_complete(near, scene.places.size, at => counts(scene, required, at, zoom, x, y))
  filter_sum(
    near,
    at => counts(scene, required, at, zoom, x, y),
    at => earned(scene, required, at, zoom, x, y),
  )
  filter_sum(
    range_list(0, scene.places.size),
    at => counts(scene, required, at, zoom, x, y),
    at => earned(scene, required, at, zoom, x, y),
  )
}

// The places that may count at a center in the window. No required marker hides them.
fn prizes_in(scene: Scene, overlay: Overlay, window: Rect) -> List<Prize> {
  claim every p: AnyPoint {
    if holds(window, p.x, p.y)
        and shows_all(scene.screen, overlay.markers, overlay.zoom, p.x, p.y) {
      winnings(scene.screen, result, overlay.zoom, p.x, p.y)
        == score_of(scene, overlay.markers, overlay.zoom, p.x, p.y)
    }
  }

  views = Views { zoom: overlay.zoom, centers: window }
  near = scene.leaders_near(views)
  var prizes = List<Prize>()
  for nth, at in near {
    invariant every p: AnyPoint {
      if holds(window, p.x, p.y)
          and shows_all(scene.screen, overlay.markers, overlay.zoom, p.x, p.y) {
        winnings(scene.screen, prizes, overlay.zoom, p.x, p.y)
          == near[..nth].sum(done => earned(scene, overlay.markers, done, overlay.zoom, p.x, p.y))
      }
    }

    Place { marker, weight, .. } = scene.places[at]
    if views.may_show(scene.screen, marker) and not overlay.hides(scene.screen, marker) {
      prizes.push(Prize { marker, weight })
    }
  }

  prove every p: AnyPoint {
    if holds(window, p.x, p.y) {
      near.sum(at => earned(scene, overlay.markers, at, overlay.zoom, p.x, p.y))
        == score_of(scene, overlay.markers, overlay.zoom, p.x, p.y)
    }
  } by {
    others_earn_nothing(scene, overlay.markers, near, overlay.zoom, p.x, p.y)
  }

  prizes
}
