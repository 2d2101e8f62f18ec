// Chooses the best view for one set of required markers.
import ./atlas { Views }
import ./centers { Goal, Prize, winnings }
import ./indexes
import ./overlay { Overlay }
import ./places { Place }
import ./rects { AnyPoint, Rect, any_holds, holds }
import ./scenes { Scene, leads }
import ./screens {
  Marker, Screen, View, Zoom, are_apart, is_seen, is_shift, is_shown, pixel, shift_at, shows_all,
}
import ./sweep

// A view at one step. It has an overlap if some of the step's required markers share a pixel.
pub data Scored { view: View, score: Int, has_overlap: Bool = false }

// Some view at an allowed zoom shows the required markers with no two overlapping.
pub spec fn can_be_apart(scene: Scene, required: [Marker]) -> Bool {
  any zoom in scene.zooms {
    any p: AnyPoint {
      shows_all(scene.screen, required, zoom, p.x, p.y)
        and are_apart(scene.screen, required, zoom, p.x)
    }
  }
}

// The view shows the required markers, and has them apart. If no view can, it has the closest zoom
// that shows them.
pub spec fn may_use(scene: Scene, required: [Marker], zoom: Zoom, x: Int, y: Int) -> Bool {
  scene.zooms.has(zoom)
    and shows_all(scene.screen, required, zoom, x, y)
    and (are_apart(scene.screen, required, zoom, x)
      or (not can_be_apart(scene, required) and fits_no_closer(scene, required, zoom)))
}

spec fn fits_no_closer(scene: Scene, required: [Marker], zoom: Zoom) -> Bool {
  every other in scene.zooms {
    every p: AnyPoint {
      other <= zoom or not shows_all(scene.screen, required, other, p.x, p.y)
    }
  }
}

// The place with this index has a marker at this zoom, and all of that can be seen.
pub spec fn counts(scene: Scene, required: [Marker], at: Int, zoom: Zoom, x: Int, y: Int) -> Bool {
  leads(scene, at, zoom) and is_seen(scene.screen, required, scene.places[at].marker, zoom, x, y)
}

pub spec fn score_of(scene: Scene, required: [Marker], zoom: Zoom, x: Int, y: Int) -> Int {
  range_list(0, scene.places.size)
    .sum(at => if counts(scene, required, at, zoom, x, y) { scene.places[at].weight } else { 0 })
}

// The view has an allowed zoom and shows every required marker, and what it says of itself is true.
pub spec fn is_valid(scene: Scene, required: [Marker], scored: Scored) -> Bool {
  view = scored.view
  scene.zooms.has(view.zoom)
    and shows_all(scene.screen, required, view.zoom, view.x, view.y)
    and scored.score == score_of(scene, required, view.zoom, view.x, view.y)
    and scored.has_overlap != are_apart(scene.screen, required, view.zoom, view.x)
}

// The smallest box around some markers, in the map's pixels, as a view with center `x` draws them.
spec data Bounds { left: Int, top: Int, right: Int, bottom: Int }

spec fn bounds_of(screen: Screen, markers: [Marker], zoom: Zoom, x: Int) -> Bounds {
  last = markers.last() else return Bounds { left: 0, top: 0, right: 0, bottom: 0 }
  left = pixel(last.x, zoom) + shift_at(screen, last, zoom, x) - last.icon.anchor_x
  top = pixel(last.y, zoom) - last.icon.anchor_y
  (right, bottom) = (left + last.icon.width, top + last.icon.height)
  if markers.size == 1 { return Bounds { left, top, right, bottom } }

  others = bounds_of(screen, markers[..markers.size - 1], zoom, x)
  Bounds {
    left: min(left, others.left),
    top: min(top, others.top),
    right: max(right, others.right),
    bottom: max(bottom, others.bottom),
  }
}

// How far this center puts the box around the markers from the middle of the screen. It's the
// square of the distance, in half pixels.
spec fn off_center(screen: Screen, markers: [Marker], zoom: Zoom, x: Int, y: Int) -> Int {
  opaque
  bounds = bounds_of(screen, markers, zoom, x)
  (screen_left, screen_top) = (x - screen.width / 2, y - screen.height / 2)
  across = (2 * screen_left + screen.width) - (bounds.left + bounds.right)
  down = (2 * screen_top + screen.height) - (bounds.top + bounds.bottom)
  across * across + down * down
}

// How wide the box around the markers is. That depends on which of their copies the view draws.
spec fn spread(screen: Screen, markers: [Marker], zoom: Zoom, x: Int) -> Int {
  bounds = bounds_of(screen, markers, zoom, x)
  bounds.right - bounds.left
}

// A tie goes to the closest zoom, then to the view that has the required markers closest together,
// then to the center that's nearest to putting them in the middle of the screen, then to the
// northern one and then to the western.
spec fn wins_tie(
  screen: Screen,
  required: [Marker],
  view: View,
  zoom: Zoom,
  x: Int,
  y: Int,
) -> Bool {
  if view.zoom != zoom { return view.zoom > zoom }

  wider_by = spread(screen, required, zoom, view.x) - spread(screen, required, zoom, x)
  if wider_by != 0 { return wider_by < 0 }

  ours = off_center(screen, required, zoom, view.x, view.y)
  theirs = off_center(screen, required, zoom, x, y)
  is_western = easting(screen, required, zoom, view.x) <= easting(screen, required, zoom, x)
  ours < theirs or (ours == theirs and (view.y < y or (view.y == y and is_western)))
}

// How far east a center is, on the copy of the world that has the first marker's own position.
// Centers that are whole worlds apart give the same view, and have the same easting.
spec fn easting(screen: Screen, markers: [Marker], zoom: Zoom, x: Int) -> Int {
  if markers.first() is some(first) { x - shift_at(screen, first, zoom, x) } else { x }
}

// No center at this zoom shows every required marker and beats `best`, by its score or in a tie. If
// `best` is none, then no center shows them all.
pub spec fn is_unbeaten_at(scene: Scene, required: [Marker], zoom: Zoom, best: Scored?) -> Bool {
  every p: AnyPoint { is_unbeaten_by(scene, required, zoom, best, p.x, p.y) }
}

spec fn is_unbeaten_by(
  scene: Scene,
  required: [Marker],
  zoom: Zoom,
  best: Scored?,
  x: Int,
  y: Int,
) -> Bool {
  if not shows_all(scene.screen, required, zoom, x, y) { return true }

  score = score_of(scene, required, zoom, x, y)
  best is some(found)
    and score <= found.score
    and (score < found.score or wins_tie(scene.screen, required, found.view, zoom, x, y))
}

// The view may be used, and no other that may be used beats it. If `best` is none, then no view
// shows the required markers.
pub spec fn is_best(scene: Scene, required: [Marker], best: Scored?) -> Bool {
  found = best else return every zoom in scene.zooms { is_unbeaten_at(scene, required, zoom, none) }
  is_valid(scene, required, found)
    and may_use(scene, required, found.view.zoom, found.view.x, found.view.y)
    and every zoom in scene.zooms {
      every p: AnyPoint {
        if may_use(scene, required, zoom, p.x, p.y) {
          is_unbeaten_by(scene, required, zoom, best, p.x, p.y)
        }
      }
    }
}

// Returns none if no view is possible.
pub fn best_view(scene: Scene, required: [Marker]) -> Scored? {
  require required.size > 0
  claim is_best(scene, required, result)

  // A wide zoom tends to show the most, and then the closer ones can be given up early.
  zooms = scene.zooms.sorted()
  var best: Scored? = none
  for at, zoom in zooms {
    invariant if best is some(held) {
      is_valid(scene, required, held)
        and not held.has_overlap
        and every later in zooms[at..] { held.view.zoom <= later }
    }

    invariant every done in zooms[..at] { is_preferred_to(scene, required, done, best) }

    wanted = Wanted { has_overlap: false, least: best?.score else 0 }
    best = best_at_zoom(scene, required, zoom, wanted) else continue
  }

  if best is not none { return best }

  for at, zoom in reverse zooms {
    invariant every done in zooms[at..] { is_unbeaten_at(scene, required, done, none) }

    found =
      best_at_zoom(scene, required, zoom, Wanted { has_overlap: true, least: 0 }) else continue
    return found
  }

  none
}

// No view at this zoom that has the required markers apart should be chosen over `best`.
spec fn is_preferred_to(scene: Scene, required: [Marker], zoom: Zoom, best: Scored?) -> Bool {
  every p: AnyPoint {
    if are_apart(scene.screen, required, zoom, p.x) {
      is_unbeaten_by(scene, required, zoom, best, p.x, p.y)
    }
  }
}

// Scores an earlier step's view at this one, whose best view is `best`. Returns none unless it may
// be used.
pub fn rescore(scene: Scene, required: [Marker], view: View, best: Scored) -> Scored? {
  proved require scene.zooms.has(view.zoom), is_best(scene, required, best)
  claim (result is not none) == may_use(scene, required, view.zoom, view.x, view.y)
  claim if result is some(kept) { kept.view == view and is_valid(scene, required, kept) }

  screen = scene.screen
  if not required.all(marker => screen.shows(marker, view)) { return none }

  // If the best view is apart, so are all at its zoom. If it isn't, no other zoom may be used.
  overlay = Overlay(required, view.zoom)
  has_overlap = overlay.has_overlap(screen)
  if has_overlap and view.zoom != best.view.zoom { return none }

  score = shown_in(scene, overlay, view).sum(at => Int(scene.places[at].weight))
  Scored { view, score, has_overlap }
}

// The indexes of the places that count, rising.
pub spec fn counted(scene: Scene, required: [Marker], view: View) -> [Int] {
  range_list(0, scene.places.size)
    .filter(at => counts(scene, required, at, view.zoom, view.x, view.y))
}

pub fn shown_in(scene: Scene, overlay: Overlay, view: View) -> List<Size> {
  proved require overlay.zoom == view.zoom
  proved require shows_all(scene.screen, overlay.markers, view.zoom, view.x, view.y)
  claim result == counted(scene, overlay.markers, view)

  center = Rect { left: view.x, top: view.y, right: view.x + 1, bottom: view.y + 1 }
  near = scene.leaders_near(Views { zoom: view.zoom, centers: center })
  proof indexes.filter_is_complete(
    near,
    scene.places.size,
    at => counts(scene, overlay.markers, at, view.zoom, view.x, view.y),
  )
  var shown = List<Size>()
  for nth, at in near {
    invariant shown
      == near[..nth].filter(done => counts(scene, overlay.markers, done, view.zoom, view.x, view.y))

    if overlay.leaves_whole(scene.screen, scene.places[at].marker, view) { shown.push(at) }
  }

  shown
}

// The views that a search is for: those with an overlap or those without, that score at least
// `least`.
data Wanted { has_overlap: Bool, least: Int }

// Returns none if this zoom has no such view.
fn best_at_zoom(scene: Scene, required: [Marker], zoom: Zoom, wanted: Wanted) -> Scored? {
  require required.size > 0
  proved require scene.zooms.has(zoom)
  claim if result is some(found) {
    found.view.zoom == zoom
      and is_valid(scene, required, found)
      and found.has_overlap == wanted.has_overlap
      and found.score >= wanted.least
  }

  claim every p: AnyPoint {
    (are_apart(scene.screen, required, zoom, p.x) == wanted.has_overlap and result is none)
      or is_ruled_out(scene, required, zoom, wanted.least, result, p.x, p.y)
  }

  windows = windows_for(scene.screen, required, zoom)
  overlay = Overlay(required, zoom)
  if not windows.is_empty() and overlay.has_overlap(scene.screen) != wanted.has_overlap {
    return none
  }

  var best: Ranked? = none
  for at, window in windows {
    invariant best is not some(held) or is_ranked(held, scene, required, zoom, wanted)
    invariant every done in windows[..at] {
      is_unbeaten_in(scene, required, zoom, wanted.least, done, best)
    }

    found = best_in(scene, overlay, wanted, window) else continue
    if best is not some(rival) or found.rank() < rival.rank() { best = found }
  }

  // Any other center gives the same view as one in a window.
  prove every p: AnyPoint {
    is_ruled_out(scene, required, zoom, wanted.least, best?.scored, p.x, p.y)
  } by {
    spec shift = shift_at(scene.screen, required[0], zoom, p.x)
    shift_changes_nothing(scene, required, zoom, p.x, p.y, shift)
    prove is_ruled_out(scene, required, zoom, wanted.least, best?.scored, p.x - shift, p.y)
  }

  best?.scored
}

// The center at (x, y) scores too little, or it doesn't beat `best`.
spec fn is_ruled_out(
  scene: Scene,
  required: [Marker],
  zoom: Zoom,
  least: Int,
  best: Scored?,
  x: Int,
  y: Int,
) -> Bool {
  score_of(scene, required, zoom, x, y) < least or is_unbeaten_by(scene, required, zoom, best, x, y)
}

// Centers that are whole worlds apart give the same view.
proof fn shift_changes_nothing(
  scene: Scene,
  required: [Marker],
  zoom: Zoom,
  x: Int,
  y: Int,
  shift: Int,
) {
  require is_shift(scene.screen, zoom, shift), required.size > 0

  spec screen = scene.screen
  claim shows_all(screen, required, zoom, x - shift, y) == shows_all(screen, required, zoom, x, y)
  claim score_of(scene, required, zoom, x - shift, y) == score_of(scene, required, zoom, x, y)
  claim spread(screen, required, zoom, x - shift) == spread(screen, required, zoom, x)
  claim off_center(screen, required, zoom, x - shift, y) == off_center(screen, required, zoom, x, y)
  claim easting(screen, required, zoom, x - shift) == easting(screen, required, zoom, x)

  prove every marker: Marker {
    shift_at(screen, marker, zoom, x - shift) == shift_at(screen, marker, zoom, x) - shift
  } by {
    screens.shift_follows_center(screen, marker, zoom, x, shift)
  }

  bounds_follow_center(screen, required, zoom, x, shift)
}

proof fn bounds_follow_center(screen: Screen, markers: [Marker], zoom: Zoom, x: Int, shift: Int) {
  require is_shift(screen, zoom, shift), markers.size > 0

  spec bounds = bounds_of(screen, markers, zoom, x)
  claim bounds_of(screen, markers, zoom, x - shift)
    == Bounds { ..bounds, left: bounds.left - shift, right: bounds.right - shift }

  screens.shift_follows_center(screen, markers[markers.size - 1], zoom, x, shift)
  if markers.size > 1 {
    bounds_follow_center(screen, markers[..markers.size - 1], zoom, x, shift)
  }
}

// A view, with the `spread` and `off_center` of its required markers.
data Ranked { scored: Scored, spread: Int, off_center: Int }

// The lowest wins.
fn Ranked.rank(self) -> (Int, Int, Int, Int, Int) {
  (-@scored.score, @spread, @off_center, @scored.view.y, @scored.view.x)
}

spec fn is_ranked(
  ranked: Ranked,
  scene: Scene,
  required: [Marker],
  zoom: Zoom,
  wanted: Wanted,
) -> Bool {
  view = ranked.scored.view
  view.zoom == zoom
    and is_valid(scene, required, ranked.scored)
    and ranked.scored.has_overlap == wanted.has_overlap
    and ranked.scored.score >= wanted.least
    and ranked.spread == spread(scene.screen, required, zoom, view.x)
    and ranked.off_center == off_center(scene.screen, required, zoom, view.x, view.y)
    and view.x == easting(scene.screen, required, zoom, view.x)
}

spec fn is_unbeaten_in(
  scene: Scene,
  required: [Marker],
  zoom: Zoom,
  least: Int,
  window: Rect,
  best: Ranked?,
) -> Bool {
  every p: AnyPoint {
    if holds(window, p.x, p.y) {
      is_ruled_out(scene, required, zoom, least, best?.scored, p.x, p.y)
    }
  }
}

fn best_in(scene: Scene, overlay: Overlay, wanted: Wanted, window: Rect) -> Ranked? {
  spec required = overlay.markers
  spec zoom = overlay.zoom
  proved require scene.zooms.has(zoom), is_window(window, scene.screen, required, zoom)
  proved require every p: AnyPoint {
    if shows_all(scene.screen, required, zoom, p.x, p.y) {
      wanted.has_overlap != are_apart(scene.screen, required, zoom, p.x)
    }
  }

  claim result is not some(found) or is_ranked(found, scene, required, zoom, wanted)
  claim is_unbeaten_in(scene, required, zoom, wanted.least, window, result)

  // So the sweep breaks ties as `wins_tie` asks.
  prove every p: AnyPoint {
    if holds(window, p.x, p.y) {
      sweep.off_middle(window, p.x, p.y) == off_center(scene.screen, required, zoom, p.x, p.y)
    }
  }

  prizes = prizes_in(scene, overlay, window)
  goal = Goal { zoom: overlay.zoom, window, required: overlay.markers, prizes, least: wanted.least }
  peak = try centers.best_center(scene.screen, goal)
  Ranked {
    scored: Scored {
      view: View { zoom: overlay.zoom, x: peak.x, y: peak.y },
      score: peak.height,
      has_overlap: wanted.has_overlap,
    },
    spread: scene.screen.width + 1 - (window.right - window.left),
    off_center: peak.off_middle(window),
  }
}

// The centers that keep every marker on the screen. There's a window for each way of fitting them
// on it, so usually one. But a screen that shows most of the world may have room for the turn on
// either side of the car. Together the windows are no larger than the screen, which is what bounds
// the sweep's work.
fn windows_for(screen: Screen, markers: [Marker], zoom: Zoom) -> List<Rect> {
  require markers.size > 0
  claim are_windows(result, screen, markers, zoom)

  first = screen.reach(markers[0], zoom, 0)
  var windows: List<Rect> = if first.is_empty() { [] } else { [first] }
  for at in 1..markers.size {
    invariant are_windows(windows, screen, markers[..at], zoom)

    windows = all_narrowed(windows, screen, markers[..at + 1], zoom)
  }

  windows
}

fn all_narrowed(windows: [Rect], screen: Screen, markers: [Marker], zoom: Zoom) -> List<Rect> {
  proved require markers.size > 1, are_windows(windows, screen, markers[..markers.size - 1], zoom)
  claim are_windows(result, screen, markers, zoom)

  var parts = List<Rect>()
  for at, window in windows {
    invariant every p: AnyPoint {
      if any_holds(windows[..at], p.x, p.y) and shows_all(screen, markers, zoom, p.x, p.y) {
        any_holds(parts, p.x, p.y)
      }
    }

    parts.append(narrowed(window, screen, markers, zoom))
  }

  parts
}

// The parts of the window that keep the last of the markers on the screen too.
fn narrowed(window: Rect, screen: Screen, markers: [Marker], zoom: Zoom) -> List<Rect> {
  proved require markers.size > 1, is_window(window, screen, markers[..markers.size - 1], zoom)
  claim every part in result { is_window(part, screen, markers, zoom) }
  claim every p: AnyPoint {
    if holds(window, p.x, p.y) and is_shown(screen, markers[markers.size - 1], zoom, p.x, p.y) {
      any_holds(result, p.x, p.y)
    }
  }

  marker = markers[markers.size - 1]
  screen.copies(marker, zoom, window)
    .map(shift => window.intersection(screen.reach(marker, zoom, shift)))
}

// They hold every center that shows all the markers, with the first one at its own position.
spec fn are_windows(windows: [Rect], screen: Screen, markers: [Marker], zoom: Zoom) -> Bool {
  (every window in windows { is_window(window, screen, markers, zoom) }) and every p: AnyPoint {
    if shows_all(screen, markers, zoom, p.x, p.y) and easting(screen, markers, zoom, p.x) == p.x {
      any_holds(windows, p.x, p.y)
    }
  }
}

// All of its centers draw the same copies of the markers.
spec fn is_window(window: Rect, screen: Screen, markers: [Marker], zoom: Zoom) -> Bool {
  0 < window.right - window.left <= screen.width
    and 0 < window.bottom - window.top <= screen.height
    and every x in window.left..window.right {
      is_reach_of(window, screen, bounds_of(screen, markers, zoom, x))
        and easting(screen, markers, zoom, x) == x
    }
}

// The window is the centers that keep all of `bounds` on the screen.
spec fn is_reach_of(window: Rect, screen: Screen, bounds: Bounds) -> Bool {
  window.left == bounds.right + screen.width / 2 - screen.width
    and window.top == bounds.bottom + screen.height / 2 - screen.height
    and window.right == bounds.left + screen.width / 2 + 1
    and window.bottom == bounds.top + screen.height / 2 + 1
}

spec fn earned(scene: Scene, required: [Marker], at: Int, zoom: Zoom, x: Int, y: Int) -> Int {
  if counts(scene, required, at, zoom, x, y) { scene.places[at].weight } else { 0 }
}

proof fn others_earn_nothing(
  scene: Scene,
  required: [Marker],
  near: [Int],
  zoom: Zoom,
  x: Int,
  y: Int,
) {
  require indexes.are_rising_indexes(near, scene.places.size)
  require every at in 0..scene.places.size {
    if counts(scene, required, at, zoom, x, y) { near.has(at) }
  }

  claim near.sum(at => earned(scene, required, at, zoom, x, y))
    == score_of(scene, required, zoom, x, y)

  indexes.filter_is_complete(near, scene.places.size, at => counts(scene, required, at, zoom, x, y))
  filter_sum(
    near,
    at => counts(scene, required, at, zoom, x, y),
    at => earned(scene, required, at, zoom, x, y),
  )
  filter_sum(
    range_list(0, scene.places.size),
    at => counts(scene, required, at, zoom, x, y),
    at => earned(scene, required, at, zoom, x, y),
  )
}

// The places that may count at a center in the window. No required marker hides them.
fn prizes_in(scene: Scene, overlay: Overlay, window: Rect) -> List<Prize> {
  claim every p: AnyPoint {
    if holds(window, p.x, p.y)
        and shows_all(scene.screen, overlay.markers, overlay.zoom, p.x, p.y) {
      winnings(scene.screen, result, overlay.zoom, p.x, p.y)
        == score_of(scene, overlay.markers, overlay.zoom, p.x, p.y)
    }
  }

  views = Views { zoom: overlay.zoom, centers: window }
  near = scene.leaders_near(views)
  var prizes = List<Prize>()
  for nth, at in near {
    invariant every p: AnyPoint {
      if holds(window, p.x, p.y)
          and shows_all(scene.screen, overlay.markers, overlay.zoom, p.x, p.y) {
        winnings(scene.screen, prizes, overlay.zoom, p.x, p.y)
          == near[..nth].sum(done => earned(scene, overlay.markers, done, overlay.zoom, p.x, p.y))
      }
    }

    Place { marker, weight, .. } = scene.places[at]
    if views.may_show(scene.screen, marker) and not overlay.hides(scene.screen, marker) {
      prizes.push(Prize { marker, weight })
    }
  }

  prove every p: AnyPoint {
    if holds(window, p.x, p.y) {
      near.sum(at => earned(scene, overlay.markers, at, overlay.zoom, p.x, p.y))
        == score_of(scene, overlay.markers, overlay.zoom, p.x, p.y)
    }
  } by {
    others_earn_nothing(scene, overlay.markers, near, overlay.zoom, p.x, p.y)
  }

  prizes
}
