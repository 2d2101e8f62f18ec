// What makes a view the right one for a step. Read this file first: the search is proved to meet
// `is_best`. These rules are only for claims, and never run.
import ./rects { AnyPoint }
import ./scenes { Scene, leads }
import ./screens { Marker, View, Zoom, are_apart, is_seen, is_shift, shift_at, shows_all }
import ./ties { easting, off_center, spread }

// A view at one step. It has an overlap if some of the step's required markers share a pixel.
pub data Scored { view: View, score: Int, has_overlap: Bool = false }

// The view may be used, and no other that may be used beats it. If `best` is none, then no view
// shows the required markers.
pub spec fn is_best(scene: Scene, required: [Marker], best: Scored?) -> Bool {
  found = best else return every zoom in scene.zooms { is_impossible_at(scene, required, zoom) }
  is_valid(scene, required, found)
    and may_use(scene, required, found.view.zoom, found.view.x, found.view.y)
    and every zoom in scene.zooms {
      every p: AnyPoint {
        if may_use(scene, required, zoom, p.x, p.y) {
          not beats(scene, required, zoom, p.x, p.y, best)
        }
      }
    }
}

// The view shows the required markers, and has them apart. If no view can, it has the closest zoom
// that shows them.
pub spec fn may_use(scene: Scene, required: [Marker], zoom: Zoom, x: Int, y: Int) -> Bool {
  scene.zooms.has(zoom)
    and shows_all(scene.screen, required, zoom, x, y)
    and (are_apart(scene.screen, required, zoom, x)
      or (not can_be_apart(scene, required) and fits_no_closer(scene, required, zoom)))
}

// Some view at an allowed zoom shows the required markers with no two overlapping.
pub spec fn can_be_apart(scene: Scene, required: [Marker]) -> Bool {
  any zoom in scene.zooms {
    any p: AnyPoint {
      shows_all(scene.screen, required, zoom, p.x, p.y)
        and are_apart(scene.screen, required, zoom, p.x)
    }
  }
}

spec fn fits_no_closer(scene: Scene, required: [Marker], zoom: Zoom) -> Bool {
  every other in scene.zooms {
    every p: AnyPoint {
      other <= zoom or not shows_all(scene.screen, required, other, p.x, p.y)
    }
  }
}

// The view has an allowed zoom and shows every required marker, and what it says of itself is true.
pub spec fn is_valid(scene: Scene, required: [Marker], scored: Scored) -> Bool {
  view = scored.view
  scene.zooms.has(view.zoom)
    and shows_all(scene.screen, required, view.zoom, view.x, view.y)
    and scored.score == score_of(scene, required, view.zoom, view.x, view.y)
    and scored.has_overlap != are_apart(scene.screen, required, view.zoom, view.x)
}

// The place with this index has a marker at this zoom, and all of that can be seen.
pub spec fn counts(scene: Scene, required: [Marker], at: Int, zoom: Zoom, x: Int, y: Int) -> Bool {
  leads(scene, at, zoom) and is_seen(scene.screen, required, scene.places[at].marker, zoom, x, y)
}

// The indexes of the places that count, rising.
pub spec fn counted(scene: Scene, required: [Marker], view: View) -> [Int] {
  range_list(0, scene.places.size)
    .filter(at => counts(scene, required, at, view.zoom, view.x, view.y))
}

pub spec fn score_of(scene: Scene, required: [Marker], zoom: Zoom, x: Int, y: Int) -> Int {
  range_list(0, scene.places.size)
    .sum(at => if counts(scene, required, at, zoom, x, y) { scene.places[at].weight } else { 0 })
}

// The view with this zoom and center shows every required marker, and it beats `rival` by its score
// or in a tie. Any such view beats none.
pub spec fn beats(
  scene: Scene,
  required: [Marker],
  zoom: Zoom,
  x: Int,
  y: Int,
  rival: Scored?,
) -> Bool {
  if not shows_all(scene.screen, required, zoom, x, y) { return false }

  held = rival else return true
  score = score_of(scene, required, zoom, x, y)
  score > held.score
    or (score == held.score and not ties.wins_tie(scene.screen, required, held.view, zoom, x, y))
}

// No center at this zoom shows every required marker.
pub spec fn is_impossible_at(scene: Scene, required: [Marker], zoom: Zoom) -> Bool {
  every p: AnyPoint { not shows_all(scene.screen, required, zoom, p.x, p.y) }
}

// Centers that are whole worlds apart give the same view.
pub proof fn shift_changes_nothing(
  scene: Scene,
  required: [Marker],
  zoom: Zoom,
  x: Int,
  y: Int,
  shift: Int,
) {
  require is_shift(scene.screen, zoom, shift), required.size > 0

  spec screen = scene.screen
  claim shows_all(screen, required, zoom, x - shift, y) == shows_all(screen, required, zoom, x, y)
  claim score_of(scene, required, zoom, x - shift, y) == score_of(scene, required, zoom, x, y)
  claim spread(screen, required, zoom, x - shift) == spread(screen, required, zoom, x)
  claim off_center(screen, required, zoom, x - shift, y) == off_center(screen, required, zoom, x, y)
  claim easting(screen, required, zoom, x - shift) == easting(screen, required, zoom, x)

  prove every marker: Marker {
    shift_at(screen, marker, zoom, x - shift) == shift_at(screen, marker, zoom, x) - shift
  } by {
    screens.shift_follows_center(screen, marker, zoom, x, shift)
  }

  ties.bounds_follow_center(screen, required, zoom, x, shift)
}
