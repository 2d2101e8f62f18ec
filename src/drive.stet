// Chooses a view for each step of a drive, and keeps the last one for as long as that's sensible.
import parallel
import ./overlay { Overlay }
import ./rects { AnyPoint }
import ./rules { Scored, can_be_apart, counts, is_best, is_valid, may_use, score_of }
import ./scenes { Required, Scene }
import ./screens { Marker, View, are_apart, shows_all }
import ./search
import ./shown { shown_in }

pub type Gain = Int where it >= 1

pub type Choice =
  | first(Scored)  // Nothing was on the screen yet.
  | kept(Scored)
  | forced(Scored)    // The last view may not be used at this step.
  | improved(Scored)  // The last view would do, but this one gains enough.
  | impossible

pub fn Choice.scored(self) -> Scored? {
  match self {
    :first(scored) | :kept(scored) | :forced(scored) | :improved(scored) => scored
    :impossible => none
  }
}

// The view that's on the screen after these choices. An impossible step doesn't change it.
spec fn last_view(choices: [Choice]) -> View? {
  latest = choices.last() else return none
  latest.scored()?.view else last_view(choices[..choices.size - 1])
}

// Every view that may be used scores less than `limit`.
spec fn all_score_under(scene: Scene, required: [Marker], limit: Int) -> Bool {
  every zoom in scene.zooms {
    every p: AnyPoint {
      if may_use(scene, required, zoom, p.x, p.y) {
        score_of(scene, required, zoom, p.x, p.y) < limit
      }
    }
  }
}

spec fn is_right_choice(
  scene: Scene,
  required: [Marker],
  min_gain: Gain,
  last: View?,
  choice: Choice,
) -> Bool {
  match choice {
    :first(chosen) => last is none and is_best(scene, required, chosen)
    :kept(kept) => last == kept.view
      and may_use(scene, required, kept.view.zoom, kept.view.x, kept.view.y)
      and is_valid(scene, required, kept)
      and all_score_under(scene, required, kept.score + min_gain)
    :forced(chosen) => is_best(scene, required, chosen)
      and last is some(left)
      and not may_use(scene, required, left.zoom, left.x, left.y)
    :improved(chosen) => is_best(scene, required, chosen)
      and last is some(left)
      and may_use(scene, required, left.zoom, left.x, left.y)
      and chosen.score >= score_of(scene, required, left.zoom, left.x, left.y) + min_gain
    :impossible => is_best(scene, required, none)
  }
}

pub spec fn is_right_plan(
  scene: Scene,
  steps: [Required],
  min_gain: Gain,
  choices: [Choice],
) -> Bool {
  choices.size == steps.size and every at in 0..steps.size {
    is_right_choice(scene, steps[at], min_gain, last_view(choices[..at]), choices[at])
  }
}

pub fn plan(scene: Scene, steps: [Required], min_gain: Gain) -> List<Choice> {
  claim is_right_plan(scene, steps, min_gain, result)

  // The harms, whatever the rule above says: a driver who can't see the car, and a blank screen
  // that could have shown it.
  claim every at in 0..steps.size {
    if result[at].scored() is some(shown) {
      shows_all(scene.screen, steps[at], shown.view.zoom, shown.view.x, shown.view.y)
    } else {
      every zoom in scene.zooms {
        every p: AnyPoint { not shows_all(scene.screen, steps[at], zoom, p.x, p.y) }
      }
    }
  }

  // Nor does one required marker hide another, if any view could show them all apart.
  claim every at in 0..steps.size {
    if result[at].scored() is some(shown) and can_be_apart(scene, steps[at]) {
      are_apart(scene.screen, steps[at], shown.view.zoom, shown.view.x)
    }
  }

  // A score is for just the places that the driver can see at that step, even in a kept view.
  claim every at in 0..steps.size {
    if result[at].scored() is some(shown) {
      view = shown.view
      shown.score
        == range_list(0, scene.places.size)
          .sum(place => if counts(scene, steps[at], place, view.zoom, view.x, view.y) {
            scene.places[place].weight
          } else {
            0
          })
    }
  }

  bests = best_views(scene, steps)
  var choices = List<Choice>(), last: View? = none
  for at, required in steps {
    invariant choices.size == at and last == last_view(choices)
    invariant if last is some(view) { scene.zooms.has(view.zoom) }

    choice = choose(scene, required, min_gain, last, bests[at])
    choices.push(choice)
    last = choice.scored()?.view else last
  }

  choices
}

// A step's best view doesn't depend on the steps before it. So they're all searched at once, and a
// car that stands still needs just one search.
fn best_views(scene: Scene, steps: [Required]) -> List<Scored?> {
  claim result.size == steps.size
    and every at in 0..steps.size { is_best(scene, steps[at], result[at]) }

  var bests: List<Scored?> = parallel.filled_by(steps.size, at => if is_repeat(steps, at) {
    none
  } else {
    search.best_view(scene, steps[at])
  })

  for at in 0..steps.size {
    invariant bests.size == steps.size and every other in 0..steps.size {
      is_best(scene, steps[other], bests[other]) or (other >= at and is_repeat(steps, other))
    }

    if is_repeat(steps, at) { bests[at] = bests[at - 1] }
  }

  bests
}

fn is_repeat(steps: [Required], at: Size) -> Bool {
  0 < at < steps.size and steps[at] == steps[at - 1]
}

// Another harm: a map that jumps about while the car stands still. If a step repeats the one before
// it, the view is kept.
pub proof fn standing_still_never_moves(
  scene: Scene,
  steps: [Required],
  min_gain: Gain,
  choices: [Choice],
  at: Int,
) {
  require is_right_plan(scene, steps, min_gain, choices)
  require 1 <= at < steps.size, steps[at] == steps[at - 1]
  claim if choices[at - 1].scored() is some(shown) { choices[at] == :kept(shown) }

  prove is_right_choice(scene, steps[at], min_gain, last_view(choices[..at]), choices[at])
}

fn choose(scene: Scene, required: [Marker], min_gain: Gain, last: View?, best: Scored?) -> Choice {
  proved require is_best(scene, required, best)
  proved require if last is some(view) { scene.zooms.has(view.zoom) }
  claim is_right_choice(scene, required, min_gain, last, result)

  chosen = best else return :impossible
  held = last else return :first(chosen)
  kept = rescore(scene, required, held, chosen) else return :forced(chosen)
  if chosen.score - kept.score >= min_gain { :improved(chosen) } else { :kept(kept) }
}

// Scores an earlier step's view at this one, whose best view is `best`. Returns none unless it may
// be used.
fn rescore(scene: Scene, required: [Marker], view: View, best: Scored) -> Scored? {
  proved require scene.zooms.has(view.zoom), is_best(scene, required, best)
  claim (result is not none) == may_use(scene, required, view.zoom, view.x, view.y)
  claim if result is some(kept) { kept.view == view and is_valid(scene, required, kept) }

  if not required.all(marker => scene.spots.shows(marker, view)) { return none }

  // If the best view is apart, so are all at its zoom. If it isn't, no other zoom may be used.
  overlay = Overlay(required, view.zoom)
  has_overlap = overlay.has_overlap(scene.screen)
  if has_overlap and view.zoom != best.view.zoom { return none }

  score = shown_in(scene, overlay, view).sum(at => Int(scene.places[at].weight))
  Scored { view, score, has_overlap }
}
