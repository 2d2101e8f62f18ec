// Searches a window where the panels are ragged, and there would be too many rectangles to pile up.
// A sweep that leaves the panels out gives each row a ceiling, and just the rows that might win are
// worked out.
import ./goals { Goal, hidden_count, is_ruled_out, is_searchable, meets, winnings }
import ./rects { AnyPoint, Rect, Span, holds }
import ./screens { Icon, Marker, Screen, is_shown, pixel }
import ./spots { are_stencils_of }
import ./stencils { Stencil, depth_at, depth_in_row }
import ./sweep { Line, Peak, Pile, height_at, height_on, outranks }

pub fn has_every_icon(stencils: Map<Icon, Stencil>, goal: Goal) -> Bool {
  goal.required.all(marker => stencils.has(marker.icon))
    and goal.prizes.all(prize => stencils.has(prize.marker.icon))
}

// Returns none if no center will do.
pub fn best_center(screen: Screen, stencils: Map<Icon, Stencil>, goal: Goal) -> Peak? {
  proved require is_searchable(screen, goal.window), are_stencils_of(stencils, screen)
  proved require has_every_icon(stencils, goal)
  claim result is not some(peak) or meets(screen, goal, peak)
  claim every p: AnyPoint { is_ruled_out(screen, goal, result, p.x, p.y) }

  prizes = prize_stamps(screen, stencils, goal)
  required = required_stamps(screen, stencils, goal)

  // The most promising rows come first, so that they rule out the most.
  window = goal.window
  var ceilings = sweep.row_peaks(pile_without_panels(screen, goal), Pile(window))
  ceilings.sort_by(ceiling => ceiling.rank(window))

  var best: Peak? = none
  for at, ceiling in ceilings {
    // A row that was skipped is ruled out by its ceiling, and any other by its own peak.
    invariant every done in ceilings[..at] {
      every x in window.left..window.right {
        if outranks(done, window, x, done.y, winnings(screen, goal.prizes, goal.zoom, x, done.y)) {
          is_ruled_out(screen, goal, best, x, done.y)
        }
      }
    }

    if not is_better(ceiling, best, goal) { continue }
    gains = line_of(prizes, window, ceiling.y, start: 0)
    hidden = line_of(required, window, ceiling.y, start: goal.required.size)
    found = sweep.highest_free_on(gains, hidden, ceiling.y) else continue
    if is_better(found, best, goal) { best = found }
  }

  best
}

fn is_better(peak: Peak, best: Peak?, goal: Goal) -> Bool {
  peak.height >= goal.least
    and (best is not some(rival) or peak.rank(goal.window) < rival.rank(goal.window))
}

// A pile whose height at each center is what it would win if there were no panels.
fn pile_without_panels(screen: Screen, goal: Goal) -> Pile {
  proved require is_searchable(screen, goal.window)
  claim result.window == goal.window
  claim every p: AnyPoint {
    if holds(goal.window, p.x, p.y) {
      height_at(result, p.x, p.y) >= winnings(screen, goal.prizes, goal.zoom, p.x, p.y)
    }
  }

  var pile = Pile(goal.window)
  for prize in goal.prizes {
    for shift in screen.copies(prize.marker, goal.zoom, goal.window) {
      pile.add(screen.reach(prize.marker, goal.zoom, shift), prize.weight)
    }
  }

  pile
}

// One copy of a marker, which adds its weight to each center that shows it. A center does if (x, y)
// less that center is in the stencil.
data Stamp { stencil: read Stencil, x: Int, y: Int, weight: Int }

spec fn stamped(stamps: [Stamp], x: Int, y: Int) -> Int {
  stamps.sum(stamp => stamp.weight * depth_at(stamp.stencil, stamp.x - x, stamp.y - y))
}

fn prize_stamps(screen: Screen, stencils: Map<Icon, Stencil>, goal: Goal) -> List<Stamp> {
  proved require is_searchable(screen, goal.window), are_stencils_of(stencils, screen)
  proved require has_every_icon(stencils, goal)
  claim every p: AnyPoint {
    if holds(goal.window, p.x, p.y) {
      stamped(result, p.x, p.y) == winnings(screen, goal.prizes, goal.zoom, p.x, p.y)
    }
  }

  var stamps = List<Stamp>()
  for prize in goal.prizes {
    push_stamps(edit stamps, screen, stencils, goal, prize.marker, prize.weight)
  }

  // Neighbors then read the same rows, which is much quicker.
  stamps.sort_by_int(stamp => stamp.y)
  stamps
}

// All the required markers start as hidden, and each takes 1 off that count where it's shown.
fn required_stamps(screen: Screen, stencils: Map<Icon, Stencil>, goal: Goal) -> List<Stamp> {
  proved require is_searchable(screen, goal.window), are_stencils_of(stencils, screen)
  proved require has_every_icon(stencils, goal)
  claim every p: AnyPoint {
    if holds(goal.window, p.x, p.y) {
      goal.required.size + stamped(result, p.x, p.y)
        == hidden_count(screen, goal.required, goal.zoom, p.x, p.y)
    }
  }

  var stamps = List<Stamp>()
  for marker in goal.required { push_stamps(edit stamps, screen, stencils, goal, marker, -1) }

  stamps.sort_by_int(stamp => stamp.y)
  stamps
}

fn push_stamps(
  edit stamps: List<Stamp>,
  screen: Screen,
  stencils: Map<Icon, Stencil>,
  goal: Goal,
  marker: Marker,
  weight: Int,
) {
  from stencils

  proved require is_searchable(screen, goal.window), are_stencils_of(stencils, screen)
  proved require stencils.has(marker.icon)
  claim every p: AnyPoint {
    if holds(goal.window, p.x, p.y) {
      stamped(stamps, p.x, p.y)
        == stamped(old stamps, p.x, p.y)
          + if is_shown(screen, marker, goal.zoom, p.x, p.y) { weight } else { 0 }
    }
  }

  stencil = stencils.get(marker.icon) else panic("the callers prove that it has one")
  x = pixel(marker.x, goal.zoom) + screen.width / 2
  y = pixel(marker.y, goal.zoom) + screen.height / 2
  for shift in screen.copies(marker, goal.zoom, goal.window) {
    stamps.push(Stamp { stencil, x: x + shift, y, weight })
  }
}

// Row `y` of the window, whose height at each center is `start` plus the stamps' weights there.
fn line_of(stamps: [Stamp], window: Rect, y: Int, start: Int) -> Line {
  require not window.is_empty()
  claim result.window == window
  claim every x in window.left..window.right {
    height_on(result, x) == start + stamped(stamps, x, y)
  }

  var line = Line(window, start)
  for at, stamp in stamps {
    invariant line.window == window and every x in window.left..window.right {
      height_on(line, x) == start + stamped(stamps[..at], x, y)
    }

    spots = stamp.stencil.row(stamp.y - y)
    for nth, span in spots {
      invariant line.window == window and every x in window.left..window.right {
        height_on(line, x)
          == start
            + stamped(stamps[..at], x, y)
            + stamp.weight * depth_in_row(spots[..nth], stamp.x - x)
      }

      line.add(
        Span { left: stamp.x + 1 - span.right, right: stamp.x + 1 - span.left },
        stamp.weight,
      )
    }
  }

  line
}
