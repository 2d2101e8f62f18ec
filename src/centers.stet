// Finds the best center in one window: the one that shows the required markers and the most weight.
//
// Usually the centers that show a marker are a few rectangles, and those of all the markers are
// piled up and swept. Round or slanted panels make them a thousand or more. Then the sweep leaves
// the panels out, which gives each row a ceiling, and just the rows that might win are worked out.
import ./places { Weight }
import ./rects { AnyPoint, Rect, Span, depth, holds }
import ./screens { Icon, Marker, Screen, Zoom, is_shown, pixel, shows_all }
import ./spots { ClearSpots, are_stencils_of }
import ./stencils { Stencil, depth_at, depth_in_row }
import ./sweep { Line, Peak, Pile, height_at, height_on, outranks }

// A marker that earns its weight in any view that shows all of it.
pub data Prize { marker: Marker, weight: Weight }

// One window's search. A center that earns less than `least` is of no use.
pub data Goal { zoom: Zoom, window: Rect, required: [Marker], prizes: [Prize], least: Int }

pub spec fn winnings(screen: Screen, prizes: [Prize], zoom: Zoom, x: Int, y: Int) -> Int {
  prizes.sum(prize => if is_shown(screen, prize.marker, zoom, x, y) { prize.weight } else { 0 })
}

// How many of the required markers this center hides some part of.
spec fn hidden_count(screen: Screen, required: [Marker], zoom: Zoom, x: Int, y: Int) -> Int {
  claim (result == 0) == shows_all(screen, required, zoom, x, y)

  required.count(marker => not is_shown(screen, marker, zoom, x, y))
}

spec fn fits(screen: Screen, goal: Goal, x: Int, y: Int) -> Bool {
  holds(goal.window, x, y) and shows_all(screen, goal.required, goal.zoom, x, y)
}

// The peak is a center that will do, and its height is what it earns.
pub spec fn meets(screen: Screen, goal: Goal, peak: Peak) -> Bool {
  fits(screen, goal, peak.x, peak.y)
    and peak.height == winnings(screen, goal.prizes, goal.zoom, peak.x, peak.y)
    and peak.height >= goal.least
}

// The center at (x, y) won't do, or it doesn't beat `best`.
pub spec fn is_ruled_out(screen: Screen, goal: Goal, best: Peak?, x: Int, y: Int) -> Bool {
  height = winnings(screen, goal.prizes, goal.zoom, x, y)
  not fits(screen, goal, x, y)
    or height < goal.least
    or (best is some(peak) and outranks(peak, goal.window, x, y, height))
}

spec fn is_searchable(screen: Screen, window: Rect) -> Bool {
  0 < window.right - window.left <= screen.width and window.top < window.bottom
}

// Returns none if no center will do.
pub fn best_center(spots: ClearSpots, goal: Goal) -> Peak? {
  proved require is_searchable(spots.screen, goal.window)
  claim result is not some(peak) or meets(spots.screen, goal, peak)
  claim every p: AnyPoint { is_ruled_out(spots.screen, goal, result, p.x, p.y) }

  if goal.prizes.sum(prize => Int(prize.weight)) < goal.least { return none }

  if spots.known is :ragged(stencils) and has_every_icon(stencils, goal) {
    best_by_rows(spots.screen, stencils, goal)
  } else {
    best_by_sweep(spots, goal)
  }
}

// It's true at each step that the scene was made for. The sweep can do without, though slowly.
fn has_every_icon(stencils: Map<Icon, Stencil>, goal: Goal) -> Bool {
  goal.required.all(marker => stencils.has(marker.icon))
    and goal.prizes.all(prize => stencils.has(prize.marker.icon))
}

fn best_by_sweep(spots: ClearSpots, goal: Goal) -> Peak? {
  proved require is_searchable(spots.screen, goal.window)
  claim result is not some(peak) or meets(spots.screen, goal, peak)
  claim every p: AnyPoint { is_ruled_out(spots.screen, goal, result, p.x, p.y) }

  peak = try sweep.highest_free_point(pile_of_winnings(spots, goal), pile_of_hidden(spots, goal))
  if peak.height >= goal.least { peak } else { none }
}

// A pile whose height at each center is what it wins.
fn pile_of_winnings(spots: ClearSpots, goal: Goal) -> Pile {
  proved require is_searchable(spots.screen, goal.window)
  claim result.window == goal.window
  claim every p: AnyPoint {
    if holds(goal.window, p.x, p.y) {
      height_at(result, p.x, p.y) == winnings(spots.screen, goal.prizes, goal.zoom, p.x, p.y)
    }
  }

  var pile = Pile(goal.window)
  for prize in goal.prizes {
    add_all(edit pile, spots.centers_showing(prize.marker, goal.zoom, goal.window), prize.weight)
  }

  pile
}

// A pile whose height at each center is how many of the required markers it hides.
fn pile_of_hidden(spots: ClearSpots, goal: Goal) -> Pile {
  proved require is_searchable(spots.screen, goal.window)
  claim result.window == goal.window
  claim every p: AnyPoint {
    if holds(goal.window, p.x, p.y) {
      height_at(result, p.x, p.y) == hidden_count(spots.screen, goal.required, goal.zoom, p.x, p.y)
    }
  }

  // They all start as hidden, and each takes 1 off that count where it's shown.
  var pile = Pile(goal.window)
  pile.add(goal.window, goal.required.size)
  for marker in goal.required {
    add_all(edit pile, spots.centers_showing(marker, goal.zoom, goal.window), -1)
  }

  pile
}

fn add_all(edit pile: Pile, centers: [Rect], weight: Int) {
  claim pile.window == old pile.window
  claim every p: AnyPoint {
    if holds(pile.window, p.x, p.y) {
      height_at(pile, p.x, p.y) == height_at(old pile, p.x, p.y) + weight * depth(centers, p.x, p.y)
    }
  }

  for piece in centers { pile.add(piece, weight) }
}

// One copy of a marker, which adds its weight to each center that shows it. A center does if (x, y)
// less that center is in the stencil.
data Stamp { stencil: read Stencil, x: Int, y: Int, weight: Int }

spec fn stamped(stamps: [Stamp], x: Int, y: Int) -> Int {
  stamps.sum(stamp => stamp.weight * depth_at(stamp.stencil, stamp.x - x, stamp.y - y))
}

fn prize_stamps(screen: Screen, stencils: Map<Icon, Stencil>, goal: Goal) -> List<Stamp> {
  proved require is_searchable(screen, goal.window), are_stencils_of(stencils, screen)
  claim every p: AnyPoint {
    if holds(goal.window, p.x, p.y) {
      stamped(result, p.x, p.y) == winnings(screen, goal.prizes, goal.zoom, p.x, p.y)
    }
  }

  var stamps = List<Stamp>()
  for at, prize in goal.prizes {
    invariant every p: AnyPoint {
      if holds(goal.window, p.x, p.y) {
        stamped(stamps, p.x, p.y) == winnings(screen, goal.prizes[..at], goal.zoom, p.x, p.y)
      }
    }

    push_stamps(edit stamps, screen, stencils, goal, prize.marker, prize.weight)
  }

  // Neighbors then read the same rows, which is much quicker.
  stamps.sort_by_int(stamp => stamp.y)
  stamps
}

// All the required markers start as hidden, and each takes 1 off that count where it's shown.
fn required_stamps(screen: Screen, stencils: Map<Icon, Stencil>, goal: Goal) -> List<Stamp> {
  proved require is_searchable(screen, goal.window), are_stencils_of(stencils, screen)
  claim every p: AnyPoint {
    if holds(goal.window, p.x, p.y) {
      goal.required.size + stamped(result, p.x, p.y)
        == hidden_count(screen, goal.required, goal.zoom, p.x, p.y)
    }
  }

  var stamps = List<Stamp>()
  for at, marker in goal.required {
    invariant every p: AnyPoint {
      if holds(goal.window, p.x, p.y) {
        at + stamped(stamps, p.x, p.y)
          == hidden_count(screen, goal.required[..at], goal.zoom, p.x, p.y)
      }
    }

    push_stamps(edit stamps, screen, stencils, goal, marker, -1)
  }

  stamps.sort_by_int(stamp => stamp.y)
  stamps
}

fn push_stamps(
  edit stamps: List<Stamp>,
  screen: Screen,
  stencils: Map<Icon, Stencil>,
  goal: Goal,
  marker: Marker,
  weight: Int,
) {
  from stencils

  proved require is_searchable(screen, goal.window), are_stencils_of(stencils, screen)
  claim every p: AnyPoint {
    if holds(goal.window, p.x, p.y) {
      stamped(stamps, p.x, p.y)
        == stamped(old stamps, p.x, p.y)
          + if is_shown(screen, marker, goal.zoom, p.x, p.y) { weight } else { 0 }
    }
  }

  stencil = stencils.get(marker.icon) else panic("every icon has a stencil")
  x = pixel(marker.x, goal.zoom) + screen.width / 2
  y = pixel(marker.y, goal.zoom) + screen.height / 2
  for shift in screen.copies(marker, goal.zoom, goal.window) {
    stamps.push(Stamp { stencil, x: x + shift, y, weight })
  }
}

fn best_by_rows(screen: Screen, stencils: Map<Icon, Stencil>, goal: Goal) -> Peak? {
  proved require is_searchable(screen, goal.window), are_stencils_of(stencils, screen)
  proved require has_every_icon(stencils, goal)
  claim result is not some(peak) or meets(screen, goal, peak)
  claim every p: AnyPoint { is_ruled_out(screen, goal, result, p.x, p.y) }

  prizes = prize_stamps(screen, stencils, goal)
  required = required_stamps(screen, stencils, goal)

  // The most promising rows come first, so that they rule out the most.
  window = goal.window
  var ceilings = sweep.row_peaks(pile_without_panels(screen, goal), Pile(window))
  ceilings.sort_by(ceiling => ceiling.rank(window))

  var best: Peak? = none
  for at, ceiling in ceilings {
    // A row that was skipped is ruled out by its ceiling, and any other by its own peak.
    invariant every done in ceilings[..at] {
      every x in window.left..window.right {
        if outranks(done, window, x, done.y, winnings(screen, goal.prizes, goal.zoom, x, done.y)) {
          is_ruled_out(screen, goal, best, x, done.y)
        }
      }
    }

    if not is_better(ceiling, best, goal) { continue }
    gains = line_of(prizes, window, ceiling.y, start: 0)
    hidden = line_of(required, window, ceiling.y, start: goal.required.size)
    found = sweep.highest_free_on(gains, hidden, ceiling.y) else continue
    if is_better(found, best, goal) { best = found }
  }

  best
}

fn is_better(peak: Peak, best: Peak?, goal: Goal) -> Bool {
  peak.height >= goal.least
    and (best is not some(rival) or peak.rank(goal.window) < rival.rank(goal.window))
}

// A pile whose height at each center is what it would win if there were no panels.
fn pile_without_panels(screen: Screen, goal: Goal) -> Pile {
  proved require is_searchable(screen, goal.window)
  claim result.window == goal.window
  claim every p: AnyPoint {
    if holds(goal.window, p.x, p.y) {
      height_at(result, p.x, p.y) >= winnings(screen, goal.prizes, goal.zoom, p.x, p.y)
    }
  }

  var pile = Pile(goal.window)
  for prize in goal.prizes {
    for shift in screen.copies(prize.marker, goal.zoom, goal.window) {
      pile.add(screen.reach(prize.marker, goal.zoom, shift), prize.weight)
    }
  }

  pile
}

// Row `y` of the window, whose height is `start` and what each center wins.
fn line_of(stamps: [Stamp], window: Rect, y: Int, start: Int) -> Line {
  require not window.is_empty()
  claim result.window == window
  claim every x in window.left..window.right {
    height_on(result, x) == start + stamped(stamps, x, y)
  }

  var line = Line(window, start)
  for at, stamp in stamps {
    invariant line.window == window and every x in window.left..window.right {
      height_on(line, x) == start + stamped(stamps[..at], x, y)
    }

    spots = stamp.stencil.row(stamp.y - y)
    for nth, span in spots {
      invariant line.window == window and every x in window.left..window.right {
        height_on(line, x)
          == start
            + stamped(stamps[..at], x, y)
            + stamp.weight * depth_in_row(spots[..nth], stamp.x - x)
      }

      line.add(
        Span { left: stamp.x + 1 - span.right, right: stamp.x + 1 - span.left },
        stamp.weight,
      )
    }
  }

  line
}
