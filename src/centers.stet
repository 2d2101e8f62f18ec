// Finds the best center in one window: the one that shows the required markers and the most weight.
import ./rects { AnyPoint, Rect, depth, holds }
import ./screens { Marker, Screen, Zoom, is_shown, shows_all }
import ./search { Weight }
import ./sweep { Peak, Pile, height_at, outranks }

// A marker that earns its weight in any view that shows all of it.
pub data Prize { marker: Marker, weight: Weight }

// One window's search. A center that earns less than `least` is of no use.
pub data Goal { zoom: Zoom, window: Rect, required: [Marker], prizes: [Prize], least: Int }

pub spec fn winnings(screen: Screen, prizes: [Prize], zoom: Zoom, x: Int, y: Int) -> Int {
  prizes.sum(prize => if is_shown(screen, prize.marker, zoom, x, y) { prize.weight } else { 0 })
}

spec fn fits(screen: Screen, goal: Goal, x: Int, y: Int) -> Bool {
  holds(goal.window, x, y) and shows_all(screen, goal.required, goal.zoom, x, y)
}

// The peak is a center that will do, and its height is what it earns.
pub spec fn meets(screen: Screen, goal: Goal, peak: Peak) -> Bool {
  fits(screen, goal, peak.x, peak.y)
    and peak.height == winnings(screen, goal.prizes, goal.zoom, peak.x, peak.y)
    and peak.height >= goal.least
}

// The center at (x, y) won't do, or it doesn't beat `best`.
pub spec fn is_ruled_out(screen: Screen, goal: Goal, best: Peak?, x: Int, y: Int) -> Bool {
  height = winnings(screen, goal.prizes, goal.zoom, x, y)
  not fits(screen, goal, x, y)
    or height < goal.least
    or (best is some(peak) and outranks(peak, goal.window, x, y, height))
}

spec fn is_searchable(screen: Screen, window: Rect) -> Bool {
  0 < window.right - window.left <= screen.width and window.top < window.bottom
}

// Returns none if no center will do.
pub fn best_center(screen: Screen, goal: Goal) -> Peak? {
  proved require is_searchable(screen, goal.window)
  claim result is not some(peak) or meets(screen, goal, peak)
  claim every p: AnyPoint { is_ruled_out(screen, goal, result, p.x, p.y) }

  if goal.prizes.sum(prize => Int(prize.weight)) < goal.least { return none }

  gains = pile_of(screen, goal, goal.prizes)
  var blocks = pile_of(screen, goal, one_each(screen, goal.required, goal.zoom))
  blocks.add(goal.window, -goal.required.size)
  peak = try sweep.highest_free_point(gains, blocks)
  if peak.height >= goal.least { peak } else { none }
}

// A view wins the number of these markers only if it shows them all.
fn one_each(screen: Screen, markers: [Marker], zoom: Zoom) -> List<Prize> {
  claim every p: AnyPoint {
    (winnings(screen, result, zoom, p.x, p.y) == markers.size)
      == shows_all(screen, markers, zoom, p.x, p.y)
  }

  markers.map(marker => Prize { marker, weight: 1 })
}

// A pile whose height at each center is what it wins.
fn pile_of(screen: Screen, goal: Goal, prizes: [Prize]) -> Pile {
  proved require is_searchable(screen, goal.window)
  claim result.window == goal.window
  claim every p: AnyPoint {
    if holds(goal.window, p.x, p.y) {
      height_at(result, p.x, p.y) == winnings(screen, prizes, goal.zoom, p.x, p.y)
    }
  }

  var pile = Pile(goal.window)
  for prize in prizes {
    add_all(edit pile, screen.centers_showing(prize.marker, goal.zoom, goal.window), prize.weight)
  }

  pile
}

fn add_all(edit pile: Pile, centers: [Rect], weight: Int) {
  claim pile.window == old pile.window
  claim every p: AnyPoint {
    if holds(pile.window, p.x, p.y) {
      height_at(pile, p.x, p.y) == height_at(old pile, p.x, p.y) + weight * depth(centers, p.x, p.y)
    }
  }

  for piece in centers { pile.add(piece, weight) }
}
