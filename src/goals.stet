// What the search of one window is asked for, and what its answer has to meet.
import ./places { Weight }
import ./rects { Rect, holds }
import ./screens { Marker, Screen, Zoom, is_shown, shows_all }
import ./sweep { Peak, outranks }

// A marker that earns its weight in any view that shows all of it.
pub data Prize { marker: Marker, weight: Weight }

// One window's search. A center that earns less than `least` is of no use.
pub data Goal { zoom: Zoom, window: Rect, required: [Marker], prizes: [Prize], least: Int }

pub spec fn winnings(screen: Screen, prizes: [Prize], zoom: Zoom, x: Int, y: Int) -> Int {
  prizes.sum(prize => if is_shown(screen, prize.marker, zoom, x, y) { prize.weight } else { 0 })
}

// How many of the required markers this center hides some part of.
pub spec fn hidden_count(screen: Screen, required: [Marker], zoom: Zoom, x: Int, y: Int) -> Int {
  claim (result == 0) == shows_all(screen, required, zoom, x, y)

  required.count(marker => not is_shown(screen, marker, zoom, x, y))
}

spec fn fits(screen: Screen, goal: Goal, x: Int, y: Int) -> Bool {
  holds(goal.window, x, y) and shows_all(screen, goal.required, goal.zoom, x, y)
}

// The peak is a center that will do, and its height is what it earns.
pub spec fn meets(screen: Screen, goal: Goal, peak: Peak) -> Bool {
  fits(screen, goal, peak.x, peak.y)
    and peak.height == winnings(screen, goal.prizes, goal.zoom, peak.x, peak.y)
    and peak.height >= goal.least
}

// The center at (x, y) won't do, or it doesn't beat `best`.
pub spec fn is_ruled_out(screen: Screen, goal: Goal, best: Peak?, x: Int, y: Int) -> Bool {
  height = winnings(screen, goal.prizes, goal.zoom, x, y)
  not fits(screen, goal, x, y)
    or height < goal.least
    or (best is some(peak) and outranks(peak, goal.window, x, y, height))
}

pub spec fn is_searchable(screen: Screen, window: Rect) -> Bool {
  0 < window.right - window.left <= screen.width and window.top < window.bottom
}
