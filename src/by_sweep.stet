// Searches a window where the panels are simple. The centers that show a marker are then a few
// rectangles, so those of all the markers are piled up and swept.
import ./goals { Goal, hidden_count, is_ruled_out, is_searchable, meets, winnings }
import ./rects { AnyPoint, Rect, depth, holds }
import ./spots { ClearSpots }
import ./sweep { Peak, Pile, height_at }

// Returns none if no center will do.
pub fn best_center(spots: ClearSpots, goal: Goal) -> Peak? {
  proved require is_searchable(spots.screen, goal.window)
  claim result is not some(peak) or meets(spots.screen, goal, peak)
  claim every p: AnyPoint { is_ruled_out(spots.screen, goal, result, p.x, p.y) }

  peak = try sweep.highest_free_point(pile_of_winnings(spots, goal), pile_of_hidden(spots, goal))
  if peak.height >= goal.least { peak } else { none }
}

// A pile whose height at each center is what it wins.
fn pile_of_winnings(spots: ClearSpots, goal: Goal) -> Pile {
  proved require is_searchable(spots.screen, goal.window)
  claim result.window == goal.window
  claim every p: AnyPoint {
    if holds(goal.window, p.x, p.y) {
      height_at(result, p.x, p.y) == winnings(spots.screen, goal.prizes, goal.zoom, p.x, p.y)
    }
  }

  var pile = Pile(goal.window)
  for prize in goal.prizes {
    add_all(edit pile, spots.centers_showing(prize.marker, goal.zoom, goal.window), prize.weight)
  }

  pile
}

// A pile whose height at each center is how many of the required markers it hides.
fn pile_of_hidden(spots: ClearSpots, goal: Goal) -> Pile {
  proved require is_searchable(spots.screen, goal.window)
  claim result.window == goal.window
  claim every p: AnyPoint {
    if holds(goal.window, p.x, p.y) {
      height_at(result, p.x, p.y) == hidden_count(spots.screen, goal.required, goal.zoom, p.x, p.y)
    }
  }

  // They all start as hidden, and each takes 1 off that count where it's shown.
  var pile = Pile(goal.window)
  pile.add(goal.window, goal.required.size)
  for at, marker in goal.required {
    invariant pile.window == goal.window and every p: AnyPoint {
      if holds(goal.window, p.x, p.y) {
        height_at(pile, p.x, p.y)
          == hidden_count(spots.screen, goal.required[..at], goal.zoom, p.x, p.y)
            + (goal.required.size - at)
      }
    }

    add_all(edit pile, spots.centers_showing(marker, goal.zoom, goal.window), -1)
  }

  pile
}

fn add_all(edit pile: Pile, centers: [Rect], weight: Int) {
  claim pile.window == old pile.window
  claim every p: AnyPoint {
    if holds(pile.window, p.x, p.y) {
      height_at(pile, p.x, p.y) == height_at(old pile, p.x, p.y) + weight * depth(centers, p.x, p.y)
    }
  }

  for piece in centers { pile.add(piece, weight) }
}
