// Finds the best center in one window: the one that shows the required markers and the most weight.
import ./by_rows
import ./by_sweep
import ./goals { Goal, is_ruled_out, is_searchable, meets }
import ./rects { AnyPoint }
import ./spots { ClearSpots }
import ./sweep { Peak }

// Returns none if no center will do.
pub fn best_center(spots: ClearSpots, goal: Goal) -> Peak? {
  proved require is_searchable(spots.screen, goal.window)
  claim result is not some(peak) or meets(spots.screen, goal, peak)
  claim every p: AnyPoint { is_ruled_out(spots.screen, goal, result, p.x, p.y) }

  if goal.prizes.sum(prize => Int(prize.weight)) < goal.least { return none }

  // Both find the same center. An icon lacks a stencil only at a step that the scene wasn't made
  // for, and the sweep can do without.
  if spots.known is :ragged(stencils) and by_rows.has_every_icon(stencils, goal) {
    by_rows.best_center(spots.screen, stencils, goal)
  } else {
    by_sweep.best_center(spots, goal)
  }
}
