// Puts places that crowd each other into groups, in which only the leader has a marker.
//
// A place is named by its index. In a list of `leaders`, each place has its group's leader, so a
// leader has itself.
import ./crowding { Gap, Layout, Spacing, crowd }
import ./screens { Screen, Zoom, max_zoom }
import ./search { Place }

// The groups at one zoom.
pub type Grouping {
  pub readonly leaders: List<Size>,
  // The rest of each group, so that a drive doesn't have to gather it at every step.
  followers: Map<Size, List<Size>>,
}
  claim every leader: Size {
    (@followers.get(leader) else []) == followers_of(@leaders, leader)
  }

pub spec fn followers_of(leaders: [Size], leader: Int) -> [Int] {
  range_list(0, leaders.size).filter(at => at != leader and leaders.get(at) == leader)
}

fn Grouping.new(leaders: [Size]) -> Grouping {
  claim result.leaders == leaders

  var followers = Map<Size, List<Size>>()
  for at, leader in leaders {
    if at != leader { followers.get_or_insert(leader, []).push(at) }
  }

  Grouping { leaders, followers }
}

// The leader, and then the rest of its group, rising.
pub fn Grouping.members(self, leader: Size) -> List<Size> {
  claim result == [leader] + followers_of(@leaders, leader)

  var members: List<Size> = [leader]
  if @followers.get(leader) is some(rest) { members.extend(rest) }
  members
}

// Places are taken from heaviest to lightest, and equal weights in the request's order.
spec fn is_taken_before(places: [Place], a: Int, b: Int) -> Bool {
  0 <= a < places.size
    and 0 <= b < places.size
    and (places[a].weight > places[b].weight or (places[a].weight == places[b].weight and a < b))
}

// The rule for one zoom. Each of the leaders `before` it joins the first-taken leader that it
// crowds, or else leads, and its whole group goes with it.
spec fn is_regrouping(places: [Place], spacing: Spacing, before: [Size], after: [Size]) -> Bool {
  before.size == places.size and after.size == places.size and every at in 0..places.size {
    after.get(before[at]) == after[at]
      and if before[at] == at { has_right_leader(places, spacing, after, at) }
  }
}

spec fn has_right_leader(places: [Place], spacing: Spacing, leaders: [Size], at: Int) -> Bool {
  require leaders.size == places.size, 0 <= at < places.size

  (leader, marker) = (leaders[at], places[at].marker)
  leaders.get(leader) == leader
    and (leader == at
      or (is_taken_before(places, leader, at) and crowd(spacing, places[leader].marker, marker)))
    and every other in 0..places.size {
      if leaders[other] == other and is_taken_before(places, other, leader) {
        not crowd(spacing, places[other].marker, marker)
      }
    }
}

// The closest zoom starts with each place alone, and each other starts from the one before it.
pub spec fn are_groupings(
  groupings: Map<Zoom, Grouping>,
  screen: Screen,
  zooms: [Zoom],
  places: [Place],
  gap: Gap,
) -> Bool {
  every zoom in zooms {
    spacing = Spacing(screen, zoom, gap)
    groupings.get(zoom) is some(after)
      and (if has_none_between(zooms, zoom, max_zoom + 1) {
        is_regrouping(places, spacing, range_list(0, places.size), after.leaders)
      })
      and every closer in zooms {
        if closer > zoom and has_none_between(zooms, zoom, closer) {
          groupings.get(closer) is some(before)
            and is_regrouping(places, spacing, before.leaders, after.leaders)
        }
      }
  }
}

spec fn has_none_between(zooms: [Zoom], low: Int, high: Int) -> Bool {
  every zoom in zooms { zoom <= low or high <= zoom }
}

// `zooms` may repeat, and be in any order.
pub fn group(screen: Screen, zooms: [Zoom], places: [Place], gap: Gap) -> Map<Zoom, Grouping> {
  claim are_groupings(result, screen, zooms, places, gap)

  order = heaviest_first(places)
  var groupings = Map<Zoom, Grouping>(), leaders = List.filled_by(places.size, at => Size(at))
  for zoom in reverse 0..max_zoom + 1 {
    if not zooms.has(zoom) { continue }
    leaders = regrouped(places, order, Spacing(screen, zoom, gap), leaders)
    groupings[zoom] = Grouping(leaders)
  }

  groupings
}

// Every place, in the order that they're taken.
spec fn is_order(order: [Size], places: [Place]) -> Bool {
  (every at in order { at < places.size })
    and (every at in 0..places.size { order.has(at) })
    and every later in 0..order.size {
      every earlier in 0..later { is_taken_before(places, order[earlier], order[later]) }
    }
}

fn heaviest_first(places: [Place]) -> List<Size> {
  claim is_order(result, places)

  var order = List.filled_by(places.size, at => Size(at))
  order.sort_by(at => (-places[at].weight, at))
  order
}

fn regrouped(places: [Place], order: [Size], spacing: Spacing, before: [Size]) -> List<Size> {
  proved require is_order(order, places), before.size == places.size
  claim is_regrouping(places, spacing, before, result)

  candidates = order.filter(at => before[at] == at)
  markers = candidates.map(at => places[at].marker)
  var layout = Layout(spacing, markers), taken = List<Size>(), joined = copy before
  for turn, at in candidates {
    first = layout.find_or_end(markers[turn])
    if first == taken.size {
      layout.add(markers[turn])
      taken.push(at)
    }

    joined[at] = taken[first]
  }

  before.map(leader => joined[leader])
}
