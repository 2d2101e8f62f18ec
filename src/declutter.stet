// Puts places that crowd each other into groups, in which only the leader has a marker.
//
// A place is named by its index. In a list of `leaders`, each place has its group's leader, so a
// leader has itself.
import ./crowding { Gap, Layout, Spacing, crowd }
import ./places { Place, max_weight }
import ./screens { Screen, Zoom, max_zoom }

// The groups at one zoom.
pub type Grouping {
  pub readonly leaders: List<Size>,
  // The rest of each group, so that a drive doesn't have to gather it at every step.
  followers: Map<Size, List<Size>>,
}
  claim every leader: Size {
    (@followers.get(leader) else []) == followers_of(@leaders, leader)
  }

pub spec fn followers_of(leaders: [Size], leader: Int) -> [Int] {
  range_list(0, leaders.size).filter(at => at != leader and leaders.get(at) == leader)
}

fn Grouping.new(leaders: [Size]) -> Grouping {
  claim result.leaders == leaders

  var followers = Map<Size, List<Size>>()
  for at, leader in leaders {
    invariant every any_leader: Size {
      (followers.get(any_leader) else [])
        == range_list(0, at).filter(done => done != any_leader and leaders.get(done) == any_leader)
    }

    if at != leader { followers.get_or_insert(leader, []).push(at) }
  }

  Grouping { leaders, followers }
}

// The leader, and then the rest of its group, rising.
pub fn Grouping.members(self, leader: Size) -> List<Size> {
  claim result == [leader] + followers_of(@leaders, leader)

  var members: List<Size> = [leader]
  if @followers.get(leader) is some(rest) { members.extend(rest) }
  members
}

// Favorites are taken before the rest. Each kind is taken from heaviest to lightest, and equal
// weights in the request's order.
spec fn is_taken_before(places: [Place], a: Int, b: Int) -> Bool {
  0 <= a < places.size
    and 0 <= b < places.size
    and if places[a].is_favorite != places[b].is_favorite {
      places[a].is_favorite
    } else {
      places[a].weight > places[b].weight or (places[a].weight == places[b].weight and a < b)
    }
}

// The rule for one zoom. Each of the leaders `before` it joins the first-taken leader that it
// crowds, or else leads, and its whole group goes with it.
spec fn is_regrouping(places: [Place], spacing: Spacing, before: [Size], after: [Size]) -> Bool {
  opaque
  before.size == places.size and after.size == places.size and every at in 0..places.size {
    after.get(before[at]) == after[at]
      and before.get(after[at]) == after[at]
      and if before[at] == at { has_right_leader(places, spacing, after, at) }
  }
}

spec fn has_right_leader(places: [Place], spacing: Spacing, leaders: [Size], at: Int) -> Bool {
  require leaders.size == places.size, 0 <= at < places.size

  (leader, marker) = (leaders[at], places[at].marker)
  leaders.get(leader) == leader
    and (leader == at
      or (is_taken_before(places, leader, at) and crowd(spacing, places[leader].marker, marker)))
    and every other in 0..places.size {
      if leaders[other] == other and is_taken_before(places, other, leader) {
        not crowd(spacing, places[other].marker, marker)
      }
    }
}

pub spec fn are_groupings(
  groupings: Map<Zoom, Grouping>,
  screen: Screen,
  zooms: [Zoom],
  places: [Place],
  gap: Gap,
) -> Bool {
  every zoom in zooms {
    is_grouped_at(groupings, zooms, places, Spacing(screen, zoom, gap))
  }
}

// The closest zoom starts with each place alone, and each other starts from the one before it.
spec fn is_grouped_at(
  groupings: Map<Zoom, Grouping>,
  zooms: [Zoom],
  places: [Place],
  spacing: Spacing,
) -> Bool {
  zoom = spacing.zoom
  groupings.get(zoom) is some(after)
    and are_spaced(places, spacing, after.leaders)
    and (if has_none_between(zooms, zoom, max_zoom + 1) {
      is_regrouping(places, spacing, range_list(0, places.size), after.leaders)
    })
    and every closer in zooms {
      if closer > zoom and has_none_between(zooms, zoom, closer) {
        groupings.get(closer) is some(before)
          and is_regrouping(places, spacing, before.leaders, after.leaders)
      }
    }
}

spec fn has_none_between(zooms: [Zoom], low: Int, high: Int) -> Bool {
  every zoom in zooms { zoom <= low or high <= zoom }
}

// Each place is in just one group, whose leader is in it too. A favorite's leader is a favorite. A
// leader weighs at least as much as the place, unless it's a favorite and the place isn't.
spec fn are_well_led(places: [Place], leaders: [Size]) -> Bool {
  leaders.size == places.size and every at, leader in leaders {
    leaders.get(leader) == leader
      and (places[leader].is_favorite or not places[at].is_favorite)
      and (places[leader].weight >= places[at].weight
        or (places[leader].is_favorite and not places[at].is_favorite))
  }
}

// No two leaders crowd each other.
pub spec fn are_spaced(places: [Place], spacing: Spacing, leaders: [Size]) -> Bool {
  every a in 0..places.size {
    every b in 0..places.size {
      if a != b and leaders.get(a) == a and leaders.get(b) == b {
        not crowd(spacing, places[a].marker, places[b].marker)
      }
    }
  }
}

proof fn regrouping_spaces_leaders(
  places: [Place],
  spacing: Spacing,
  before: [Size],
  after: [Size],
) {
  require is_regrouping(places, spacing, before, after)
  claim are_spaced(places, spacing, after)

  prove every a in places {
    every b in places {
      crowd(spacing, a.marker, b.marker) == crowd(spacing, b.marker, a.marker)
    }
  } by {
    crowding.crowding_is_mutual(spacing, a.marker, b.marker)
  }
}

// Each leader of `wider` is one of `closer` too.
spec fn still_lead(wider: [Size], closer: [Size]) -> Bool {
  every at, leader in wider { leader != at or closer.get(at) == at }
}

// No other favorite crowds the place with this index.
spec fn is_clear_of_favorites(places: [Place], spacing: Spacing, at: Int) -> Bool {
  0 <= at < places.size and every other, rival in places {
    other == at or not rival.is_favorite or not crowd(spacing, rival.marker, places[at].marker)
  }
}

// Each favorite leads, unless another favorite crowds it at an allowed zoom of `widest` or closer.
spec fn favorites_lead(
  screen: Screen,
  zooms: [Zoom],
  places: [Place],
  gap: Gap,
  widest: Int,
  leaders: [Size],
) -> Bool {
  every at, place in places {
    if place.is_favorite and leaders.get(at) != at {
      any zoom in zooms {
        zoom >= widest and not is_clear_of_favorites(places, Spacing(screen, zoom, gap), at)
      }
    }
  }
}

// `zooms` may repeat, and be in any order.
pub fn group(screen: Screen, zooms: [Zoom], places: [Place], gap: Gap) -> Map<Zoom, Grouping> {
  claim are_groupings(result, screen, zooms, places, gap)

  // The harms, whatever the rule above says: a place that's lost, or hidden behind one that
  // matters less, and a marker that vanishes as the map zooms in.
  claim every _, grouping in result { are_well_led(places, grouping.leaders) }
  claim every zoom, wider in result {
    every other, closer in result { other <= zoom or still_lead(wider.leaders, closer.leaders) }
  }

  // Nor does any ordinary place, however heavy, cost a favorite its marker.
  claim every zoom, grouping in result {
    favorites_lead(screen, zooms, places, gap, zoom, grouping.leaders)
  }

  order = taking_order(places)
  var groupings = Map<Zoom, Grouping>(), leaders = List.filled_by(places.size, at => Size(at))
  for zoom in reverse 0..max_zoom + 1 {
    invariant are_well_led(places, leaders)
    invariant every done, grouping in groupings {
      done >= zoom
        and are_well_led(places, grouping.leaders)
        and still_lead(leaders, grouping.leaders)
    }

    invariant every done, wider in groupings {
      every other, closer in groupings {
        other <= done or still_lead(wider.leaders, closer.leaders)
      }
    }

    invariant favorites_lead(screen, zooms, places, gap, zoom, leaders)
    invariant every done, grouping in groupings {
      favorites_lead(screen, zooms, places, gap, done, grouping.leaders)
    }

    // `leaders` is that of the last allowed zoom, if there's been one.
    invariant if has_none_between(zooms, zoom - 1, max_zoom + 1) {
      leaders == range_list(0, places.size)
    }

    invariant every done in zooms {
      if done >= zoom and has_none_between(zooms, zoom - 1, done) {
        groupings.get(done) is some(latest) and latest.leaders == leaders
      }
    }

    invariant every done in zooms {
      done < zoom or is_grouped_at(groupings, zooms, places, Spacing(screen, done, gap))
    }

    if not zooms.has(zoom) { continue }
    leaders = regrouped(places, order, Spacing(screen, zoom, gap), leaders)
    groupings[zoom] = Grouping(leaders)
  }

  groupings
}

// Every place, in the order that they're taken.
spec fn is_order(order: [Size], places: [Place]) -> Bool {
  (every at in order { at < places.size })
    and (every at in 0..places.size { order.has(at) })
    and is_in_turn(order, places)
}

spec fn is_in_turn(order: [Size], places: [Place]) -> Bool {
  every later in 0..order.size {
    every earlier in 0..later { is_taken_before(places, order[earlier], order[later]) }
  }
}

fn taking_order(places: [Place]) -> List<Size> {
  claim is_order(result, places)

  var order = List.filled_by(places.size, at => Size(at))
  order.sort_by_int(at => -priority(places[at]))
  order
}

// The lightest favorite is above the heaviest ordinary place. One number sorts faster than a tuple.
fn priority(place: Place) -> Int {
  if place.is_favorite { max_weight + 1 + place.weight } else { place.weight }
}

// The leaders at one zoom, from those at the allowed zoom before it.
fn regrouped(places: [Place], order: [Size], spacing: Spacing, before: [Size]) -> List<Size> {
  proved require is_order(order, places), are_well_led(places, before)
  claim is_regrouping(places, spacing, before, result)
  claim are_well_led(places, result) and still_lead(result, before)
  claim every at, place in places {
    if place.is_favorite and before[at] == at and is_clear_of_favorites(places, spacing, at) {
      result[at] == at
    }
  }

  claim are_spaced(places, spacing, result) by {
    regrouping_spaces_leaders(places, spacing, before, result)
  }

  markers = order.filter(at => before[at] == at).map(at => places[at].marker)
  var layout = Layout(spacing, markers), taken = List<Size>(), joined = copy before
  for turn, at in order {
    invariant layout.spacing == spacing
      and layout.markers.size == taken.size
      and joined.size == places.size
    invariant every nth, leader in taken {
      leader < places.size
        and before[leader] == leader
        and joined[leader] == leader
        and layout.markers[nth] == places[leader].marker
    }

    invariant every leader in taken {
      every later in turn..order.size { is_taken_before(places, leader, order[later]) }
    }

    invariant is_in_turn(taken, places)
    invariant every done in order[..turn] {
      if before[done] == done {
        taken.has(joined[done]) and is_right_so_far(places, spacing, taken, done, joined[done])
      }
    }

    if before[at] != at { continue }
    first = layout.find_or_end(places[at].marker)
    if first == taken.size {
      layout.add(places[at].marker)
      taken.push(at)
    }

    joined[at] = taken[first]
  }

  before.map(leader => joined[leader])
}

// `has_right_leader`, while only the leaders in `taken` have been found.
spec fn is_right_so_far(
  places: [Place],
  spacing: Spacing,
  taken: [Size],
  at: Int,
  leader: Int,
) -> Bool {
  0 <= at < places.size
    and (leader == at
      or (is_taken_before(places, leader, at)
        and crowd(spacing, places[leader].marker, places[at].marker)))
    and every other in taken {
      if is_taken_before(places, other, leader) {
        not crowd(spacing, places[other].marker, places[at].marker)
      }
    }
}
