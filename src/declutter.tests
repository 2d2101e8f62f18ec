import random
import ./model
import ./samples { marker_at }

// Each is a column of zoom 10, and a weight. Their markers are 10 pixels wide.
fn groups_in_row(row: [(Int, Int)], zooms: [Zoom] = [10], zoom: Zoom = 10) -> List<List<Size>> {
  places = row.map(((x, weight)) => Place { name: "", marker: marker_at(x, 0, 10, 10), weight })
  listed(group(Screen(20, 10, []), zooms, places, 0), zoom)
}

fn listed(groupings: Map<Zoom, Grouping>, zoom: Zoom) -> List<List<Size>> {
  grouping = groupings.get(zoom) else panic("the zoom is allowed")
  Set.of(grouping.leaders).keys().sorted().map(leader => grouping.members(leader))
}

test "the heaviest leads, or else the first, and the rest are listed rising" {
  expect groups_in_row([(0, 1), (1, 2), (2, 3), (3, 3), (4, 0)]) == [[2, 0, 1, 3, 4]]
}

test "crowding a place that doesn't lead is no reason to join" {
  expect groups_in_row([(0, 3), (8, 2), (16, 1)]) == [[0, 1], [2]]
}

test "a place joins the first-taken leader that it crowds, and not the nearest" {
  expect groups_in_row([(0, 2), (1, 1), (10, 3)]) == [[0], [2, 1]]
}

test "a leader brings its whole group along, even a place that's far from its new leader" {
  row = [(0, 3), (16, 2), (24, 1)]
  expect groups_in_row(row, [9, 10, 9], 10) == [[0], [1, 2]]
  expect groups_in_row(row, [9, 10, 9], 9) == [[0, 1, 2]]

  // A zoom that isn't allowed plays no part.
  expect groups_in_row(row, [11, 9], 9) == [[0, 1], [2]]
}

test "no places make no groups" { expect groups_in_row([]).is_empty() }

test "the groups agree with comparing every two places" (seed: u32) {
  var rng = random.new(seed)
  places = List.filled_by(rng.below(60), _ => Place {
    name: "",
    marker: model.random_marker(edit rng),
    weight: rng.below(4),
  })

  (screen, gap) = (Screen(20, 10, []), Gap(rng.below(4)))
  zooms = List.filled_by(1 + rng.below(5), _ => Zoom(7 + rng.below(6)))
  groupings = group(screen, zooms, places, gap)
  for zoom in zooms {
    expect listed(groupings, zoom) == model.plain_groups(screen, zooms, places, gap, zoom)
  }
}
