import random
import ./model
import ./samples { marker_at }

// Each is a column of zoom 10, and a weight. Their markers are 10 pixels wide.
fn groups_in_row(
  row: [(Int, Int)],
  zooms: [Zoom] = [10],
  zoom: Zoom = 10,
  favorites: [Size] = [],
) -> List<List<Size>> {
  var places = row.map(((x, weight)) => Place { name: "", marker: marker_at(x, 0, 10, 10), weight })
  for at in favorites { places[at].is_favorite = true }
  listed(group(Screen(20, 10, []), zooms, places, 0), zoom)
}

fn listed(groupings: Map<Zoom, Grouping>, zoom: Zoom) -> List<List<Size>> {
  grouping = groupings.get(zoom) else panic("the zoom is allowed")
  Set.of(grouping.leaders).keys().sorted().map(leader => grouping.members(leader))
}

test "the heaviest leads, or else the first, and the rest are listed rising" {
  expect groups_in_row([(0, 1), (1, 2), (2, 3), (3, 3), (4, 0)]) == [[2, 0, 1, 3, 4]]
}

test "crowding a place that doesn't lead is no reason to join" {
  expect groups_in_row([(0, 3), (8, 2), (16, 1)]) == [[0, 1], [2]]
}

test "a place joins the first-taken leader that it crowds, and not the nearest" {
  expect groups_in_row([(0, 2), (1, 1), (10, 3)]) == [[0], [2, 1]]
}

test "a leader brings its whole group along, even a place that's far from its new leader" {
  row = [(0, 3), (16, 2), (24, 1)]
  expect groups_in_row(row, [9, 10, 9], 10) == [[0], [1, 2]]
  expect groups_in_row(row, [9, 10, 9], 9) == [[0, 1, 2]]

  // A zoom that isn't allowed plays no part.
  expect groups_in_row(row, [11, 9], 9) == [[0, 1], [2]]
}

test "no places make no groups" { expect groups_in_row([]).is_empty() }

test "a favorite leads at every zoom, however heavy the places around it are" {
  row = [(0, 1_000_000_000), (4, 0), (8, 1_000_000_000)]
  expect groups_in_row(row, [0, 5, 10], each(0, 5, 10), favorites: [1]) == [[1, 0, 2]]
}

test "a place joins a favorite before a heavier leader, and brings its group along" {
  expect groups_in_row([(0, 9), (8, 5), (16, 1)], favorites: [2]) == [[0], [2, 1]]

  row = [(0, 1), (16, 9), (24, 5)]
  expect groups_in_row(row, [9, 10], 10, favorites: [0]) == [[0], [1, 2]]
  expect groups_in_row(row, [9, 10], 9, favorites: [0]) == [[0, 1, 2]]
}

test "of favorites that crowd each other, the heaviest leads, or else the first" {
  expect groups_in_row([(0, 1), (1, 2), (2, 2), (3, 9)], favorites: [0, 1, 2]) == [[1, 0, 2, 3]]
}

test "favorites share a marker only at the zooms where they crowd" {
  row = [(0, 1), (10, 2)]
  expect groups_in_row(row, [9, 10], 10, favorites: [0, 1]) == [[0], [1]]
  expect groups_in_row(row, [9, 10], 9, favorites: [0, 1]) == [[1, 0]]
}

test "crowding a favorite that doesn't lead is no reason to join" {
  row = [(0, 3), (8, 2), (16, 1)]
  expect groups_in_row(row, favorites: [0, 1]) == [[0, 1], [2]]
  expect groups_in_row(row, favorites: [0, 1, 2]) == [[0, 1], [2]]
}

fn random_places(edit rng: random.Rng, percent_favorites: Int) -> List<Place> {
  List.filled_by(rng.below(60), _ => Place {
    name: "",
    marker: model.random_marker(edit rng),
    weight: rng.below(4),
    is_favorite: rng.below(100) < percent_favorites,
  })
}

test "the groups agree with comparing every two places" (seed: u32) {
  var rng = random.new(seed)
  places = random_places(edit rng, each(0, 10, 60))
  (screen, gap) = (Screen(20, 10, []), Gap(rng.below(4)))
  zooms = List.filled_by(1 + rng.below(5), _ => Zoom(7 + rng.below(6)))
  groupings = group(screen, zooms, places, gap)
  for zoom in zooms {
    expect listed(groupings, zoom) == model.plain_groups(screen, zooms, places, gap, zoom)
  }
}

test "favorites have the same leaders as if there were no other places" (seed: u32) {
  var rng = random.new(seed)
  favorites = random_places(edit rng, 100)
  places = favorites + random_places(edit rng, 0)
  (screen, gap) = (Screen(20, 10, []), Gap(rng.below(4)))
  zooms = List.filled_by(1 + rng.below(5), _ => Zoom(7 + rng.below(6)))
  among_others = group(screen, zooms, places, gap)
  for zoom, alone in group(screen, zooms, favorites, gap) {
    expect among_others.get(zoom) is some(mixed)
      and mixed.leaders.first_items(favorites.size) == alone.leaders
  }
}
