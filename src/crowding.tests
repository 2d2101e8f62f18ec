import random
import ./model
import ./samples { marker_at }
import ./screens { Icon }

fn is_crowding(spacing: Spacing, a: Marker, b: Marker) -> Bool {
  var layout = Layout(spacing, [a, b])
  layout.add(a)
  layout.find_or_end(b) == 0
}

test "just `gap` free pixels are enough, on every side and at the corners" {
  gap = each(0, 4, 65_535)
  (across, down) = each((1, 0), (-1, 0), (0, 1), (0, -1), (1, 1), (-1, 1))
  spacing = Spacing { zoom: 10, gap, repeats: true }
  (enough, too_few) = (2 + gap, 1 + gap)
  expect not is_crowding(spacing, marker_at(0, 0), marker_at(across * enough, down * enough))
  expect is_crowding(spacing, marker_at(0, 0), marker_at(across * too_few, down * too_few))
}

test "the map's ends meet, unless it's narrower than the screen" {
  // At zoom 0, there's one free pixel between these across the 180th meridian.
  (west, east) = (marker_at(0, 0), marker_at(253 << 10, 0))
  (a, b) = each((west, east), (east, west))
  expect is_crowding(Spacing(Screen(256, 10, []), 0, 2), a, b)
  expect not is_crowding(Spacing(Screen(256, 10, []), 0, 1), a, b)
  expect not is_crowding(Spacing(Screen(257, 10, []), 0, 2), a, b)
}

// Its box may be wider than the world, and its anchor several worlds away.
fn random_marker(edit rng: random.Rng) -> Marker {
  icon = Icon {
    width: 1 + rng.below([60, 60, 600][rng.below(3)]),
    height: 1 + rng.below(9),
    anchor_x: rng.below(2000) - 1000,
    anchor_y: rng.below(9),
  }

  Marker { x: (rng.below(2048) - 512) << 30, y: rng.below(40) << 30, icon }
}

test "crowding agrees with a look at every copy" (seed: u32) {
  var rng = random.new(seed)
  for _ in 0..20 {
    screen = Screen([100, 256, 257, 600][rng.below(4)], 10, [])
    (zoom, gap) = (Zoom(rng.below(2)), Gap(rng.below([3, 30, 300][rng.below(3)])))
    (a, b) = (random_marker(edit rng), random_marker(edit rng))
    expect is_crowding(Spacing(screen, zoom, gap), a, b)
      == model.plain_crowd(screen, zoom, gap, a, b)
  }
}
