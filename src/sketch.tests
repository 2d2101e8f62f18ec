// Makes small random requests, each with the scene that it stands for. The scene is drawn first, in
// pixels, so none of the program's reading, projecting or filling of shapes goes into it.
import json { Tree }
import math { pi, tau }
import random
import ./drafts { Declutter, Draft, Drive, Kind, Point, Sides }
import ./places { Place }
import ./rects { Rect }
import ./samples { box }
import ./scenes { Required, Scene }
import ./screens { Icon, Marker, Offset, Screen, Zoom }
import ./shape_model { plain_covers }
import ./shapes { Shape }

pub data Sketch { draft: Draft, scene: Scene, steps: List<Required>, min_gain: Int }

// The same request, with `declutter`.
pub fn Sketch.decluttered(self, gap: Int) -> Sketch {
  Sketch { ..self, draft: Draft { ..@draft, declutter: Declutter { gap } } }
}

// The same request, in which the places with some of the names are favorites.
pub fn Sketch.with_favorites(self, edit rng: random.Rng) -> Sketch {
  values: List<Tree> = [:bool(true), :bool(false), :null]
  var draft = copy @draft, places = copy @scene.places
  for name in Set.of(@scene.places.map(place => place.name)) {
    value = values[rng.below(3)]
    draft = draft.with_favorites([name], value)
    for edit place in places {
      if place.name == name { place.is_favorite = value == :bool(true) }
    }
  }

  Sketch { ..self, draft, scene: Scene(@scene.screen, @scene.zooms, places) }
}

// The width of the world, in the units of a marker's position.
const world = 1 << 40

pub fn latitude(share_of_world: F64) -> F64 {
  (2.0 * (pi - tau * share_of_world).exp().atan() - pi / 2.0).to_degrees()
}

pub fn longitude(share_of_world: F64) -> F64 {
  (share_of_world - share_of_world.floor()) * 360.0 - 180.0
}

// Where a sketch's markers are. Its size is in quarters of a pixel at `zoom`, around (x, y). If it
// has a twin, half of the markers are on the far side of the world.
data Area { x: Int, y: Int, zoom: Zoom, columns: Int, rows: Int, has_twin: Bool = false }

// The screen may be wide or upright. Half of the sketches lie across the 180th meridian.
pub fn random_town(edit rng: random.Rng) -> Sketch {
  (width, height) = (5 + rng.below(14), 5 + rng.below(14))
  zooms = List.filled_by(1 + rng.below(4), _ => Zoom(7 + rng.below(4)))
  (x, y) = (rng.below(2) * (1 + rng.below(63)) * (world / 64), (1 + rng.below(63)) * (world / 64))
  random_sketch(edit rng, width, height, zooms, Area { x, y, zoom: 10, columns: 96, rows: 96 })
}

// The markers go all round the equator.
pub fn random_world(edit rng: random.Rng) -> Sketch {
  random_wide(edit rng, Area { x: world / 2, y: world / 2, zoom: 0, columns: 1024, rows: 8 })
}

// The markers are in two heaps, so they often overlap opposite the first one. That's where a map
// that's narrower than the screen is cut.
pub fn random_antipodes(edit rng: random.Rng) -> Sketch {
  x = rng.below(4) * (world / 4)
  random_wide(edit rng, Area { x, y: world / 2, zoom: 0, columns: 16, rows: 8, has_twin: true })
}

// At zoom 0, the screen shows most of the world, just all of it, or more.
fn random_wide(edit rng: random.Rng, area: Area) -> Sketch {
  width = [130 + rng.below(126), 255 + rng.below(3), 258 + rng.below(40)][rng.below(3)]
  height = 3 + rng.below(3)
  zooms = List.filled_by(1 + rng.below(2), at => Zoom(at))
  random_sketch(edit rng, width, height, zooms, area)
}

fn random_sketch(
  edit rng: random.Rng,
  width: Int,
  height: Int,
  zooms: [Zoom],
  area: Area,
) -> Sketch {
  panels = List.filled_by(rng.below(8), _ => random_shape(edit rng, width, height))
  icons = List.filled_by(1 + rng.below(5), _ => random_icon(edit rng))
  var places = List.filled_by(rng.below(12), _ => Place {
    name: "p{rng.below(9)}",
    marker: random_marker(edit rng, area, icons),
    weight: rng.below(5),
  })

  var steps = List.filled_by(
    1 + rng.below(5),
    _ => Required(List.filled_by(1 + rng.below(5), _ => random_marker(edit rng, area, icons))),
  )

  start = steps[0][0].x.floor_mod(world)
  for edit place in places { place.marker = near(start, place.marker) }
  steps = steps.map(step => Required(step.map(marker => near(start, marker))))

  min_gain = 1 + rng.below(3)
  points = steps.map(step => step.map(marker => point_for(marker, icons)))
  draft = Draft {
    screen: Sides { width, height },
    panels,
    zooms: zooms.map(zoom => Int(zoom)),
    markers: Map.of_pairs(List.filled_by(icons.size, at => ("m{at}", kind_for(icons[at])))),
    places: places.map(place => place_for(place, icons)),
    required: if steps.size == 1 { points[0] } else { none },
    drive: if steps.size == 1 { none } else { Drive { min_gain, steps: points } },
  }

  screen = Screen(width, height, covered_pixels(panels, width, height))
  Sketch { draft, scene: Scene(screen, zooms, places), steps, min_gain }
}

fn random_shape(edit rng: random.Rng, width: Int, height: Int) -> Shape {
  (x, y) = (rng.below(width + 4) - 2, rng.below(height + 4) - 2)
  match rng.below(4) {
    0 => drafts.rectangle(x, y, 1 + rng.below(5), 1 + rng.below(5))
    1 => drafts.circle(x, y, 1 + rng.below(4))
    2 => drafts.polygon(samples.random_retracing(edit rng, x, y))
    else => drafts.polygon(
      List.filled_by(
        3 + rng.below(4),
        _ => (Offset(x + rng.below(9) - 4), Offset(y + rng.below(9) - 4)),
      )
    )
  }
}

fn random_icon(edit rng: random.Rng) -> Icon {
  (width, height) = (1 + rng.below(3), 1 + rng.below(3))
  if rng.below(2) == 0 {
    return Icon { width, height, anchor_x: width / 2, anchor_y: height / 2 }
  }

  Icon { width, height, anchor_x: rng.below(4) - 1, anchor_y: rng.below(4) - 1 }
}

// It's an odd number of eighths of a pixel from the area's middle, so no rounding of its degrees
// can change its pixel.
fn random_marker(edit rng: random.Rng, area: Area, icons: [Icon]) -> Marker {
  eighth = world / (8 * (256 << area.zoom))

  // The extra sixteenth keeps a marker from being just opposite another, with two nearest copies.
  far = if area.has_twin { rng.below(2) * (world / 2 + eighth / 2) } else { 0 }
  Marker {
    x: area.x + far + (2 * rng.below(area.columns) + 1 - area.columns) * eighth,
    y: area.y + (2 * rng.below(area.rows) + 1 - area.rows) * eighth,
    icon: icons[rng.below(icons.size)],
  }
}

// The copy that's drawn where the map is narrower than the screen.
fn near(start: Int, marker: Marker) -> Marker {
  laps = Int(start - marker.x > world / 2) - Int(marker.x - start > world / 2)
  Marker { ..marker, x: marker.x + laps * world }
}

fn covered_pixels(panels: [Shape], width: Int, height: Int) -> List<Rect> {
  var pixels = List<Rect>()
  for y in 0..height {
    for x in 0..width {
      if panels.any(shape => plain_covers(shape, x, y)) { pixels.push(box(x, y, 1, 1)) }
    }
  }

  pixels
}

// Leaves out an anchor that's in the middle.
pub fn kind_for(icon: Icon) -> Kind {
  anchor = (Int(icon.anchor_x), Int(icon.anchor_y))
  is_middle = anchor == (icon.width / 2, icon.height / 2)
  Kind { width: icon.width, height: icon.height, anchor: if is_middle { none } else { anchor } }
}

fn point_for(marker: Marker, icons: [Icon]) -> Point {
  Point {
    lat: latitude(F64(marker.y) / F64(world)),
    lon: longitude(F64(marker.x) / F64(world)),
    marker: "m{icons.find(marker.icon) else panic("it's one of the icons")}",
  }
}

fn place_for(place: Place, icons: [Icon]) -> drafts.Place {
  Point { lat, lon, marker } = point_for(place.marker, icons)
  drafts.place(place.name, place.weight, lat, lon, marker)
}
