// Writes the tests' requests. A draft has the fields that README.md gives, but none of their
// limits. It doesn't use the records in request.stet, so a field that's misnamed there fails a
// test. A latitude always comes before a longitude.
import json { Json, Tree }
import ./polygons { Outline, Polygon }
import ./shapes { Circle, Rectangle, Shape }

// A field that's none is left out of the JSON.
pub data Draft is Json {
  screen: Sides = Sides { width: 200, height: 100 },
  panels: List<Shape>? = none,
  zooms: List<Int> = [15],
  markers: Map<Text, Kind> = usual_markers,
  places: List<Place>? = none,
  declutter: Declutter? = none,
  required: List<Point>? = none,
  drive: Drive? = none,
}

pub data Sides { width: Int, height: Int }
pub data Kind { width: Int, height: Int, anchor: (Int, Int)? = none }
pub data Place { name: Text, lat: F64, lon: F64, marker: Text, weight: Int, favorite: Tree? = none }
pub data Declutter { gap: Int }
pub data Point { lat: F64, lon: F64, marker: Text }
pub data Drive { min_gain: Int, steps: List<List<Point>> }

const usual_markers: Map<Text, Kind> = Map.of_pairs([
  ("car", Kind { width: 20, height: 20 }),
  ("turn", Kind { width: 16, height: 16 }),
  ("pin", Kind { width: 10, height: 10 }),
])

pub fn point(marker: Str, lat: F64, lon: F64) -> Point { Point { lat, lon, marker } }

pub fn place(name: Str, weight: Int, lat: F64, lon: F64, marker: Str = "pin") -> Place {
  Place { name, lat, lon, marker, weight }
}

pub fn rectangle(x: Int, y: Int, width: Int, height: Int) -> Shape {
  :rectangle(Rectangle { x, y, width, height })
}

pub fn circle(x: Int, y: Int, radius: Int) -> Shape { :circle(Circle { x, y, radius }) }
pub fn polygon(points: Outline) -> Shape { :polygon(Polygon { points }) }

// The same request, with a kind of marker added or replaced.
pub fn Draft.with_marker(self, name: Str, kind: Kind) -> Draft {
  var draft = self
  draft.markers[name] = kind
  draft
}

// The same request, in which each place with one of the names has this value for `favorite`.
pub fn Draft.with_favorites(self, names: [Str], value: Tree = :bool(true)) -> Draft {
  var places = copy (@places else [])
  for edit place in places {
    if names.has(place.name) { place.favorite = value }
  }

  Draft { ..self, places }
}

pub fn Draft.text(self) -> Text {
  json.encode_deep(self) catch _ { panic("a draft is shallow") }
}
