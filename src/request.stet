// Reads the supplier's JSON, and turns its degrees and marker names into pixels and icons.
import json { Json }
import ./drive { Gain, Required }
import ./mercator { Latitude, Longitude }
import ./screens { Icon, Marker, Offset, Screen, Side, Zoom }
import ./search { Place, Scene, Weight }
import ./shapes { Shape }

// A request for one view is a drive of one step.
pub data Request { scene: Scene, steps: List<Required>, min_gain: Gain }

pub data Invalid { message: Text }

data Input is Json {
  screen: ScreenInput,
  panels: List<Shape> = [],
  zooms: Zooms,
  markers: Map<Text, IconInput>,
  places: List<PlaceInput> = [],
  required: Points?,
  drive: DriveInput?,
}

data ScreenInput { width: Side, height: Side }
data IconInput { width: Side, height: Side, anchor: (Offset, Offset)? }
data PlaceInput { name: Text, lat: Latitude, lon: Longitude, marker: Text, weight: Weight }
data PointInput { lat: Latitude, lon: Longitude, marker: Text }
data DriveInput { min_gain: Gain, steps: List<Points> }
type Zooms = List<Zoom> where it.size > 0, "needs at least one zoom"
type Points = List<PointInput> where it.size > 0, "needs at least one point, such as the car"

pub fn parse(source: [u8]) -> Request {
  input = json.decode_strict<Input>(source) catch e { fail Invalid { message: "{e}" } }
  trip = match (input.required, input.drive) {
    (some(points), none) => DriveInput { min_gain: 1, steps: [points] }
    (none, some(given)) => given
    else => fail Invalid { message: `give either "required" or "drive", and not both` }
  }

  placer = Placer {
    icons: Map.of_pairs(input.markers.map((name, icon) => (name, icon.icon()))),
    start: if trip.steps.first() is some(points) { points[0].lon } else { 0.0 },
  }

  panels = input.panels.flat_map(shape => shape.rects(input.screen.height))
  screen = Screen(input.screen.width, input.screen.height, panels, placer.icons.values())
  places = input.places.map(place => Place {
    name: place.name,
    marker: placer.marker(place.lat, place.lon, place.marker),
    weight: place.weight,
  })

  steps = trip.steps.map(points => Required(points.map(p => placer.marker(p.lat, p.lon, p.marker))))
  Request { scene: Scene { screen, zooms: input.zooms, places }, steps, min_gain: trip.min_gain }
}

fn IconInput.icon(self) -> Icon {
  (anchor_x, anchor_y) = @anchor else (@width / 2, @height / 2)
  Icon { width: @width, height: @height, anchor_x, anchor_y }
}

// The whole request is laid out around the longitude where it starts, so that a place has the same
// pixel in every step.
data Placer { icons: Map<Text, Icon>, start: Longitude }

fn Placer.marker(self, lat: Latitude, lon: Longitude, name: Str) -> Marker {
  icon = @icons.get(name) else fail Invalid { message: "\"markers\" has no {json.quote(name)}" }
  Marker { x: mercator.fine_x(lon, near: @start), y: mercator.fine_y(lat), icon }
}
