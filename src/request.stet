// Reads the supplier's JSON, and turns its degrees and marker names into pixels and icons.
import json { Json }
import ./crowding { Gap }
import ./declutter
import ./drive { Gain }
import ./mercator { Latitude, Longitude }
import ./places { Place, Weight }
import ./scenes { Required, Scene }
import ./screens { Icon, Marker, Offset, Screen, Side, Zoom }
import ./shapes { Shape }

// A request for one view is a drive of one step.
pub data Request { scene: Scene, steps: List<Required>, min_gain: Gain }

pub data Invalid { message: Text }

// A field that may be left out is optional, and has no default, so that it may be null too.
pub data Input is Json {
  screen: ScreenInput,
  panels: List<Shape>?,
  zooms: Zooms,
  markers: Map<Text, IconInput>,
  places: List<PlaceInput>?,
  declutter: DeclutterInput?,
  required: Points?,
  drive: DriveInput?,
}

data ScreenInput { width: Side, height: Side }
data IconInput { width: Side, height: Side, anchor: (Offset, Offset)? }

data PlaceInput {
  name: Text,
  lat: Latitude,
  lon: Longitude,
  marker: Text,
  weight: Weight,
  favorite: Bool?,
}

pub data DeclutterInput { gap: Gap }
data PointInput { lat: Latitude, lon: Longitude, marker: Text }
data DriveInput { min_gain: Gain, steps: List<Points> }
type Zooms = List<Zoom> where it.size > 0, "needs at least one zoom"
type Points = List<PointInput> where it.size > 0, "needs at least one point, such as the car"

// The points of each step, as the supplier gave them.
pub spec fn steps_in(input: Input) -> [Points] {
  if input.drive is some(given) {
    given.steps
  } else if input.required is some(points) {
    [points]
  } else {
    []
  }
}

// It has just one of `required` and `drive`, and every marker that it names.
pub spec fn is_complete(input: Input) -> Bool {
  (input.required is none) != (input.drive is none)
    and (every place in (input.places else []) { input.markers.has(place.marker) })
    and every points in steps_in(input) { are_known(points, input.markers) }
}

spec fn are_known(points: [PointInput], icons: Map<Text, IconInput>) -> Bool {
  every point in points { icons.has(point.marker) }
}

// Nothing of the input is lost, added, reordered or changed.
pub spec fn is_request_for(request: Request, input: Input) -> Bool {
  (scene, places, steps) = (request.scene, input.places else [], steps_in(input))
  start: Longitude = if steps.first() is some(points) { points[0].lon } else { 0.0 }
  placer = Placer { icons: input.markers, start }
  scene.screen.width == input.screen.width
    and scene.screen.height == input.screen.height
    and shapes.are_rects_of(scene.screen.panels, input.panels else [], input.screen.height)
    and scene.zooms == input.zooms
    and (input.drive is not some(given) or request.min_gain == given.min_gain)
    and scene.places.size == places.size
    and (every at in 0..places.size { is_place_for(scene.places[at], places[at], placer) })
    and (if input.declutter is some(asked) {
      declutter.are_groupings(scene.groupings, scene.screen, scene.zooms, scene.places, asked.gap)
    } else {
      scene.groupings.is_empty()
    })
    and request.steps.size == steps.size
    and every at in 0..steps.size { is_step_for(request.steps[at], steps[at], placer) }
}

spec fn is_place_for(place: Place, given: PlaceInput, placer: Placer) -> Bool {
  place.name == given.name
    and place.weight == given.weight
    and place.is_favorite == (given.favorite == true)
    and is_marker_for(place.marker, given.lat, given.lon, given.marker, placer)
}

spec fn is_step_for(markers: [Marker], points: [PointInput], placer: Placer) -> Bool {
  markers.size == points.size and every at in 0..points.size {
    is_marker_for(markers[at], points[at].lat, points[at].lon, points[at].marker, placer)
  }
}

spec fn is_marker_for(
  marker: Marker,
  lat: Latitude,
  lon: Longitude,
  name: Str,
  placer: Placer,
) -> Bool {
  opaque
  placer.icons.get(name) is some(given)
    and is_icon_for(marker.icon, given)
    and marker.x == mercator.fine_x(lon, near: placer.start)
    and marker.y == mercator.fine_y(lat)
}

spec fn is_icon_for(icon: Icon, given: IconInput) -> Bool {
  icon.width == given.width
    and icon.height == given.height
    and if given.anchor is some(anchor) {
      icon.anchor_x == anchor.0 and icon.anchor_y == anchor.1
    } else {
      icon.anchor_x == given.width / 2 and icon.anchor_y == given.height / 2
    }
}

pub fn parse(source: [u8]) -> Request {
  claim if json.decode_strict<Input>(source) returns input {
    if is_complete(input) { succeeds and is_request_for(result, input) } else { fails }
  } else {
    fails
  }

  lay_out(json.decode_strict<Input>(source) catch e { fail Invalid { message: "{e}" } })
}

fn lay_out(input: Input) -> Request {
  claim succeeds == is_complete(input)
  claim if succeeds { is_request_for(result, input) }

  trip = match (input.required, input.drive) {
    (some(points), none) => DriveInput { min_gain: 1, steps: [points] }
    (none, some(given)) => given
    else => fail Invalid { message: `give either "required" or "drive", and not both` }
  }

  placer = Placer {
    icons: input.markers,
    start: if trip.steps.first() is some(points) { points[0].lon } else { 0.0 },
  }

  places = (input.places else []).map(place => Place {
    name: place.name,
    marker: placer.marker(place.lat, place.lon, place.marker),
    weight: place.weight,
    is_favorite: place.favorite else false,
  })

  steps = trip.steps.map(points => placer.step(points))
  (width, height) = (input.screen.width, input.screen.height)
  screen = Screen(width, height, shapes.rects_of(input.panels else [], height))
  scene = Scene(screen, input.zooms, places, input.declutter?.gap, steps)
  Request { scene, steps, min_gain: trip.min_gain }
}

fn IconInput.icon(self) -> Icon {
  (anchor_x, anchor_y) = @anchor else (@width / 2, @height / 2)
  Icon { width: @width, height: @height, anchor_x, anchor_y }
}

// The whole request is laid out around the longitude where it starts, so that a place has the same
// pixel in every step.
data Placer { icons: Map<Text, IconInput>, start: Longitude }

fn Placer.step(self, points: Points) -> Required {
  claim succeeds == are_known(points, @icons)
  claim if succeeds { is_step_for(result, points, self) }

  points.map(point => @marker(point.lat, point.lon, point.marker))
}

fn Placer.marker(self, lat: Latitude, lon: Longitude, name: Str) -> Marker {
  claim succeeds == @icons.has(name)
  claim if succeeds { is_marker_for(result, lat, lon, name, self) }

  icon = @icons.get(name) else fail Invalid { message: "\"markers\" has no {json.quote(name)}" }
  Marker { x: mercator.fine_x(lon, near: @start), y: mercator.fine_y(lat), icon: icon.icon() }
}
