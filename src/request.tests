// These tests are about reading the text, mistakes included, so they spell it out by hand.
import json { Tree }
import random
import ./samples { box }
import ./sketch

const valid = """
  \{
    "screen": \{"width": 800, "height": 480},
    "panels": [\{"shape": "rectangle", "x": -5, "y": 0, "width": 205, "height": 90}],
    "zooms": [3, 4],
    "markers": \{
      "car": \{"width": 31, "height": 40},
      "pin": \{"width": 20, "height": 30, "anchor": [10, 30]}
    },
    "places": [\{"name": "Cafe", "lat": 0, "lon": -180, "marker": "pin", "weight": 7}],
    "required": [\{"lat": 0.0, "lon": 90, "marker": "car"}]
  }
  """

test "a request becomes pixels and icons" {
  request = parse(valid)
  screen = request.scene.screen
  expect (screen.width, screen.height) == (800, 480) and screen.panels == [box(-5, 0, 205, 90)]
  expect request.scene.zooms == [3, 4]

  // The cafe is east of the car, and not on the other side of the world.
  pin = Icon { width: 20, height: 30, anchor_x: 10, anchor_y: 30 }
  cafe = Place { name: "Cafe", marker: Marker { x: 1 << 40, y: 1 << 39, icon: pin }, weight: 7 }
  expect request.scene.places == [cafe]

  car = Icon { width: 31, height: 40, anchor_x: 15, anchor_y: 20 }
  expect request.steps == [[Marker { x: 3 << 38, y: 1 << 39, icon: car }]]
}

test "panels of every shape" {
  others = `{"shape": "circle", "x": 9, "y": 9, "radius": 1}, `
    + `{"shape": "polygon", "points": [[0, 0], [3, 0], [0, 1]]}, `
  expect parse(valid.replace(`"panels": [`, `"panels": [` + others)).scene.screen.panels
    == [box(8, 8, 2, 2), box(0, 0, 3, 1), box(-5, 0, 205, 90)]
  expect complaint(`"panels": [`, `"panels": [{"shape": "polygon", "points": [[0, 0], [3, 0]]}, `)
    == `"panels[0].points": needs at least three points`
}

const required = `"required": [{"lat": 0.0, "lon": 90, "marker": "car"}]`

test "a drive has its own steps and gain" {
  step = `[{"lat": 0, "lon": 1, "marker": "car"}]`
  request =
    parse(valid.replace(required, `"drive": {"min_gain": 4, "steps": [` + "{step}, {step}]}"))
  expect request.steps.size == 2 and request.min_gain == 4
}

// The message for the valid request with one part replaced.
fn complaint(part: Str, replacement: Str) -> Text {
  _ = parse(valid.replace(part, replacement)) catch e { return e.message }
  "none"
}

test "a mistake is reported with its place" {
  expect complaint(`800`, `0`) == `"screen.width": must be 1 to 65535`
  expect complaint(`205`, `0`) == `"panels[0].width": must be 1 to 65535`
  expect complaint(`[3, 4]`, `[]`) == `"zooms": needs at least one zoom`
  expect complaint(`[3, 4]`, `[31]`) == `"zooms[0]": must be 0 to 30`
  expect complaint(`[3, 4]`, `[3.5]`) == `"zooms[0]": must be a whole number`
  expect complaint(`: 7`, `: -1`) == `"places[0].weight": must be 0 to 1000000000`
  expect complaint(`weight`, `wieght`).ends_with("wieght isn't allowed here. Did you mean weight?")
  expect complaint(`"lat": 0,`, each(`"lat": 86,`, `"lat": "NaN",`))
    == `"places[0].lat": must be -85.051129 to 85.051129`
  expect complaint(`-180`, `-181`) == `"places[0].lon": must be -180 to 180`
  expect complaint(`"lon": 90`, `"lon": 1e999`) == `"required[0].lon": is out of range`
  expect complaint(`"marker": "car"`, `"marker": "van"`) == `"markers" has no "van"`
}

test "there has to be a car, and just one of required and drive" {
  no_car = "needs at least one point, such as the car"
  expect complaint(required, `"required": []`) == `"required": ` + no_car
  expect complaint(required, `"drive": {"min_gain": 1, "steps": [[]]}`)
    == `"drive.steps[0]": ` + no_car
  expect complaint(required, `"drive": {"min_gain": 0, "steps": []}`)
    == `"drive.min_gain": must be at least 1`

  both = required + `, "drive": {"min_gain": 1, "steps": []}`
  expect complaint(required, each(both, `"required": null`))
    == `give either "required" or "drive", and not both`
}

// What replaces `required`, to give the request this value for `declutter`.
fn declutter_and_required(value: Str) -> Text { "\"declutter\": {value}, {required}" }

test "declutter has a gap from 0 to 65,535, and nothing else" {
  expect complaint(required, declutter_and_required(each(`{"gap": 0}`, `{"gap": 65535}`))) == "none"
  expect complaint(required, declutter_and_required(each(`{"gap": -1}`, `{"gap": 65536}`)))
    == `"declutter.gap": must be 0 to 65535`
  expect complaint(required, declutter_and_required(`{"gap": 1.5}`))
    == `"declutter.gap": must be a whole number`
  expect complaint(required, declutter_and_required(each(`{}`, `{"gap": null}`, `{"gap": "4"}`)))
    .contains("gap")
  expect complaint(required, declutter_and_required(`{"gap": 4, "most": 9}`))
    == `"declutter": line 10: the name at column 27 isn't allowed here`
  expect complaint(required, declutter_and_required(each(`true`, `4`, `[4]`)))
    .starts_with(`"declutter"`)
}

test "a request with no declutter has no groups" {
  expect parse(each(valid, valid.replace(required, declutter_and_required("null")))).scene.groupings
    .is_empty()
}

// What replaces the place's weight, to give it this value for `favorite`.
fn weight_and_favorite(value: Str) -> Text { "\"weight\": 7, \"favorite\": {value}" }

test "favorite is true, false or null, and is checked without declutter too" {
  weight = `"weight": 7`
  expect parse(valid.replace(weight, weight_and_favorite("true"))).scene.places[0].is_favorite
  expect parse(valid.replace(weight, weight_and_favorite(each("false", "null")))).scene.places
    == parse(valid).scene.places
  expect complaint(
    weight,
    weight_and_favorite(each("0", "1", `"true"`, `""`, "[]", "[true]", "\{}")),
  ) == `"places[0].favorite": must be true or false`
}

test "only a place can be a favorite" {
  expect complaint(`"lon": 90`, `"lon": 90, "favorite": true`).contains("isn't allowed here")
}

// The path of every field, at any depth.
fn fields_in(tree: Tree) -> List<List<Text>> {
  var paths = List<List<Text>>()
  match tree {
    :object(fields) => for at, name in fields.names {
      paths.push([name])
      for below in fields_in(fields.values[at]) { paths.push([name] + below) }
    }
    :list(items) => for at, item in items {
      for below in fields_in(item) { paths.push(["{at}"] + below) }
    }
    else => {}
  }

  paths
}

fn read_or_none(tree: Tree) -> Request? {
  parse(json.encode_deep(tree)) catch _ { return none }
}

test "in any field, null is the same as leaving it out" {
  shapes = `{"shape": "circle", "x": 9, "y": 9, "radius": 1}, `
    + `{"shape": "polygon", "points": [[0, 0], [3, 0], [0, 1]]}, `
  trip = `"drive": {"min_gain": 4, "steps": [[{"lat": 0, "lon": 1, "marker": "car"}]]}`
  full = json.decode<Tree>(
    valid
      .replace(`"panels": [`, `"panels": [` + shapes)
      .replace(`"weight": 7`, weight_and_favorite("true"))
      .replace(required, declutter_and_required(`{"gap": 4}`))
      .replace(required, each(required + `, "drive": null`, trip + `, "required": null`))
  )

  var optional = List<Text>()
  for field in fields_in(full) {
    path = field.map(step => step[..])
    var with_null = copy full, without = copy full
    expect with_null.put_at(path, :null) and without.remove_at(path) is not none
    expect (field, read_or_none(with_null)) == (field, read_or_none(without))
    if with_null != full and read_or_none(with_null) is not none { optional.push(field.join(".")) }
  }

  expect optional == ["panels", "markers.pin.anchor", "places", "places.0.favorite", "declutter"]
}

// So no work is done for one, whether now or in the search.
test "a kind of marker that nothing uses leaves no trace" (seed: u32, unused: List<Icon>) {
  var rng = random.new(seed)
  asked = sketch.random_town(edit rng).draft
  var padded = copy asked
  for at, icon in unused { padded.markers["unused {at}"] = sketch.kind_for(icon) }
  expect parse(padded.text()) == parse(asked.text())
}

test "damaged input is refused or read, and never panics" (position: u16, new_byte: u8?) {
  var source = copy valid.bytes
  at = Int(position) % source.size
  if new_byte is some(byte) { source[at] = byte } else { source.truncate(at) }
  request = parse(source) catch e {
    expect not e.message.is_empty()
    return
  }

  expect drive.plan(request.scene, request.steps, request.min_gain).size == 1
}
