// These tests run the real main on a simulated machine.
import json
import random
import server/scenarios { CommandResult, run_command }
import ./drive { Choice }
import ./model
import ./search { Scene }
import ./sketch { Sketch }

fn with_tool(body: fn()) {
  scenarios.run(main, autostart: false, files: [("view.json", one_view(point(0)))], body)
}

// At zoom 0, 45 degrees of longitude are 32 pixels. The panel leaves 80 pixels of the screen clear.
const scene = `
  "screen": {"width": 100, "height": 50},
  "panels": [{"shape": "rectangle", "x": 0, "y": 0, "width": 20, "height": 50}],
  "zooms": [0],
  "markers": {"dot": {"width": 16, "height": 16}},
  "places": [
    {"name": "West", "lat": 0, "lon": -90, "marker": "dot", "weight": 3},
    {"name": "\"East\"", "lat": 0, "lon": 90, "marker": "dot", "weight": 5}
  ]
  `

fn point(lon: Int) -> Text { `{"lat": 0, "marker": "dot", "lon": ` + "{lon}}" }
fn one_view(points: Str) -> Text { "\{{scene}, \"required\": [{points}]}" }

fn whole_drive(steps: [Text]) -> Text {
  list = steps.map(points => "[{points}]").join(", ")
  "\{{scene}, \"drive\": \{\"min_gain\": 2, \"steps\": [{list}]}}"
}

// The two views that the tests' steps lead to.
const east =
  `"zoom":0,"center":{"lat":0,"lon":30.9375,"x":150,"y":128},"score":5,"shown":["\"East\""]}`

const west = `"zoom":0,"center":{"lat":0,"lon":-59.0625,"x":86,"y":128},"score":3,"shown":["West"]}`

fn line(step: Int, status: Str, view: Str) -> Text {
  "\{\"step\":{step},\"status\":\"{status}\",{view}\n"
}

test "one view, from a file or standard input" with scenarios {
  with_tool(() => {
    expected = CommandResult { stdout: line(1, "first", east) }
    expect run_command("view.json") == expected
    expect run_command("", input: one_view(point(0))) == expected
    expect run_command("-", input: one_view(point(0))) == expected
  })
}

test "an impossible view is reported" with scenarios {
  with_tool(() => {
    expect run_command("", input: one_view("{point(0)}, {point(92)}")) == CommandResult {
      exit_code: 1,
      stdout: `{"step":1,"status":"impossible"}` + "\n",
      stderr: "best-view: no view keeps the required markers clear at step 1\n",
    }
  })
}

test "a drive goes on past its impossible steps" with scenarios {
  apart = "{point(0)}, {point(92)}"
  steps = [point(0), point(45), apart, "{point(0)}, {point(-45)}", apart, point(0)]
  with_tool(() => {
    expect run_command("", input: whole_drive(steps)) == CommandResult {
      exit_code: 1,
      stdout: [
        line(1, "first", east),
        line(2, "kept", east),
        `{"step":3,"status":"impossible"}` + "\n",
        line(4, "forced", west),
        `{"step":5,"status":"impossible"}` + "\n",
        line(6, "improved", east),
      ].join(""),
      stderr: "best-view: no view keeps the required markers clear at step 3 and 1 more\n",
    }

    expect run_command("", input: whole_drive([])) == CommandResult {}
  })
}

test "on a map that's narrower than the screen, x says which copy has the markers" with scenarios {
  // The car is at 128, and has to be drawn at 716. Wrapped to 68, x would put it under the panel.
  wide = `
    {"screen": {"width": 800, "height": 480},
    "panels": [{"shape": "rectangle", "x": 0, "y": 0, "width": 700, "height": 480}],
    "zooms": [0],
    "markers": {"car": {"width": 32, "height": 32}},
    "required": [{"lat": 0, "lon": 0, "marker": "car"}]}
    `

  view = `"zoom":0,"center":{"lat":0,"lon":-84.375,"x":-188,"y":128},"score":0,"shown":[]}`
  with_tool(() => {
    expect run_command("", input: wide) == CommandResult { stdout: line(1, "first", view) }
  })
}

// At zoom 0, this screen shows 200 of the world's 256 pixels.
fn wide_request(rest: Str) -> Text {
  `{"screen": {"width": 200, "height": 50}, "zooms": [0], `
    + `"markers": {"dot": {"width": 16, "height": 16}}, `
    + "{rest}}"
}

test "a place counts when it's on the screen the long way round from the car" with scenarios {
  // The first is whole with the required markers in the middle, and the second needs a move.
  (lon, center) = each((-168.75, `"lon":67.5,"x":176`), (-157.5, `"lon":73.125,"x":180`))
  place = "\{\"name\": \"Far\", \"lat\": 0, \"lon\": {lon}, \"marker\": \"dot\", \"weight\": 3}"
  asked = wide_request("\"places\": [{place}], \"required\": [{point(0)}, {point(135)}]")
  view = `"zoom":0,"center":{"lat":0,` + center + `,"y":128},"score":3,"shown":["Far"]}`
  with_tool(() => {
    expect run_command("", input: asked) == CommandResult { stdout: line(1, "first", view) }
  })
}

test "a view is found whichever required point comes first" with scenarios {
  points = each([0, 120, -150], [120, 0, -150], [-150, 120, 0]).map(lon => point(lon)).join(", ")
  view = `"zoom":0,"center":{"lat":0,"lon":104.0625,"x":202,"y":128},"score":0,"shown":[]}`
  with_tool(() => {
    expect run_command("", input: wide_request("\"required\": [{points}]"))
      == CommandResult { stdout: line(1, "first", view) }
  })
}

test "a drive goes on past the far side of the world from its first step" with scenarios {
  // A receiver with no fix yet reports 0, 0. The car is really by the 180th meridian.
  steps = [point(0), "{point(179)}, {point(-179)}", point(-170)]
  across =
    `"zoom":0,"center":{"lat":0,"lon":-180,"x":0,"y":128},"score":0,"shown":[],` + `"overlap":true}`
  beyond = `"zoom":0,"center":{"lat":0,"lon":-149.0625,"x":22,"y":128},"score":3,"shown":["West"]}`
  with_tool(() => {
    expect run_command("", input: whole_drive(steps)) == CommandResult {
      stdout: line(1, "first", east) + line(2, "forced", across) + line(3, "improved", beyond),
    }
  })
}

// A small dashboard, on which a street in Berlin is crowded at zoom 13 and roomy at 17.
fn dashboard(zooms: [Int], places: [Text], rest: Str) -> Text {
  markers = `
    "car": {"width": 20, "height": 20},
    "turn": {"width": 16, "height": 16},
    "pin": {"width": 10, "height": 12, "anchor": [5, 12]}
    `

  `{"screen": {"width": 200, "height": 100}, `
    + "\"zooms\": {zooms}, \"markers\": \{{markers}}, \"places\": [{places.join(", ")}], {rest}}"
}

const street = 52.5170566

fn marker(kind: Str, lon: F64, lat: F64 = street) -> Text {
  "\{\"lat\": {lat}, \"lon\": {lon}, \"marker\": \"{kind}\"}"
}

fn pin(name: Str, weight: Int, lon: F64, lat: F64 = street, kind: Str = "pin") -> Text {
  "\{\"name\": \"{name}\", \"weight\": {weight}, \"lat\": {lat}, \"lon\": {lon}, "
    + "\"marker\": \"{kind}\"}"
}

fn requiring(points: [Text]) -> Text { "\"required\": [{points.join(", ")}]" }

fn driving(min_gain: Int, steps: [Text]) -> Text {
  list = steps.map(points => "[{points}]").join(", ")
  "\"drive\": \{\"min_gain\": {min_gain}, \"steps\": [{list}]}"
}

// The start of a view, with its center on the street.
fn on_street(zoom: Int, lon: F64, x: Int) -> Text {
  y = 687_800 << (zoom - 13)
  "\"zoom\":{zoom},\"center\":\{\"lat\":52.51705655410404,\"lon\":{lon},\"x\":{x},\"y\":{y}},"
}

fn expect_printed(asked: Str, lines: [Text]) {
  with_tool(() => {
    expect run_command("", input: asked) == CommandResult { stdout: lines.join("") }
  })
}

test "no score is worth the car hiding the turn" with scenarios {
  places = [pin("Fuel", 5, 13.3937073), pin("Cafe", 2, 13.3748245)]
  required = requiring([marker("car", 13.3765411), marker("turn", 13.3782578)])
  view = on_street(15, 13.37735652923584, 4506019) + `"score":2,"shown":["Cafe"]}`
  expect_printed(dashboard([13, 15], places, required), [line(1, "first", view)])
}

test "the car and the turn overlap across the 180th meridian too" with scenarios {
  lat = -10.2446544
  places = [pin("Ferry", 3, 179.9967384, lat), pin("Fuel", 2, -179.9794006, lat)]
  required = requiring([marker("car", 179.9986267, lat), marker("turn", -179.998455, lat)])
  view = `"zoom":14,"center":{"lat":-10.24465444522834,"lon":-180,"x":0,"y":2217152},`
    + `"score":3,"shown":["Ferry"]}`
  expect_printed(dashboard([13, 14], places, required), [line(1, "first", view)])
}

test "an overlap that can't be helped is told, at the closest zoom that fits" with scenarios {
  places = [pin("Fuel", 5, 13.3937073), pin("Cafe", 2, 13.3748245)]
  required =
    requiring([marker("car", 13.3765411), marker("turn", 13.3767557), marker("pin", 13.3808327)])
  view = `"zoom":15,`
    + `"center":{"lat":52.51708266916584,"lon":13.378558158874512,"x":4506047,"y":2751199},`
    + `"score":2,"shown":["Cafe"],"overlap":true}`
  expect_printed(dashboard([13, 17, 15], places, required), [line(1, "first", view)])
}

test "a drive zooms in as the car nears the turn, and stays as it gets there" with scenarios {
  var steps = [13.3713913, 13.3734512, 13.3736229, 13.3758545, 13.3764553, 13.3765411].map(
    lon => "{marker("car", lon)}, {marker("turn", 13.3765411)}"
  )
  steps.push("{marker("car", 13.3765411)}, {marker("turn", 13.3765411, 52.5168476)}")

  far = on_street(13, 13.377399444580078, 1126505) + `"score":5,"shown":["Fuel"]}`
  nearer = on_street(15, 13.375039100646973, 4505965) + `"score":0,"shown":[]}`
  closest = on_street(17, 13.376187086105347, 18023967) + `"score":0,"shown":[]`
  expect_printed(dashboard([13, 15, 17], [pin("Fuel", 5, 13.3937073)], driving(100, steps)), [
    line(1, "first", far),
    line(2, "kept", far),
    line(3, "forced", nearer),
    line(4, "forced", closest + "}"),
    line(5, "kept", closest + `,"overlap":true}`),
    line(6, "kept", closest + `,"overlap":true}`),
    line(7, "kept", closest + "}"),
  ])
}

test "an impossible step says nothing of an overlap" with scenarios {
  panels = `"panels": [{"shape": "rectangle", "x": 0, "y": 19, "width": 200, "height": 81}]`
  required = requiring([marker("car", 13.3765411), marker("turn", 13.3765411)])
  with_tool(() => {
    run = run_command("", input: dashboard([13, 17], [], "{panels}, {required}"))
    expect run.exit_code == 1 and run.stdout == `{"step":1,"status":"impossible"}` + "\n"
  })
}

test "a place that's under a required marker earns nothing, but one may touch it" with scenarios {
  places = [
    pin("Under the car", 9, 13.3765411, 52.5170304),
    pin("Corner under the turn", 4, 13.3773136, 52.5171023),
    pin("Touching the car", 2, 13.3763802, 52.5170304),
    pin("Touching the turn", 1, 13.3771849, 52.516926),
  ]

  required = requiring([marker("car", 13.3765411), marker("turn", 13.3771849)])
  view = on_street(17, 13.37685227394104, 18024029)
    + `"score":3,"shown":["Touching the car","Touching the turn"]}`
  expect_printed(dashboard([17], places, required), [line(1, "first", view)])
}

test "a kept view loses a place while the car passes over it" with scenarios {
  places = [pin("Cafe", 3, 13.3769703, 52.5170304), pin("Fuel", 5, 13.3773994, 52.5172524)]
  steps = [13.3765411, 13.3769703, 13.3772922].map(lon => marker("car", lon))
  view = on_street(17, 13.376541137695312, 18024000)
  expect_printed(dashboard([17], places, driving(1, steps)), [
    line(1, "first", view + `"score":8,"shown":["Cafe","Fuel"]}`),
    line(2, "kept", view + `"score":5,"shown":["Fuel"]}`),
    line(3, "kept", view + `"score":8,"shown":["Cafe","Fuel"]}`),
  ])
}

test "a gain is measured against the kept view's present score" with scenarios {
  places = [
    pin("Cafe", 5, 13.3769703, 52.5170304),
    pin("Fuel", 1, 13.3754683),
    pin("Parking", 0, 13.3777213),
    pin("Charger", 4, 13.3784723),
  ]

  steps = [13.3763266, 13.3769703, 13.3769703].map(lon => marker("car", lon))
  before = on_street(17, 13.376326560974121, 18023980) + `"score":6,"shown":["Cafe","Fuel"]}`
  after = on_street(17, 13.377453088760376, 18024085) + `"score":4,"shown":["Parking","Charger"]}`
  expect_printed(dashboard([17], places, driving(3, steps)), [
    line(1, "first", before),
    line(2, "improved", after),
    line(3, "kept", after),
  ])
}

// Each of the places is a name, a weight, a latitude, a longitude and a marker.
fn decluttered(gap: Int, map: Str, places: [(Str, Int, F64, F64, Str)], rest: Str) -> Text {
  markers = `
    "car": {"width": 20, "height": 20},
    "turn": {"width": 16, "height": 16},
    "pin": {"width": 10, "height": 10},
    "flag": {"width": 8, "height": 14, "anchor": [0, 14]}
    `

  list =
    places.map(((name, weight, lat, lon, kind)) => pin(name, weight, lon, lat, kind)).join(", ")
  "\{{map}, \"markers\": \{{markers}}, \"declutter\": \{\"gap\": {gap}}, "
    + "\"places\": [{list}], {rest}}"
}

fn map_of(zooms: [Int], width: Int = 200, height: Int = 100) -> Text {
  "\"screen\": \{\"width\": {width}, \"height\": {height}}, \"zooms\": {zooms}"
}

// The start of a view.
fn centered(zoom: Int, lat: F64, lon: F64, x: Int, y: Int) -> Text {
  "\"zoom\":{zoom},\"center\":\{\"lat\":{lat},\"lon\":{lon},\"x\":{x},\"y\":{y}},"
}

fn heap_and_pair(gap: Int) -> Text {
  places = [
    ("Cafe", 3, street, 13.3829784, "pin"),
    ("Bakery", 4, 52.5170043, 13.3831072, "pin"),
    ("Bank", 2, 52.5171349, 13.3828497, "pin"),
    ("Fuel", 5, street, 13.3701038, "pin"),
    ("Parking", 2, 52.5165342, 13.3709621, "pin"),
  ]

  decluttered(gap, map_of([15]), places, requiring([marker("car", 13.3765411)]))
}

test "the view is chosen for the leaders, and not for a heap" with scenarios {
  view = centered(15, 52.51705655410404, 13.374180793762207, 4505945, 2751200)
    + `"score":7,"shown":["Fuel","Parking"],"groups":[[3],[4]]}`
  asked = heap_and_pair(0)
  expect_printed(asked, [line(1, "first", view)])
}

test "a gap is kept between places, and not from the car" with scenarios {
  places = [
    ("Fuel", 2, 52.51784, 13.3731079, "pin"),
    ("Fuel", 2, 52.51784, 13.3737087, "pin"),
    ("Cafe", 2, 52.51784, 13.3748245, "pin"),
    ("Cafe", 2, 52.51784, 13.3753824, "pin"),
    ("Bank", 1, 52.51784, 13.3773994, "pin"),
    ("Hotel", 3, 52.5175005, 13.3779573, "pin"),
    ("Shop", 1, 52.51784, 13.3791161, "pin"),
    ("Park", 0, 52.5174744, 13.379674, "pin"),
    ("Museum", 5, 52.5167954, 13.3739662, "pin"),
    ("View", 1, 52.5162209, 13.3739662, "flag"),
    ("Kiosk", 1, 52.5167954, 13.3771849, "pin"),
  ]

  view = centered(15, 52.516795402632305, 13.376541137695312, 4506000, 2751210)
    + `"score":16,"shown":["Fuel","Fuel","Cafe","Hotel","Shop","Park","Museum","Kiosk"],`
    + `"groups":[[0],[1],[2,3],[5,4],[6],[7],[8,9],[10]]}`
  asked = decluttered(4, map_of([15]), places, requiring([marker("car", 13.3765411, 52.5167954)]))
  expect_printed(asked, [line(1, "first", view)])
}

test "a place joins the first-taken leader, and never takes over from it" with scenarios {
  places = [
    ("C", 3, street, 13.3785152, "pin"),
    ("B", 4, street, 13.3781719, "pin"),
    ("A", 5, street, 13.3778286, "pin"),
    ("Near", 6, 52.5165342, 13.3748245, "pin"),
    ("Between", 1, 52.516482, 13.3749533, "pin"),
    ("Heavy", 7, 52.5165342, 13.3752966, "pin"),
    ("Inside", 9, 52.5175789, 13.3695459, "pin"),
    ("Outside", 10, 52.5175789, 13.3692026, "pin"),
  ]

  map = map_of([15])
    + `, "panels": [{"shape": "rectangle", "x": 180, "y": 0, "width": 20, "height": 100}]`
  view = centered(15, 52.51705655410404, 13.376541137695312, 4506000, 2751200)
    + `"score":21,"shown":["C","A","Near","Heavy"],"groups":[[0],[2,1],[3],[5,4]]}`
  asked = decluttered(0, map, places, requiring([marker("car", 13.3765411)]))
  expect_printed(asked, [line(1, "first", view)])
}

test "groups merge as a drive zooms out" with scenarios {
  places = [
    ("A", 5, street, 13.3778286, "pin"),
    ("B", 4, street, 13.3785152, "pin"),
    ("C", 3, street, 13.3788586, "pin"),
    ("D", 2, street, 13.3799744, "pin"),
  ]

  steps = [
    "{marker("car", 13.3765411)}, {marker("turn", 13.3765411, 52.5160119)}",
    "{marker("car", 13.3765411)}, {marker("turn", 13.3765411, 52.5139226)}",
  ]

  closer = centered(15, 52.51656036498061, 13.376541137695312, 4506000, 2751219)
    + `"score":11,"shown":["A","B","D"],"groups":[[0],[1,2],[3]]}`
  wider = centered(14, 52.51554185396127, 13.376541137695312, 2253000, 1375629)
    + `"score":7,"shown":["A","D"],"groups":[[0,1,2],[3]]}`
  asked = decluttered(0, map_of([14, 15]), places, driving(100, steps))
  expect_printed(asked, [line(1, "first", closer), line(2, "forced", wider)])
}

test "groups stay as the car passes, and come before an overlap" with scenarios {
  places = [
    ("Cafe", 3, street, 13.3781719, "pin"),
    ("Fuel", 5, street, 13.3778286, "pin"),
    ("Bank", 1, street, 13.3748245, "pin"),
  ]

  steps = [
    "{marker("car", 13.3765411)}, {marker("turn", 13.3795452)}",
    "{marker("car", 13.3773994)}, {marker("turn", 13.3795452)}",
    "{marker("car", 13.3773994)}, {marker("turn", 13.3937073)}",
    "{marker("car", 13.3793736)}, {marker("turn", 13.3795452)}",
    "{marker("car", 13.3778286)}, {marker("turn", 13.3748245)}",
  ]

  view = centered(15, 52.51705655410404, 13.378000259399414, 4506034, 2751200)
  asked = decluttered(0, map_of([15]), places, driving(2, steps))
  with_tool(() => {
    run = run_command("", input: asked)
    expect run.exit_code == 1
    expect run.stdout
      == [
        line(1, "first", view + `"score":6,"shown":["Fuel","Bank"],"groups":[[1,0],[2]]}`),
        line(2, "kept", view + `"score":1,"shown":["Bank"],"groups":[[2]]}`),
        `{"step":3,"status":"impossible"}` + "\n",
        line(
          4,
          "kept",
          view + `"score":6,"shown":["Fuel","Bank"],"groups":[[1,0],[2]],"overlap":true}`,
        ),
        line(5, "kept", view + `"score":0,"shown":[],"groups":[]}`),
      ].join("")
  })
}

test "places crowd each other across the 180th meridian" with scenarios {
  places = [
    ("West", 2, -16.2568673, 179.9931335, "pin"),
    ("East", 3, -16.2568673, -179.9917603, "pin"),
    ("Further west", 1, -16.2568673, 179.9766541, "pin"),
  ]

  view = centered(10, -16.28323319595884, 179.945068359375, 262104, 143092)
    + `"score":4,"shown":["East","Further west"],"groups":[[1,0],[2]]}`
  asked = decluttered(2, map_of([10]), places, requiring([marker("car", 179.9450684, -16.2832332)]))
  expect_printed(asked, [line(1, "first", view)])
}

test "places at opposite ends of a narrow map don't crowd each other" with scenarios {
  places = [
    ("West end", 2, 0.0, -177.1875, "pin"),
    ("East end", 3, 0.0, 177.1875, "pin"),
    ("Near the east end", 1, -4.2149431, 171.5625, "pin"),
  ]

  view = centered(0, 0.0, 0.0, 128, 128)
    + `"score":5,"shown":["West end","East end"],"groups":[[0],[1,2]]}`
  asked = decluttered(0, map_of([0], 300, 60), places, requiring([marker("car", 0.0, 0.0)]))
  expect_printed(asked, [line(1, "first", view)])
}

test "a gap below 0 is refused" with scenarios {
  with_tool(() => {
    expect run_command("", input: heap_and_pair(-1)) == CommandResult {
      exit_code: 2,
      stderr: "best-view: \"declutter.gap\": must be 0 to 65535\n",
    }
  })
}

// Gives each place with one of these names a `favorite` field.
fn favoring(names: [Str], asked: Str, value: Str = "true") -> Text {
  var text = "{asked}"
  for name in names {
    field = "\"name\": \"{name}\""
    text = text.replace(field, "{field}, \"favorite\": {value}")
  }

  text
}

fn home_next_to_fuel() -> Text {
  places = [
    ("Fuel", 5, street, 13.3786011, "pin"),
    ("Home", 1, street, 13.3782578, "pin"),
    ("Bank", 2, street, 13.3791161, "pin"),
  ]

  decluttered(4, map_of([15]), places, requiring([marker("car", 13.3765411)]))
}

test "a favorite leads a heavier place, and earns just its own weight" with scenarios {
  view = centered(15, 52.51705655410404, 13.376541137695312, 4506000, 2751200)
    + `"score":3,"shown":["Home","Bank"],"groups":[[1,0],[2]]}`
  expect_printed(favoring(["Home"], home_next_to_fuel()), [line(1, "first", view)])
}

test "a favorite takes in a whole group at a wider zoom" with scenarios {
  places = [
    ("Cafe", 3, 52.5183623, 13.381176, "pin"),
    ("Fuel", 5, 52.5183623, 13.3808327, "pin"),
    ("Home", 1, 52.5183623, 13.3799744, "pin"),
    ("Bank", 2, 52.5160119, 13.3825493, "pin"),
  ]

  required = requiring([marker("car", 13.3765411), marker("turn", 13.3868408)])
  view = centered(14, 52.51705655410404, 13.38160514831543, 2253059, 1375600)
    + `"score":3,"shown":["Home","Bank"],"groups":[[2,0,1],[3]]}`
  asked = decluttered(4, map_of([14, 15]), places, required)
  expect_printed(favoring(["Home"], asked), [line(1, "first", view)])
}

test "a place between two favorites joins the heavier, or else the first" with scenarios {
  places = [
    ("Home", 1, 52.51784, 13.3778286, "pin"),
    ("Fuel", 9, 52.51784, 13.3782578, "pin"),
    ("Work", 2, 52.51784, 13.3786869, "pin"),
    ("School", 3, 52.5162731, 13.3786869, "pin"),
    ("Cafe", 9, 52.5162731, 13.3782578, "pin"),
    ("Gym", 3, 52.5162731, 13.3778286, "pin"),
  ]

  view = centered(15, 52.51705655410404, 13.376541137695312, 4506000, 2751200)
    + `"score":9,"shown":["Home","Work","School","Gym"],"groups":[[0],[2,1],[3,4],[5]]}`
  asked = decluttered(4, map_of([15]), places, requiring([marker("car", 13.3765411)]))
  expect_printed(favoring(["Home", "Work", "School", "Gym"], asked), [line(1, "first", view)])
}

test "the view doesn't chase a favorite, or the weight in its group" with scenarios {
  places = [
    ("Home", 1, street, 13.3829784, "pin"),
    ("Fuel", 9, street, 13.3832359, "pin"),
    ("Bank", 2, street, 13.3701038, "pin"),
  ]

  view = centered(15, 52.51705655410404, 13.374180793762207, 4505945, 2751200)
    + `"score":2,"shown":["Bank"],"groups":[[2]]}`
  asked = decluttered(4, map_of([15]), places, requiring([marker("car", 13.3765411)]))
  expect_printed(favoring(["Home"], asked), [line(1, "first", view)])
}

test "the car hides a favorite, and no other place takes over" with scenarios {
  places = [
    ("Fuel", 5, street, 13.3778286, "pin"),
    ("Home", 0, 52.5167171, 13.3778286, "pin"),
    ("Bank", 2, street, 13.3748245, "pin"),
  ]

  steps = [13.3765411, 13.3778286, 13.3786869].map(lon => marker("car", lon, 52.5165342))
  view = centered(15, 52.51653424960837, 13.376541137695312, 4506000, 2751220)
  asked = decluttered(4, map_of([15]), places, driving(1, steps))
  expect_printed(favoring(["Home"], asked), [
    line(1, "first", view + `"score":2,"shown":["Home","Bank"],"groups":[[1,0],[2]]}`),
    line(2, "kept", view + `"score":2,"shown":["Bank"],"groups":[[2]]}`),
    line(3, "kept", view + `"score":2,"shown":["Home","Bank"],"groups":[[1,0],[2]]}`),
  ])
}

fn fuel_between_home_and_work() -> Text {
  places = [
    ("Home", 1, street, 13.3782578, "pin"),
    ("Fuel", 5, street, 13.3786011, "pin"),
    ("Work", 2, street, 13.3789444, "pin"),
  ]

  decluttered(4, map_of([15]), places, requiring([marker("car", 13.3765411)]))
}

test "false and null make no favorite" with scenarios {
  view = centered(15, 52.51705655410404, 13.376541137695312, 4506000, 2751200)
    + `"score":5,"shown":["Fuel"],"groups":[[1,0,2]]}`
  asked = favoring(["Work"], favoring(["Home"], fuel_between_home_and_work(), "false"), "null")
  expect_printed(asked, [line(1, "first", view)])
}

test "without declutter, a favorite changes nothing" with scenarios {
  view = centered(15, 52.51705655410404, 13.376541137695312, 4506000, 2751200)
    + `"score":8,"shown":["Fuel","Home","Bank"]}`
  asked = home_next_to_fuel().replace(`"declutter": {"gap": 4}, `, "")
  expect_printed(favoring(["Home"], asked), [line(1, "first", view)])
}

test "any other value for favorite is refused" with scenarios {
  places = [("Home", 1, street, 13.3782578, "pin")]
  asked = decluttered(4, map_of([15]), places, requiring([marker("car", 13.3765411)]))
  with_tool(() => {
    expect run_command("", input: favoring(["Home"], asked, `"yes"`)) == CommandResult {
      exit_code: 2,
      stderr: "best-view: \"places[0].favorite\": must be true or false\n",
    }
  })
}

// This is rule 7 of NOTES.md.
test "two favorites that crowd each other aren't both shown" with scenarios {
  view = centered(15, 52.51705655410404, 13.376541137695312, 4506000, 2751200)
    + `"score":5,"shown":["Fuel"],"groups":[[0,1,2]]}`
  expect_printed(favoring(["Home", "Fuel"], home_next_to_fuel()), [line(1, "first", view)])
}

// A car in Berlin at zoom 15, among pins.
fn in_berlin(car_size: Int, rest: Str) -> Text {
  markers = "\"car\": \{\"width\": {car_size}, \"height\": {car_size}}, "
    + `"pin": {"width": 10, "height": 10}`
  required = requiring([marker("car", 13.4033203, 52.5095348)])
  "\{{map_of([15])}, \"markers\": \{{markers}}, {required}, {rest}}"
}

const on_the_car = centered(15, 52.50953477032728, 13.4033203125, 4506624, 2751488)

test "null is no panels and no places" with scenarios {
  asked = in_berlin(20, `"panels": null, "places": null, "declutter": {"gap": 4}`)
  expect_printed(asked, [line(1, "first", on_the_car + `"score":0,"shown":[],"groups":[]}`)])
}

fn polygons(outlines: [Str]) -> Text {
  list = outlines.map(points => `{"shape": "polygon", "points": [` + "{points}]}").join(", ")
  "\"panels\": [{list}]"
}

// Panels in opposite corners, traced as one outline that has yet to go back to the first.
const two_corners =
  "[40, 20], [0, 20], [0, 0], [40, 0], [40, 20], " + "[160, 80], [200, 80], [200, 100], [160, 100]"

test "a seam of no width leaves room for the car" with scenarios {
  asked = in_berlin(70, polygons(["{two_corners}, [160, 80]"]))
  expect_printed(asked, [line(1, "first", on_the_car + `"score":0,"shown":[]}`)])
}

test "a seam with a corner on it hides no place, and nor does a flat polygon" with scenarios {
  panels = polygons(["{two_corners}, [160, 80], [100, 50]", "[20, 90], [180, 10], [60, 70]"])
  places = [
    pin("West", 3, 13.401432, 52.5101094),
    pin("East", 5, 13.4052086, 52.5089601),
    pin("North", 2, 13.4050369, 52.5100572),
  ].join(", ")

  view = on_the_car + `"score":10,"shown":["West","East","North"]}`
  expect_printed(in_berlin(20, "{panels}, \"places\": [{places}]"), [line(1, "first", view)])
}

test "a sliver leaves no room for the car" with scenarios {
  with_tool(() => {
    run = run_command("", input: in_berlin(70, polygons(["{two_corners}, [160, 81]"])))
    expect run.exit_code == 1 and run.stdout == `{"step":1,"status":"impossible"}` + "\n"
  })
}

test "an outline that's traced twice covers, and one panel never cancels another" with scenarios {
  panels = polygons([
    "[0, 0], [121, 0], [0, 67], [0, 0], [121, 0], [0, 67]",
    "[200, 100], [79, 100], [200, 33]",
    "[200, 33], [79, 100], [190, 33]",
  ])

  places =
    [pin("West", 3, 13.4003162, 52.5099004), pin("East", 5, 13.4061527, 52.5097437)].join(", ")
  view = centered(15, 52.509482531216136, 13.403363227844238, 4506625, 2751490)
    + `"score":5,"shown":["East"]}`
  expect_printed(in_berlin(20, "{panels}, \"places\": [{places}]"), [line(1, "first", view)])
}

test "a wrong kind of marker is refused, though nothing uses it" with scenarios {
  asked = in_berlin(20, `"places": []`)
    .replace(`"pin": `, `"unused": {"width": 0, "height": 10}, "pin": `)
  with_tool(() => {
    expect run_command("", input: asked) == CommandResult {
      exit_code: 2,
      stderr: "best-view: \"markers.*.width\": must be 1 to 65535\n",
    }
  })
}

test "a far place keeps its index, and counts at any step that can show it" with scenarios {
  map = map_of([14, 15])
    + `, "panels": [{"shape": "circle", "x": 20, "y": 50, "radius": 40}, `
    + `{"shape": "circle", "x": 180, "y": 50, "radius": 40}]`
  places = [
    ("Madrid", 900, 40.4, -3.7, "pin"),
    ("Rome", 100, 41.9, 12.5, "pin"),
    ("Cafe", 3, 52.5100572, 13.4050369, "pin"),
    ("Kiosk", 1, 52.5100572, 13.4052944, "pin"),
    ("Flag", 4, 52.5088818, 13.5307789, "banner"),
    ("Fuel", 5, 52.5092736, 14.2629147, "pin"),
  ]

  home = marker("car", 13.4033203, 52.5095348)
  steps = [home, home, marker("car", 14.2616272, 52.5095348), marker("car", 12.5, 41.9008), home]
  banner = `"banner": {"width": 10, "height": 10, "anchor": [3000, 5]}, `
  asked = decluttered(4, map, places, driving(2, steps)).replace(`"turn": `, banner + `"turn": `)

  berlin = centered(15, 52.509508650779466, 13.403406143188477, 4506626, 2751489)
    + `"score":7,"shown":["Cafe","Flag"],"groups":[[2,3],[4]]}`
  country = centered(15, 52.50953477032728, 14.261627197265625, 4526624, 2751488)
    + `"score":5,"shown":["Fuel"],"groups":[[5]]}`
  rome = centered(15, 41.90080772668804, 12.499995231628418, 4485575, 3117102)
    + `"score":100,"shown":["Rome"],"groups":[[1]]}`
  expect_printed(asked, [
    line(1, "first", berlin),
    line(2, "kept", berlin),
    line(3, "forced", country),
    line(4, "forced", rome),
    line(5, "forced", berlin),
  ])
}

test "a place that's far at first counts across the 180th meridian" with scenarios {
  places = [pin("Far", 9, 0.0, -16.8), pin("Ferry", 2, -179.999, -16.8)]
  steps = [marker("car", -0.002, -16.8), marker("car", 179.998, -16.8)]
  asked = dashboard([15], places, driving(1, steps))
    .replace(`"height": 12, "anchor": [5, 12]`, `"height": 10`)
  start = centered(15, -16.79998084048798, -0.0020170211791992188, 4194257, 4591505)
  end = centered(15, -16.79998084048798, 179.9979829788208, 8388561, 4591505)
  expect_printed(asked, [
    line(1, "first", start + `"score":9,"shown":["Far"]}`),
    line(2, "forced", end + `"score":2,"shown":["Ferry"]}`),
  ])
}

test "a wrong request prints no view" with scenarios {
  with_tool(() => {
    expect run_command("x")
      == CommandResult { exit_code: 2, stderr: "best-view: \"x\": no such file or folder\n" }
    expect run_command("", input: whole_drive([point(0), point(200)])) == CommandResult {
      exit_code: 2,
      stderr: "best-view: \"drive.steps[1][0].lon\": must be -180 to 180\n",
    }

    expect run_command("--nope").exit_code == 2
    expect run_command("--help").stdout.contains("usage")
  })
}

fn expect_line(
  printed: Str,
  drawn: Scene,
  gap: Int?,
  required: [Marker],
  step: Int,
  choice: Choice,
) {
  (status, scored) = match choice {
    :first(scored) => ("first", scored)
    :kept(scored) => ("kept", scored)
    :forced(scored) => ("forced", scored)
    :improved(scored) => ("improved", scored)
    :impossible => {
      expect printed == "\{\"step\":{step},\"status\":\"impossible\"}"
      return
    }
  }

  (view, size) = (scored.view, 256 << scored.view.zoom)
  answer = json.parse(printed)
  center = answer.at("center")
  (lat, lon) = (center.at("lat").float(), center.at("lon").float())
  expect (lat - sketch.latitude(F64(view.y) / F64(size))).abs() < 1e-12
  expect lon == sketch.longitude(F64(view.x) / F64(size))

  x = if size < drawn.screen.width { view.x } else { view.x.floor_mod(size) }
  shown = model.plain_seen(model.plain_thinned(drawn, gap, view.zoom), required, view)
  groups = if gap is some(given) {
    ",\"groups\":{json.encode(model.plain_groups_seen(drawn, required, view, given))}"
  } else {
    ""
  }

  overlap = if model.plain_overlap(drawn.screen, required, view) { `,"overlap":true` } else { "" }
  expect printed
    == "\{\"step\":{step},\"status\":\"{status}\",\"zoom\":{view.zoom},"
      + "\"center\":\{\"lat\":{lat},\"lon\":{lon},\"x\":{x},\"y\":{view.y}},"
      + "\"score\":{scored.score},\"shown\":{json.encode(shown.map(place => place.name))}"
      + "{groups}{overlap}}"
}

fn expect_answer(asked: Sketch) {
  choices = model.plain_plan(asked.scene, asked.steps, asked.min_gain, asked.gap)
  with_tool(() => {
    run = run_command("", input: asked.text)
    expect run.exit_code == u8(choices.has(:impossible))

    lines = run.stdout.lines()
    expect lines.size == choices.size
    for at, choice in choices {
      expect_line(lines[at], asked.scene, asked.gap, asked.steps[at], at + 1, choice)
    }
  })
}

test "the whole program agrees with a look at every pixel" (seed: u32) with scenarios {
  var rng = random.new(seed)
  expect_answer(sketch.random_town(edit rng))
}

test "it agrees where the screen shows most of the world, or more" (seed: u32) with scenarios {
  var rng = random.new(seed)
  expect_answer(sketch.random_world(edit rng))
}

test "it agrees where markers overlap on both sides of the world" (seed: u32) with scenarios {
  var rng = random.new(seed)
  expect_answer(sketch.random_antipodes(edit rng))
}

test "it agrees with declutter, in a town" (seed: u32) with scenarios {
  var rng = random.new(seed)
  expect_answer(sketch.random_town(edit rng).decluttered(rng.below(4)))
}

test "it agrees with declutter, all round the world" (seed: u32) with scenarios {
  var rng = random.new(seed)
  expect_answer(sketch.random_world(edit rng).decluttered(rng.below(80)))
}

test "it agrees with declutter, where a narrow map is cut" (seed: u32) with scenarios {
  var rng = random.new(seed)
  expect_answer(sketch.random_antipodes(edit rng).decluttered(rng.below(3)))
}

test "it agrees with favorites, in a town" (seed: u32) with scenarios {
  var rng = random.new(seed)
  asked = sketch.random_town(edit rng).with_favorites(edit rng)
  expect_answer(asked)
  expect_answer(asked.decluttered(rng.below(4)))
}

test "it agrees with favorites, all round the world" (seed: u32) with scenarios {
  var rng = random.new(seed)
  expect_answer(sketch.random_world(edit rng).with_favorites(edit rng).decluttered(rng.below(80)))
}
