// These tests run the real main on a simulated machine.
import json { Tree }
import random
import server/scenarios { CommandResult, run_command }
import ./drafts {
  Declutter, Draft, Drive, Kind, Point, Sides, circle, place, point, polygon, rectangle,
}
import ./model
import ./polygons { Corner }
import ./scenes { Scene }
import ./shapes { Shape }
import ./sketch { Sketch }

fn with_tool(body: fn()) { scenarios.run(main, autostart: false, body) }

fn expect_result(asked: Draft, expected: CommandResult) {
  with_tool(() => { expect run_command("", input: asked.text()) == expected })
}

fn expect_printed(asked: Draft, lines: [Text]) {
  expect_result(asked, CommandResult { stdout: lines.join("") })
}

fn expect_impossible(asked: Draft, lines: [Text], which_steps: Str) {
  stderr = "best-view: no view keeps the required markers clear at {which_steps}\n"
  expect_result(asked, CommandResult { exit_code: 1, stdout: lines.join(""), stderr })
}

fn expect_refused(asked: Draft, message: Str) {
  expect_result(asked, CommandResult { exit_code: 2, stderr: "best-view: {message}\n" })
}

fn line(step: Int, status: Str, view: Str) -> Text {
  "\{\"step\":{step},\"status\":\"{status}\",{view}\n"
}

fn impossible_line(step: Int) -> Text { "\{\"step\":{step},\"status\":\"impossible\"}\n" }

// The start of a view.
fn centered(zoom: Int, lat: F64, lon: F64, x: Int, y: Int) -> Text {
  "\"zoom\":{zoom},\"center\":\{\"lat\":{lat},\"lon\":{lon},\"x\":{x},\"y\":{y}},"
}

// At zoom 0, 45 degrees of longitude are 32 pixels. The panel leaves 80 pixels of the screen clear.
const equator = Draft {
  screen: Sides { width: 100, height: 50 },
  panels: [rectangle(0, 0, 20, 50)],
  zooms: [0],
  markers: Map.of_pairs([("dot", Kind { width: 16, height: 16 })]),
  places: [place("West", 3, 0.0, -90.0, "dot"), place("\"East\"", 5, 0.0, 90.0, "dot")],
}

// A dot on the equator at each of these longitudes.
fn dots(lons: [Int]) -> List<Point> { lons.map(lon => point("dot", 0.0, F64(lon))) }

// The two views that the tests' steps lead to.
const east = centered(0, 0.0, 30.9375, 150, 128) + `"score":5,"shown":["\"East\""]}`
const west = centered(0, 0.0, -59.0625, 86, 128) + `"score":3,"shown":["West"]}`

test "one view, from a file or standard input" with scenarios {
  asked = Draft { ..equator, required: dots([0]) }.text()
  with_tool(() => {
    scenarios.write_file("view.json", asked)
    expected = CommandResult { stdout: line(1, "first", east) }
    expect run_command("view.json") == expected
    expect run_command("", input: asked) == expected
    expect run_command("-", input: asked) == expected
  })
}

const readme: [u8] = embed "../README.md"
const first_example: [u8] = embed "../examples/first.json"

test "README.md shows its first example, and what that prints" with scenarios {
  with_tool(() => {
    scenarios.write_file("first.json", first_example)
    run = run_command("first.json")
    expect run == CommandResult { stdout: run.stdout } and run.stdout.lines().size == 1
    expect readme.contains(first_example) and readme.contains("```json\n{run.stdout}```")
  })
}

test "an impossible view is reported" with scenarios {
  expect_impossible(Draft { ..equator, required: dots([0, 92]) }, [impossible_line(1)], "step 1")
}

test "a drive goes on past its impossible steps" with scenarios {
  apart = dots([0, 92])
  steps = [dots([0]), dots([45]), apart, dots([0, -45]), apart, dots([0])]
  lines = [
    line(1, "first", east),
    line(2, "kept", east),
    impossible_line(3),
    line(4, "forced", west),
    impossible_line(5),
    line(6, "improved", east),
  ]

  asked = Draft { ..equator, drive: Drive { min_gain: 2, steps } }
  expect_impossible(asked, lines, "step 3 and 1 more")
  expect_printed(Draft { ..equator, drive: Drive { min_gain: 2, steps: [] } }, [])
}

test "on a map that's narrower than the screen, x isn't wrapped" with scenarios {
  // The car is at 128, and has to be drawn at 716. Wrapped to 68, x would put it under the panel.
  asked = Draft {
    screen: Sides { width: 800, height: 480 },
    panels: [rectangle(0, 0, 700, 480)],
    zooms: [0],
    required: [point("car", 0.0, 0.0)],
  }

  view = centered(0, 0.0, -84.375, -188, 128) + `"score":0,"shown":[]}`
  expect_printed(asked.with_marker("car", Kind { width: 32, height: 32 }), [line(1, "first", view)])
}

// This screen shows 200 of the world's 256 pixels.
const wide_equator = Draft {
  ..equator,
  screen: Sides { width: 200, height: 50 },
  panels: none,
  places: none,
}

test "a place counts when it's on the screen the long way round from the car" with scenarios {
  // The first is whole with the required markers in the middle, and the second needs a move.
  (lon, center_lon, x) = each((-168.75, 67.5, 176), (-157.5, 73.125, 180))
  asked = Draft {
    ..wide_equator,
    places: [place("Far", 3, 0.0, lon, "dot")],
    required: dots([0, 135]),
  }

  view = centered(0, 0.0, center_lon, x, 128) + `"score":3,"shown":["Far"]}`
  expect_printed(asked, [line(1, "first", view)])
}

test "a view is found whichever required point comes first" with scenarios {
  required = dots(each([0, 120, -150], [120, 0, -150], [-150, 120, 0]))
  view = centered(0, 0.0, 104.0625, 202, 128) + `"score":0,"shown":[]}`
  expect_printed(Draft { ..wide_equator, required }, [line(1, "first", view)])
}

test "a drive goes on past the far side of the world from its first step" with scenarios {
  // A receiver with no fix yet reports 0, 0. The car is really by the 180th meridian.
  steps = [dots([0]), dots([179, -179]), dots([-170])]
  across = centered(0, 0.0, -180.0, 0, 128) + `"score":0,"shown":[],"overlap":true}`
  beyond = centered(0, 0.0, -149.0625, 22, 128) + `"score":3,"shown":["West"]}`
  expect_printed(Draft { ..equator, drive: Drive { min_gain: 2, steps } }, [
    line(1, "first", east),
    line(2, "forced", across),
    line(3, "improved", beyond),
  ])
}

// The latitude of a street in Berlin, and that of a view's center when it's on the street.
const street = 52.5170566
const mid_street = 52.51705655410404

// Its pins stand above their positions.
const tall_pins = Draft {}.with_marker("pin", Kind { width: 10, height: 12, anchor: (5, 12) })

test "no score is worth the car hiding the turn" with scenarios {
  places = [place("Fuel", 5, street, 13.3937073), place("Cafe", 2, street, 13.3748245)]
  required = [point("car", street, 13.3765411), point("turn", street, 13.3782578)]
  view =
    centered(15, mid_street, 13.37735652923584, 4506019, 2751200) + `"score":2,"shown":["Cafe"]}`
  expect_printed(Draft { ..tall_pins, zooms: [13, 15], places, required }, [line(1, "first", view)])
}

test "the car and the turn overlap across the 180th meridian too" with scenarios {
  lat = -10.2446544
  places = [place("Ferry", 3, lat, 179.9967384), place("Fuel", 2, lat, -179.9794006)]
  required = [point("car", lat, 179.9986267), point("turn", lat, -179.998455)]
  view = centered(14, -10.24465444522834, -180.0, 0, 2217152) + `"score":3,"shown":["Ferry"]}`
  expect_printed(Draft { ..tall_pins, zooms: [13, 14], places, required }, [line(1, "first", view)])
}

test "an overlap that can't be helped is told, at the closest zoom that fits" with scenarios {
  places = [place("Fuel", 5, street, 13.3937073), place("Cafe", 2, street, 13.3748245)]
  required = [
    point("car", street, 13.3765411),
    point("turn", street, 13.3767557),
    point("pin", street, 13.3808327),
  ]

  view = centered(15, 52.51708266916584, 13.378558158874512, 4506047, 2751199)
    + `"score":2,"shown":["Cafe"],"overlap":true}`
  asked = Draft { ..tall_pins, zooms: [13, 17, 15], places, required }
  expect_printed(asked, [line(1, "first", view)])
}

test "a drive zooms in as the car nears the turn, and stays as it gets there" with scenarios {
  var steps = List<List<Point>>()
  for lon in [13.3713913, 13.3734512, 13.3736229, 13.3758545, 13.3764553, 13.3765411] {
    steps.push([point("car", street, lon), point("turn", street, 13.3765411)])
  }

  steps.push([point("car", street, 13.3765411), point("turn", 52.5168476, 13.3765411)])
  asked = Draft {
    ..tall_pins,
    zooms: [13, 15, 17],
    places: [place("Fuel", 5, street, 13.3937073)],
    drive: Drive { min_gain: 100, steps },
  }

  far = centered(13, mid_street, 13.377399444580078, 1126505, 687800)
    + `"score":5,"shown":["Fuel"]}`
  nearer = centered(15, mid_street, 13.375039100646973, 4505965, 2751200) + `"score":0,"shown":[]}`
  closest =
    centered(17, mid_street, 13.376187086105347, 18023967, 11004800) + `"score":0,"shown":[]`
  expect_printed(asked, [
    line(1, "first", far),
    line(2, "kept", far),
    line(3, "forced", nearer),
    line(4, "forced", closest + "}"),
    line(5, "kept", closest + `,"overlap":true}`),
    line(6, "kept", closest + `,"overlap":true}`),
    line(7, "kept", closest + "}"),
  ])
}

test "an impossible step says nothing of an overlap" with scenarios {
  required = [point("car", street, 13.3765411), point("turn", street, 13.3765411)]
  asked = Draft { panels: [rectangle(0, 19, 200, 81)], zooms: [13, 17], places: [], required }
  expect_impossible(asked, [impossible_line(1)], "step 1")
}

test "a place that's under a required marker earns nothing, but one may touch it" with scenarios {
  places = [
    place("Under the car", 9, 52.5170304, 13.3765411),
    place("Corner under the turn", 4, 52.5171023, 13.3773136),
    place("Touching the car", 2, 52.5170304, 13.3763802),
    place("Touching the turn", 1, 52.516926, 13.3771849),
  ]

  required = [point("car", street, 13.3765411), point("turn", street, 13.3771849)]
  view = centered(17, mid_street, 13.37685227394104, 18024029, 11004800)
    + `"score":3,"shown":["Touching the car","Touching the turn"]}`
  expect_printed(Draft { ..tall_pins, zooms: [17], places, required }, [line(1, "first", view)])
}

// A step with just the car at each of these longitudes.
fn cars_along(lat: F64, lons: [F64]) -> List<List<Point>> {
  lons.map(lon => [point("car", lat, lon)])
}

test "a kept view loses a place while the car passes over it" with scenarios {
  places = [place("Cafe", 3, 52.5170304, 13.3769703), place("Fuel", 5, 52.5172524, 13.3773994)]
  steps = cars_along(street, [13.3765411, 13.3769703, 13.3772922])
  view = centered(17, mid_street, 13.376541137695312, 18024000, 11004800)
  expect_printed(Draft { ..tall_pins, zooms: [17], places, drive: Drive { min_gain: 1, steps } }, [
    line(1, "first", view + `"score":8,"shown":["Cafe","Fuel"]}`),
    line(2, "kept", view + `"score":5,"shown":["Fuel"]}`),
    line(3, "kept", view + `"score":8,"shown":["Cafe","Fuel"]}`),
  ])
}

test "a gain is measured against the kept view's present score" with scenarios {
  places = [
    place("Cafe", 5, 52.5170304, 13.3769703),
    place("Fuel", 1, street, 13.3754683),
    place("Parking", 0, street, 13.3777213),
    place("Charger", 4, street, 13.3784723),
  ]

  steps = cars_along(street, [13.3763266, 13.3769703, 13.3769703])
  before = centered(17, mid_street, 13.376326560974121, 18023980, 11004800)
    + `"score":6,"shown":["Cafe","Fuel"]}`
  after = centered(17, mid_street, 13.377453088760376, 18024085, 11004800)
    + `"score":4,"shown":["Parking","Charger"]}`
  expect_printed(Draft { ..tall_pins, zooms: [17], places, drive: Drive { min_gain: 3, steps } }, [
    line(1, "first", before),
    line(2, "improved", after),
    line(3, "kept", after),
  ])
}

const parked = Draft { required: [point("car", street, 13.3765411)] }

fn heap_and_pair(gap: Int) -> Draft {
  places = [
    place("Cafe", 3, street, 13.3829784),
    place("Bakery", 4, 52.5170043, 13.3831072),
    place("Bank", 2, 52.5171349, 13.3828497),
    place("Fuel", 5, street, 13.3701038),
    place("Parking", 2, 52.5165342, 13.3709621),
  ]

  Draft { ..parked, places, declutter: Declutter { gap } }
}

test "the view is chosen for the leaders, and not for a heap" with scenarios {
  view = centered(15, mid_street, 13.374180793762207, 4505945, 2751200)
    + `"score":7,"shown":["Fuel","Parking"],"groups":[[3],[4]]}`
  expect_printed(heap_and_pair(0), [line(1, "first", view)])
}

test "a gap is kept between places, and not from the car" with scenarios {
  places = [
    place("Fuel", 2, 52.51784, 13.3731079),
    place("Fuel", 2, 52.51784, 13.3737087),
    place("Cafe", 2, 52.51784, 13.3748245),
    place("Cafe", 2, 52.51784, 13.3753824),
    place("Bank", 1, 52.51784, 13.3773994),
    place("Hotel", 3, 52.5175005, 13.3779573),
    place("Shop", 1, 52.51784, 13.3791161),
    place("Park", 0, 52.5174744, 13.379674),
    place("Museum", 5, 52.5167954, 13.3739662),
    place("View", 1, 52.5162209, 13.3739662, "flag"),
    place("Kiosk", 1, 52.5167954, 13.3771849),
  ]

  view = centered(15, 52.516795402632305, 13.376541137695312, 4506000, 2751210)
    + `"score":16,"shown":["Fuel","Fuel","Cafe","Hotel","Shop","Park","Museum","Kiosk"],`
    + `"groups":[[0],[1],[2,3],[5,4],[6],[7],[8,9],[10]]}`
  required = [point("car", 52.5167954, 13.3765411)]
  flag = Kind { width: 8, height: 14, anchor: (0, 14) }
  asked = Draft { places, declutter: Declutter { gap: 4 }, required }.with_marker("flag", flag)
  expect_printed(asked, [line(1, "first", view)])
}

test "a place joins the first-taken leader, and never takes over from it" with scenarios {
  places = [
    place("C", 3, street, 13.3785152),
    place("B", 4, street, 13.3781719),
    place("A", 5, street, 13.3778286),
    place("Near", 6, 52.5165342, 13.3748245),
    place("Between", 1, 52.516482, 13.3749533),
    place("Heavy", 7, 52.5165342, 13.3752966),
    place("Inside", 9, 52.5175789, 13.3695459),
    place("Outside", 10, 52.5175789, 13.3692026),
  ]

  view = centered(15, mid_street, 13.376541137695312, 4506000, 2751200)
    + `"score":21,"shown":["C","A","Near","Heavy"],"groups":[[0],[2,1],[3],[5,4]]}`
  asked = Draft {
    ..parked,
    panels: [rectangle(180, 0, 20, 100)],
    places,
    declutter: Declutter { gap: 0 },
  }

  expect_printed(asked, [line(1, "first", view)])
}

test "groups merge as a drive zooms out" with scenarios {
  places = [
    place("A", 5, street, 13.3778286),
    place("B", 4, street, 13.3785152),
    place("C", 3, street, 13.3788586),
    place("D", 2, street, 13.3799744),
  ]

  steps: List<List<Point>> = [
    [point("car", street, 13.3765411), point("turn", 52.5160119, 13.3765411)],
    [point("car", street, 13.3765411), point("turn", 52.5139226, 13.3765411)],
  ]

  closer = centered(15, 52.51656036498061, 13.376541137695312, 4506000, 2751219)
    + `"score":11,"shown":["A","B","D"],"groups":[[0],[1,2],[3]]}`
  wider = centered(14, 52.51554185396127, 13.376541137695312, 2253000, 1375629)
    + `"score":7,"shown":["A","D"],"groups":[[0,1,2],[3]]}`
  asked = Draft {
    zooms: [14, 15],
    places,
    declutter: Declutter { gap: 0 },
    drive: Drive { min_gain: 100, steps },
  }

  expect_printed(asked, [line(1, "first", closer), line(2, "forced", wider)])
}

test "groups stay as the car passes, and come before an overlap" with scenarios {
  places = [
    place("Cafe", 3, street, 13.3781719),
    place("Fuel", 5, street, 13.3778286),
    place("Bank", 1, street, 13.3748245),
  ]

  steps: List<List<Point>> = [
    [point("car", street, 13.3765411), point("turn", street, 13.3795452)],
    [point("car", street, 13.3773994), point("turn", street, 13.3795452)],
    [point("car", street, 13.3773994), point("turn", street, 13.3937073)],
    [point("car", street, 13.3793736), point("turn", street, 13.3795452)],
    [point("car", street, 13.3778286), point("turn", street, 13.3748245)],
  ]

  view = centered(15, mid_street, 13.378000259399414, 4506034, 2751200)
  lines = [
    line(1, "first", view + `"score":6,"shown":["Fuel","Bank"],"groups":[[1,0],[2]]}`),
    line(2, "kept", view + `"score":1,"shown":["Bank"],"groups":[[2]]}`),
    impossible_line(3),
    line(
      4,
      "kept",
      view + `"score":6,"shown":["Fuel","Bank"],"groups":[[1,0],[2]],"overlap":true}`,
    ),
    line(5, "kept", view + `"score":0,"shown":[],"groups":[]}`),
  ]

  asked = Draft { places, declutter: Declutter { gap: 0 }, drive: Drive { min_gain: 2, steps } }
  expect_impossible(asked, lines, "step 3")
}

test "places crowd each other across the 180th meridian" with scenarios {
  places = [
    place("West", 2, -16.2568673, 179.9931335),
    place("East", 3, -16.2568673, -179.9917603),
    place("Further west", 1, -16.2568673, 179.9766541),
  ]

  view = centered(10, -16.28323319595884, 179.945068359375, 262104, 143092)
    + `"score":4,"shown":["East","Further west"],"groups":[[1,0],[2]]}`
  required = [point("car", -16.2832332, 179.9450684)]
  asked = Draft { zooms: [10], places, declutter: Declutter { gap: 2 }, required }
  expect_printed(asked, [line(1, "first", view)])
}

test "places at opposite ends of a narrow map don't crowd each other" with scenarios {
  places = [
    place("West end", 2, 0.0, -177.1875),
    place("East end", 3, 0.0, 177.1875),
    place("Near the east end", 1, -4.2149431, 171.5625),
  ]

  view = centered(0, 0.0, 0.0, 128, 128)
    + `"score":5,"shown":["West end","East end"],"groups":[[0],[1,2]]}`
  asked = Draft {
    screen: Sides { width: 300, height: 60 },
    zooms: [0],
    places,
    declutter: Declutter { gap: 0 },
    required: [point("car", 0.0, 0.0)],
  }

  expect_printed(asked, [line(1, "first", view)])
}

test "a gap below 0 is refused" with scenarios {
  expect_refused(heap_and_pair(-1), `"declutter.gap": must be 0 to 65535`)
}

fn home_next_to_fuel() -> Draft {
  places = [
    place("Fuel", 5, street, 13.3786011),
    place("Home", 1, street, 13.3782578),
    place("Bank", 2, street, 13.3791161),
  ]

  Draft { ..parked, places, declutter: Declutter { gap: 4 } }
}

test "a favorite leads a heavier place, and earns just its own weight" with scenarios {
  view = centered(15, mid_street, 13.376541137695312, 4506000, 2751200)
    + `"score":3,"shown":["Home","Bank"],"groups":[[1,0],[2]]}`
  expect_printed(home_next_to_fuel().with_favorites(["Home"]), [line(1, "first", view)])
}

test "a favorite takes in a whole group at a wider zoom" with scenarios {
  places = [
    place("Cafe", 3, 52.5183623, 13.381176),
    place("Fuel", 5, 52.5183623, 13.3808327),
    place("Home", 1, 52.5183623, 13.3799744),
    place("Bank", 2, 52.5160119, 13.3825493),
  ]

  required = [point("car", street, 13.3765411), point("turn", street, 13.3868408)]
  view = centered(14, mid_street, 13.38160514831543, 2253059, 1375600)
    + `"score":3,"shown":["Home","Bank"],"groups":[[2,0,1],[3]]}`
  asked = Draft { zooms: [14, 15], places, declutter: Declutter { gap: 4 }, required }
  expect_printed(asked.with_favorites(["Home"]), [line(1, "first", view)])
}

test "a place between two favorites joins the heavier, or else the first" with scenarios {
  places = [
    place("Home", 1, 52.51784, 13.3778286),
    place("Fuel", 9, 52.51784, 13.3782578),
    place("Work", 2, 52.51784, 13.3786869),
    place("School", 3, 52.5162731, 13.3786869),
    place("Cafe", 9, 52.5162731, 13.3782578),
    place("Gym", 3, 52.5162731, 13.3778286),
  ]

  view = centered(15, mid_street, 13.376541137695312, 4506000, 2751200)
    + `"score":9,"shown":["Home","Work","School","Gym"],"groups":[[0],[2,1],[3,4],[5]]}`
  asked = Draft { ..parked, places, declutter: Declutter { gap: 4 } }
  expect_printed(asked.with_favorites(["Home", "Work", "School", "Gym"]), [line(1, "first", view)])
}

test "the view doesn't chase a favorite, or the weight in its group" with scenarios {
  places = [
    place("Home", 1, street, 13.3829784),
    place("Fuel", 9, street, 13.3832359),
    place("Bank", 2, street, 13.3701038),
  ]

  view = centered(15, mid_street, 13.374180793762207, 4505945, 2751200)
    + `"score":2,"shown":["Bank"],"groups":[[2]]}`
  asked = Draft { ..parked, places, declutter: Declutter { gap: 4 } }
  expect_printed(asked.with_favorites(["Home"]), [line(1, "first", view)])
}

test "the car hides a favorite, and no other place takes over" with scenarios {
  places = [
    place("Fuel", 5, street, 13.3778286),
    place("Home", 0, 52.5167171, 13.3778286),
    place("Bank", 2, street, 13.3748245),
  ]

  steps = cars_along(52.5165342, [13.3765411, 13.3778286, 13.3786869])
  view = centered(15, 52.51653424960837, 13.376541137695312, 4506000, 2751220)
  asked = Draft { places, declutter: Declutter { gap: 4 }, drive: Drive { min_gain: 1, steps } }
  expect_printed(asked.with_favorites(["Home"]), [
    line(1, "first", view + `"score":2,"shown":["Home","Bank"],"groups":[[1,0],[2]]}`),
    line(2, "kept", view + `"score":2,"shown":["Bank"],"groups":[[2]]}`),
    line(3, "kept", view + `"score":2,"shown":["Home","Bank"],"groups":[[1,0],[2]]}`),
  ])
}

fn fuel_between_home_and_work() -> Draft {
  places = [
    place("Home", 1, street, 13.3782578),
    place("Fuel", 5, street, 13.3786011),
    place("Work", 2, street, 13.3789444),
  ]

  Draft { ..parked, places, declutter: Declutter { gap: 4 } }
}

test "false and null make no favorite" with scenarios {
  view = centered(15, mid_street, 13.376541137695312, 4506000, 2751200)
    + `"score":5,"shown":["Fuel"],"groups":[[1,0,2]]}`
  asked = fuel_between_home_and_work()
    .with_favorites(["Home"], :bool(false))
    .with_favorites(["Work"], :null)
  expect_printed(asked, [line(1, "first", view)])
}

test "without declutter, a favorite changes nothing" with scenarios {
  view = centered(15, mid_street, 13.376541137695312, 4506000, 2751200)
    + `"score":8,"shown":["Fuel","Home","Bank"]}`
  asked = Draft { ..home_next_to_fuel(), declutter: none }
  expect_printed(asked.with_favorites(["Home"]), [line(1, "first", view)])
}

test "any other value for favorite is refused" with scenarios {
  places = [place("Home", 1, street, 13.3782578)]
  asked = Draft { ..parked, places, declutter: Declutter { gap: 4 } }
  expect_refused(
    asked.with_favorites(["Home"], json.from_text("yes")),
    `"places[0].favorite": must be true or false`,
  )
}

// This is rule 7 of NOTES.md.
test "two favorites that crowd each other aren't both shown" with scenarios {
  view = centered(15, mid_street, 13.376541137695312, 4506000, 2751200)
    + `"score":5,"shown":["Fuel"],"groups":[[0,1,2]]}`
  expect_printed(home_next_to_fuel().with_favorites(["Home", "Fuel"]), [line(1, "first", view)])
}

// The latitude of another street, a car that's parked on it, and the view with that in the middle.
const avenue = 52.5095348
const on_the_avenue = Draft { required: [point("car", avenue, 13.4033203)] }
const on_the_car = centered(15, 52.50953477032728, 13.4033203125, 4506624, 2751488)

test "null is no panels and no places" with scenarios {
  var asked = json.decode<Tree>(Draft { ..on_the_avenue, declutter: Declutter { gap: 4 } }.text())
  expect asked.put("panels", :null) and asked.put("places", :null)
  stdout = line(1, "first", on_the_car + `"score":0,"shown":[],"groups":[]}`)
  with_tool(() => {
    expect run_command("", input: asked.json()) == CommandResult { stdout }
  })
}

// Panels in opposite corners, traced as one outline that ends with the way back to the first.
fn two_corners(way_back: [Corner]) -> Shape {
  first: List<Corner> = [(40, 20), (0, 20), (0, 0), (40, 0), (40, 20)]
  second: List<Corner> = [(160, 80), (200, 80), (200, 100), (160, 100)]
  polygon(first + second + way_back)
}

const large_car = on_the_avenue.with_marker("car", Kind { width: 70, height: 70 })

test "a seam of no width leaves room for the car" with scenarios {
  asked = Draft { ..large_car, panels: [two_corners([(160, 80)])] }
  expect_printed(asked, [line(1, "first", on_the_car + `"score":0,"shown":[]}`)])
}

test "a seam with a corner on it hides no place, and nor does a flat polygon" with scenarios {
  panels = [two_corners([(160, 80), (100, 50)]), polygon([(20, 90), (180, 10), (60, 70)])]
  places = [
    place("West", 3, 52.5101094, 13.401432),
    place("East", 5, 52.5089601, 13.4052086),
    place("North", 2, 52.5100572, 13.4050369),
  ]

  view = on_the_car + `"score":10,"shown":["West","East","North"]}`
  expect_printed(Draft { ..on_the_avenue, panels, places }, [line(1, "first", view)])
}

test "a sliver leaves no room for the car" with scenarios {
  asked = Draft { ..large_car, panels: [two_corners([(160, 81)])] }
  expect_impossible(asked, [impossible_line(1)], "step 1")
}

test "an outline that's traced twice covers, and one panel never cancels another" with scenarios {
  panels = [
    polygon([(0, 0), (121, 0), (0, 67), (0, 0), (121, 0), (0, 67)]),
    polygon([(200, 100), (79, 100), (200, 33)]),
    polygon([(200, 33), (79, 100), (190, 33)]),
  ]

  places = [place("West", 3, 52.5099004, 13.4003162), place("East", 5, 52.5097437, 13.4061527)]
  view = centered(15, 52.509482531216136, 13.403363227844238, 4506625, 2751490)
    + `"score":5,"shown":["East"]}`
  expect_printed(Draft { ..on_the_avenue, panels, places }, [line(1, "first", view)])
}

test "a wrong kind of marker is refused, though nothing uses it" with scenarios {
  asked = on_the_avenue.with_marker("unused", Kind { width: 0, height: 10 })
  expect_refused(asked, `"markers.*.width": must be 1 to 65535`)
}

test "a far place keeps its index, and counts at any step that can show it" with scenarios {
  places = [
    place("Madrid", 900, 40.4, -3.7),
    place("Rome", 100, 41.9, 12.5),
    place("Cafe", 3, 52.5100572, 13.4050369),
    place("Kiosk", 1, 52.5100572, 13.4052944),
    place("Flag", 4, 52.5088818, 13.5307789, "banner"),
    place("Fuel", 5, 52.5092736, 14.2629147),
  ]

  (home, away) = (point("car", avenue, 13.4033203), point("car", avenue, 14.2616272))
  steps: List<List<Point>> = [[home], [home], [away], [point("car", 41.9008, 12.5)], [home]]
  asked = Draft {
    panels: [circle(20, 50, 40), circle(180, 50, 40)],
    zooms: [14, 15],
    places,
    declutter: Declutter { gap: 4 },
    drive: Drive { min_gain: 2, steps },
  }.with_marker("banner", Kind { width: 10, height: 10, anchor: (3000, 5) })

  berlin = centered(15, 52.509508650779466, 13.403406143188477, 4506626, 2751489)
    + `"score":7,"shown":["Cafe","Flag"],"groups":[[2,3],[4]]}`
  country = centered(15, 52.50953477032728, 14.261627197265625, 4526624, 2751488)
    + `"score":5,"shown":["Fuel"],"groups":[[5]]}`
  rome = centered(15, 41.90080772668804, 12.499995231628418, 4485575, 3117102)
    + `"score":100,"shown":["Rome"],"groups":[[1]]}`
  expect_printed(asked, [
    line(1, "first", berlin),
    line(2, "kept", berlin),
    line(3, "forced", country),
    line(4, "forced", rome),
    line(5, "forced", berlin),
  ])
}

test "a place that's far at first counts across the 180th meridian" with scenarios {
  places = [place("Far", 9, -16.8, 0.0), place("Ferry", 2, -16.8, -179.999)]
  asked = Draft {
    places,
    drive: Drive { min_gain: 1, steps: cars_along(-16.8, [-0.002, 179.998]) },
  }

  start = centered(15, -16.79998084048798, -0.0020170211791992188, 4194257, 4591505)
  end = centered(15, -16.79998084048798, 179.9979829788208, 8388561, 4591505)
  expect_printed(asked, [
    line(1, "first", start + `"score":9,"shown":["Far"]}`),
    line(2, "forced", end + `"score":2,"shown":["Ferry"]}`),
  ])
}

test "a request in a file, with a dial where the car would be" with scenarios {
  view = centered(15, 52.51031834954341, 13.4033203125, 4506624, 2751458) + `"score":0,"shown":[]}`
  with_tool(() => {
    scenarios.write_file(
      "view.json",
      Draft { ..on_the_avenue, panels: [circle(100, 50, 20)] }.text(),
    )
    expect run_command("view.json") == CommandResult { stdout: line(1, "first", view) }
  })
}

test "a tie goes to the western center, and a place of no weight is shown" with scenarios {
  places = [place("Park", 0, avenue, 13.4050369)]
  asked = Draft { ..on_the_avenue, panels: [rectangle(90, 0, 20, 100)], places }
  view = centered(15, 52.50953477032728, 13.402462005615234, 4506604, 2751488)
    + `"score":0,"shown":["Park"]}`
  expect_printed(asked, [line(1, "first", view)])
}

test "a drive among panels of all three shapes" with scenarios {
  panels = [
    circle(20, 50, 40),
    polygon([(200, 40), (200, 100), (130, 100)]),
    rectangle(150, 0, 50, 14),
  ]
  places = [
    place("Cafe", 2, 52.5103183, 13.4007454),
    place("Fuel", 5, 52.5090124, 13.4054661, "label"),
    place("Bank", 1, 52.50849, 13.3994579),
    place("Charger", 9, 52.509796, 13.4161949),
  ]

  steps =
    cars_along(avenue, [13.4033203, 13.4033203, 13.4041786, 13.4050369, 13.4050369, 13.4204865])
  label = Kind { width: 36, height: 12, anchor: (0, 12) }
  asked = Draft { panels, zooms: [14, 15], places, drive: Drive { min_gain: 4, steps } }

  wider = centered(14, 52.50969148728815, 13.40280532836914, 2253306, 1375741)
    + `"score":8,"shown":["Cafe","Fuel","Bank"]}`
  closer = centered(15, 52.50916909524532, 13.40482234954834, 4506659, 2751502)
    + `"score":7,"shown":["Cafe","Fuel"]}`
  further = centered(15, 52.508646696993225, 13.420271873474121, 4507019, 2751522)
    + `"score":9,"shown":["Charger"]}`
  expect_printed(asked.with_marker("label", label), [
    line(1, "first", wider),
    line(2, "kept", wider),
    line(3, "kept", wider),
    line(4, "improved", closer),
    line(5, "kept", closer),
    line(6, "forced", further),
  ])
}

test "a center may be off the map" with scenarios {
  asked = Draft {
    screen: Sides { width: 400, height: 80 },
    panels: [rectangle(0, 0, 370, 80), rectangle(370, 0, 30, 50)],
    zooms: [0],
    required: [point("car", 83.676943, 0.0)],
  }

  view = centered(0, 86.12725429720948, 106.875, -52, -10) + `"score":0,"shown":[]}`
  expect_printed(asked, [line(1, "first", view)])
}

test "where the turn fits on either side of the car, the score decides" with scenarios {
  asked = Draft {
    screen: Sides { width: 240, height: 40 },
    panels: [rectangle(0, 0, 60, 40)],
    zooms: [0],
    places: [
      place("Port", 3, 0.0, -165.9375),
      place("Ferry", 2, 0.0, 143.4375),
      place("Fuel", 1, 0.0, 0.0),
    ],
    required: [point("car", 0.0, -81.5625), point("car", 0.0, 73.125)],
  }

  view = centered(0, 0.0, 143.4375, 230, 128) + `"score":5,"shown":["Port","Ferry"]}`
  expect_printed(asked, [line(1, "first", view)])
}

test "favorites merge from zoom to zoom, and a leader may be too large to show" with scenarios {
  places = [
    place("Home", 3, avenue, 13.4058952),
    place("Work", 2, avenue, 13.4069252),
    place("School", 1, avenue, 13.4074402),
    place("Fuel", 9, avenue, 13.3947372),
    place("Mall", 8, 52.5077064, 13.4033203, "banner"),
    place("Shop", 7, 52.5077064, 13.4041786),
  ]

  asked = Draft {
    ..on_the_avenue,
    zooms: [14, 15],
    places,
    declutter: Declutter { gap: 4 },
  }.with_marker("banner", Kind { width: 201, height: 6 }).with_favorites(["Home", "Work", "School"])

  view = centered(14, 52.50953477032728, 13.402891159057617, 2253307, 1375744)
    + `"score":12,"shown":["Home","Fuel"],"groups":[[0,1,2],[3]]}`
  expect_printed(asked, [line(1, "first", view)])
}

test "a drive with no steps prints nothing" with scenarios {
  places = [place("Cafe", 2, avenue, 13.4050369)]
  expect_printed(Draft { places, drive: Drive { min_gain: 1, steps: [] } }, [])
}

test "an unknown marker in the last step leaves the earlier views unprinted" with scenarios {
  var steps = cars_along(avenue, [13.4033203, 13.4037495])
  steps.push([point("van", avenue, 13.4041786)])
  expect_refused(Draft { drive: Drive { min_gain: 1, steps } }, `"markers" has no "van"`)
}

test "a wrong request prints no view" with scenarios {
  with_tool(() => {
    expect run_command("x")
      == CommandResult { exit_code: 2, stderr: "best-view: \"x\": no such file or folder\n" }
    expect run_command("--nope").exit_code == 2
    expect run_command("--help").stdout.contains("usage")
  })

  asked = Draft { ..equator, drive: Drive { min_gain: 2, steps: [dots([0]), dots([200])] } }
  expect_refused(asked, `"drive.steps[1][0].lon": must be -180 to 180`)
}

fn expect_line(
  printed: Str,
  drawn: Scene,
  gap: Int?,
  required: [Marker],
  step: Int,
  choice: Choice,
) {
  (status, scored) = match choice {
    :first(scored) => ("first", scored)
    :kept(scored) => ("kept", scored)
    :forced(scored) => ("forced", scored)
    :improved(scored) => ("improved", scored)
    :impossible => {
      expect printed == "\{\"step\":{step},\"status\":\"impossible\"}"
      return
    }
  }

  (view, size) = (scored.view, 256 << scored.view.zoom)
  answer = json.parse(printed)
  center = answer.at("center")
  (lat, lon) = (center.at("lat").float(), center.at("lon").float())
  expect (lat - sketch.latitude(F64(view.y) / F64(size))).abs() < 1e-12
  expect lon == sketch.longitude(F64(view.x) / F64(size))

  x = if size < drawn.screen.width { view.x } else { view.x.floor_mod(size) }
  shown = model.plain_seen(model.plain_thinned(drawn, gap, view.zoom), required, view)
  groups = if gap is some(given) {
    ",\"groups\":{json.encode(model.plain_groups_seen(drawn, required, view, given))}"
  } else {
    ""
  }

  overlap = if model.plain_overlap(drawn.screen, required, view) { `,"overlap":true` } else { "" }
  expect printed
    == "\{\"step\":{step},\"status\":\"{status}\",\"zoom\":{view.zoom},"
      + "\"center\":\{\"lat\":{lat},\"lon\":{lon},\"x\":{x},\"y\":{view.y}},"
      + "\"score\":{scored.score},\"shown\":{json.encode(shown.map(place => place.name))}"
      + "{groups}{overlap}}"
}

fn expect_answer(asked: Sketch) {
  gap = asked.draft.declutter?.gap
  choices = model.plain_plan(asked.scene, asked.steps, asked.min_gain, gap)
  with_tool(() => {
    run = run_command("", input: asked.draft.text())
    expect run.exit_code == u8(choices.has(:impossible))

    lines = run.stdout.lines()
    expect lines.size == choices.size
    for at, choice in choices {
      expect_line(lines[at], asked.scene, gap, asked.steps[at], at + 1, choice)
    }
  })
}

test "the whole program agrees with a look at every pixel" (seed: u32) with scenarios {
  var rng = random.new(seed)
  expect_answer(sketch.random_town(edit rng))
}

test "it agrees where the screen shows most of the world, or more" (seed: u32) with scenarios {
  var rng = random.new(seed)
  expect_answer(sketch.random_world(edit rng))
}

test "it agrees where markers overlap on both sides of the world" (seed: u32) with scenarios {
  var rng = random.new(seed)
  expect_answer(sketch.random_antipodes(edit rng))
}

test "it agrees with declutter, in a town" (seed: u32) with scenarios {
  var rng = random.new(seed)
  expect_answer(sketch.random_town(edit rng).decluttered(rng.below(4)))
}

test "it agrees with declutter, all round the world" (seed: u32) with scenarios {
  var rng = random.new(seed)
  expect_answer(sketch.random_world(edit rng).decluttered(rng.below(80)))
}

test "it agrees with declutter, where a narrow map is cut" (seed: u32) with scenarios {
  var rng = random.new(seed)
  expect_answer(sketch.random_antipodes(edit rng).decluttered(rng.below(3)))
}

test "it agrees with favorites, in a town" (seed: u32) with scenarios {
  var rng = random.new(seed)
  asked = sketch.random_town(edit rng).with_favorites(edit rng)
  expect_answer(asked)
  expect_answer(asked.decluttered(rng.below(4)))
}

test "it agrees with favorites, all round the world" (seed: u32) with scenarios {
  var rng = random.new(seed)
  expect_answer(sketch.random_world(edit rng).with_favorites(edit rng).decluttered(rng.below(80)))
}
