# Best View for a Map

Chooses a dashboard map's center and zoom, to show the most valuable places while the car and the
next turn stay clear of the screen's panels. Given a drive, it moves the view only when it has to,
or when the gain is worthwhile.

    stet build                       # writes tmp/main
    tmp/main examples/view.json      # one view. With no file, it reads standard input
    tmp/main examples/drive.json     # a drive, whose fifth step is impossible

## The request

A request is one JSON object, as in [examples/](examples). Sizes are whole pixels up to 65,535, and
(0, 0) is the screen's top left corner. An unknown field is an error.

| Field | What it holds |
|-|-|
| `screen` | `width` and `height`. |
| `panels` | Optional. Each has a `shape`: `"rectangle"` with `x`, `y`, `width` and `height`; `"circle"` with `x`, `y` and `radius`; or `"polygon"` with `points`, a list of `[x, y]`. They may overlap or hang off the screen. |
| `zooms` | The allowed zooms, whole numbers from 0 to 30. The map is Web Mercator, 256 pixels wide at zoom 0. |
| `markers` | Each kind of marker by name, with its `width` and `height`. `anchor` is the `[x, y]` in its box that sits on the position, and is the middle by default. |
| `places` | Optional. Each has a `name`, `lat`, `lon`, `marker` and a whole `weight` from 0 to 1,000,000,000. |
| `required` | For one view: at least one point, each with `lat`, `lon` and `marker`. |
| `drive` | In place of `required`: `steps`, each a list of required points, and `min_gain`, the least extra weight that's worth a move. |

## The answer

It prints a line for each step. One view counts as a drive of one step.

    {"step":1,"status":"first","zoom":15,"center":{"lat":52.515855244481806,"lon":13.37834358215332,"x":4506042,"y":2751246},"score":11,"shown":["Cafe","Fuel","Parking"]}

| `status` | Meaning |
|-|-|
| `first` | The first view. |
| `kept` | The last view still shows the required markers, and no other gains `min_gain`. |
| `forced` | A new view, since the last one would clip or cover a required marker. |
| `improved` | A new view, which scores at least `min_gain` more than the last one. |
| `impossible` | No view keeps the required markers clear. The line has only `step` and `status`. |

`center` is given both in degrees and in the map's pixels at that zoom. Draw it at half the screen's
width and height, rounded down, and draw each marker at the whole pixel nearest to its position.
Where the map is smaller than the screen, draw from `x` and `y`, which may be beyond the map's edges:
`x` then says which copy of the world has the markers. Otherwise draw the copy that's on the screen.
`shown` lists the places that are wholly visible, and `score` is their weight.

The exit code is 0 if every step has a view, 1 if any is impossible, 2 for a wrong request, and 3 if
output was lost.

## How it works

The centers that show a marker whole form a few rectangles that don't overlap (src/screens.stet). For
each zoom, these are piled up by weight and swept row by row for the highest center that shows every
required marker (src/sweep.stet, src/search.stet). src/drive.stet decides when to move.

With a 1920 by 720 screen, five zooms and four cores, a drive of 3,600 steps took 1 s with 300 places
and rectangular panels, and 40 s with 10,000 places and round and slanted ones. One view among a
million places took 3 s and 300 MB.

## What's proved, and what's tested

These are proved for every scene, once its positions are pixels and its panels are rectangles:

- No pixel of a required marker is off the screen or under a panel, in a new view or a kept one.
- A step is called impossible exactly when no whole-pixel center at an allowed zoom would do.
- A new view has an allowed zoom, and no center that shows the required markers, at any allowed zoom,
  scores more.
- A view's score is the weight of the places that it shows whole.
- The view moves exactly when it would hide a required marker, or another gains at least `min_gain`.

These are only tested: reading the request, converting degrees and rounding them to a zoom's pixels,
turning shapes into rectangles, which of several equally good views is chosen, and writing the
answer, including its `shown` list. The tests also compare the search and the drive with a model that
looks at every pixel, and redraw the built program's views from their printed degrees.

The proofs don't say that a run finishes. Overflow and indexes are checked at run time.
