# Best View for a Map

A car's map shares its screen with panels, such as dials and menus. This command chooses the map's
center and zoom, so that the car and the next turn stay clear of those panels, and the most valuable
places are in view. Given a whole drive, it moves the view only when it has to, or when the gain is
worthwhile. It reads a request in JSON and prints views in JSON, and you draw the map.

## A first view

This request is in [examples/first.json](examples/first.json). A panel hides the left third of the
screen, the car has to be shown, and two places would be good to show.

```json
{
  "screen": {"width": 800, "height": 480},
  "panels": [{"shape": "rectangle", "x": 0, "y": 0, "width": 260, "height": 480}],
  "zooms": [15, 16],
  "markers": {"car": {"width": 40, "height": 40}, "pin": {"width": 24, "height": 32}},
  "places": [
    {"name": "Cafe", "lat": 52.515, "lon": 13.362, "marker": "pin", "weight": 2},
    {"name": "Fuel", "lat": 52.518, "lon": 13.390, "marker": "pin", "weight": 5}
  ],
  "required": [{"lat": 52.516, "lon": 13.377, "marker": "car"}]
}
```

Build the program and run it, from the project's top folder:

```sh
stet build
tmp/main examples/first.json
```

The second command prints this line:

```json
{"step":1,"status":"first","zoom":15,"center":{"lat":52.51601193890387,"lon":13.377013206481934,"x":4506011,"y":2751240},"score":5,"shown":["Fuel"]}
```

So draw the map at zoom 15 around that center. The cafe and the fuel station don't both fit beside the
panel, so the view shows the one that weighs more, and scores 5.

With no file, the program reads its request from standard input. There are three larger requests to try:

- [examples/view.json](examples/view.json) has a next turn, and panels of all three shapes.
- [examples/drive.json](examples/drive.json) is a drive of six steps, whose fifth is impossible.
- [examples/declutter.json](examples/declutter.json) asks for one marker for each heap of places.

The rest of this page describes [the request](#the-request) and [the answer](#the-answer), and says
[what's proved and what's only tested](#whats-proved-and-whats-tested). [NOTES.md](NOTES.md) has the
rules that must always hold, and a few fine points such as ties.

## The request

A request is one JSON object. Sizes are whole pixels up to 65,535, and (0, 0) is the screen's top left
corner. A latitude beyond 85.051129 degrees is off the map, and is refused. An unknown field is an
error. For any field, `null` is the same as leaving it out. A wrong request prints no views at all,
even if only its last step is wrong.

| Field | What it holds |
|-|-|
| `screen` | It has the screen's `width` and `height`. |
| `panels` | This optional list has the shapes that hide parts of the map. See [Panels](#panels). |
| `zooms` | It lists the allowed zooms, which are whole numbers from 0 to 30. The map is Web Mercator, and is 256 pixels wide at zoom 0. |
| `markers` | It names each kind of marker, and gives its `width` and `height`. A kind's `anchor` is the `[x, y]` in its box that sits on the position, and is the middle by default. A kind that nothing uses is checked, and costs nothing more. |
| `places` | This optional list has the places that are worth showing. Each has a `name`, `lat`, `lon`, `marker` and a whole `weight` from 0 to 1,000,000,000. It may also be a [`favorite`](#favorites). |
| `declutter` | This optional field has just `gap`, which is how many free pixels to keep between places, from 0 to 65,535. See [Decluttering](#decluttering). |
| `required` | For one view, it lists the points that have to be shown, such as the car and the next turn. There's at least one, and each has a `lat`, `lon` and `marker`. |
| `drive` | For a drive, it takes the place of `required`. Each of its `steps` is a list of required points, and its `min_gain` is the least extra weight that's worth a move. |

### Panels

Each panel has a `shape`. A `"rectangle"` has `x`, `y`, `width` and `height`. A `"circle"` has `x`, `y`
and `radius`. A `"polygon"` has `points`, which is a list of `[x, y]`. Panels may overlap or hang off the
screen, and one never cancels another.

A panel covers a pixel if it covers any part of it that has area, however thin. A polygon covers all
that its outline winds around, once or more, even where it crosses itself. A *seam* is a line that the
outline traces out and back, with or without other corners on the way. It has no area, so it covers
nothing by itself, and never costs you a view or a place. A polygon whose points all lie on one line is
valid, and covers nothing either.

## The answer

The program prints a line like the one above for each step, and one view counts as a drive of one
step. The line's `status` says why the step has that view.

| `status` | Meaning |
|-|-|
| `first` | This is the first view. |
| `kept` | The last view may still be used, and no other gains `min_gain`. |
| `forced` | The view is new, since the last one may not be used at this step. |
| `improved` | The view is new, and scores at least `min_gain` more than the last one. |
| `impossible` | No view keeps the required markers clear of the panels and edges. The line has only `step` and `status`. |

Two markers overlap when their boxes, as the view draws them, share a pixel. Touching isn't
overlapping. Take the views, at allowed zooms, that keep a step's required markers clear of the panels
and edges:

- If some have no two required markers overlapping, only those may be used, whatever the others score.
- Otherwise only those at the closest zoom among them may be used, and the line ends with
  `"overlap":true`. No other line has that field, and it doesn't change the exit code.

A new view has the best score of those that may be used. A place that overlaps a required marker is
hidden at that step, so a kept view's `score` and `shown` change as the car passes over a place, and a
gain is measured against that present score. Without `declutter`, places don't hide each other.

`center` is given both in degrees and in the map's pixels at that zoom. Draw it at half the screen's
width and height, rounded down, and draw each marker at the whole pixel nearest to its position.
The world repeats from east to west, so draw whichever copy of a marker is on the screen. `shown`
lists the places that are wholly visible, and `score` is their weight.

Where the map is smaller than the screen, draw from `x` and `y`, which may be beyond the map's edges.
If it's narrower, draw each marker just once: add or take away 360 degrees of its longitude, if that
brings it nearer to the request's first required point.

The exit code is 0 if every step has a view, 1 if any is impossible, 2 for a wrong request, and 3 if
output was lost. A closed pipe, as with `| head`, ends it quietly with 141.

## Decluttering

With `"declutter":{"gap":4}`, places that crowd each other are put in a group, and only its leader has
a marker. In [examples/declutter.json](examples/declutter.json) the places are Cafe, Fuel and Bank,
with weights 3, 5 and 1, and the first two are next door to each other:

    {"step":1,"status":"first","zoom":15,"center":{"lat":52.516299210559694,"lon":13.377013206481934,"x":4506011,"y":2751229},"score":6,"shown":["Fuel","Bank"],"groups":[[1,0],[2]]}

`groups` has a list for each name in `shown`: the leader's index in `places`, counted from 0, and then
the rest of its group, rising, even if they're off the screen. So draw Fuel with a "+1" badge. Only
leaders are shown, and each earns just its own weight. Views are chosen and kept by that score.

Two places crowd each other if one's box, grown by `gap` on all four sides, shares a pixel with the
other's. Any copies count, unless the map is narrower than the screen. The gap is only between places.

- At the closest allowed zoom, favorites are taken first, and then the other places. Each kind is taken
  from heaviest to lightest, and equal weights in the request's order. Each place joins the first-taken
  leader that it crowds, or else becomes a leader.
- Each wider allowed zoom does the same with the leaders of the one before it, which bring their whole
  groups along.

Groups depend on neither the center nor the step. If an edge, a panel or a required marker hides a
leader, no other place takes over.

### Favorites

A place with `"favorite":true` keeps its marker, however heavy the ordinary places around it are. They
join its group, even if it weighs less. Make Cafe a favorite in the example above, and the line ends:

    "score":4,"shown":["Cafe","Bank"],"groups":[[0,1],[2]]}

A favorite earns just its own weight, which may be 0. The view needn't show it, and it's hidden like
any other leader.

**Two favorites that crowd each other are never both shown,** since shown places always keep their gap.
A favorite joins the first-taken favorite leader that it crowds, and stays with it at every wider zoom.

`false` or `null` is the same as leaving the field out, and any other value is an error. Without
`declutter`, it's checked but changes nothing.

## What's proved, and what's tested

The compiler proves the following for every request, from the bytes that are read to the lines that
are printed. The gaps in that proof are [listed after it](#only-tested).

### Proved of reading and printing

- Every panel, zoom, place and required point reaches the search as it was given. A request with the
  right fields and ranges is refused only if it names an unknown marker, or has both or neither of
  `required` and `drive`.
- Unless output is lost, there's one line for each step, in order, with that step's status, zoom,
  `x`, `y` and score. Drawing from that `x` and `y` gives the view that was chosen.
- A refused request prints no line, and the exit code is 0, 1, 2 or 3 as above.

### Proved of views

- A marker counts as *clear* exactly when it's all on the screen and no panel covers any part of it.
  That holds for rectangles, circles and polygons of any size. In the proof, a polygon covers a pixel if
  the pixel's middle is inside it, or if one of its edges cuts through the pixel. An edge doesn't count
  where it's only a [seam](#panels), which the outline follows equally often in each direction.
- Every required marker is clear, in a new view or a kept one.
- A step is called impossible exactly when no whole-pixel center at an allowed zoom has the required
  markers clear.
- No two required markers overlap if any allowed view has them all clear and apart. Otherwise the zoom
  is the closest that has them clear, and only then does the line have `"overlap":true`.
- A new view has the best score of those that [may be used](#the-answer). Ties go as NOTES.md says.
- At every step, `shown` names just the places that are clear and overlap no required marker, in the
  request's order, and `score` is their weight. With `declutter`, only leaders count.
- At a step that has a view, the map moves exactly when the last view may no longer be used, or a new
  one gains at least `min_gain`. So it never moves when a step repeats the one before it.

### Proved with `declutter`

- Any two places in `shown` are drawn at least `gap` pixels apart.
- The groups at each allowed zoom follow the [rules above](#decluttering), and are the same at every
  center and step. A leader at one allowed zoom is a leader at every closer one.
- Each place is in just one group. Its leader weighs at least as much, unless the leader is a favorite
  and the place isn't.
- A favorite is never in an ordinary place's group. It leads its own, unless another favorite crowds
  it at that zoom or a closer allowed one.
- `groups` lists each shown leader, and then all the rest of its group, rising. Without `declutter`,
  no line has that field.

### Only tested

- Turning degrees into a position on the map, and a center back into `lat` and `lon`, is only tested.
  The proofs start from that position, and do cover rounding it to the nearest pixel.
- Only tests show that the proof's rule for polygons covers the same pixels as the rule under
  [Panels](#panels).
- On a map that's narrower than the screen, the choice of which copy of a marker to draw is only tested.
  There, "impossible" and "best" speak only of that copy, which depends on the request's first required
  point. On a wider map, they cover every copy.
- Only tests show that places aren't grouped too readily. They check that no more than your `gap` is
  used, and that the two ends of a map that's narrower than the screen don't crowd each other.
- Only tests show that the JSON's field names, their order and their limits are the ones above, and
  that `null` is the same as leaving a field out.
- The command line, which file is read, and the wording of errors are only tested.

The tests also compare the whole program, on random requests, with a model that looks at every pixel.
Some are in one town, some go all round the world, and some heap their markers on opposite sides of
it. Each kind is tried with and without `declutter`, and the first two with favorites. A script redraws
the built program's views from their printed degrees, on large requests, and works out their groups
again. Another checks that ragged panels, far places and unused markers add little to its time.

The proofs rely on the standard library's claims, such as those of its JSON reader and writer. They
don't say that a run finishes, or how long it takes. Overflow and indexes are checked at run time.

## How long it takes

These times were measured on four cores. Unless a row says otherwise, the screen is 1920 by 720, the zooms are 12 to
16, and the places are all in one town. The *dials* are two circles of radius 320, and the *squares*
are the two boxes around them.

| Request | Panels | Time |
|-|-|-|
| 600 steps among 10,000 places | squares | 1.7 s |
| The same | dials | 4 s |
| The same, parked | dials | 0.7 s |
| 600 steps among 10,000 places that fill the screen at every zoom | dials | 8 s |
| 3,600 steps among 10,000 places | squares | 12 s, or 5 s with `declutter` |
| The same | dials | 24 s |
| 3,600 steps among 300 places | dials | 3 s |
| The same | none | 2.2 s |
| The same, with a million more places far away | none | 3.6 s |
| One view among 100,000 places | squares | 0.2 s, with or without `declutter` |
| The same | dials | 0.3 s |
| The same, with `declutter` and all 31 zooms | squares | 0.8 s |
| The same, with `declutter`, and markers of 1 and of 65,535 pixels | squares | 4 s |
| One view among a million places | squares | 1.2 s and 350 MB, or 1.4 s and 450 MB with `declutter` |
| The same | dials | 3 s and 370 MB |
| One view among 100,000 places, on a 3840 by 2160 screen | two circles of radius 800 | 2.3 s |
| One view among ten places on that screen, with 2,000 unused kinds of marker | the same circles | under 0.1 s |

A step's time grows with the size of the screen and the places near the car. Each size of marker
that's used near the drive costs some time once: about 10 ms with those largest circles.

Each marker is compared with the required ones that are in its rows, so thousands of those on one line
of latitude are slow: with no panels, a view with 15,000 of them, and as many places between, took 3 s.
A screen that shows nearly the whole world repeats that work for each way of fitting them on it.

## How it works

Read src/rules.stet first, since it says what makes a view right. Each file in this table imports only
from its own row and those below it.

| Files in src/ | What they do |
|-|-|
| main, request, report | They read the request and print the answer. |
| drive | It decides at each step whether to keep the last view or to move. |
| search, shown | They find one step's best view among the zooms, and list the places that a view shows. |
| windows | It finds the *windows*, which are the rectangles of centers that keep the required markers on the screen. |
| centers, by_sweep, by_rows, goals, sweep | They find the best center in one window. |
| rules, ties | They say which view is right, for the claims to use. |
| scenes | It holds all that stays the same during a drive. |
| declutter, crowding, grid | They make the groups once for the whole request, by comparing each place with the leaders near it. |
| places, atlas, overlay | They find the places near a view, and those that are under a required marker. |
| spots, stencils | They work out where on the screen each kind of marker is clear. |
| shapes, polygons, whole | They turn the panels into rectangles, and prove that nothing is lost by that. |
| screens, mercator, rects, indexes | They have the geometry of the screen and the map, and some small helpers. |

The centers that show a marker whole form some rectangles that don't overlap. For each zoom, those of
the places near the car are piled up by weight, and swept row by row for the highest center that hides
no required marker (src/by_sweep.stet). Round and slanted panels make too many rectangles for that.
There, a sweep without the panels gives each row a ceiling, and just the rows that might win are worked
out (src/by_rows.stet). A zoom is given up once it can't beat a wider one. Whether two markers overlap
depends only on the zoom, so a place that's under a required marker is just left out of that zoom's pile.

To check a change, run `stet prove --thorough` and then `stet test --thorough --scripts`. A test of the
whole program goes in src/main.tests, and writes its request as a `Draft` from src/drafts.tests.
