# Reviews

## 2027-01-09, at 9144692 (after favorites)

I found no wrong answer and no panic. There's one bug, which is in speed.

### What I tried
- 7,125 random drives against a model written for this review, which tries every center. They had all
  three shapes, odd anchors, ties, `declutter`, favorites, zooms 0 to 30, the 180th meridian, the map's
  top and bottom, and screens about as wide as the world. Every line and exit code agreed, and each
  printed `lat` and `lon` led back to its pixel.
- About 80 odd requests: the limits, repeated and unknown fields, wrong types, odd names and encodings,
  deep nesting, and a request cut short or given twice. Also a link, a folder, the program piped into
  itself, and a full or closed output. Each was answered or refused as README.md says.
- Size: a million places, 100,000 steps, the largest screen, 200,000 places on one spot, 5,000 required
  points and 10,000 kinds of marker. None took over 20 s. Long drives with round panels did, as below.

### Bug: a drive with round panels takes minutes, even if the car is parked
The input is ten minutes at a standstill, between two dials, among 10,000 places in one town:

    import json, random
    rng = random.Random(1)
    def point(lat, lon, marker): return {"lat": lat, "lon": lon, "marker": marker}
    places = [point(rng.uniform(52.47, 52.53), rng.uniform(13.35, 13.45), "pin")
              | {"name": f"p{n}", "weight": rng.randint(0, 100)} for n in range(10000)]
    step = [point(52.5, 13.38, "car"), point(52.503, 13.39, "car")]
    print(json.dumps({
        "screen": {"width": 1920, "height": 720}, "zooms": [12, 13, 14, 15, 16],
        "panels": [{"shape": "circle", "x": x, "y": 360, "radius": 320} for x in (330, 1590)],
        "markers": {"car": {"width": 48, "height": 48}, "pin": {"width": 24, "height": 32}},
        "places": places, "drive": {"min_gain": 20, "steps": [step] * 600}}))

- **Right:** a few seconds. The first step alone took 1.7 s, and each later line just keeps its view.
- **Seen:** the right lines, after 332 s on four cores. Another run, with similar places, took 194 s.

A moving car costs as much for each step, so an hour's drive would take 20 minutes or more. With squares
in place of the dials, 600 moving steps took 1.7 s. README.md does give this rate, as a third of a
second for each step.

### For the owner to decide
README.md or NOTES.md allows each of the first five, but each could hurt a driver. Unless it says
otherwise, the screen is 200 by 100 at zoom 15, the car is 20 by 20, places are 10 by 10, and any
`gap` is 4.

1. **A favorite can lose its marker to another favorite.** Home (weight 1) and Work (2), 8 pixels
   apart, give `"shown":["Work"]`. The ticket says that a favorite "leads its own group at every
   allowed zoom". This is NOTES.md's open question. Should both be drawn, though they overlap?
2. **A hidden leader takes its whole group off the map.** With Home (a favorite, 2) 12 pixels east of
   the car, Work (a favorite, 1) at 22 and Fuel (9) at 24, nothing is shown. The car touches only Home.
   So a favorite can vanish as the car passes another one. Likewise, one heavy place whose marker is
   too large for the screen leaves all that it crowds unshown, in every view.
3. **The map can move at every step, whatever `min_gain` is.** With a row of places behind the car and
   a `min_gain` of 1,000, the car is put at the very edge, with no road ahead of it. A step of one
   pixel is then `forced`. SPEC.md wants a map that "moves only when the gain is worthwhile".
4. **On a map that's narrower than the screen, an earlier step can make a later one impossible.** Take
   a 600 by 300 screen whose left 200 columns are covered, and only zoom 1. On the equator, a step with
   points at longitudes 170 and -170 has a view by itself. After a first step at longitude 0, it's
   `impossible`. Should rule 3, "never told so when there is one", cover this?
5. **Required points at one spot force the closest zoom.** With zooms 13 and 15, a car alone gets zoom
   13 and a score of 9. Add a second point where the car is, as on reaching a turn, and it gets zoom
   15 and a score of 0.
6. **Kinds of marker cost time even if nothing uses them.** On a 3840 by 2160 screen with two dials of
   radius 800, one view of ten places took 0.1 s. With 2,000 more sizes in `markers`, it took 16 s.
   README.md doesn't mention this.

## 2027-01-09, at 386cd6c (a second look at the same code)

I found no wrong answer and no panic. There's one more bug in speed, which needs no panels.

### What I tried
- The projection against 50-digit arithmetic: 14,043 points over all 31 zooms, including the map's
  edges and longitudes halfway between two pixels. Every pixel agreed.
- 600 random views on screens of real size, half with `declutter` and favorites. Each was run again
  with its lists shuffled and its polygons reversed, then mirrored, and then moved halfway round the
  world. The score and zoom never changed. The 24 given cases pass too.
- About 50 odd values: NaN, huge exponents, numbers that would wrap, escaped field names, a `shape`
  given last or twice, and pairs of the wrong length. Each was read rightly or refused.
- Slow non-blocking pipes, a socket, closed standard streams, a file replaced during a run, a limit on
  the output's size, signals, and one core against four. No output was lost without a failing exit.
- Harder panels: a round screen's bezel, a comb, 200 small circles, a polygon of 100,000 points, and
  dials given row by row. Also 300 sizes of label, all in use. Each view took under 1 s. Dials given
  pixel by pixel took 7 s, and the largest screen with a circle of radius 30,000 took 16 s.

### Bug: places that are far from the whole drive make it take minutes
The input is an hour in Berlin with 300 places nearby, from a supplier who also sends a million places
in southern Europe. Those are 500 km away or more, so no allowed view can show one:

    import json, random
    rng = random.Random(1)
    def point(lat, lon, marker): return {"lat": lat, "lon": lon, "marker": marker}
    def places(count, lats, lons):
        return [point(rng.uniform(*lats), rng.uniform(*lons), "pin")
                | {"name": f"p{n}", "weight": rng.randint(0, 100)} for n in range(count)]
    near = places(300, (52.47, 52.53), (13.35, 13.45))
    far = places(1000000, (36, 48), (-9, 25))
    steps = [[point(52.5, 13.36 + n * 2e-5, "car"), point(52.503, 13.37 + n * 2e-5, "car")]
             for n in range(3600)]
    print(json.dumps({
        "screen": {"width": 1920, "height": 720}, "zooms": [12, 13, 14, 15, 16],
        "markers": {"car": {"width": 48, "height": 48}, "pin": {"width": 24, "height": 32}},
        "places": near + far, "drive": {"min_gain": 20, "steps": steps}}))

- **Right:** about 5 s. Without `far`, the drive took 3.9 s. With all the places and just the first
  step, it took 0.8 s. README.md says that the time grows with "the places near the car".
- **Seen:** 219 s on four cores, for the very same bytes of output as without `far`. A similar run took
  212 s. With 100,000 far places it took 16 s.

### More on the first review's bug
Round panels are slow in a single view too, so skipping repeated steps won't cure it all. With that
review's dials and town, one view took 17 s among 100,000 places, and 163 s among a million, where
README.md gives 3 s without naming the panels. On a 3840 by 2160 screen with dials of radius 800, I
stopped one view among 100,000 after 100 s.

### For the owner to decide
The screen is 200 by 100, as in the first review, and the numbers go on from its list.

7. **A favorite can lose its marker though no shown marker crowds it.** Take a 20 by 20 car, 10 by 10
   places and a `gap` of 4. At zoom 15, the favorites Home (weight 3), Work (2) and School (1) are 60,
   84 and 96 pixels east of the car, and Fuel (9) is 200 west. With `"zooms":[14]`, it shows Home,
   School and Fuel. With `[14,15]` it picks the same view, but School is gone: it joined Work at 15,
   and Work joined Home at 14. README.md allows this, and it belongs with NOTES.md's open question.
8. **A slanted seam of no width counts as a panel, and can make a view impossible.** Two 40 by 20
   panels in opposite corners leave room for a 70 by 70 car. Trace them as one polygon that goes out
   and back along the same line, and the step is `impossible`, though the covered area is the same:
   `[[40,20],[0,20],[0,0],[40,0],[40,20],[160,80],[200,80],[200,100],[160,100],[160,80]]`. A level
   seam covers nothing, even when it runs through the car. Should a slanted one?
9. **`"panels":null` and `"places":null` are refused,** though `null` means "left out" for every other
   optional field. Some JSON writers, such as Go's, give `null` for a list that was never filled.
