# Reviews

## 2027-01-09, at 9144692 (after favorites)

I found no wrong answer and no panic. There's one bug, which is in speed.

### What I tried
- 7,125 random drives against a model written for this review, which tries every center. They had all
  three shapes, odd anchors, ties, `declutter`, favorites, zooms 0 to 30, the 180th meridian, the map's
  top and bottom, and screens about as wide as the world. Every line and exit code agreed, and each
  printed `lat` and `lon` led back to its pixel.
- About 80 odd requests: the limits, repeated and unknown fields, wrong types, odd names and encodings,
  deep nesting, and a request cut short or given twice. Also a link, a folder, the program piped into
  itself, and a full or closed output. Each was answered or refused as README.md says.
- Size: a million places, 100,000 steps, the largest screen, 200,000 places on one spot, 5,000 required
  points and 10,000 kinds of marker. None took over 20 s. Long drives with round panels did, as below.

### Bug: a drive with round panels takes minutes, even if the car is parked
The input is ten minutes at a standstill, between two dials, among 10,000 places in one town:

    import json, random
    rng = random.Random(1)
    def point(lat, lon, marker): return {"lat": lat, "lon": lon, "marker": marker}
    places = [point(rng.uniform(52.47, 52.53), rng.uniform(13.35, 13.45), "pin")
              | {"name": f"p{n}", "weight": rng.randint(0, 100)} for n in range(10000)]
    step = [point(52.5, 13.38, "car"), point(52.503, 13.39, "car")]
    print(json.dumps({
        "screen": {"width": 1920, "height": 720}, "zooms": [12, 13, 14, 15, 16],
        "panels": [{"shape": "circle", "x": x, "y": 360, "radius": 320} for x in (330, 1590)],
        "markers": {"car": {"width": 48, "height": 48}, "pin": {"width": 24, "height": 32}},
        "places": places, "drive": {"min_gain": 20, "steps": [step] * 600}}))

- **Right:** a few seconds. The first step alone took 1.7 s, and each later line just keeps its view.
- **Seen:** the right lines, after 332 s on four cores. Another run, with similar places, took 194 s.

A moving car costs as much for each step, so an hour's drive would take 20 minutes or more. With squares
in place of the dials, 600 moving steps took 1.7 s. README.md does give this rate, as a third of a
second for each step.

### For the owner to decide
README.md or NOTES.md allows each of the first five, but each could hurt a driver. Unless it says
otherwise, the screen is 200 by 100 at zoom 15, the car is 20 by 20, places are 10 by 10, and any
`gap` is 4.

1. **A favorite can lose its marker to another favorite.** Home (weight 1) and Work (2), 8 pixels
   apart, give `"shown":["Work"]`. The ticket says that a favorite "leads its own group at every
   allowed zoom". This is NOTES.md's open question. Should both be drawn, though they overlap?
2. **A hidden leader takes its whole group off the map.** With Home (a favorite, 2) 12 pixels east of
   the car, Work (a favorite, 1) at 22 and Fuel (9) at 24, nothing is shown. The car touches only Home.
   So a favorite can vanish as the car passes another one. Likewise, one heavy place whose marker is
   too large for the screen leaves all that it crowds unshown, in every view.
3. **The map can move at every step, whatever `min_gain` is.** With a row of places behind the car and
   a `min_gain` of 1,000, the car is put at the very edge, with no road ahead of it. A step of one
   pixel is then `forced`. SPEC.md wants a map that "moves only when the gain is worthwhile".
4. **On a map that's narrower than the screen, an earlier step can make a later one impossible.** Take
   a 600 by 300 screen whose left 200 columns are covered, and only zoom 1. On the equator, a step with
   points at longitudes 170 and -170 has a view by itself. After a first step at longitude 0, it's
   `impossible`. Should rule 3, "never told so when there is one", cover this?
5. **Required points at one spot force the closest zoom.** With zooms 13 and 15, a car alone gets zoom
   13 and a score of 9. Add a second point where the car is, as on reaching a turn, and it gets zoom
   15 and a score of 0.
6. **Kinds of marker cost time even if nothing uses them.** On a 3840 by 2160 screen with two dials of
   radius 800, one view of ten places took 0.1 s. With 2,000 more sizes in `markers`, it took 16 s.
   README.md doesn't mention this.
