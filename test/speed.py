#!/usr/bin/env python3
"""Runs the built program, $PROGRAM, on pairs of requests, and compares the processor time that they
take. A ratio doesn't depend on the machine, or on what else it's running."""
import json
import math
import os
import random
import resource
import subprocess

MARKERS = {"car": {"width": 48, "height": 48}, "pin": {"width": 24, "height": 32}}
TOWN = (52.47, 52.53), (13.35, 13.45)
rng = random.Random(1)


def point(lat, lon, marker):
    return {"lat": lat, "lon": lon, "marker": marker}


def places(count, lats, lons):
    return [
        point(rng.uniform(*lats), rng.uniform(*lons), "pin")
        | {"name": f"p{n}", "weight": rng.randint(0, 100)}
        for n in range(count)
    ]


def road(count):
    return [
        [point(52.5, 13.36 + n * 2e-5, "car"), point(52.503, 13.37 + n * 2e-5, "car")]
        for n in range(count)
    ]


def circle(x, y, radius):
    return {"shape": "circle", "x": x, "y": y, "radius": radius}


DIALS = [circle(330, 360, 320), circle(1590, 360, 320)]


def request(places, steps, **fields):
    return {
        "screen": {"width": 1920, "height": 720},
        "zooms": [12, 13, 14, 15, 16],
        "markers": MARKERS,
        "places": places,
        "drive": {"min_gain": 20, "steps": steps},
    } | fields


def with_places(asked, more):
    return asked | {"places": asked["places"] + more}


def run(asked, most_seconds=300):
    """Returns the output, and the seconds that it took on all cores together."""
    limit = math.ceil(most_seconds)
    before = sum(os.times()[2:4])
    done = subprocess.run(
        [os.environ["PROGRAM"]],
        input=json.dumps(asked).encode(),
        stdout=subprocess.PIPE,
        preexec_fn=lambda: resource.setrlimit(resource.RLIMIT_CPU, (limit, limit)),
    )
    seconds = sum(os.times()[2:4]) - before
    assert done.returncode == 0, f"exit {done.returncode} after {seconds:.1f} s, of {limit} allowed"
    return done.stdout, seconds


def expect_no_cost(plain, padded):
    """The padding changes no byte of the answer, and costs little more than reading it."""
    output, searching = run(plain)
    _, reading = run(padded | {"drive": {"min_gain": 1, "steps": []}, "panels": []})
    assert run(padded, 2 * (searching + reading) + 1)[0] == output


def catalog(count):
    return {f"m{n}": {"width": 10 + n % 50, "height": 10 + n // 50} for n in range(count)}


def large_dials(places):
    panels = [circle(820, 1080, 800), circle(3020, 1080, 800)]
    return request(places, road(1), screen={"width": 3840, "height": 2160}, panels=panels)


def unused_markers():
    plain = large_dials(places(10, *TOWN))
    expect_no_cost(plain, plain | {"markers": MARKERS | catalog(2_000)})


def far_places():
    plain = request(places(300, *TOWN), road(3_600))
    expect_no_cost(plain, with_places(plain, places(1_000_000, (36, 48), (-9, 25))))


def far_places_of_any_kind():
    """They're level with the town, due south of it, all round it, or all over the world. A few have
    their anchor far outside their box. The drive also jumps about, as a receiver with no fix does."""
    steps = road(2_000)
    for n in range(0, len(steps), 100):
        steps[n] = [point(0, rng.choice([0, 180]), "car")]

    markers = MARKERS | {"banner": {"width": 9, "height": 9, "anchor": [60_000, -60_000]}}
    for lats, lons, fields in [
        (TOWN[0], (-170, 170), {}),
        ((5, 50), TOWN[1], {"declutter": {"gap": 4}}),
        ((48, 57), (5, 22), {}),
        ((-85, 85), (-180, 180), {"declutter": {"gap": 0}}),
    ]:
        far = [
            place
            for place in places(300_000, lats, lons)
            if abs(place["lat"]) > 1 and (abs(place["lat"] - 52.5) > 1 or abs(place["lon"] - 13.4) > 2)
        ]
        for place in far[::50]:
            if abs(place["lat"] - 52.5) < 5:
                place["marker"] = "banner"

        plain = request(places(50, *TOWN), steps, zooms=[12, 15], markers=markers, **fields)
        expect_no_cost(plain, with_places(plain, far))


def markers_of_far_places():
    far = [places(1, (36, 48), (-9, 25))[0] | {"marker": name} for name in catalog(2_000)]
    plain = large_dials(places(10, *TOWN))
    expect_no_cost(plain, with_places(plain, far) | {"markers": MARKERS | catalog(2_000)})


def expect_no_slower(asked, plain, times):
    run(asked, times * run(plain)[1] + 1)


def round_panels():
    town = places(10_000, *TOWN)
    squares = [{"shape": "rectangle", "x": x, "y": 40, "width": 640, "height": 640} for x in (10, 1270)]
    moving = request(town, road(600), panels=squares)
    expect_no_slower(request(town, road(600), panels=DIALS), moving, times=10)
    expect_no_slower(request(town, road(1) * 600, panels=DIALS), moving, times=1)

    one_view = request(places(100_000, *TOWN), road(1), panels=squares)
    expect_no_slower(one_view | {"panels": DIALS}, one_view, times=10)


def panels_of_any_shape():
    """Each has an edge that moves in nearly every row. The places fill the screen, so that no zoom
    shows them all, and the turn is near enough for the car to overlap it at the wider zooms."""
    star = [[rng.randint(-200, 900), rng.randint(0, 720)] for _ in range(5)]
    bezel = [[round(960 + 950 * math.cos(n / 50)), round(360 + 355 * math.sin(n / 50))] for n in range(315)]
    frame = [[1920, 360], [1920, 0], [0, 0], [0, 720], [1920, 720], [1920, 360]]
    rows = [{"shape": "rectangle", "x": 0, "y": y, "width": 1 + y, "height": 1} for y in range(720)]
    for panels in [
        DIALS,
        [{"shape": "polygon", "points": star}],
        [{"shape": "polygon", "points": bezel + bezel[:1] + frame}],
        [circle(rng.randint(0, 1920), rng.randint(0, 720), 60) for _ in range(8)],
        rows,
    ]:
        steps = [[car, car | {"lon": car["lon"] + rng.uniform(0, 0.03)}] for car, _ in road(40)]
        plain = request(places(10_000, (52.4, 52.6), (13.1, 13.7)), steps)
        expect_no_slower(plain | {"panels": panels}, plain, times=15)


unused_markers()
far_places()
far_places_of_any_kind()
markers_of_far_places()
round_panels()
panels_of_any_shape()
