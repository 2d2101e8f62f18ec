#!/usr/bin/env python3
"""Runs the built program, $PROGRAM, on large requests. It redraws each view from the degrees that
were printed, as a supplier would, and checks the markers against the panels' true shapes."""
import json
import math
import os
import random
import subprocess

MARKERS = {
    "car": {"width": 48, "height": 48, "anchor": [24, 24]},
    "pin": {"width": 24, "height": 32, "anchor": [12, 32]},
}
PANELS = [
    {"shape": "rectangle", "x": 0, "y": 0, "width": 420, "height": 200},
    {"shape": "circle", "x": 170, "y": 520, "radius": 150},
    {"shape": "polygon", "points": [[1920, 460], [1920, 720], [1500, 720]]},
]


def is_covered(left, top, right, bottom):
    nearest = (min(max(170, left), right), min(max(520, top), bottom))
    return (
        (left < 420 and top < 200)
        or (nearest[0] - 170) ** 2 + (nearest[1] - 520) ** 2 < 150**2
        or (right > 1500 and bottom > 460 and (right - 1500) * 260 > (720 - bottom) * 420)
    )


def pixel(point, zoom):
    sine = math.sin(math.radians(point["lat"]))
    shares = (point["lon"] / 360 + 0.5, 0.5 - math.log((1 + sine) / (1 - sine)) / (4 * math.pi))
    return [math.floor(share * (256 << zoom) + 0.5) for share in shares]


def box(point, view, screen):
    (x, y), (center_x, center_y) = pixel(point, view["zoom"]), pixel(view["center"], view["zoom"])
    world, icon = 256 << view["zoom"], MARKERS[point["marker"]]
    east = (x - center_x + world // 2) % world - world // 2
    left = east + screen["width"] // 2 - icon["anchor"][0]
    top = y - center_y + screen["height"] // 2 - icon["anchor"][1]
    return left, top, left + icon["width"], top + icon["height"]


def overlap(a, b):
    return a[0] < b[2] and b[0] < a[2] and a[1] < b[3] and b[1] < a[3]


def is_clear(drawn, screen):
    left, top, right, bottom = drawn
    is_inside = 0 <= left and 0 <= top and right <= screen["width"] and bottom <= screen["height"]
    return is_inside and not is_covered(left, top, right, bottom)


def seen(places, required, view, screen):
    above = [box(each, view, screen) for each in required]
    return [
        place
        for place in places
        if is_clear(drawn := box(place, view, screen), screen)
        and not any(overlap(drawn, each) for each in above)
    ]


def weight(places):
    return sum(place["weight"] for place in places)


def has_overlap(required, view, screen):
    return overlap(*(box(each, view, screen) for each in required))


def groups_by_zoom(places, zooms, gap):
    """Every place is a pin, so two crowd if they're less than a pin and a gap apart both ways."""
    across, down = MARKERS["pin"]["width"] + gap, MARKERS["pin"]["height"] + gap
    ranks = [(not place.get("favorite"), -place["weight"]) for place in places]
    groups = [[n] for n in sorted(range(len(places)), key=lambda n: ranks[n])]
    found = {}
    for zoom in sorted(zooms, reverse=True):
        wider, leaders, world = [], {}, 256 << zoom
        for group in groups:
            x, y = pixel(places[group[0]], zoom)
            x = (x + world // 2) % world  # This joins the two sides of the 180th meridian.
            column, row = x // across, y // down
            near = (leaders.get((column + i, row + j)) for i in (-1, 0, 1) for j in (-1, 0, 1))
            crowded = [n for n, a, b in filter(None, near) if abs(a - x) < across and abs(b - y) < down]
            if crowded:
                wider[min(crowded)] += group
            else:
                leaders[column, row] = (len(wider), x, y)
                wider.append(group)
        groups = wider
        found[zoom] = sorted(group[:1] + sorted(group[1:]) for group in groups)
    return found


# The roads and places are in Fiji, on both sides of the 180th meridian.
def point(north, east, marker):
    return {"lat": north - 16.8, "lon": east % 360 - 180, "marker": marker}


def check(place_count, step_count, zooms, gap=None, favorite_count=0):
    rng = random.Random(place_count)
    places = [
        point(rng.uniform(-0.2, 0.2), rng.uniform(-0.5, 0.5), "pin")
        | {"name": f"p{n}", "weight": rng.randint(0, 10**9)}
        for n in range(place_count)
    ]
    for place in rng.sample(places, favorite_count):
        place["favorite"] = True
    road = [(0.03 * math.sin(n / 50), n / 1000 - 0.3) for n in range(step_count + 10)]
    turns = [road[n + 10 - n % 11] for n in range(step_count)]  # The car reaches each in turn.
    steps = [[point(*road[n], "car"), point(*turns[n], "car")] for n in range(step_count)]
    screen, min_gain = {"width": 1920, "height": 720}, 3 * 10**9
    request = {
        "screen": screen,
        "panels": PANELS,
        "zooms": zooms,
        "markers": MARKERS,
        "places": places,
        "drive": {"min_gain": min_gain, "steps": steps},
    }
    marked = {zoom: places for zoom in zooms}
    if gap is not None:
        request["declutter"] = {"gap": gap}
        groups = groups_by_zoom(places, zooms, gap)
        marked = {zoom: [places[group[0]] for group in groups[zoom]] for zoom in zooms}
    run = subprocess.run(
        [os.environ["PROGRAM"]], input=json.dumps(request).encode(), stdout=subprocess.PIPE, check=True
    )

    last = None
    for required, line in zip(steps, run.stdout.splitlines(), strict=True):
        view = json.loads(line)
        assert all(is_clear(box(each, view, screen), screen) for each in required), line

        # On this road, the car and the turn overlap only if they're too near for the closest zoom.
        overlap = has_overlap(required, view, screen)
        assert view.get("overlap") == (True if overlap else None), line
        assert not overlap or view["zoom"] == max(zooms), line

        shown = seen(marked[view["zoom"]], required, view, screen)
        assert view["shown"] == [place["name"] for place in shown], line
        assert view["score"] == weight(shown) > 0, line
        if gap is None:
            assert "groups" not in view, line
        else:
            names = set(view["shown"])
            led = [group for group in groups[view["zoom"]] if places[group[0]]["name"] in names]
            assert view["groups"] == led, line

        if last is None:
            assert view["status"] == "first", line
        elif not all(is_clear(box(each, last, screen), screen) for each in required) or (
            has_overlap(required, last, screen) and not (overlap and last["zoom"] == view["zoom"])
        ):
            assert view["status"] == "forced", line
        elif view["status"] == "kept":
            assert all(view[key] == last[key] for key in ["zoom", "center"]), line
        else:
            assert view["status"] == "improved", line
            kept = seen(marked[last["zoom"]], required, last, screen)
            assert view["score"] >= weight(kept) + min_gain, line
        last = view


check(place_count=2_000, step_count=600, zooms=[13, 14, 15])
check(place_count=100_000, step_count=1, zooms=list(range(8, 31)))
check(place_count=2_000, step_count=600, zooms=[13, 14, 15], gap=40)
check(place_count=100_000, step_count=1, zooms=list(range(8, 31)), gap=4)
check(place_count=2_000, step_count=100, zooms=[13, 14, 15], gap=40, favorite_count=200)
check(place_count=100_000, step_count=1, zooms=[8, 12, 14, 16, 30], gap=4, favorite_count=5_000)
