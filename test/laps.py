#!/usr/bin/env python3
"""Runs the built program on many kinds of visit, for the rules on laps in NOTES.md.

The fields have six shapes and lie at any angle. Each visit is recorded exactly, and with drift.
Some tracks can be read two ways (README.md gives the limits), so a few come out wrong. The table
at the end has how many do today, and any more is a failure. Lower its figures as they improve.
"""
import math
import random
from datetime import datetime

from program import Walk, check_mistakes, run, tracks_of
from simulation import Field, bearing, between, record, road, step, unwalked, with_gap

VISITS = 500  # of each kind


def random_field(rng, shapes="rectangle L U triangle trapezoid round"):
    w, h = rng.uniform(50, 110), rng.uniform(50, 90)
    a, b, c = rng.uniform(22, w - 22), rng.uniform(22, h - 22), rng.uniform(22, 30)
    count = rng.randint(5, 8)
    shape = rng.choice(shapes.split())
    radii = [0.6 * h * rng.uniform(0.75, 1) for _ in range(count)]
    ring = {
        "rectangle": [(0, 0), (w, 0), (w, h - 15), (0, h - 15)],
        "L": [(0, 0), (w, 0), (w, b), (a, b), (a, h), (0, h)],
        "U": [(0, 0), (w + c, 0), (w + c, h), (w, h), (w, b), (c, b), (c, h), (0, h)],
        "triangle": [(0, 0), (w, 0), (a, h + 10)],
        "trapezoid": [(0, 0), (w, 0), (w - c / 2, h), (a / 4, h)],
        "round": [step((0, 0), radius, math.tau * i / count) for i, radius in enumerate(radii)],
    }[shape]
    lips = {"L": [(w, b), (a, h)], "U": [(w, h), (c, h)]}.get(shape, [])
    return Field(rng, ring, lips=lips, starts_at_corner=0.35)


def within(rng, field):
    """Returns any place inside the field."""
    xs, ys = zip(*field.ring)
    while True:
        place = (rng.uniform(min(xs), max(xs)), rng.uniform(min(ys), max(ys)))
        if field.clearance(place) == 0:
            return place


def with_spur(rng, field, base, end):
    tip = step(field.at(base), rng.uniform(5, 50), rng.uniform(0, math.tau))
    return field.along(0, base) + [tip] + field.along(base, end)


def straight_way(rng, field):
    return [road(rng, field, field.at(0))]


def bent_way(rng, field):
    [place] = straight_way(rng, field)
    middle = between(place, field.at(0), rng.uniform(0.3, 0.7))
    return [place, step(middle, rng.uniform(5, 20), rng.uniform(0, math.tau))]


def way_over_hollow(rng, field):
    """Moves the start to about one end of the hollow, and comes to it past the other."""
    near, far = rng.sample(field.lips, 2)
    field.start = field.corners[field.ring.index(near)] + rng.choice([0, rng.uniform(-20, 20)])
    field.start %= field.perimeter
    past = step(far, rng.uniform(0, 14), rng.uniform(0, math.tau))
    return [step(past, rng.uniform(10, 70), bearing(field.at(0), past))]


def way_along_hedge(rng, field):
    hedge = field.along(0, rng.uniform(10, 0.6 * field.perimeter))[::-1]
    return rng.choice([[], [road(rng, field, hedge[0])]]) + hedge


def way_from_inside(rng, field):
    return [within(rng, field)]


def way_through_inside(rng, field):
    """Comes from the road to any place inside the field, and turns there."""
    place = within(rng, field)
    return [road(rng, field, place), place]


WAYS = {
    "straight": straight_way,
    "bent": bent_way,
    "hollow": way_over_hollow,
    "hedge": way_along_hedge,
    "inside": way_from_inside,
    "through": way_through_inside,
}


def visit(rng, kind):
    """Returns the field, and the waypoints of each recorded part of the walk."""
    field = random_field(rng, "L U") if "hollow" in kind else random_field(rng)
    if "spur" in kind:
        end = field.perimeter if kind == "spur" else unwalked(rng, field)[0]
        return field, [with_spur(rng, field, rng.uniform(0, 30 if "early" in kind else end), end)]

    way, _, rest = kind.partition(", ")
    way_in = WAYS[way](rng, field)
    if rest == "gap":
        return field, with_gap(rng, field, way_in)
    if rest == "far short":
        return field, [way_in + field.along(0, unwalked(rng, field)[0])]

    if rest.startswith("out "):
        way_out = WAYS[rest.removeprefix("out ")](rng, field)[::-1]
        return field, [(way_in + field.along(0, field.perimeter) + way_out)[:: rng.choice([1, -1])]]

    if rest == "overlap":
        lap = field.along(0, field.perimeter + rng.uniform(25, 120))
        return field, [way_in + lap + [road(rng, field, lap[-1])]]

    short = rng.uniform(3, 12) if "short" in rest else 0
    lap = field.along(0, field.perimeter * (2 if rest == "two laps" else 1) - short)
    way_out = straight_way(rng, field) if "other way out" in rest else rng.choice([[], way_in[::-1]])
    path = way_in + lap + way_out

    # Backward, a way in is a way out. But a lap only doubles back along its way in.
    return field, [path if way == "hedge" else path[:: rng.choice([1, -1])]]


def mistakes(kind, drift):
    """Returns the name and the waypoints of each mistake."""
    rng, noise = random.Random(kind), random.Random(1)
    visits = [visit(rng, kind) for _ in range(VISITS)]
    walks = (
        Walk(number, 1, datetime(2026, 1, 1), record(noise, parts, drift), place=(number * 500, 0))
        for number, (_, parts) in enumerate(visits)
    )
    with tracks_of(walks) as tracks:
        results = run(tracks)

    areas = {int(row["farmer"]): float(row["outline_area_m2"]) for row in results.rows("surveys.csv")}
    sent_back = [int(row["farmer"]) for row in results.rows("walk-again.csv")]
    assert sorted([*areas, *sent_back]) == list(range(VISITS))
    return [
        (name, parts)
        for number, (field, parts) in enumerate(visits)
        for name in judge(kind in WHOLE, areas[number] / field.area if number in areas else None)
    ]


def judge(is_whole, share):
    """Names what's wrong, given the share of the field that was exported, if any."""
    if share is None:
        return ["sent back"] if is_whole else []
    if not is_whole:
        return ["exported"] + ["under half"] * (share < 0.5)
    return ["too small"] * (share < 0.85) + ["under half"] * (share < 0.5) + ["too large"] * (share > 1.15)


# For each kind of visit, how many mistakes are made when it's exact, and with 1.5 m of drift.
# A mistake that isn't named is never made. A kind is its way in, and then what's odd about the rest.
WHOLE = {
    "straight": {"sent back": (3, 4), "too large": (0, 1), "too small": (0, 1)},
    "straight, short": {"sent back": (15, 19), "too large": (2, 7)},
    "straight, two laps": {"sent back": (0, 2)},
    "straight, other way out": {"sent back": (17, 30), "too large": (1, 1)},
    "straight, short, other way out": {"sent back": (62, 73), "too large": (3, 2), "too small": (0, 1)},
    "straight, overlap": {"sent back": (32, 33), "too large": (2, 1)},
    "bent": {"sent back": (2, 4), "too large": (1, 1)},
    "hollow": {"sent back": (92, 99), "too large": (95, 92)},
    "hedge": {"sent back": (3, 5)},
    "hedge, short": {"sent back": (135, 143), "too small": (0, 1)},
    "hedge, other way out": {"sent back": (27, 32), "too large": (2, 3)},
    "spur": {"sent back": (9, 11)},
    "inside, out inside": {"sent back": (10, 12), "too large": (4, 4)},
    "inside, out straight": {"sent back": (13, 19), "too large": (1, 1)},
    "inside, out through": {"sent back": (26, 25), "too large": (2, 2)},
    "through, out through": {"sent back": (22, 27), "too large": (2, 2)},
}

# These all leave over 22 m unrecorded, and should be sent back.
UNFINISHED = {
    "straight, gap": {},
    "bent, gap": {"exported": (1, 1)},
    "hollow, gap": {"exported": (28, 28)},
    "hedge, gap": {"exported": (1, 1)},
    "straight, far short": {"exported": (64, 65), "under half": (7, 8)},
    "hedge, far short": {"exported": (19, 18), "under half": (12, 10)},
    "early spur, far short": {"exported": (13, 12), "under half": (3, 3)},
    "any spur, far short": {"exported": (11, 11), "under half": (2, 2)},
}

if __name__ == "__main__":
    check_mistakes(mistakes, WHOLE | UNFINISHED)
