#!/usr/bin/env python3
"""Runs the built program on a county of simulated walks, and checks the files that it writes.

The checks use their own geometry, in exact fractions, and the fields that were really walked.
"""
import math
import random
import sys
from datetime import datetime
from fractions import Fraction

from program import EAST, NORTH, Walk, run, tracks_of
from simulation import sides, signed_area

WALKS = int(sys.argv[1]) if len(sys.argv) > 1 else 2000
MAX_CORNERS = 7
rng = random.Random(1)


def meet(a, b, c, d):
    """Solves a + s (b - a) = c + t (d - c)."""
    u, v, w = [(q[0] - p[0], q[1] - p[1]) for p, q in [(a, b), (c, d), (a, c)]]
    det, s, t = [p[0] * q[1] - p[1] * q[0] for p, q in [(u, v), (w, v), (w, u)]]
    if det == 0:
        return t == 0 and max(min(a, b), min(c, d)) <= min(max(a, b), max(c, d))
    return 0 <= s / det <= 1 and 0 <= t / det <= 1


def random_field():
    count, size = rng.randint(4, 9), rng.uniform(35, 70)
    polar = [(size * rng.uniform(0.75, 1), math.tau * i / count) for i in range(count)]
    return [(radius * math.cos(angle), radius * math.sin(angle)) for radius, angle in polar]


def record(field, has_gap):
    """Yields (seconds, x, y) for a walk from the road and back, with pauses, drift and jumps."""
    road = (field[0][0] + rng.uniform(20, 80), rng.uniform(-20, 20))
    route = [road] + field * (1 if has_gap else rng.randint(1, 3)) + [field[0], road]
    path = []
    for a, b in zip(route, route[1:]):
        steps = int(math.dist(a, b) / 1.2)
        path += [(a[0] + (b[0] - a[0]) * i / steps, a[1] + (b[1] - a[1]) * i / steps) for i in range(steps)]
        path += [b] * rng.choice([0, 0, 0, 90])

    dx = dy = 0
    for second, (x, y) in enumerate(path):
        dx, dy = dx * 0.99 + rng.gauss(0, 0.15), dy * 0.99 + rng.gauss(0, 0.15)
        jump = rng.uniform(30, 500) if rng.random() < 0.003 else 0
        if not (has_gap and math.dist((x, y), field[2]) < 20):
            yield second, x + dx + rng.gauss(0, 0.5) + jump, y + dy + rng.gauss(0, 0.5)


true_areas, gaps, disputes = {}, set(), set()


def walks():
    """Yields the county's walks, and notes what the files should say of each.

    Every tenth walk has a gap, and every tenth is another farmer's claim to the plot before it.
    """
    for number in range(WALKS):
        farmer, has_gap = f"f{number}", number % 10 == 0
        if number % 10 == 5:
            disputes.add(frozenset([f"f{number - 1}", farmer]))
        else:
            field, east, north = random_field(), number % 200 * 300, number // 200 * 300
        if has_gap:
            gaps.add(farmer)
        else:
            true_areas[farmer] = signed_area(field)
        yield Walk(farmer, 1, datetime(2026, 1, 1, 8), record(field, has_gap), place=(east, north))


with tracks_of(walks()) as tracks:
    results = run(tracks, "--max-corners", MAX_CORNERS)

print(results.summary, end="")
features = results.features(parse_float=Fraction)
assert sorted(feature["properties"]["farmer"] for feature in features) == sorted(true_areas)

for feature in features:
    properties, [ring] = feature["properties"], feature["geometry"]["coordinates"]
    corners = ring[:-1]
    assert ring[0] == ring[-1] and 3 <= len(corners) <= MAX_CORNERS, properties
    edges = sides(corners)
    for i in range(len(edges)):
        for j in range(1 if i == len(edges) - 1 else 0, i - 1):
            assert not meet(*edges[i], *edges[j]), properties

    area = signed_area(corners) * EAST * NORTH
    assert abs(area / properties["area_m2"] - 1) < 0.001, properties
    assert abs(area / true_areas[properties["farmer"]] - 1) < 0.2, properties

assert {(row["farmer"], row["reason"]) for row in results.rows("walk-again.csv")} == {(f, "gap") for f in gaps}
assert {frozenset([row["farmer_a"], row["farmer_b"]]) for row in results.rows("overlaps.csv")} == disputes
