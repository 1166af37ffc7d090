#!/usr/bin/env python3
"""Rounds the seven-decimal outlines itself, and checks what the program writes with fewer.

The plots lie anywhere around 0 north and 0 east, so their corners have every sign. It prints the
figures that README.md gives under "Fewer decimals".
"""
import math
import random
from datetime import datetime
from decimal import ROUND_HALF_UP, Decimal

from program import EAST, NORTH, Walk, run, tracks_of
from simulation import record, sides, turned

PLOTS = 500  # of each shape
SHAPES = {
    "20 by 20 m": [(0, 0), (20, 0), (20, 20), (0, 20)],
    "50 by 50 m": [(0, 0), (50, 0), (50, 50), (0, 50)],
    "100 by 100 m": [(0, 0), (100, 0), (100, 100), (0, 100)],
    "60 by 8 m": [(0, 0), (60, 0), (60, 8), (0, 8)],
    "U with 10 m arms": [(0, 0), (32, 0), (32, 50), (22, 50), (22, 10), (10, 10), (10, 50), (0, 50)],
}


def turn(a, b, c):
    return (b[0] - a[0]) * (c[1] - a[1]) - (b[1] - a[1]) * (c[0] - a[0])


def signed_area(ring):
    return float(sum(turn(ring[0], a, b) for a, b in sides(ring))) / 2 * EAST * NORTH


def meet(a, b, c, d):
    if turn(a, b, c) == turn(a, b, d) == 0:
        return max(min(a, b), min(c, d)) <= min(max(a, b), max(c, d))
    return turn(a, b, c) * turn(a, b, d) <= 0 and turn(c, d, a) * turn(c, d, b) <= 0


def is_simple(ring):
    edges = [(a, b) for a, b in sides(ring) if a != b]
    pairs = [(i, j) for i in range(len(edges)) for j in range(1 if i == len(edges) - 1 else 0, i - 1)]
    return signed_area(ring) != 0 and not any(meet(*edges[i], *edges[j]) for i, j in pairs)


def outlines(tracks, decimals):
    """Returns each farmer's properties and corners, and the reason for each who has none."""
    results = run(tracks, "--decimals", decimals)
    fields = {}
    for feature in results.features(parse_float=Decimal):
        properties, [ring] = feature["properties"], feature["geometry"]["coordinates"]
        corners = [tuple(corner) for corner in ring[:-1]]
        assert all(n.as_tuple().exponent == -decimals for corner in ring for n in corner), feature
        assert ring[0] == ring[-1] and len(set(corners)) == len(corners) == properties["corners"], feature
        assert is_simple(corners), feature
        assert abs(signed_area(corners) - float(properties["area_m2"])) < 0.07, feature
        fields[properties["farmer"]] = properties, corners
    return fields, {row["farmer"]: row["reason"] for row in results.rows("walk-again.csv")}


def walks():
    rng = random.Random(1)
    for number, (shape, ring) in enumerate(list(SHAPES.items()) * PLOTS):
        origin = [400 * (cell - 25) + rng.uniform(0, 50) for cell in divmod(number, 50)]
        lap = turned(ring + ring[:1], rng.uniform(0, math.tau), origin)
        yield Walk(f"{shape}:{number}", 1, datetime(2026, 3, 1, 8), record(rng, [lap], 0.5))


with tracks_of(walks(), meridian=0) as tracks:
    exact, unusable = outlines(tracks, 7)
    with_fewer = {decimals: outlines(tracks, decimals) for decimals in [6, 5, 4]}

assert len(exact) > 0.95 * PLOTS * len(SHAPES)
for decimals, (fields, reasons) in with_fewer.items():
    assert reasons == unusable | {farmer: "needs_decimals" for farmer in exact if farmer not in fields}

    changes = {shape: [] for shape in SHAPES}
    for farmer, (_, corners) in exact.items():
        last_place = Decimal(10) ** -decimals
        rounded = [tuple(n.quantize(last_place, ROUND_HALF_UP) for n in corner) for corner in corners]
        if farmer not in fields:
            assert not is_simple(rounded), (farmer, rounded)
            continue

        written = fields[farmer][1]
        assert set(written) <= set(rounded) and signed_area(written) == abs(signed_area(rounded)), farmer
        changes[farmer.split(":")[0]].append(100 * abs(signed_area(written) / signed_area(corners) - 1))

    for shape, percents in changes.items():
        rough = sum(properties["is_rough"] for farmer, (properties, _) in fields.items() if farmer.startswith(shape))
        refused = sum(farmer.startswith(shape) for farmer in reasons if farmer in exact)
        usual = sorted(percents)[len(percents) // 2]
        print(f"{decimals}, {shape}: usually {usual:.1f}%, up to {max(percents):.1f}%, {rough} rough, {refused} refused")
