#!/usr/bin/env python3
"""Counts how often drift is taken for a dispute or a change, and how often a real 15 m is missed.

A thousand plots of about 60 by 50 m share their hedges, and each is walked in March and in June.
README.md gives the figures in the table at the end, and any more mistakes than those is a failure.
"""
import math
import random
import sys
from collections import Counter
from concurrent.futures import ProcessPoolExecutor
from datetime import datetime

from program import Walk, run, tracks_of
from simulation import bearing, record, step

COLUMNS, ROWS = 40, 25
PLOTS = [(column, row) for column in range(COLUMNS) for row in range(ROWS)]
MOVERS = [(column, row) for column, row in PLOTS if column % 2 == 0]


def name(column, row):
    return f"c{column}r{row}"


def walks(drift, movers):
    """Yields each plot's two walks. By June, the movers have pushed their east hedges out 15 m."""
    rng = random.Random(1)
    posts = {
        (column, row): (60 * column + rng.uniform(-8, 8), 50 * row + rng.uniform(-8, 8))
        for column in range(COLUMNS + 1)
        for row in range(ROWS + 1)
    }

    for month in ["03", "06"]:
        for column, row in PLOTS:
            ring = [posts[column + east, row + north] for east, north in [(0, 0), (1, 0), (1, 1), (0, 1)]]
            if month == "06" and (column, row) in movers:
                outward = bearing(ring[1], ring[2]) - math.pi / 2
                ring[1:3] = [step(post, 15, outward) for post in ring[1:3]]
            start = rng.randrange(4)
            fixes = record(rng, [ring[start:] + ring[: start + 1]], drift)
            yield Walk(name(column, row), month, datetime(2026, int(month), 1, 8), fixes)


def to_visit(drift, accuracy, movers):
    """Returns the rows of to-visit.csv."""
    with tracks_of(walks(drift, movers), accuracy=accuracy) as tracks:
        results = run(tracks)

    rows = results.rows("to-visit.csv")
    listed = {(row["field"], row["other_field"]) for row in rows}
    for row in results.rows("overlaps.csv"):
        assert float(row["depth_m"]) <= 8 or (row["field_a"], row["field_b"]) in listed, row
    for row in results.rows("surveys.csv"):
        assert row["change"] != "same" or float(row["change_depth_m"]) <= 8, row
    return rows


def mistakes(case):
    still = Counter(row["kind"] for row in to_visit(*case, set()))
    found = {
        frozenset([row["farmer"], row["other_farmer"]]): row["kind"] for row in to_visit(*case, set(MOVERS))
    }
    overlaps = [found.get(frozenset([name(column, row), name(column + 1, row)])) for column, row in MOVERS]
    changes = [found.get(frozenset([name(column, row), ""])) for column, row in MOVERS]
    return (
        still["dispute"],
        still["grown"] + still["shrunk"] + still["moved"],
        still["unsure"],
        still["duplicate"],
        overlaps.count(None),
        changes.count(None),
        overlaps.count("unsure") + changes.count("unsure"),
    )


# For each drift and the accuracy that the phone gives, these are the false disputes, false changes,
# unsure rows and duplicates if no hedge moves. Then, of 500 real moves, come the overlaps that aren't
# listed, the changes that aren't, and how many of either are only unsure.
MISTAKES = {
    (1, ""): (0, 0, 0, 0, 0, 0, 0),
    (2, ""): (12, 75, 0, 0, 1, 1, 0),
    (2, 5): (1, 10, 76, 0, 1, 1, 10),
    (3, ""): (119, 489, 0, 1, 12, 11, 0),
    (3, 7): (1, 18, 589, 1, 12, 11, 247),
}

if __name__ == "__main__":
    with ProcessPoolExecutor(4) as pool:
        made = dict(zip(MISTAKES, pool.map(mistakes, MISTAKES)))
    worse = [case for case in MISTAKES if any(n > limit for n, limit in zip(made[case], MISTAKES[case]))]
    for case in worse:
        print(f"{case}: {made[case]} mistakes, and not {MISTAKES[case]}")
    sys.exit(1 if worse else 0)
