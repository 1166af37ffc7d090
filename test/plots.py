#!/usr/bin/env python3
"""Runs the built program on walks where a plot could go missing, or be refused for a wrong reason.

Each is recorded exactly, and with drift. The table at the end has how many come out wrong today,
and any more is a failure. Lower its figures as they improve.
"""
import math
import random
from datetime import datetime

from program import EAST, NORTH, Walk, check_mistakes, run, tracks_of
from simulation import Field, bearing, between, record, road, step, with_gap

WALKS = 300  # of each kind, except that strips are so seldom cut short that they take more


def rectangle(width, height):
    return [(0, 0), (width, 0), (width, height), (0, height)]


def two_plots(rng, short):
    """Returns the plots, and a walk around both. The smaller's lap is short by a share of its width."""
    width, height = rng.uniform(20, 60), rng.uniform(18, 30)
    large = Field(rng, rectangle(80, 50))
    small = Field(rng, rectangle(width, height), step((0, 0), rng.uniform(180, 260), rng.uniform(0, math.tau)))
    first, second = rng.sample([large.lap(), small.lap(short * min(width, height))], 2)
    return [large, small], first + second


# A kind of walk returns the recorded parts of each day's walk, and a function that names what's
# wrong with the first one's row, if anything.


def second_plot(rng):
    _, walk = two_plots(rng, rng.uniform(0, 0.45))
    return [[walk]], lambda row: {None: "exported", "two_circuits": None}.get(row.get("reason"), "other reason")


def one_redone(rng):
    plots, walk = two_plots(rng, rng.choice([0, rng.uniform(0, 0.45)]))
    return [[walk], [rng.choice(plots).lap()]], lambda row: row.get("redone") != "no" and "off the list"


def both_redone(rng):
    plots, walk = two_plots(rng, rng.choice([0, rng.uniform(0, 0.45)]))
    return [[walk], *([plot.lap()] for plot in plots)], lambda row: row.get("redone") != "yes" and "not redone"


def gap_and_long_way(rng):
    """The way back is along the way in, or up to 6 m beside it. The field is then walked again."""
    field = Field(rng, rectangle(80, 50))
    start = field.at(0)
    angle = bearing(between(field.ring[0], field.ring[2], 0.5), start) + rng.uniform(-0.5, 0.5)
    aside = step(start, rng.choice([0, rng.uniform(-6, 6)]), angle + math.pi / 2)
    far = step(start, 400, angle)
    before, after = with_gap(rng, field, [far])
    walk = [before, after + [step(aside, 10, angle), step(aside, 390, angle), far]]

    def judge(row):
        return row.get("reason", "exported") if row.get("reason") != "gap" else row["redone"] == "no" and "not redone"

    return [walk, [field.lap()]], judge


def with_ways(rng, plot):
    way = [road(rng, plot, plot.at(0))]
    return way + plot.lap() + rng.choice([[], way])


def triangle(rng, walk=lambda rng, plot: plot.lap()):
    long, wide = rng.uniform(100, 200), rng.uniform(14, 20)
    plot = Field(rng, [(0, 0), (long, rng.uniform(0, wide)), (0, wide)])

    def judge(row):
        return "sent back" if "reason" in row else float(row["outline_area_m2"]) < 0.85 * plot.area and "too small"

    return [[walk(rng, plot)]], judge


def triangle_with_ways(rng):
    return triangle(rng, with_ways)


def strip(rng):
    """It may be refused. It's cut short if one of its corners is over 18 m from any that's exported."""
    plot = Field(rng, rectangle(rng.uniform(60, 220), rng.uniform(5, 12)))

    def judge(row):
        outline = row.get("outline", plot.ring)
        return any(min(math.dist(corner, near) for near in outline) > 18 for corner in plot.ring) and "cut short"

    return [[rng.choice([plot.lap(), with_ways(rng, plot)])]], judge


KINDS = {
    kind.__name__: kind
    for kind in [second_plot, one_redone, both_redone, gap_and_long_way, triangle, triangle_with_ways, strip]
}


def mistakes(kind, drift):
    """Returns the name and the waypoints of each mistake."""
    rng, noise = random.Random(kind), random.Random(1)
    cases = [KINDS[kind](rng) for _ in range(3 * WALKS if kind == "strip" else WALKS)]
    recorded = (
        Walk(number, day, datetime(2026, 1, day), record(noise, parts, drift if day == 1 else 0), (number * 1000, 0))
        for number, (walks, _) in enumerate(cases)
        for day, parts in enumerate(walks, 1)
    )
    with tracks_of(recorded) as tracks:
        results = run(tracks)

    rows = results.rows("surveys.csv") + results.rows("walk-again.csv")
    firsts = {int(row["farmer"]): row for row in rows if row["walk"] == "1"}
    for feature in results.features():
        number = int(feature["properties"]["farmer"])
        [ring] = feature["geometry"]["coordinates"]
        if "reason" not in firsts[number]:
            firsts[number]["outline"] = [((lon - 36) * EAST - number * 1000, lat * NORTH) for lon, lat in ring]

    judged = [(judge(firsts[number]), walks[0]) for number, (walks, judge) in enumerate(cases)]
    return [(mistake, parts) for mistake, parts in judged if mistake]


# For each kind of walk, how many mistakes are made when it's exact, and with 1.5 m of drift.
# A mistake that isn't named is never made.
LIMITS = {
    "second_plot": {},
    "one_redone": {},
    "both_redone": {},
    "gap_and_long_way": {"not redone": (0, 1)},
    "triangle": {"sent back": (0, 150), "too small": (0, 12)},
    "triangle_with_ways": {"sent back": (10, 162), "too small": (0, 15)},
    "strip": {},
}

if __name__ == "__main__":
    check_mistakes(mistakes, LIMITS)
