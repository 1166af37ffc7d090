#!/usr/bin/env python3
"""Runs the built program on walks where a plot could go missing, or be refused for a wrong reason.

Each is recorded exactly, and with drift. The table at the end has how many come out wrong today,
and any more is a failure. Lower its figures as they improve.
"""
import json
import math
import os
import random
import subprocess
import sys
from collections import Counter
from concurrent.futures import ProcessPoolExecutor

sys.dont_write_bytecode = True
from visits import EAST, NORTH, Field, bearing, between, length, read_list, record, road, sides, step, with_gap

WALKS = 300  # of each kind, except that strips are so seldom cut short that they take more


class Plot(Field):
    """A field with these corners, which is turned to any angle and moved to a place."""

    def __init__(self, rng, ring, place=(0, 0)):
        angle = rng.uniform(0, math.tau)
        self.ring = [step(place, math.hypot(*point), bearing((0, 0), point) + angle) for point in ring]
        self.ring = self.ring[:: rng.choice([1, -1])]
        self.perimeter = length(self.ring + self.ring[:1])
        self.corners = [length(self.ring[: i + 1]) for i in range(len(ring))]
        self.area = abs(sum(p[0] * q[1] - p[1] * q[0] for p, q in sides(self.ring))) / 2
        self.start = rng.choice(self.corners) if rng.random() < 0.5 else rng.uniform(0, self.perimeter)

    def lap(self, short=0):
        return self.along(0, self.perimeter - short)


def rectangle(width, height):
    return [(0, 0), (width, 0), (width, height), (0, height)]


def two_plots(rng, short):
    """Returns the plots, and a walk around both. The smaller's lap is short by a share of its width."""
    width, height = rng.uniform(20, 60), rng.uniform(18, 30)
    large = Plot(rng, rectangle(80, 50))
    small = Plot(rng, rectangle(width, height), step((0, 0), rng.uniform(180, 260), rng.uniform(0, math.tau)))
    first, second = rng.sample([large.lap(), small.lap(short * min(width, height))], 2)
    return [large, small], first + second


# A kind of walk returns the recorded parts of each day's walk, and a function that names what's
# wrong with the first one's row, if anything.


def second_plot(rng):
    _, walk = two_plots(rng, rng.uniform(0, 0.45))
    return [[walk]], lambda row: {None: "exported", "two_circuits": None}.get(row.get("reason"), "other reason")


def one_redone(rng):
    plots, walk = two_plots(rng, rng.choice([0, rng.uniform(0, 0.45)]))
    return [[walk], [rng.choice(plots).lap()]], lambda row: row.get("redone") != "no" and "off the list"


def both_redone(rng):
    plots, walk = two_plots(rng, rng.choice([0, rng.uniform(0, 0.45)]))
    return [[walk], *([plot.lap()] for plot in plots)], lambda row: row.get("redone") != "yes" and "not redone"


def gap_and_long_way(rng):
    """The way back is along the way in, or up to 6 m beside it. The field is then walked again."""
    field = Plot(rng, rectangle(80, 50))
    start = field.at(0)
    angle = bearing(between(field.ring[0], field.ring[2], 0.5), start) + rng.uniform(-0.5, 0.5)
    aside = step(start, rng.choice([0, rng.uniform(-6, 6)]), angle + math.pi / 2)
    far = step(start, 400, angle)
    before, after = with_gap(rng, field, [far])
    walk = [before, after + [step(aside, 10, angle), step(aside, 390, angle), far]]

    def judge(row):
        return row.get("reason", "exported") if row.get("reason") != "gap" else row["redone"] == "no" and "not redone"

    return [walk, [field.lap()]], judge


def with_ways(rng, plot):
    way = [road(rng, plot, plot.at(0))]
    return way + plot.lap() + rng.choice([[], way])


def triangle(rng, walk=lambda rng, plot: plot.lap()):
    long, wide = rng.uniform(100, 200), rng.uniform(14, 20)
    plot = Plot(rng, [(0, 0), (long, rng.uniform(0, wide)), (0, wide)])

    def judge(row):
        return "sent back" if "reason" in row else float(row["outline_area_m2"]) < 0.85 * plot.area and "too small"

    return [[walk(rng, plot)]], judge


def triangle_with_ways(rng):
    return triangle(rng, with_ways)


def strip(rng):
    """It may be refused. It's cut short if one of its corners is over 18 m from any that's exported."""
    plot = Plot(rng, rectangle(rng.uniform(60, 220), rng.uniform(5, 12)))

    def judge(row):
        outline = row.get("outline", plot.ring)
        return any(min(math.dist(corner, near) for near in outline) > 18 for corner in plot.ring) and "cut short"

    return [[rng.choice([plot.lap(), with_ways(rng, plot)])]], judge


def mistakes(kind, drift):
    """Returns the name and the waypoints of each mistake."""
    name = kind.__name__
    rng, noise = random.Random(name), random.Random(1)
    cases = [kind(rng) for _ in range(3 * WALKS if kind is strip else WALKS)]
    out = f"{name} {drift}"
    with open(f"{out}.csv", "w") as file:
        file.write("farmer,walk,time,lat,lon\n")
        for number, (walks, _) in enumerate(cases):
            for day, parts in enumerate(walks, 1):
                for s, x, y in record(noise, parts, drift if day == 1 else 0):
                    when = f"2026-01-{day:02}T{s // 3600:02}:{s // 60 % 60:02}:{s % 60:02}Z"
                    file.write(f"{number},{day},{when},{y / NORTH:.7f},{36 + (number * 1000 + x) / EAST:.7f}\n")

    subprocess.run([os.environ["PROGRAM"], f"{out}.csv", "--out", out], check=True, stdout=subprocess.DEVNULL)
    os.remove(f"{out}.csv")
    rows = read_list(f"{out}/surveys.csv") + read_list(f"{out}/walk-again.csv")
    firsts = {int(row["farmer"]): row for row in rows if row["walk"] == "1"}
    with open(f"{out}/fields.geojson") as file:
        for feature in json.load(file)["features"]:
            number = int(feature["properties"]["farmer"])
            [ring] = feature["geometry"]["coordinates"]
            if "reason" not in firsts[number]:
                firsts[number]["outline"] = [((lon - 36) * EAST - number * 1000, lat * NORTH) for lon, lat in ring]

    judged = [(judge(firsts[number]), walks[0]) for number, (walks, judge) in enumerate(cases)]
    return [(mistake, parts) for mistake, parts in judged if mistake]


# For each kind of walk, how many mistakes are made when it's exact, and with 1.5 m of drift.
# A mistake that isn't named is never made.
LIMITS = {
    second_plot: {},
    one_redone: {},
    both_redone: {},
    gap_and_long_way: {"not redone": (0, 1)},
    triangle: {"sent back": (0, 150), "too small": (0, 12)},
    triangle_with_ways: {"sent back": (10, 162), "too small": (0, 15)},
    strip: {},
}


def check(kind):
    """Returns a report of each mistake that's made too often."""
    reports = []
    for column, drift in enumerate([0, 1.5]):
        made = mistakes(kind, drift)
        for mistake, count in Counter(name for name, _ in made).items():
            limit = LIMITS[kind].get(mistake, (0, 0))[column]
            if count > limit:
                reports.append(f"{kind.__name__}, with {drift} m of drift: {count} {mistake}, and not {limit}. They include:")
                for parts in [parts for name, parts in made if name == mistake][:3]:
                    reports.append(f"    {[[(round(x, 1), round(y, 1)) for x, y in part] for part in parts]}")
    return reports


if __name__ == "__main__":
    with ProcessPoolExecutor(4) as pool:
        lines = [line for reports in pool.map(check, LIMITS) for line in reports]
    print(*lines, sep="\n")
    sys.exit(1 if lines else 0)
