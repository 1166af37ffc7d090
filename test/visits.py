#!/usr/bin/env python3
"""Runs the built program on many kinds of visit, for the rules on laps in NOTES.md.

The fields have six shapes and lie at any angle. Each visit is recorded exactly, and with drift.
Some tracks can be read two ways (README.md gives the limits), so a few come out wrong. The table
at the end has how many do today, and any more is a failure. Lower its figures as they improve.
"""
import csv
import math
import os
import random
import subprocess
import sys
from collections import Counter
from concurrent.futures import ProcessPoolExecutor

VISITS = 500  # of each kind
EAST, NORTH = 111319.5, 110574.3  # meters in a degree at the equator


def sides(ring):
    return list(zip(ring, ring[1:] + ring[:1]))


def length(path):
    return sum(math.dist(a, b) for a, b in zip(path, path[1:]))


def between(a, b, share):
    return (a[0] + (b[0] - a[0]) * share, a[1] + (b[1] - a[1]) * share)


def step(point, meters, angle):
    return (point[0] + meters * math.cos(angle), point[1] + meters * math.sin(angle))


def bearing(a, b):
    return math.atan2(b[1] - a[1], b[0] - a[0])


class Field:
    """A place on the boundary is given in meters along it, from its first corner."""

    def __init__(self, rng, shapes="rectangle L U triangle trapezoid round"):
        w, h = rng.uniform(50, 110), rng.uniform(50, 90)
        a, b, c = rng.uniform(22, w - 22), rng.uniform(22, h - 22), rng.uniform(22, 30)
        count = rng.randint(5, 8)
        shape = rng.choice(shapes.split())
        radii = [0.6 * h * rng.uniform(0.75, 1) for _ in range(count)]
        ring = {
            "rectangle": [(0, 0), (w, 0), (w, h - 15), (0, h - 15)],
            "L": [(0, 0), (w, 0), (w, b), (a, b), (a, h), (0, h)],
            "U": [(0, 0), (w + c, 0), (w + c, h), (w, h), (w, b), (c, b), (c, h), (0, h)],
            "triangle": [(0, 0), (w, 0), (a, h + 10)],
            "trapezoid": [(0, 0), (w, 0), (w - c / 2, h), (a / 4, h)],
            "round": [step((0, 0), radius, math.tau * i / count) for i, radius in enumerate(radii)],
        }[shape]
        lips = {"L": [(w, b), (a, h)], "U": [(w, h), (c, h)]}.get(shape, [])

        angle = rng.uniform(0, math.tau)
        turned = {point: step((0, 0), math.hypot(*point), bearing((0, 0), point) + angle) for point in ring}
        self.ring = [turned[point] for point in ring][:: rng.choice([1, -1])]
        self.lips = [turned[point] for point in lips]  # for an L or a U, the two ends of its hollow
        self.perimeter = length(self.ring + self.ring[:1])
        self.corners = [length(self.ring[: i + 1]) for i in range(len(ring))]
        self.area = abs(sum(p[0] * q[1] - p[1] * q[0] for p, q in sides(self.ring))) / 2
        self.start = rng.choice(self.corners) if rng.random() < 0.35 else rng.uniform(0, self.perimeter)

    def at(self, meters):
        left = (self.start + meters) % self.perimeter
        corner, (a, b) = max(pair for pair in zip(self.corners, sides(self.ring)) if pair[0] <= left)
        return between(a, b, (left - corner) / math.dist(a, b))

    def along(self, first, last):
        """Follows the boundary between two places, which count from where the lap starts."""
        corners = [corner + lap * self.perimeter - self.start for lap in range(3) for corner in self.corners]
        return [self.at(meters) for meters in [first] + [m for m in corners if first < m < last] + [last]]

    def clearance(self, point):
        """Returns how far a point is outside the field, or 0 if it's inside."""
        sweeps = [math.remainder(bearing(point, b) - bearing(point, a), math.tau) for a, b in sides(self.ring)]
        if abs(sum(sweeps)) > 1:
            return 0
        return min(math.dist(point, between(a, b, i / 20)) for a, b in sides(self.ring) for i in range(20))


def road(rng, field, point):
    """Returns a place outside the field, in any direction from the point."""
    while True:
        place = step(point, rng.uniform(30, 130), rng.uniform(0, math.tau))
        if field.clearance(place) > 15:
            return place


def within(rng, field):
    """Returns any place inside the field."""
    xs, ys = zip(*field.ring)
    while True:
        place = (rng.uniform(min(xs), max(xs)), rng.uniform(min(ys), max(ys)))
        if field.clearance(place) == 0:
            return place


def unwalked(rng, field, first=None):
    """Returns a part of the boundary whose ends are over 22 m apart. By default it ends the lap."""
    while True:
        size = rng.uniform(24, 60)
        start = rng.uniform(first, field.perimeter - size - 1) if first else field.perimeter - size
        if math.dist(field.at(start), field.at(start + size)) > 22:
            return start, start + size


def with_gap(rng, field, way_in):
    first, last = unwalked(rng, field, first=1)
    return [way_in + field.along(0, first), field.along(last, field.perimeter)]


def with_spur(rng, field, base, end):
    tip = step(field.at(base), rng.uniform(5, 50), rng.uniform(0, math.tau))
    return field.along(0, base) + [tip] + field.along(base, end)


def straight_way(rng, field):
    return [road(rng, field, field.at(0))]


def bent_way(rng, field):
    [place] = straight_way(rng, field)
    middle = between(place, field.at(0), rng.uniform(0.3, 0.7))
    return [place, step(middle, rng.uniform(5, 20), rng.uniform(0, math.tau))]


def way_over_hollow(rng, field):
    """Moves the start to about one end of the hollow, and comes to it past the other."""
    near, far = rng.sample(field.lips, 2)
    field.start = field.corners[field.ring.index(near)] + rng.choice([0, rng.uniform(-20, 20)])
    field.start %= field.perimeter
    past = step(far, rng.uniform(0, 14), rng.uniform(0, math.tau))
    return [step(past, rng.uniform(10, 70), bearing(field.at(0), past))]


def way_along_hedge(rng, field):
    hedge = field.along(0, rng.uniform(10, 0.6 * field.perimeter))[::-1]
    return rng.choice([[], [road(rng, field, hedge[0])]]) + hedge


def way_from_inside(rng, field):
    return [within(rng, field)]


def way_through_inside(rng, field):
    """Comes from the road to any place inside the field, and turns there."""
    place = within(rng, field)
    return [road(rng, field, place), place]


WAYS = {
    "straight": straight_way,
    "bent": bent_way,
    "hollow": way_over_hollow,
    "hedge": way_along_hedge,
    "inside": way_from_inside,
    "through": way_through_inside,
}


def visit(rng, kind):
    """Returns the field, and the waypoints of each recorded part of the walk."""
    field = Field(rng, "L U") if "hollow" in kind else Field(rng)
    if "spur" in kind:
        end = field.perimeter if kind == "spur" else unwalked(rng, field)[0]
        return field, [with_spur(rng, field, rng.uniform(0, 30 if "early" in kind else end), end)]

    way, _, rest = kind.partition(", ")
    way_in = WAYS[way](rng, field)
    if rest == "gap":
        return field, with_gap(rng, field, way_in)
    if rest == "far short":
        return field, [way_in + field.along(0, unwalked(rng, field)[0])]

    if rest.startswith("out "):
        way_out = WAYS[rest.removeprefix("out ")](rng, field)[::-1]
        return field, [(way_in + field.along(0, field.perimeter) + way_out)[:: rng.choice([1, -1])]]

    if rest == "overlap":
        lap = field.along(0, field.perimeter + rng.uniform(25, 120))
        return field, [way_in + lap + [road(rng, field, lap[-1])]]

    short = rng.uniform(3, 12) if "short" in rest else 0
    lap = field.along(0, field.perimeter * (2 if rest == "two laps" else 1) - short)
    way_out = straight_way(rng, field) if "other way out" in rest else rng.choice([[], way_in[::-1]])
    path = way_in + lap + way_out

    # Backward, a way in is a way out. But a lap only doubles back along its way in.
    return field, [path if way == "hedge" else path[:: rng.choice([1, -1])]]


def record(rng, parts, drift):
    """Yields (seconds, x, y), at a meter and a fix each second. A minute passes between the parts."""
    seconds, dx, dy = 0, rng.gauss(0, drift), rng.gauss(0, drift)
    for part in parts:
        path = part[:1]
        for a, b in zip(part, part[1:]):
            steps = math.ceil(math.dist(a, b) - 1e-6)
            path += [between(a, b, i / steps) for i in range(1, steps + 1)]
        for x, y in path:
            dx, dy = dx * 0.99 + rng.gauss(0, drift * 0.14), dy * 0.99 + rng.gauss(0, drift * 0.14)
            yield seconds, x + dx + rng.gauss(0, drift / 3), y + dy + rng.gauss(0, drift / 3)
            seconds += 1
        seconds += 60


def read_list(path):
    with open(path, encoding="utf-8-sig") as file:
        return list(csv.DictReader(file))


def outcomes(kind, drift):
    """Returns each visit's waypoints, and the share of its field that was exported, if any."""
    rng, noise = random.Random(kind), random.Random(1)
    visits = [visit(rng, kind) for _ in range(VISITS)]
    out = f"{kind} {drift}"
    with open(f"{out}.csv", "w") as file:
        file.write("farmer,walk,time,lat,lon\n")
        for number, (_, parts) in enumerate(visits):
            for s, x, y in record(noise, parts, drift):
                when = f"2026-01-01T{s // 3600:02}:{s // 60 % 60:02}:{s % 60:02}Z"
                file.write(f"{number},1,{when},{y / NORTH:.7f},{36 + (number * 500 + x) / EAST:.7f}\n")

    subprocess.run([os.environ["PROGRAM"], f"{out}.csv", "--out", out], check=True, stdout=subprocess.DEVNULL)
    os.remove(f"{out}.csv")
    areas = {int(row["farmer"]): float(row["outline_area_m2"]) for row in read_list(f"{out}/surveys.csv")}
    sent_back = [int(row["farmer"]) for row in read_list(f"{out}/walk-again.csv")]
    assert sorted([*areas, *sent_back]) == list(range(VISITS))
    return [(parts, areas[n] / field.area if n in areas else None) for n, (field, parts) in enumerate(visits)]


def mistakes(is_whole, share):
    if share is None:
        return ["sent back"] if is_whole else []
    if not is_whole:
        return ["exported"] + ["under half"] * (share < 0.5)
    return ["too small"] * (share < 0.85) + ["under half"] * (share < 0.5) + ["too large"] * (share > 1.15)


# For each kind of visit, how many mistakes are made when it's exact, and with 1.5 m of drift.
# A mistake that isn't named is never made. A kind is its way in, and then what's odd about the rest.
WHOLE = {
    "straight": {"sent back": (3, 4), "too large": (0, 1), "too small": (0, 1)},
    "straight, short": {"sent back": (15, 19), "too large": (2, 7)},
    "straight, two laps": {"sent back": (0, 2)},
    "straight, other way out": {"sent back": (17, 30), "too large": (1, 1)},
    "straight, short, other way out": {"sent back": (62, 73), "too large": (3, 2), "too small": (0, 1)},
    "straight, overlap": {"sent back": (32, 33), "too large": (2, 1)},
    "bent": {"sent back": (2, 4), "too large": (1, 1)},
    "hollow": {"sent back": (92, 99), "too large": (95, 92)},
    "hedge": {"sent back": (3, 5)},
    "hedge, short": {"sent back": (135, 143), "too small": (0, 1)},
    "hedge, other way out": {"sent back": (27, 32), "too large": (2, 3)},
    "spur": {"sent back": (9, 11)},
    "inside, out inside": {"sent back": (10, 12), "too large": (4, 4)},
    "inside, out straight": {"sent back": (13, 19), "too large": (1, 1)},
    "inside, out through": {"sent back": (26, 25), "too large": (2, 2)},
    "through, out through": {"sent back": (22, 27), "too large": (2, 2)},
}

# These all leave over 22 m unrecorded, and should be sent back.
UNFINISHED = {
    "straight, gap": {},
    "bent, gap": {"exported": (1, 1)},
    "hollow, gap": {"exported": (28, 28)},
    "hedge, gap": {"exported": (1, 1)},
    "straight, far short": {"exported": (64, 65), "under half": (7, 8)},
    "hedge, far short": {"exported": (19, 18), "under half": (12, 10)},
    "early spur, far short": {"exported": (13, 12), "under half": (3, 3)},
    "any spur, far short": {"exported": (11, 11), "under half": (2, 2)},
}


def check(kind):
    """Returns a report of each mistake that's made too often."""
    reports = []
    for column, drift in enumerate([0, 1.5]):
        made = [(name, parts) for parts, share in outcomes(kind, drift) for name in mistakes(kind in WHOLE, share)]
        for mistake, count in Counter(name for name, _ in made).items():
            limit = {**WHOLE, **UNFINISHED}[kind].get(mistake, (0, 0))[column]
            if count > limit:
                reports.append(f"{kind}, with {drift} m of drift: {count} {mistake}, and not {limit}. They include:")
                for parts in [parts for name, parts in made if name == mistake][:3]:
                    reports.append(f"    {[[(round(x, 1), round(y, 1)) for x, y in part] for part in parts]}")
    return reports


if __name__ == "__main__":
    with ProcessPoolExecutor(4) as pool:
        lines = [line for reports in pool.map(check, [*WHOLE, *UNFINISHED]) for line in reports]
    print(*lines, sep="\n")
    sys.exit(1 if lines else 0)
