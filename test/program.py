"""Writes simulated walks as tracks, runs the built program on them, and reads its files."""
import csv
import functools
import json
import os
import subprocess
import sys
import tempfile
from collections import defaultdict
from concurrent.futures import ProcessPoolExecutor
from contextlib import contextmanager
from datetime import datetime, timedelta
from pathlib import Path
from typing import Iterable, NamedTuple

EAST, NORTH = 111319.5, 110574.3  # meters in a degree at the equator


class Walk(NamedTuple):
    farmer: object
    name: object
    started: datetime  # in UTC
    fixes: Iterable  # each is (seconds, x, y)
    place: tuple = (0, 0)  # where x and y count from


@functools.cache
def timestamp(started, seconds):
    return f"{started + timedelta(seconds=seconds):%Y-%m-%dT%H:%M:%SZ}"


@contextmanager
def tracks_of(walks, meridian=36, accuracy=None):
    """Gives a CSV file of the walks, which lie on the equator. It's removed afterward."""
    heading, cell = ("", "") if accuracy is None else (",accuracy", f",{accuracy}")
    with tempfile.TemporaryDirectory(dir=".") as folder:
        path = Path(folder, "in.csv")
        with open(path, "w") as file:
            file.write(f"farmer,walk,time,lat,lon{heading}\n")
            for farmer, name, started, fixes, (east, north) in walks:
                for seconds, x, y in fixes:
                    latitude, longitude = (north + y) / NORTH, meridian + (east + x) / EAST
                    file.write(f"{farmer},{name},{timestamp(started, seconds)},{latitude:.7f},{longitude:.7f}{cell}\n")
        yield path


class Results:
    """What one run printed and wrote."""

    def __init__(self, summary, folder):
        self.summary = summary
        self.files = {path.name: path.read_text(encoding="utf-8-sig") for path in folder.iterdir()}

    def rows(self, name):
        return list(csv.DictReader(self.files[name].splitlines()))

    def features(self, parse_float=float):
        return json.loads(self.files["fields.geojson"], parse_float=parse_float)["features"]


def run(tracks, *options):
    out = tracks.with_name("out")
    command = [os.environ["PROGRAM"], tracks, "--out", out, *map(str, options)]
    return Results(subprocess.run(command, check=True, stdout=subprocess.PIPE, text=True).stdout, out)


def check_mistakes(mistakes, limits):
    """Exits with 1 if a mistake is made too often, and shows a few walks that have it.

    `mistakes(kind, drift)` returns the name and the waypoints of each that's made. For each kind of
    walk, `limits` has how many of each are allowed when it's exact, and with 1.5 m of drift. A
    mistake that isn't named is never allowed.
    """
    drifts = [0, 1.5]
    with ProcessPoolExecutor(4) as pool:
        jobs = {(kind, drift): pool.submit(mistakes, kind, drift) for kind in limits for drift in drifts}

    has_failed = False
    for (kind, drift), job in jobs.items():
        made = defaultdict(list)
        for mistake, parts in job.result():
            made[mistake].append(parts)

        for mistake, walks in made.items():
            limit = limits[kind].get(mistake, (0, 0))[drifts.index(drift)]
            if len(walks) > limit:
                has_failed = True
                print(f"{kind}, with {drift} m of drift: {len(walks)} {mistake}, and not {limit}. They include:")
                for parts in walks[:3]:
                    print(f"    {[[(round(x, 1), round(y, 1)) for x, y in part] for part in parts]}")
    sys.exit(1 if has_failed else 0)
