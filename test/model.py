#!/usr/bin/env python3
"""Compares the built program's whole output with a slow model's, on random maps.

The model cuts the plane into upright strips with exact fractions, takes one point from every piece
of ground, and counts how often each ring winds around it. The program works quite differently.
"""
import itertools
import json
import os
import random
import re
import subprocess
from collections import Counter
from fractions import Fraction

rng = random.Random(1)


def edges(ring):
    return [(a, b) for a, b in zip(ring, ring[1:] + ring[:1]) if a != b]


def height(edge, x):
    (ax, ay), (bx, by) = edge
    return ay + Fraction(by - ay, bx - ax) * (x - ax)


def spans(edge, x):
    return (edge[0][0] < x) != (edge[1][0] < x)


def midpoints(values):
    values = sorted(set(values))
    return [Fraction(a + b, 2) for a, b in zip(values, values[1:])]


def sample_points(rings):
    sloped = [e for ring in rings for e in edges(ring) if e[0][0] != e[1][0]]
    xs = [x for ring in rings for x, _ in ring]
    for e, f in itertools.combinations(sloped, 2):
        gap, next_gap = (height(e, x) - height(f, x) for x in (0, 1))
        if gap != next_gap:
            x = gap / (gap - next_gap)
            if spans(e, x) and spans(f, x):
                xs.append(x)
    return [(x, y) for x in midpoints(xs)
            for y in midpoints(height(e, x) for e in sloped if spans(e, x))]


def winding(ring, x, y):
    return sum(1 if e[0][0] > e[1][0] else -1
               for e in edges(ring) if spans(e, x) and height(e, x) > y)


def is_well_drawn(ring):
    # On this grid, every edge is a whole number of steps between neighboring points in its line.
    steps = []
    for (ax, ay), (bx, by) in edges(ring):
        on_edge = [(x, y) for x in range(min(ax, bx), max(ax, bx) + 1)
                   for y in range(min(ay, by), max(ay, by) + 1)
                   if (x - ax) * (by - ay) == (y - ay) * (bx - ax)]
        steps += zip(on_edge, on_edge[1:])
    windings = {winding(ring, *point) for point in sample_points([ring])} - {0}
    return windings in ({1}, {-1}) and len(set(steps)) == len(steps)


def repair(rings):
    """Returns the polygons that the rings should make, or none if they should be reported."""
    if not all(map(is_well_drawn, rings)):
        return None
    points = sample_points(rings)
    grounds = [{point for point in points if winding(ring, *point)} for ring in rings]
    for a, b in itertools.combinations(grounds, 2):
        if a & b and not (a < b or b < a):
            return None
    depths = [sum(ground < other for other in grounds) for ground in grounds]

    def mended(at):
        ring = rings[at] if rings[at][0] == rings[at][-1] else rings[at] + rings[at][:1]
        area = sum(ax * by - ay * bx for (ax, ay), (bx, by) in edges(ring))
        return ring if (area > 0) == (depths[at] % 2 == 0) else ring[::-1]

    everyone = range(len(rings))
    return [[mended(at)] + [mended(hole) for hole in everyone
                            if grounds[hole] < grounds[at] and depths[hole] == depths[at] + 1]
            for at in everyone if depths[at] % 2 == 0]


def random_ring():
    size = rng.randint(1, 6)
    west, south = (rng.choice([(6 - size) // 2, rng.randint(0, 6 - size)]) for _ in "xy")
    if rng.random() < 0.5:
        ring = [(0, 0), (size, 0), (size, size), (0, size)][::rng.choice([1, -1])]
    else:
        ring = [(rng.randint(0, size), rng.randint(0, size)) for _ in range(rng.choice([3, 3, 4, 7]))]
    return [(west + x, south + y) for x, y in ring + ring[:rng.randint(0, 1)]]


# Each keeps the grid's shapes and directions. The last ones are beyond floats, and beyond 64 bits.
SPELLINGS = [
    lambda x, y: f"[{x},{y}]",
    lambda x, y: f"[{x - 3}e-1,{y - 3}.0E+2,12.50]",
    lambda x, y: f"[-122.419{9 - x}0,37.774{y}00]",
    lambda x, y: f"[0.1000000000000000000000000{x},51.5000000000000000{y}]",
    lambda x, y: f"[{x}e18,{x + y}]",
]


def written(number, polygons, spell):
    coordinates = ",".join(
        "[" + ",".join("[" + ",".join(spell(*point) for point in ring) + "]" for ring in polygon) + "]"
        for polygon in polygons)
    geometry = '{"type":"MultiPolygon","coordinates":[' + coordinates + "]}"
    return f'{{"type":"Feature", "properties":{{"km":{number}.10}}, "geometry":{geometry}}}'


given, expected, reported, kinds = [], [], [], Counter()
for number in range(1, 2001):
    rings = [random_ring() for _ in range(rng.randint(1, 4))]
    split = rng.randint(1, len(rings))
    polygons = [polygon for polygon in (rings[:split], rings[split:]) if polygon]
    spell = rng.choice(SPELLINGS)
    repaired = repair(rings)
    given.append(written(number, polygons, spell))
    expected.append(written(number, repaired or polygons, spell))
    if repaired is None:
        reported.append(number)
    else:
        kinds[len(repaired), len(rings) - len(repaired)] += 1

with open("map", "w") as file:
    file.write('{"type":"FeatureCollection","features":[\n' + ",\n".join(given) + "\n]}")
run = subprocess.run([os.environ["PROGRAM"], "map"], capture_output=True, text=True)
assert run.returncode == 1, run.stderr
assert len(json.loads(run.stdout)["features"]) == len(given)
for before, wanted, line in zip(given, expected, run.stdout.splitlines()[1:]):
    assert line.rstrip(",") == wanted, f"given {before}\nexpected {wanted}\nfound {line}"
assert [int(n) for n in re.findall(r"^Feature (\d+)", run.stderr, re.M)] == reported

# The maps have to include separate zones, holes, and both at once.
assert len(reported) > 100 and all(kinds[kind] > 10 for kind in [(2, 0), (1, 1), (2, 1)]), kinds
