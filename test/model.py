#!/usr/bin/env python3
"""Compares the built program's whole output, and its report, with a slow model's, on random maps."""
import itertools
import json
import os
import random
import re
import subprocess
from collections import Counter, namedtuple
from fractions import Fraction

import ground

rng = random.Random(1)
seen = Counter()  # The kinds of case that came up.

# A line of the report. It has to list the `cuts`, and may list any of the `corners`.
Fault = namedtuple("Fault", "words cuts corners", defaults=([], []))


def ring_fault(number, ring):
    if ground.is_flat(ring):
        return Fault(f"ring {number} encloses no area")
    if ground.is_well_drawn(ring):
        return None
    cuts = ground.cuts(itertools.combinations(ground.edges(ring), 2))
    retraced = ground.retraced_points(ring)

    # Around a point where a ring only touches itself, there's just its inside and its outside.
    tangles = [corner for corner in set(ring) - retraced
               if len({ground.winding(ring, *p) for p in ground.points_around(corner, [ring])}) > 2]
    if cuts or tangles:
        return Fault(f"ring {number} crosses itself", cuts, tangles)
    return Fault(f"ring {number} doubles back on itself", [], retraced & set(ring))


def pair_fault(a, first, b, second):
    if ground.is_flat(first) or ground.is_flat(second):
        return None
    words = f"ring {a} crosses ring {b}"
    cuts = ground.cuts(itertools.product(ground.edges(first), ground.edges(second)))
    if not (ground.is_well_drawn(first) and ground.is_well_drawn(second)):
        return Fault(words, cuts) if cuts else None
    if ground.relation(first, second) == "same":
        return Fault(f"rings {a} and {b} enclose the same area")
    if ground.relation(first, second) != "crossing":
        return None

    # A crew mustn't be sent where the rings only meet back to back, or run along together.
    def is_parting(point):
        around = ground.points_around(point, [first, second])
        shared, first_only, second_only = ground.kinds_of_ground(first, second, around)
        return shared and (first_only or second_only)

    meetings = ground.grid_points(first) & ground.grid_points(second)
    return Fault(words, cuts, [point for point in meetings if is_parting(point)])


def find_faults(rings):
    numbered = list(enumerate(rings, 1))
    faults = [ring_fault(*ring) for ring in numbered]
    faults += [pair_fault(*first, *second) for first, second in itertools.combinations(numbered, 2)]
    return [fault for fault in faults if fault]


def repair(rings):
    """Returns the polygons that rings without faults should make."""
    everyone = range(len(rings))
    around = [[other for other in everyone if ground.relation(ring, rings[other]) == "inside"]
              for ring in rings]
    depths = [len(others) for others in around]

    def mended(at):
        ring = rings[at] if rings[at][0] == rings[at][-1] else rings[at] + rings[at][:1]
        return ring if (ground.doubled_area(ring) > 0) == (depths[at] % 2 == 0) else ring[::-1]

    return [[mended(at)] + [mended(hole) for hole in everyone
                            if at in around[hole] and depths[hole] == depths[at] + 1]
            for at in everyone if depths[at] % 2 == 0]


def random_ring():
    size = rng.randint(1, 6)
    west, south = (rng.choice([(6 - size) // 2, rng.randint(0, 6 - size)]) for _ in "xy")
    if rng.random() < 0.5:
        ring = [(0, 0), (size, 0), (size, size), (0, size)][::rng.choice([1, -1])]
    else:
        ring = [(rng.randint(0, size), rng.randint(0, size)) for _ in range(rng.choice([3, 3, 4, 7]))]
    return tuple((west + x, south + y) for x, y in ring + ring[:rng.randint(0, 1)])


# Each keeps the grid's shapes and directions. The last ones are beyond floats, and beyond 64 bits.
SPELLINGS = [
    lambda x, y: f"[{x},{y}]",
    lambda x, y: f"[{x - 3}e-1,{y - 3}.0E+2,12.50]",
    lambda x, y: f"[-122.419{9 - x}0,37.774{y}00]",
    lambda x, y: f"[0.1000000000000000000000000{x},51.5000000000000000{y}]",
    lambda x, y: f"[{x}e18,{x + y}]",
]


def written(number, polygons, spell):
    coordinates = ",".join(
        "[" + ",".join("[" + ",".join(spell(*point) for point in ring) + "]" for ring in polygon) + "]"
        for polygon in polygons)
    geometry = '{"type":"MultiPolygon","coordinates":[' + coordinates + "]}"
    return f'{{"type":"Feature", "properties":{{"km":{number}.10}}, "geometry":{geometry}}}'


def on_map(point, spell):
    """Where a spelling puts a point, which may be between those of the grid."""
    origin, east, north = (json.loads(spell(*p), parse_float=Fraction)[:2] for p in [(0, 0), (1, 0), (0, 1)])
    return tuple(o + point[0] * (e - o) + point[1] * (n - o) for o, e, n in zip(origin, east, north))


def decimals_for_cuts(rings, spell):
    numbers = [number for ring in rings for point in ring for number in on_map(point, spell)]
    return next(places for places in itertools.count(7) if all(round(n, places) == n for n in numbers))


def check_line(line, fault, spell, decimals):
    words, _, listed = line.partition(" at ")
    assert words == fault.words
    places = Counter((Fraction(x), Fraction(y)) for x, y in re.findall(r"\[(\S+), (\S+)\]", listed))
    cuts = Counter(tuple(round(Fraction(n), decimals) for n in on_map(cut, spell)) for cut in fault.cuts)
    corners = Counter(on_map(corner, spell) for corner in fault.corners)
    assert not places - cuts - corners, "nothing is wrong at that place"
    assert bool(places) == ("area" not in words), "the crew needs a place to go"
    if listed.endswith(" and more places"):
        assert sum(places.values()) == 10 < sum((cuts + corners).values())
    else:
        assert sum(places.values()) <= 10 and not cuts - places, "a cut is left out"
    seen[re.sub(r"\d+", "N", words), "at a corner" if places - cuts else "elsewhere"] += 1


given, expected, reports = [], [], []
for number in range(1, 2001):
    rings = [random_ring() for _ in range(rng.randint(1, 4))]
    split = rng.randint(1, len(rings))
    polygons = [polygon for polygon in (rings[:split], rings[split:]) if polygon]
    spell = rng.choice(SPELLINGS)
    faults = find_faults(rings)
    repaired = polygons if faults else repair(rings)
    given.append(written(number, polygons, spell))
    expected.append(written(number, repaired, spell))
    if faults:
        reports.append((number, faults, spell, decimals_for_cuts(rings, spell)))
    else:
        seen[len(repaired), len(rings) - len(repaired)] += 1

with open("map", "w") as file:
    file.write('{"type":"FeatureCollection","features":[\n' + ",\n".join(given) + "\n]}")
run = subprocess.run([os.environ["PROGRAM"], "map"], capture_output=True, text=True)
assert run.returncode == 1, run.stderr
assert len(json.loads(run.stdout)["features"]) == len(given)
for before, wanted, line in zip(given, expected, run.stdout.splitlines()[1:]):
    assert line.rstrip(",") == wanted, f"given {before}\nexpected {wanted}\nfound {line}"

*entries, summary = re.split(r"\n(?! )", run.stderr.rstrip("\n"))
assert [int(entry.split()[1]) for entry in entries] == [report[0] for report in reports]
for entry, (number, faults, spell, decimals) in zip(entries, reports):
    title, *lines = entry.split("\n  ")
    try:
        assert title == f"Feature {number} (line {number + 1}) needs redrawing:"
        assert len(lines) == len(faults)
        for line, fault in zip(lines, faults):
            check_line(line, fault, spell, decimals)
    except AssertionError:
        print(f"given {given[number - 1]}\nexpected {faults}\nfound {entry}")
        raise

changed = sum(before != after for before, after in zip(given, expected))
assert summary == (f"{len(given):,} features: {changed} repaired, {len(given) - changed - len(reports)} "
                   f"needed no repair, {len(reports)} reported and left as is")

# The maps have to include separate zones, holes, both at once, and each kind of fault.
assert len(reports) > 100 and all(seen[kind] > 10 for kind in [
    (2, 0), (1, 1), (2, 1),
    ("ring N encloses no area", "elsewhere"),
    ("rings N and N enclose the same area", "elsewhere"),
    ("ring N doubles back on itself", "at a corner"),
    *itertools.product(["ring N crosses itself", "ring N crosses ring N"], ["at a corner", "elsewhere"]),
]), seen
