#!/usr/bin/env python3
"""Compares the built program's list of overlaps with a slow model's, on random zones that often touch.

The model cuts each two zones into trapezoids, and adds up those that are in both.
"""
import itertools
import math
import random
import re
from collections import Counter
from fractions import Fraction

import ground
import program

rng = random.Random(1)
seen = Counter()  # The kinds of case that came up.


def trapezoids(first, second):
    """Yields the area and westmost point of each trapezoid, and whether it's in each zone."""
    edges = [(edge, owner) for owner, rings in enumerate([first, second])
             for ring in rings for edge in ground.edges(ring)]
    cuts = ground.cuts(itertools.combinations([edge for edge, _ in edges], 2))
    xs = sorted({x for x, _ in itertools.chain(cuts, *first, *second)})
    for west, east in zip(xs, xs[1:]):
        middle = Fraction(west + east, 2)
        levels = sorted((ground.height(edge, middle), edge, owner)
                        for edge, owner in edges if ground.spans(edge, middle))
        is_in = [False, False]
        for (low, edge, owner), (high, _, _) in zip(levels, levels[1:]):
            is_in[owner] = not is_in[owner]
            if low < high:
                yield (east - west) * (high - low), (west, ground.height(edge, west)), tuple(is_in)


def share(part):
    if part == 1:
        return "all"
    if part < Fraction(1, 1000):
        return "under 0.1%"
    if part > Fraction(999, 1000):
        return "over 99.9%"
    seen["a share that ends in a half"] += (part * 1000).denominator == 2
    return "%d.%d%%" % divmod(math.floor(part * 1000 + Fraction(1, 2)), 10)


def decimals_of(number):
    return next(decimals for decimals in itertools.count() if round(number, decimals) == number)


def written(number):
    decimals = decimals_of(number)
    units, rest = divmod(int(abs(number) * 10**decimals), 10**decimals)
    return "-" * (number < 0) + str(units) + (f".{rest:0{decimals}}" if rest else "")


def entry(a, first, b, second):
    parts = list(trapezoids(first, second))
    shared = [(area, point) for area, point, is_in in parts if all(is_in)]
    if not shared:
        seen["only touching"] += bool({*itertools.chain(*first)} & {*itertools.chain(*second)})
        return []
    totals = [sum(area for area, _, is_in in parts if is_in[zone]) for zone in (0, 1)]
    shares = [share(sum(area for area, _ in shared) / total) for total in totals]
    corners = [*itertools.chain(*first, *second)]
    decimals = max(7, *(decimals_of(number) for corner in corners for number in corner))
    westmost = min(point for _, point in shared)
    x, y = (written(round(Fraction(number), decimals)) for number in westmost)
    seen.update([*shares, "at a corner" if westmost in corners else "between corners"])
    seen["a place that ends in a half"] += any((n * 10**decimals).denominator == 2 for n in westmost)
    seen["many rings in each"] += min(len(first), len(second)) >= 3
    return [f"Feature {a} (line {a + 1}) overlaps feature {b} (line {b + 1}):",
            f"  {shares[0]} of feature {a} and {shares[1]} of feature {b}, at [{x}, {y}]"]


def random_ring(grid):
    while True:
        (ax, ay), (bx, by), *rest = [(rng.randint(0, grid), rng.randint(0, grid)) for _ in range(7)]
        box = [(ax, ay), (bx, ay), (bx, by), (ax, by)]
        pinched = [rest[0], *rest[1:3], rest[0], *rest[3:]]
        ring = tuple(rng.choice([box, box, rest[:3], rest, pinched]))
        if not ground.is_flat(ring) and not ground.self_cuts(ring) and ground.is_well_drawn(ring):
            return ring + ring[:rng.randint(0, 1)]


def random_zone(grid):
    rings = []
    for ring in (random_ring(grid) for _ in range(rng.choice([1, 3, 12]))):
        if all(ground.relation(ring, other) not in ("crossing", "same") for other in rings):
            rings.append(ring)
    return rings + rings[:rng.random() < 0.05]  # Now and then it needs redrawing.


def neighborhood(south):
    """Returns some zones on one small grid. Some are moved by a hair, which gives them more decimals."""
    grid = rng.choice([2, 3, 4, 6])
    unit = rng.choice([1, 1, Fraction(1, 10**7), Fraction(1, 10**25)])
    stretch = rng.choice([1, 1, 1, 10**18])
    zones = [random_zone(grid) for _ in range(3)]
    moved = []
    for rings in [*zones, rng.sample(zones[0], rng.randint(1, len(zones[0])))]:
        hair = rng.choice([0, 0, 0, 0, Fraction(1, 2), Fraction(1, 10**4), Fraction(1, 10**20)])
        east, north = (hair * rng.randint(-1, 1) for _ in "xy")
        moved.append([tuple(((x - 2 + east) * unit * stretch, south + (y + north) * unit) for x, y in ring)
                      for ring in rings])
    return moved


def spelled(number):
    decimals = decimals_of(number) + rng.randint(0, 2)
    return rng.choice([written(number), f"{number * 10**decimals}e-{decimals}"])


def feature(rings):
    text = ",".join("[" + ",".join(f"[{spelled(x)},{spelled(y)}]" for x, y in ring) + "]" for ring in rings)
    return program.feature("Polygon", f"[{text}]")


zones = [(south, rings) for south in range(-3000, 3000, 10) for rings in neighborhood(south)]
rng.shuffle(zones)
features = [feature(rings) for _, rings in zones]
plain = program.run("random zones", features, exit_code=1)
compared = program.run("random zones", features, "--overlaps", exit_code=1)
assert compared.map == plain.map

# model.py checks which features are left as they were.
left = {int(number) for number in re.findall(r"^Feature (\d+)", plain.report, re.MULTILINE)}
kept = [(number, south, rings) for number, (south, rings) in enumerate(zones, 1) if number not in left]
pairs = [line for (a, south, first), (b, other_south, second) in itertools.combinations(kept, 2)
         if south == other_south for line in entry(a, first, b, second)]
*entries, summary = plain.report.splitlines()
expected = [*entries, *pairs, f"{summary}; {len(kept)} zones compared, {len(pairs) // 2} overlaps"]
for wanted, found in itertools.zip_longest(expected, compared.report.splitlines()):
    assert found == wanted, f"\nexpected {wanted}\nfound    {found}"

assert len(left) > 10 and len(pairs) > 2000 and all(seen[kind] > 10 for kind in [
    "only touching", "all", "under 0.1%", "over 99.9%", "at a corner", "between corners",
    "a share that ends in a half", "a place that ends in a half", "many rings in each",
]), seen
