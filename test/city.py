#!/usr/bin/env python3
"""Finds the overlaps in a city of 10,000 zones of 400 points, and its outline of 50,000, in a minute."""
import random
import re

import program

rng = random.Random(1)
ZONES_ACROSS = 100
ZONE_SIZE = 20_000  # In units of the seventh decimal.


def rough_square(west, south, size, points_per_side):
    """Each side wavers, so it crosses its neighbor's every few points. The corners are exact."""
    points = []
    for (x, y), (east, north) in [((0, 0), (1, 0)), ((1, 0), (0, 1)), ((1, 1), (-1, 0)), ((0, 1), (0, -1))]:
        for at in range(points_per_side):
            along = at * size // points_per_side
            aside = rng.randrange(-30, 31) if at else 0
            points.append((west + x * size + along * east + aside * north,
                           south + y * size + along * north + aside * east))
    return points


def feature(ring):
    points = ",".join(f"[{x / 1e7 - 122.5:.7f},{y / 1e7 + 37.7:.7f}]" for x, y in ring)
    return program.feature("Polygon", f"[[{points}]]")


cells = [(x, y) for x in range(ZONES_ACROSS) for y in range(ZONES_ACROSS)]
rng.shuffle(cells)
features = [feature(rough_square(0, 0, ZONES_ACROSS * ZONE_SIZE, 12_500))]
features += [feature(rough_square(x * ZONE_SIZE, y * ZONE_SIZE, ZONE_SIZE, 100)) for x, y in cells]

plain = program.run("the city", features, exit_code=0)
compared = program.run("the city", features, "--overlaps", exit_code=1)
assert compared.map == plain.map

# Each zone overlaps the outline and the zones beside it, but not those that it meets at a corner.
numbers = {cell: number for number, cell in enumerate(cells, 2)}
expected = [[1, number] for number in numbers.values()]
expected += sorted(sorted([number, numbers[neighbor]]) for (x, y), number in numbers.items()
                   for neighbor in [(x + 1, y), (x, y + 1)] if neighbor in numbers)
report = compared.report
assert [[int(a), int(b)] for a, b in re.findall(r"Feature (\d+) .* overlaps feature (\d+)", report)] == expected
assert report.count("all of") == (ZONES_ACROSS - 2) ** 2
assert report.endswith("; 10001 zones compared, 29800 overlaps\n")
