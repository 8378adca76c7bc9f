#!/usr/bin/env python3
"""Runs maps that would take minutes or hours if every two edges or rings were compared."""
import json
import math
import random

import program


def circle(radius, count, decimals=7):
    return [[round(radius * math.cos(2 * math.pi * at / count), decimals),
             round(51 + radius * math.sin(2 * math.pi * at / count), decimals)] for at in range(count)]


def square(x, y, size):
    return [[x, y], [x + size, y], [x + size, y + size], [x, y + size]]


def closed(ring):
    return ring + ring[:1]


def repair(title, zones, exit_code=0):
    """Takes each feature's rings, and returns each one's repaired polygons, and the report."""
    features = [program.feature("MultiPolygon", json.dumps([rings])) for rings in zones]
    printed = program.run(title, features, exit_code=exit_code)
    return [f["geometry"]["coordinates"] for f in json.loads(printed.map)["features"]], printed.report


rng = random.Random(1)

zone = circle(1, 500_000)
parks = [square(x / 512 - 0.25, 51 + y / 512, 1 / 1024) for x in range(250) for y in range(200)]
rng.shuffle(parks)
assert repair("a long boundary with many parks", [parks + [zone]])[0] \
    == [[[closed(zone)] + [closed(park)[::-1] for park in parks]]]

blocks = [square(at, 0, 1) for at in range(50_000)]
assert repair("many features", [[block] for block in blocks])[0] == [[[closed(b)]] for b in blocks]

district = square(0, 0, 150)
blocks = [square(x, y, 1) for x in range(150) for y in range(150)]
maps, report = repair("a district that many blocks fill", [blocks + [district]], exit_code=1)
assert maps == [[blocks + [district]]]
assert report.splitlines()[1:-1] == ["  ring 22501 is filled completely by the rings inside it"]

outline = closed(circle(1, 200_000, decimals=14))
pieces = [outline[at:at + 3] for at in range(0, 200_000, 2)]
rng.shuffle(pieces)
maps, report = repair("a boundary in many pieces", [pieces], exit_code=1)
assert maps == [[pieces]] and "ring 100000 and earlier open rings may be pieces" in report

zone = circle(1, 100_000, decimals=25)
half = zone[:50_000]
assert repair("a long shared boundary, in many digits", [[half, zone]])[0] \
    == [[[closed(zone), closed(half)[::-1]]]]

nested = [square(-at, -at, 2 * at) for at in range(1000, 0, -1)]
assert repair("deep nesting", [nested])[0] \
    == [[[closed(nested[at]), closed(nested[at + 1])[::-1]] for at in range(0, 1000, 2)]]

rng.shuffle(zone)
maps, report = repair("points in no order", [[zone]], exit_code=1)
assert maps == [[[zone]]] and "crosses itself" in report and "and more places" in report
