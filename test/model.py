#!/usr/bin/env python3
"""Compares the built program's whole output, and its report, with a slow model's, on random maps."""
import functools
import itertools
import json
import math
import random
import re
from collections import Counter, namedtuple
from fractions import Fraction

import ground
import program

rng = random.Random(1)
seen = Counter()  # The kinds of case that came up.

# A line of the report. It has to list the `cuts`, and may list any of the `corners`.
Fault = namedtuple("Fault", "words cuts corners", defaults=([], []))


def ring_fault(number, ring):
    if ground.is_flat(ring):
        return Fault(f"ring {number} encloses no area")
    if ground.is_well_drawn(ring):
        return None
    cuts = ground.self_cuts(ring)
    retraced = ground.retraced_points(ring)

    # Around a point where a ring only touches itself, there's just its inside and its outside.
    tangles = [corner for corner in set(ring) - retraced
               if ground.passes_through(ring, ring, corner)
               or len({ground.winding(ring, *p) for p in ground.points_around(corner, [ring])}) > 2]
    if cuts or tangles:
        return Fault(f"ring {number} crosses itself", cuts, tangles)
    return Fault(f"ring {number} doubles back on itself", [], retraced & set(ring))


def pair_fault(a, first, b, second):
    if ground.is_flat(first) or ground.is_flat(second):
        return None
    words = f"ring {a} crosses ring {b}"
    cuts = ground.cuts(itertools.product(ground.edges(first), ground.edges(second)))
    if not (ground.is_well_drawn(first) and ground.is_well_drawn(second)):
        return Fault(words, cuts) if cuts else None
    meetings = ground.grid_points(first) & ground.grid_points(second)
    if ground.relation(first, second) != "crossing":
        passes = [point for point in meetings if ground.passes_through(first, second, point)]
        if cuts or passes:
            return Fault(words, cuts, passes)
        if ground.relation(first, second) == "same":
            return Fault(f"rings {a} and {b} enclose the same area")
        return None

    # A crew mustn't be sent where the rings only meet back to back, or run along together.
    def is_parting(point):
        around = ground.points_around(point, [first, second])
        shared, first_only, second_only = ground.kinds_of_ground(first, second, around)
        return shared and (first_only or second_only)

    return Fault(words, cuts, [point for point in meetings if is_parting(point)])


def filled_rings(rings):
    faults = []
    for number, ring in enumerate(rings, 1):
        relations = [ground.relation(other, ring) for other in rings]
        if ground.is_covered(ring, [other for other, lies in zip(rings, relations) if lies == "inside"]):
            faults.append(Fault(f"ring {number} is filled completely by the rings inside it"))
            seen["filled at depth", relations.count("around")] += 1
    return faults


def boundary_in_pieces(rings):
    """Tries every way back from each ring's last point to its first, by the ends of earlier rings."""
    def leads_back(path, steps):
        return any(len(path) >= 3 if end == path[0] else end not in path and leads_back(path + [end], steps)
                   for start, end in steps if start == path[-1])

    steps = set()
    for number, (first, *_, last) in enumerate(rings, 1):
        if first != last and leads_back([first, last], steps):
            return [Fault(f"ring {number} and earlier open rings may be pieces of one boundary, meeting",
                          [], [first])]
        seen["two halves"] += first != last and (first, last) in steps
        steps |= {(first, last), (last, first)}
    return []


def find_faults(rings):
    numbered = list(enumerate(rings, 1))
    faults = [ring_fault(*ring) for ring in numbered]
    faults += [pair_fault(*first, *second) for first, second in itertools.combinations(numbered, 2)]
    return [fault for fault in faults if fault] or filled_rings(rings) or boundary_in_pieces(rings)


def repair(rings):
    """Returns the polygons that rings without faults should make, by their boundaries' positions."""
    everyone = range(len(rings))
    around = [[other for other in everyone if ground.relation(ring, rings[other]) == "inside"]
              for ring in rings]
    depths = [len(others) for others in around]

    def mended(at):
        ring = rings[at] if rings[at][0] == rings[at][-1] else rings[at] + rings[at][:1]
        return ring if (ground.doubled_area(ring) > 0) == (depths[at] % 2 == 0) else ring[::-1]

    seen["a hole in an island"] += max(depths) >= 3
    return {at: [mended(at)] + [mended(hole) for hole in everyone
                                if at in around[hole] and depths[hole] == depths[at] + 1]
            for at in everyone if depths[at] % 2 == 0}


def random_ring(grid=6):
    size = rng.randint(1, grid)
    west, south = (rng.choice([(grid - size) // 2, rng.randint(0, grid - size)]) for _ in "xy")
    if rng.random() < 0.5:
        ring = [(0, 0), (size, 0), (size, size), (0, size)][::rng.choice([1, -1])]
    else:
        ring = [(rng.randint(0, size), rng.randint(0, size)) for _ in range(rng.choice([3, 3, 4, 7]))]
    return tuple((west + x, south + y) for x, y in ring + ring[:rng.randint(0, 1)])


def with_more_corners(ring):
    """Returns the same shape from another start, with each point of the grid that it passes."""
    points = []
    for (ax, ay), (bx, by) in ground.edges(ring):
        count = math.gcd(bx - ax, by - ay)
        for step in range(count):
            point = (ax + (bx - ax) * step // count, ay + (by - ay) * step // count)
            points += [point] * rng.choice([1, 1, 1, 2])
    start = rng.randrange(len(points))
    return tuple(points[start:] + points[:start])


def crowd():
    """Returns many rings that don't cross, and sometimes one among them that may."""
    rings = []
    for ring in (random_ring(grid=9) for _ in range(60)):
        if not ring_fault(0, ring) and not any(pair_fault(0, ring, 0, other) for other in rings):
            rings.append(ring)
    rings = [with_more_corners(ring) if rng.random() < 0.2 else ring for ring in rings]
    if rng.random() < 0.3:
        rings.insert(rng.randrange(len(rings)), random_ring(grid=9))
    return rings


@functools.cache
def pinched_rings():
    """Returns each well-drawn ring of two triangles that meet in the middle of a block of nine."""
    hub = (1, 1)
    rim = [point for point in itertools.product(range(3), repeat=2) if point != hub]
    rings = [(hub, a, b, hub, c, d) for a, b, c, d in itertools.permutations(rim, 4) if a < c]
    return [ring for ring in rings if not ring_fault(0, ring)]


def pinched_pair():
    """Returns two rings that meet where each touches itself, and cover no ground that says they cross."""
    while True:
        rings = rng.choices(pinched_rings(), k=2)
        if ground.relation(*rings) != "crossing":
            seen["pinched", ground.relation(*rings) == "apart", ground.passes_through(*rings, (1, 1))] += 1
            return rings


def cut_into_blocks(ring, count):
    """Cuts a convex ring into at most this many, between points of the grid."""
    points = tuple(dict.fromkeys(with_more_corners(ring)))
    end = rng.randrange(1, len(points))
    first, rest = points[:end + 1], points[end:] + points[:1]
    if count == 1 or ground.is_flat(first) or ground.is_flat(rest):
        return [ring]
    return [first[::rng.choice([1, -1])], *cut_into_blocks(rest, count - 1)]


def district():
    """Returns an outline with its blocks, and some of theirs. One may be missing, or be a stray."""
    rings = [((1, 1), (5, 1), (5, 4), (1, 4))]
    undivided = list(rings)
    for _ in range(3):
        blocks = cut_into_blocks(undivided.pop(rng.randrange(len(undivided))), rng.randint(2, 3))
        undivided += blocks
        rings += [block for block in blocks if block not in rings]
    if len(rings) > 1 and rng.random() < 0.5:
        rings.remove(rng.choice(rings))
    rings += rng.choice([[], [], [((0, 0), (9, 0), (9, 9), (0, 9))], [random_ring(grid=9)]])
    return rng.sample(rings, len(rings))


def mosaic():
    """Returns triangles that tile a block, mostly open along some side, and perhaps another ring."""
    tiles = [rng.sample([(x, y), (x + 1, y + 1), corner], 3)
             for x in (1, 2, 3) for y in (1, 2) for corner in [(x + 1, y), (x, y + 1)]]
    rings = [tuple(tile + tile[:rng.random() < 0.1]) for tile in tiles]
    rings += rng.choice([[], [], [], [((1, 1), (4, 1), (4, 3), (1, 3))], [random_ring(grid=9)]])
    return rng.sample(rings, len(rings) - rng.randint(0, 2))


# Each keeps the grid's shapes and directions. The last ones are beyond floats, and beyond 64 bits.
SPELLINGS = [
    lambda x, y: f"[{x},{y}]",
    lambda x, y: f"[{x - 3}e-1,{y - 3}.0E+2,12.50]",
    lambda x, y: f"[-122.419{9 - x}0,37.774{y}00]",
    lambda x, y: f"[{x}e-7,{y - 3}e-7]",
    lambda x, y: f"[0.1000000000000000000000000{x},51.5000000000000000{y}]",
    lambda x, y: f"[{x}e18,{x + y}]",
]


def nested(items, spell):
    """Writes lists of points, or lists of those, with no spaces."""
    return "[" + ",".join(spell(*item) if item and isinstance(item[0], int) else nested(item, spell)
                          for item in items) + "]"


def split_up(items):
    ends = sorted(rng.sample(range(1, len(items)), rng.randint(0, min(2, len(items) - 1))))
    return [items[start:end] for start, end in zip([0] + ends, ends + [len(items)])]


# Some of the map's text, as it's given and as it's expected back.
Excerpt = namedtuple("Excerpt", "given expected")


def kept(text):
    return Excerpt(text, text)


def space():
    return rng.choice(["", "", "", " ", "\t", "\n", "\r\n  "])


def bracketed(brackets, items):
    gaps = [(space(), space()) for _ in items]

    def joined(texts):
        spaced = (before + text + after for text, (before, after) in zip(texts, gaps))
        return brackets[0] + ",".join(spaced) + brackets[1]

    return Excerpt(joined(item.given for item in items), joined(item.expected for item in items))


def json_object(**members):
    items = []
    for name, value in rng.sample(list(members.items()), len(members)):
        if rng.random() < 0.05:
            items.append(kept(f'"{name}":{DECOY}'))  # The last member with a name is the one that counts.
        label = f'"{name}"{space()}:{space()}'
        items.append(Excerpt(label + value.given, label + value.expected))
    return bracketed("{}", items)


# These look like polygons in need of repair, but aren't a feature's.
DECOY = '{"type":"Polygon","coordinates":[[[0,0],[0,1],[1,1]]]}'
WITHOUT_RINGS = ['{"type":"MultiLineString","coordinates":[[[0,0],[0,9],[9,9]]]}',
             '{"type":"Point","coordinates":[1, 2]}', '{"type":"Polygon","coordinates":[ [] ]}']


def surface(rings, polygons, spell):
    """`polygons` is what the surface should be left with, or none if it has to stay as it is."""
    kind = rng.choice(["Polygon", "MultiPolygon"])
    usual = rings if kind == "Polygon" else split_up(rings)
    compact = nested(rng.choice([usual, usual, usual, rings, [[], [split_up(rings)]]]), spell)
    given = rng.choice([compact, re.sub(r"[][,]", lambda mark: space() + mark[0] + space(), compact)]).strip()
    new_kind, coordinates = kind, given
    if polygons is not None:
        new_kind = "MultiPolygon" if len(polygons) > 1 else kind
        wanted = nested(polygons[0] if polygons and new_kind == "Polygon" else polygons, spell)
        coordinates = given if wanted == compact else wanted
        seen[kind, min(len(polygons), 2)] += 1
        seen["layout kept"] += coordinates != wanted
    return json_object(type=Excerpt(f'"{kind}"', f'"{new_kind}"'), coordinates=Excerpt(given, coordinates),
                       bbox=kept("[0, 0.0, 9,9]"))


def collection(parts):
    parts = [collection([part]) if rng.random() < 0.2 else part for part in parts]
    parts.insert(rng.randint(0, len(parts)), kept(rng.choice(WITHOUT_RINGS)))
    return json_object(type=kept('"GeometryCollection"'), geometries=bracketed("[]", parts))


def feature(rings, polygons, spell):
    positions = list(range(len(rings)))
    is_collection = rng.random() < 0.3
    surfaces = [surface([rings[at] for at in run], polygons and [polygons[at] for at in run if at in polygons], spell)
             for run in (split_up(positions) if is_collection else [positions])]
    return json_object(type=kept('"Feature"'), geometry=collection(surfaces) if is_collection else surfaces[0],
                       properties=kept(f'{{"km":{len(rings)}.10, "note":"\\"]}}", "geometry":{DECOY}}}'))


def on_map(point, spell):
    """Where a spelling puts a point, which may be between those of the grid."""
    origin, east, north = (json.loads(spell(*p), parse_float=Fraction)[:2] for p in [(0, 0), (1, 0), (0, 1)])
    return tuple(o + point[0] * (e - o) + point[1] * (n - o) for o, e, n in zip(origin, east, north))


def decimals_for_cuts(rings, spell):
    numbers = [number for ring in rings for point in ring for number in on_map(point, spell)]
    return next(decimals for decimals in itertools.count(7) if all(round(n, decimals) == n for n in numbers))


def check_line(line, fault, spell, decimals):
    words, _, listed = line.partition(" at ")
    assert words == fault.words
    printed = [(Fraction(x), Fraction(y)) for x, y in re.findall(r"\[(\S+), (\S+)\]", listed)]
    places = set(printed)
    cuts = [tuple(round(Fraction(n), decimals) for n in on_map(cut, spell)) for cut in fault.cuts]
    corners = {on_map(corner, spell) for corner in fault.corners}
    assert len(places) == len(printed), "a place is listed twice"
    assert places <= {*cuts, *corners}, "nothing is wrong at that place"
    assert bool(places) == ("area" not in words and "filled" not in words), "the crew needs a place to go"
    if listed.endswith(" and more places"):
        # Those that are listed stand for ten that were found. The search stops at its eleventh cut.
        assert len(places) <= 10 <= sum(place in places for place in [*cuts, *corners])
        assert len(cuts) > 10 or {*cuts, *corners} - places, "there are no more places"
    else:
        assert len(places) <= 10 and places >= set(cuts), "a cut is left out"
    seen["cuts at one place"] += len(set(fault.cuts)) < len(cuts)
    seen["cuts that round to one place"] += len(set(cuts)) < len(set(fault.cuts))
    seen[re.sub(r"\d+", "N", words), "at a corner" if places - set(cuts) else "elsewhere"] += 1


# This crosses itself, though it winds just once around all that it encloses. Few random rings do.
PROPELLER = ((0, 2), (4, 2), (4, 4), (0, 0), (2, 0), (2, 4))

zones = [[random_ring() for _ in range(rng.randint(1, 4))] for _ in range(2000)]
zones += [crowd() for _ in range(60)]
zones += [pinched_pair() for _ in range(300)]
zones += [district() for _ in range(200)]
zones += [mosaic() for _ in range(200)]
zones += [[PROPELLER], [with_more_corners(PROPELLER)]]
given, expected, reports = [], [], []
line_number = 2
for number, rings in enumerate(zones, 1):
    spell = rng.choice(SPELLINGS)
    faults = find_faults(rings)
    polygons = None if faults else repair(rings)
    before, after = feature(rings, polygons, spell)
    given.append(before)
    expected.append(after)
    if faults:
        reports.append((number, line_number, faults, spell, decimals_for_cuts(rings, spell)))
    else:
        seen[len(polygons), len(rings) - len(polygons)] += 1
    seen["crowded", bool(faults)] += len(rings) > 8
    line_number += before.count("\n") + 1

output, report = program.run("random zones", given, exit_code=1)
assert len(json.loads(output)["features"]) == len(given)
at = output.index("\n") + 1
for before, wanted in zip(given, expected):
    found = output[at:at + len(wanted)]
    assert found == wanted, f"given {before}\nexpected {wanted}\nfound {found}"
    at += len(wanted) + len(",\n")
assert output == program.map_of(expected)

*entries, summary = re.split(r"\n(?! )", report.rstrip("\n"))
assert [int(entry.split()[1]) for entry in entries] == [number for number, *_ in reports]
for entry, (number, line_number, faults, spell, decimals) in zip(entries, reports):
    title, *lines = entry.split("\n  ")
    try:
        assert title == f"Feature {number} (line {line_number}) needs redrawing:"
        assert len(lines) == len(faults)
        for line, fault in zip(lines, faults):
            check_line(line, fault, spell, decimals)
    except AssertionError:
        print(f"given {given[number - 1]}\nexpected {faults}\nfound {entry}")
        raise

changed = sum(before != after for before, after in zip(given, expected))
assert summary == (f"{len(given)} features: {changed} repaired, {len(given) - changed - len(reports)} "
                   f"needed no repair, {len(reports)} reported and left as is")

# The maps have to include separate zones, holes, both at once, and each kind of surface and fault.
assert len(reports) > 100 and all(seen[kind] > 10 for kind in [
    (2, 0), (1, 1), (2, 1), "a hole in an island", ("crowded", False), ("crowded", True), "layout kept",
    *itertools.product(["Polygon", "MultiPolygon"], [0, 1, 2]),
    ("pinched", True, True), ("pinched", True, False), ("pinched", False, False),
    "cuts at one place", "cuts that round to one place",
    *itertools.product(["filled at depth"], [0, 1, 2]),
    ("ring N and earlier open rings may be pieces of one boundary, meeting", "at a corner"), "two halves",
    ("ring N encloses no area", "elsewhere"),
    ("rings N and N enclose the same area", "elsewhere"),
    ("ring N doubles back on itself", "at a corner"),
    *itertools.product(["ring N crosses itself", "ring N crosses ring N"], ["at a corner", "elsewhere"]),
]), seen
