"""Slow, exact geometry on a small grid, for the models. A ring is a tuple of whole (x, y) points.

It cuts the plane into upright strips with exact fractions, takes one point from every part of the
ground, and counts how often each ring winds around it. The program works quite differently.
"""
import functools
import itertools
import math
from fractions import Fraction


def edges(ring):
    return [(a, b) for a, b in zip(ring, ring[1:] + ring[:1]) if a != b]


# These two are called millions of times, so they keep to whole numbers where they can.
def height(edge, x):
    (ax, ay), (bx, by) = edge
    width = (bx - ax) * x.denominator
    return Fraction(ay * width + (by - ay) * (x.numerator - ax * x.denominator), width)


def spans(edge, x):
    return (edge[0][0] * x.denominator < x.numerator) != (edge[1][0] * x.denominator < x.numerator)


def midpoints(values):
    values = sorted(set(values))
    return [Fraction(a + b, 2) for a, b in zip(values, values[1:])]


def sample_points(rings):
    sloped = [e for ring in rings for e in edges(ring) if e[0][0] != e[1][0]]
    xs = [x for ring in rings for x, _ in ring]
    for e, f in itertools.combinations(sloped, 2):
        gap, next_gap = (height(e, x) - height(f, x) for x in (0, 1))
        if gap != next_gap:
            x = gap / (gap - next_gap)
            if spans(e, x) and spans(f, x):
                xs.append(x)
    return [(x, y) for x in midpoints(xs)
            for y in midpoints(height(e, x) for e in sloped if spans(e, x))]


def winding(ring, x, y):
    return sum(1 if e[0][0] > e[1][0] else -1
               for e in edges(ring) if spans(e, x) and height(e, x) > y)


@functools.cache
def steps(ring):
    """On this grid, every edge is a whole number of steps between neighboring points in its line."""
    found = []
    for (ax, ay), (bx, by) in edges(ring):
        on_edge = [(x, y) for x in range(min(ax, bx), max(ax, bx) + 1)
                   for y in range(min(ay, by), max(ay, by) + 1)
                   if (x - ax) * (by - ay) == (y - ay) * (bx - ax)]
        found += zip(on_edge, on_edge[1:])
    return found


def grid_points(ring):
    return {point for step in steps(ring) for point in step}


def retraced_points(ring):
    return {point for step in steps(ring) if steps(ring).count(step) > 1 for point in step}


def doubled_area(ring):
    return sum(ax * by - ay * bx for (ax, ay), (bx, by) in edges(ring))


def is_flat(ring):
    return all(doubled_area(corners) == 0 for corners in itertools.combinations(set(ring), 3))


def visits(ring, point):
    """Returns the angles of the way in and the way out, for each time that a ring is at a point."""
    def angle(toward):
        return math.atan2(toward[1] - point[1], toward[0] - point[0])

    sides = edges(ring)
    return [sorted((angle(a), angle(after if b == point else b)))
            for (a, b), (_, after) in zip(sides, sides[1:] + sides[:1])
            if a != point and point in grid_points((a, b))]


def passes_through(first, second, point):
    """Whether a ring goes from one side of a ring to the other at a point. They may be one ring."""
    return any(a < c < b < d or c < a < d < b
               for a, b in visits(first, point) for c, d in visits(second, point))


def self_cuts(ring):
    return cuts(itertools.combinations(edges(ring), 2))


@functools.cache
def is_well_drawn(ring):
    windings = {winding(ring, *point) for point in sample_points([ring])} - {0}
    return (windings in ({1}, {-1}) and not retraced_points(ring) and not self_cuts(ring)
            and not any(passes_through(ring, ring, corner) for corner in ring))


def kinds_of_ground(first, second, points):
    """Whether some of the points are in both rings, in the first alone, and in the second alone."""
    kinds = {(winding(first, *point) != 0, winding(second, *point) != 0) for point in points}
    return (True, True) in kinds, (True, False) in kinds, (False, True) in kinds


@functools.cache
def relation(first, second):
    """How the first of two well-drawn rings lies to the second."""
    shared, first_only, second_only = kinds_of_ground(first, second, sample_points([first, second]))
    if not shared:
        return "apart"
    return [["same", "inside"], ["around", "crossing"]][first_only][second_only]


def is_covered(ring, others):
    """Whether every part of a ring's ground is in one of the others too."""
    return all(any(winding(other, *point) for other in others)
               for point in sample_points([ring, *others]) if winding(ring, *point))


def cuts(edge_pairs):
    """Returns a point for each pair that passes through each other, away from their ends."""
    found = []
    for ((ax, ay), (bx, by)), ((cx, cy), (dx, dy)) in edge_pairs:
        turn = (bx - ax) * (dy - cy) - (by - ay) * (dx - cx)
        if turn:
            along = Fraction((cx - ax) * (dy - cy) - (cy - ay) * (dx - cx), turn)
            along_other = Fraction((cx - ax) * (by - ay) - (cy - ay) * (bx - ax), turn)
            if 0 < along < 1 and 0 < along_other < 1:
                found.append((ax + along * (bx - ax), ay + along * (by - ay)))
    return found


def points_around(center, rings):
    """Returns a point in each part of the ground that reaches a point of the grid."""
    x, y = center
    directions = {(1, 0), (0, 1), (-1, 0), (0, -1)} | {
        (end[0] - x, end[1] - y)
        for ring in rings for step in steps(ring) if center in step for end in step if end != center}
    turn = sorted(directions, key=lambda direction: math.atan2(*direction))
    return [(x + Fraction(ax + bx, 10**6), y + Fraction(ay + by, 10**6))
            for (ax, ay), (bx, by) in zip(turn, turn[1:] + turn[:1])]
