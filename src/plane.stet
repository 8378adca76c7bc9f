// Exact tests on points and edges. All of a feature's coordinates are scaled by one power of ten to
// make them whole, so nothing here is rounded.
part proofs/plane

import big
import ./whole { Whole }

pub data Point { x: Whole, y: Whole }
pub data Edge { from: Point, to: Point }

// A point, as claims see it.
pub spec data ExactPoint { x: Int, y: Int }

pub spec fn Point.value(self) -> ExactPoint { ExactPoint { x: @x.value(), y: @y.value() } }

// Where a point is, as seen by someone who walks along an edge.
pub type Side = left | in_line | right

// Orders points from south to north, and then from west to east.
pub fn Point.is_before(self, other: Point) -> Bool {
  if @y == other.y { @x.is_below(other.x) } else { @y.is_below(other.y) }
}

pub fn Point.minus(self, other: Point) -> Point {
  Point { x: @x.minus(other.x), y: @y.minus(other.y) }
}

pub fn Point.times(self, factor: Whole) -> Point {
  Point { x: @x.times(factor), y: @y.times(factor) }
}

// Twice the area of a triangle, which is positive if its corners run counterclockwise.
spec fn signed_area(a: Point, b: Point, c: Point) -> Int {
  (b.x.value() - a.x.value()) * (c.y.value() - a.y.value())
    - (b.y.value() - a.y.value()) * (c.x.value() - a.x.value())
}

// Says which side of the line through `from` and `to` the point is on.
pub fn side(from: Point, to: Point, point: Point) -> Side {
  claim (result == :left) == (signed_area(from, to, point) > 0)
  claim (result == :right) == (signed_area(from, to, point) < 0)

  if from.x is :small(from_x)
      and from.y is :small(from_y)
      and to.x is :small(to_x)
      and to.y is :small(to_y)
      and point.x is :small(x)
      and point.y is :small(y) {
    area = i128(to_x - from_x) * (y - from_y) - i128(to_y - from_y) * (x - from_x)
    return if area > 0 { :left } else if area < 0 { :right } else { :in_line }
  }

  area = doubled_area(from, to, point)
  if area.is_zero() { :in_line } else if area.negative { :right } else { :left }
}

fn doubled_area(a: Point, b: Point, c: Point) -> big.Integer {
  claim result.value() == signed_area(a, b, c)

  x = a.x.to_big()
  y = a.y.to_big()
  b.x.to_big().sub(x).mul(c.y.to_big().sub(y)).sub(b.y.to_big().sub(y).mul(c.x.to_big().sub(x)))
}

// Twice the area that a line from the origin sweeps, as it follows the points in order.
pub spec fn swept_area(points: [ExactPoint]) -> Int {
  if points.size < 2 { return 0 }
  swept_area(points[..points.size - 1]) + cross(points[points.size - 2], points[points.size - 1])
}

pub spec fn cross(a: ExactPoint, b: ExactPoint) -> Int { a.x * b.y - a.y * b.x }

// Twice the area of an open or a closed ring, which is positive if it runs counterclockwise.
pub spec fn ring_area(points: [ExactPoint]) -> Int {
  if points.size == 0 {
    0
  } else {
    swept_area(points) + cross(points[points.size - 1], points[0])
  }
}

pub spec fn values(points: [Point]) -> [ExactPoint] { points.map(point => point.value()) }

// Takes the points of an open or a closed ring.
pub fn doubled_ring_area(points: [Point]) -> big.Integer {
  require not points.is_empty()

  claim result.value() == ring_area(values(points))

  // The area is the sum of these. Only what doesn't fit in the first is added to the second.
  var small: i128 = 0, large = big.Integer.from_int(0)
  origin = Point { x: :small(0), y: :small(0) }
  for at, to in points {
    invariant small + large.value()
      == if at == 0 {
        0
      } else {
        cross(points[points.size - 1].value(), points[0].value()) + swept_area(values(points)[..at])
      }

    from = points[if at == 0 { points.size - 1 } else { at - 1 }]
    if from.x is :small(from_x)
        and from.y is :small(from_y)
        and to.x is :small(to_x)
        and to.y is :small(to_y)
        and small.checked_add(i128(from_x) * to_y - i128(from_y) * to_x) is some(sum) {
      small = sum
    } else {
      large = large.add(doubled_area(origin, from, to))
    }
  }

  large.add(big.Integer.from_i128(small))
}

// Takes the points of an open or a closed ring, and drops those that make an edge of no length.
pub fn corners_of(take points: List<Point>) -> List<Point> {
  points.dedup()
  if points.size > 1 and points.first() == points.last() { _ = points.pop() }
  points
}

// Whether the point is on the edge, which includes its ends.
pub fn Edge.has(self, point: Point) -> Bool {
  is_between(point.x, @from.x, @to.x)
    and is_between(point.y, @from.y, @to.y)
    and side(@from, @to, point) == :in_line
}

fn is_between(number: Whole, a: Whole, b: Whole) -> Bool {
  not (number.is_below(a) and number.is_below(b))
    and not (a.is_below(number) and b.is_below(number))
}

// Each edge's ends are strictly on opposite sides of the other.
pub spec fn Edge.passes_through(self, other: Edge) -> Bool {
  are_opposite(signed_area(@from, @to, other.from), signed_area(@from, @to, other.to))
    and are_opposite(
      signed_area(other.from, other.to, @from),
      signed_area(other.from, other.to, @to),
    )
}

spec fn are_opposite(a: Int, b: Int) -> Bool { a < 0 < b or b < 0 < a }

// The edge from the point at `at` to the next, or from the last point to the first.
pub spec fn edge_of(points: [Point], at: Int) -> Edge {
  require 0 <= at < points.size

  Edge { from: points[at], to: points[if at + 1 < points.size { at + 1 } else { 0 }] }
}

// No edge of one ring passes through an edge of the other.
pub spec fn never_cut(first: [Point], second: [Point]) -> Bool {
  every at in 0..first.size { misses(edge_of(first, at), second) }
}

pub spec fn misses(edge: Edge, ring: [Point]) -> Bool {
  every at in 0..ring.size { not edge.passes_through(edge_of(ring, at)) }
}

// Whether two edges pass through each other, at a point that's an end of neither.
pub fn Edge.cuts(self, other: Edge) -> Bool {
  claim result == @passes_through(other)

  @separates(other) and other.separates(self)
}

fn Edge.separates(self, other: Edge) -> Bool {
  (side(@from, @to, other.from), side(@from, @to, other.to)) is (:left, :right) | (:right, :left)
}

// Whether a line from `center` that starts out due east, and turns counterclockwise, reaches `a`
// before `b`.
pub fn is_earlier_around(center: Point, a: Point, b: Point) -> Bool {
  a_is_in_first_half = center.is_before(a)
  if a_is_in_first_half != center.is_before(b) { return a_is_in_first_half }
  side(center, a, b) == :left
}
