import ./numeral
import ./shapes { edge, point, points }

expect side(point(0, 0), point(4, 0), point(9, 1)) == :left
expect side(point(0, 0), point(4, 0), point(9, 0)) == :in_line
expect side(point(0, 0), point(4, 0), point(9, -1)) == :right

fn magnified(x: i8, y: i8) -> Point {
  factor = numeral.power_of_ten(17)
  Point { x: Whole.from_big(factor.mul_int(x)), y: Whole.from_big(factor.mul_int(y)) }
}

test "large numbers give the same sides as small ones" (a: (i8, i8), b: (i8, i8), c: (i8, i8)) {
  expect side(magnified(a.0, a.1), magnified(b.0, b.1), magnified(c.0, c.1))
    == side(point(a.0, a.1), point(b.0, b.1), point(c.0, c.1))
}

test "a ring has a direction, though its area is too large for 128 bits" {
  far = 4_000_000_000_000_000_000
  lap = [point(-far, -far), point(far, -far), point(far, far), point(-far, far)]
  laps = List.filled_by(40, at => lap[at % 4])
  area = numeral.power_of_ten(37).mul_int(128)
  expect doubled_ring_area(laps) == area and doubled_ring_area(laps.reversed()) == area.neg()
}

test "an edge has its ends and what's between them" {
  for on in points("0,0 2,1 4,2") { expect edge("4,2 0,0").has(on) }
  for off in points("-2,-1 2,2 6,3") { expect not edge("4,2 0,0").has(off) }
  expect not edge("0,0 0,2").has(point(0, 3))
}

test "edges that only meet don't cut" {
  expect edge("0,0 4,4").cuts(edge("0,4 4,0"))
  expect not edge("0,0 4,4").cuts(edge(each("0,4 2,2", "1,1 5,5", "4,4 5,0", "0,4 1,3")))
}

test "directions are ordered counterclockwise from east" {
  compass = points("1,0 1,1 0,1 -1,1 -1,0 -1,-1 0,-1 1,-1")
  first = each(0..8)
  second = each(0..8)
  expect is_earlier_around(point(0, 0), compass[first], compass[second]) == (first < second)
}
