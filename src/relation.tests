import ./shapes { edge, point, points }

const zone = "0,0 8,0 8,8 0,8"
const zone_with_pocket = "0,0 4,0 3,4 5,4 4,0 8,0 8,8 0,8"

// Each call tries the ring in both directions.
fn either_way(written: Str) -> Ring {
  corners = points(written)
  Ring.through(if each(false, true) { corners.reversed() } else { corners })
    else panic("the ring isn't flat")
}

test "a ring is inside another, even if they touch" {
  clear = "2,2 4,2 4,4"
  at_a_point = "4,0 5,2 3,2"
  at_every_corner = "4,0 8,4 4,8 0,4"
  along_two_edges = "0,0 3,0 3,3 0,3"
  inner = either_way(each(clear, at_a_point, at_every_corner, along_two_edges, zone_with_pocket))
  outer = either_way(zone)
  expect relate(inner, outer) == :first_inside
  expect relate(outer, inner) == :second_inside
}

test "neighbors are apart, even if they touch" {
  neighbor = either_way(each("9,0 12,0 12,3", "8,8 9,8 9,9", "8,4 12,2 12,6", "8,2 12,2 12,9 8,9"))
  expect relate(either_way(zone), neighbor) == :apart
}

test "a ring in a bay or a pocket is apart, even if all of its corners are on the other" {
  expect relate(either_way("0,0 8,0 8,8 4,4 0,8"), either_way("0,8 4,4 8,8")) == :apart
  expect relate(either_way(zone_with_pocket), either_way("4,0 3,4 5,4")) == :apart
}

test "the same area may be drawn with other points" {
  expect relate(either_way(zone), either_way("8,8 0,8 0,3 0,0 8,0")) == :same_area
}

test "rings cross between their corners" {
  first = try Ring.through(points("6,2 10,2 6,6"))
  expect relate(first, try Ring.through(points(zone)))
    == :crossing([:cut(edge("6,2 10,2"), edge("8,0 8,8")), :cut(edge("10,2 6,6"), edge("8,0 8,8"))])
}

test "rings cross at their corners" {
  expect relate(either_way(zone), either_way("8,2 10,4 8,6 6,4"))
    == :crossing([:corner(point(8, 2)), :corner(point(8, 6))])
}

test "rings cross along a shared stretch" {
  park = either_way("6,1 8,1 8,2 10,2 10,4 8,4 8,5 6,5")
  expect relate(either_way(zone), park) == :crossing([:corner(point(8, 2)), :corner(point(8, 4))])
}

// Each ring has two lobes that meet at 2,2, and they share no ground.
test "rings that pass through each other cross, whether or not the place is written as a corner" {
  other = either_way("4,1 2,2 1,1 1,2 3,2")
  expect relate(either_way("2,0 2,3 4,4 2,2 3,1"), other) is :crossing([:cut(_, _)])
  expect relate(either_way("2,0 2,2 2,3 4,4 2,2 3,1"), other) == :crossing([:corner(point(2, 2))])
}
