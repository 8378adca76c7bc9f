import ./shapes { edge, point, points }

fn ring(written: Str) -> Ring {
  Ring.through(points(written)) else panic("the ring isn't flat")
}

test "repeated points and the closing point aren't corners" {
  expect ring("0,0 0,0 4,0 4,0 4,4 0,0 0,0").corners == points("0,0 4,0 4,4")
}

test "points on one line make no ring" {
  expect Ring.through(points(each("", "1,1", "1,1 1,1 1,1", "0,0 2,2 0,0", "0,0 2,2 1,1 5,5")))
    is none
}

test "a ring that's well drawn has a direction, wherever it starts" {
  square = "0,0 2,0 4,0 4,4 0,4"
  with_pocket = "4,0 8,2 8,8 0,8 0,2 4,0 3,4 5,4"
  two_lobes = "0,0 4,1 4,3 0,0 -4,3 -4,1"
  touching_an_edge = "0,0 8,0 8,4 4,0 0,4"
  corners = points(each(square, with_pocket, two_lobes, touching_an_edge))
  start = each(0..corners.size)
  rotated = corners[start..] + corners[..start]
  forward = try Ring.through(rotated)
  backward = try Ring.through(rotated.reversed())
  expect forward.find_flaw() is none and forward.is_counterclockwise()
  expect backward.find_flaw() is none and not backward.is_counterclockwise()
}

test "a bow tie crosses itself, between corners or at one" {
  expect ring("0,0 4,4 4,0 0,4").find_flaw()
    == :crosses_itself([:cut(edge("0,0 4,4"), edge("4,0 0,4"))])
  expect ring(each("0,0 2,2 4,4 4,0 0,4", "0,0 2,2 4,4 4,0 2,2 0,4")).find_flaw()
    == :crosses_itself([:corner(point(2, 2))])
}

// Its three blades all run the same way, so all of the ground is plainly inside or outside.
test "a propeller crosses itself, whether or not its hub is written as a corner" {
  expect ring("-4,0 4,0 4,4 -4,-4 0,-4 0,4").find_flaw() is some(:crosses_itself([:cut(_, _), ..]))
  with_hubs = "-4,0 0,0 4,0 4,4 0,0 -4,-4 0,-4 0,0 0,4"
  with_two_hubs = "-4,0 4,0 4,4 0,0 -4,-4 0,-4 0,0 0,4"
  expect ring(each(with_hubs, with_two_hubs)).find_flaw() == :crosses_itself([:corner(point(0, 0))])
}

test "the same three blades, drawn one after another, only touch" {
  expect ring("0,0 4,0 4,4 0,0 0,4 -4,0 0,0 -4,-4 0,-4").find_flaw() is none
}

test "a spike, or a second lap, doubles back" {
  expect ring("0,0 4,0 4,4 6,6 4,4 0,4").find_flaw() == :doubles_back([:corner(point(4, 4))])
  expect ring("0,0 6,0 4,0 4,4").find_flaw() == :doubles_back([:corner(point(4, 0))])
  expect ring("0,0 4,0 4,4 0,0 4,0 4,4").find_flaw() is some(:doubles_back(_))
}

test "a ring that's joined to its hole by a bridge doubles back" {
  expect ring("0,0 9,0 9,9 0,9 0,0 3,3 3,6 6,6 6,3 3,3").find_flaw()
    == :doubles_back([:corner(point(0, 0)), :corner(point(3, 3))])
}

test "a point that's level with corners is inside or outside as any other is" {
  crown = ring("0,0 12,0 12,8 9,4 6,8 3,4 0,8")
  for inside in points("1,4 6,4 11,4 6,7") { expect crown.encloses(inside) }
  for outside in points("-1,4 3,8 3,5 -1,0 13,4") { expect not crown.encloses(outside) }
}
