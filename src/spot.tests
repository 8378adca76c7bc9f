import ./shapes { edge }

test "two lines meet at an exact spot, whichever way their edges run" {
  found =
    Spot.where_lines_meet(edge(each("0,0 3,0", "3,0 0,0")), edge(each("0,-2 1,1", "1,1 0,-2")))
  expect found.x.compare(Fraction(:small(2), :small(3))) == 0 and found.y.is_zero()
}
