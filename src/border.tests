import ./shapes { point, points }

const square = "0,0 4,0 4,4 0,4"

fn whole_border(written: Str) -> Border { Border(points(written), 0, 0) }

fn has_area(corners: [Corner], area: i32) -> Bool {
  region.doubled_area(corners).compare(Fraction(:small(2 * Int(area)))) == 0
}

// Either ring may be the one that's nudged.
fn shared_with_square(ring: Str, is_swapped: Bool) -> List<Corner> {
  (first, second) = if is_swapped { (ring, square) } else { (square, ring) }
  shared_corners(whole_border(first), whole_border(second))
}

test "shared ground has its area and its westmost point" {
  (ring, area, place) = each(
    ("3,1 7,1 7,3 3,3", 2, point(3, 1)),
    ("1,1 2,1 2,1 2,2 1,2 1,1", 1, point(1, 1)),
    ("4,4 0,4 0,0 4,0", 16, point(0, 0)),
    ("2,0 4,2 2,4 0,2", 8, point(0, 2)),
    ("1,-1 2,-1 2,5 1,5", 4, point(1, 0)),
    ("0,4 2,4 2,3 3,3 3,5 0,5", 1, point(2, 3)),
  )
  corners = shared_with_square(ring, each(false, true))
  expect has_area(corners, i32(area))
  westmost = region.westmost(corners) else panic("there's shared ground")
  expect westmost.x.compare(Fraction(place.x)) == 0 and westmost.y.compare(Fraction(place.y)) == 0
}

test "rings that only touch share nothing, on any side" {
  (x, y) = (each(-4, 0, 4), each(-4, 1, 4))
  if (x, y) == (0, 1) { return }
  ring = "{x},{y} {x + 4},{y} {x + 4},{y + 4} {x},{y + 4}"
  corners = shared_with_square(ring, each(false, true))
  expect has_area(corners, 0) and region.westmost(corners) is none
}

test "rings of different scales are compared exactly, however their boxes are rounded" {
  box_decimals = each(0, 1, 3, 30)
  sliver = Border(points("3999,0 8000,0 8000,4000 3999,4000"), 3, box_decimals)
  expect has_area(shared_corners(Border(points(square), 0, box_decimals), sliver), 4000)
}
