import ./shapes { point, points }

// The corners of some rings. One that runs clockwise takes ground away.
fn corners_of(rings: [Str]) -> List<Corner> {
  rings.flat_map(written => {
    ring = points(written)
    List.filled_by(ring.size, at => Corner {
      at: Spot(ring[at]),
      incoming: Edge { from: ring[(at + ring.size - 1) % ring.size], to: ring[at] },
      outgoing: Edge { from: ring[at], to: ring[(at + 1) % ring.size] },
    })
  })
}

test "a region is measured from its corners, in any order" {
  var corners = corners_of(["5,1 5,5 1,5 1,2"])
  corners.swap(0, each(0..4))
  expect doubled_area(corners).compare(Fraction(:small(28))) == 0
  expect westmost(corners) == Spot(point(1, 2))
}

test "a corner that a hole takes away isn't the westmost point" {
  corners = corners_of(["0,0 4,0 4,4 0,4", "0,0 0,1 0,4 1,4 3,0"])
  expect doubled_area(corners).compare(Fraction(:small(16))) == 0
  expect westmost(corners) == Spot(point(1, 4))
}

test "a region that's all taken away has no area and no point" {
  corners = corners_of(["0,0 4,0 4,4 0,4", "0,0 0,4 4,4", "0,0 4,4 4,0"])
  expect doubled_area(corners).is_zero() and westmost(corners) is none
}
