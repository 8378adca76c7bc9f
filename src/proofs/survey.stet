part of survey

spec fn are_uncut(shapes: [Shape], first: Int, second: Int) -> Bool {
  0 <= first < shapes.size
    and 0 <= second < shapes.size
    and never_cut(shapes[first].ring.corners, shapes[second].ring.corners)
}

spec fn is_around(extent: bounds.Bounds, corners: [Point]) -> Bool {
  every at in 0..corners.size { extent.holds(plane.edge_of(corners, at)) }
}

// It's enough to compare the rings whose boxes meet, and each two of them once.
proof fn no_outlines_cut(outlines: [List<Point>], shapes: [Shape], extents: [bounds.Bounds]) {
  require are_traced(shapes, outlines), extents.size == shapes.size
  require every at, shape in shapes { is_around(extents[at], shape.ring.corners) }
  require every first in 0..shapes.size {
    every second in first + 1..shapes.size {
      if extents[second].shares_a_point(extents[first]) { are_uncut(shapes, first, second) }
    }
  }

  claim every first in outlines {
    every second in outlines { never_cut(first, second) }
  }

  prove every first in 0..shapes.size {
    every second in 0..shapes.size { never_cut(outlines[first], outlines[second]) }
  } by {
    rings_apart_never_cut(
      shapes[first].ring.corners,
      extents[first],
      shapes[second].ring.corners,
      extents[second],
    )
    same_edges_never_cut(outlines[first], shapes[first].ring, outlines[second], shapes[second].ring)
  }
}

proof fn rings_apart_never_cut(
  first: [Point],
  box: bounds.Bounds,
  second: [Point],
  other_box: bounds.Bounds,
) {
  require is_around(box, first), is_around(other_box, second)
  claim other_box.shares_a_point(box) or never_cut(first, second)
  claim never_cut(first, second) == never_cut(second, first)

  prove every at in 0..first.size {
    other_box.shares_a_point(box) or plane.misses(plane.edge_of(first, at), second)
  } by {
    prove every other in 0..second.size {
      other_box.shares_a_point(box)
        or not plane.edge_of(first, at).passes_through(plane.edge_of(second, other))
    } by {
      bounds.boxes_of_a_cut_meet(
        box,
        plane.edge_of(first, at),
        other_box,
        plane.edge_of(second, other),
      )
    }
  }
}

proof fn same_edges_never_cut(
  first: [Point],
  first_ring: Ring,
  second: [Point],
  second_ring: Ring,
) {
  require first_ring.has_edges_of(first), second_ring.has_edges_of(second)
  require never_cut(first_ring.corners, second_ring.corners)
  claim never_cut(first, second)
}
