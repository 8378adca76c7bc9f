part of plane

// Neither of two edges that cut is wholly west or south of the other.
pub proof fn cutting_edges_overlap(edge: Edge, other: Edge) {
  require edge.passes_through(other)

  (a, b, c, d) = (edge.from.value(), edge.to.value(), other.from.value(), other.to.value())
  claim min(a.x, b.x) <= max(c.x, d.x) and min(c.x, d.x) <= max(a.x, b.x)
  claim min(a.y, b.y) <= max(c.y, d.y) and min(c.y, d.y) <= max(a.y, b.y)

  at_a = signed_area(other.from, other.to, edge.from)
  at_b = signed_area(other.from, other.to, edge.to)
  at_c = signed_area(edge.from, edge.to, other.from)
  at_d = signed_area(edge.from, edge.to, other.to)

  // The cut is a weighted mean of one edge's ends, and also of the other's.
  prove at_a - at_b == at_d - at_c
    and at_a * b.x - at_b * a.x == at_d * c.x - at_c * d.x
    and at_a * b.y - at_b * a.y == at_d * c.y - at_c * d.y
  if at_a > 0 {
    equal_means_overlap([-at_b, at_a, at_d, -at_c], a.x, b.x, c.x, d.x)
    equal_means_overlap([-at_b, at_a, at_d, -at_c], a.y, b.y, c.y, d.y)
  } else {
    equal_means_overlap([at_b, -at_a, -at_d, at_c], a.x, b.x, c.x, d.x)
    equal_means_overlap([at_b, -at_a, -at_d, at_c], a.y, b.y, c.y, d.y)
  }
}

proof fn equal_means_overlap(weights: [Int], a: Int, b: Int, c: Int, d: Int) {
  require weights.size == 4, every weight in weights { weight > 0 }
  require weights[0] + weights[1] == weights[2] + weights[3]
  require weights[0] * a + weights[1] * b == weights[2] * c + weights[3] * d
  claim min(a, b) <= max(c, d) and min(c, d) <= max(a, b)
}
