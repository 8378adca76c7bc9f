part of ring

spec fn has_step(points: [Point], from: Point, to: Point) -> Bool {
  any at in 1..points.size { points[at - 1] == from and points[at] == to }
}

proof fn dedup_keeps_the_start(points: [Point]) {
  require points.size > 0
  decreases points.size
  claim points.deduped()[0] == points[0]

  if points.size > 1 { dedup_keeps_the_start(points[..points.size - 1]) }
}

proof fn dedup_keeps_steps(points: [Point], at: Int) {
  require 1 <= at < points.size, points[at - 1] != points[at]
  decreases points.size
  claim has_step(points.deduped(), points[at - 1], points[at])

  if at < points.size - 1 { dedup_keeps_steps(points[..points.size - 1], at) }
}

proof fn corners_keep_edges(points: [Point], ring: Ring) {
  kept = points.deduped()

  require kept.size > 1
  require ring.corners == if kept[0] == kept[kept.size - 1] { kept[..kept.size - 1] } else { kept }

  claim ring.has_edges_of(points)

  dedup_keeps_the_start(points)
  prove every at in 1..kept.size {
    edge_of(ring.corners, at - 1) == Edge { from: kept[at - 1], to: kept[at] }
  }

  prove every at in 1..points.size {
    if points[at - 1] != points[at] { has_step(kept, points[at - 1], points[at]) }
  } by {
    dedup_keeps_steps(points, at)
  }

  prove points[0] == points[points.size - 1]
    or edge_of(ring.corners, kept.size - 1) == edge_of(points, points.size - 1)
}
