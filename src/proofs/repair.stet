part of repair

proof fn mending_keeps_the_area(ring: [Position], decimals: Int) {
  require ring.size > 0

  points = scaled(ring, decimals)
  claim plane.ring_area(scaled(writing.mended(ring, false), decimals)) == plane.ring_area(points)
  claim plane.ring_area(scaled(writing.mended(ring, true), decimals)) == -plane.ring_area(points)

  closed = scaled(writing.mended(ring, false), decimals)
  prove closed == points or closed == points + [points[0]]
  prove scaled(writing.mended(ring, true), decimals) == closed.reversed()
  reversing_negates_the_sweep(closed)
}

proof fn reversing_negates_the_sweep(points: [ExactPoint]) {
  decreases points.size
  claim plane.swept_area(points.reversed()) == -plane.swept_area(points)

  if points.size >= 2 {
    reversing_negates_the_sweep(points[1..])
    sweep_from_the_front(points)
  }
}

proof fn sweep_from_the_front(points: [ExactPoint]) {
  require points.size >= 2
  decreases points.size
  claim plane.swept_area(points)
    == plane.cross(points[0], points[1]) + plane.swept_area(points[1..])

  if points.size > 2 { sweep_from_the_front(points[..points.size - 1]) }
}
