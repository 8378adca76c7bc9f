// Finds open rings that may be pieces of one boundary. Closing each by itself would lose the ground
// in the middle.
import ./plane { Point }

// Whether the places are three or more, all different, and each has the next at the other end of
// some ring, all the way round.
pub spec fn join_in_loop(outlines: [List<Point>], places: [Point]) -> Bool {
  places.size >= 3 and every at, place in places {
    (every earlier in 0..at { places[earlier] != place })
      and any points in outlines { has_ends(points, plane.edge_of(places, at)) }
  }
}

spec fn has_ends(points: [Point], edge: plane.Edge) -> Bool {
  (points.first() == edge.from and points.last() == edge.to)
    or (points.first() == edge.to and points.last() == edge.from)
}
