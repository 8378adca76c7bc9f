// Finds open rings that may be pieces of one boundary. Closing each by itself would lose the ground
// in the middle.
part proofs/pieces

import ./plane { Edge, Point, edge_of }

// Whether the edges that would close some of the rings join end to end through these places, which
// are three or more and all different.
pub spec fn join_in_loop(outlines: [List<Point>], places: [Point]) -> Bool {
  places.size >= 3 and every at, place in places {
    closes_any(edge_of(places, at), outlines) and every other in 0..at { places[other] != place }
  }
}

spec fn closes_any(edge: Edge, outlines: [List<Point>]) -> Bool {
  any points in outlines { closes(edge, points) }
}

spec fn closes(edge: Edge, points: [Point]) -> Bool {
  [first, .., last] = points else return false
  (edge.from == last and edge.to == first) or (edge.from == first and edge.to == last)
}

// Returns the position of the first ring that completes a loop, and its first point.
pub fn find_loop(outlines: [List<Point>]) -> (Size, Point)? {
  claim if result is none {
    every places: List<Point> { not join_in_loop(outlines, places) }
  }

  // Places that earlier rings connect have the same root. `graph.UnionFind` would do this job, but
  // it doesn't claim enough for a proof.
  var parents = Map<Point, Point>(), gaps = Set<Edge>()
  for at, points in outlines {
    invariant lead_to_roots(parents, outlines[..at])
    invariant every gap in gaps { closes_any(gap, outlines[..at]) }
    invariant each_is_harmless(outlines[..at])

    [first, .., last] = points else continue

    // A closed ring makes no loop through three places, and nor does the second of two halves.
    gap = Edge { from: last, to: first }
    proof ends_share_a_root(outlines[..at], gap)
    if first == last or gaps.has(gap) or gaps.has(Edge { from: first, to: last }) { continue }
    first_root = find_root(edit parents, first, proof_only(outlines[..at]))
    last_root = find_root(edit parents, last, proof_only(outlines[..at]))
    if first_root == last_root { return (at, first) }
    parents[last_root] = first_root
    gaps.add(gap)
  }

  prove every places: List<Point> { not join_in_loop(outlines, places) } by {
    harmless_rings_make_no_loop(outlines, places)
  }

  none
}

// This halves the way to the root as it goes, so that a long chain isn't walked again and again.
fn find_root(
  edit parents: Map<Point, Point>,
  start: Point,
  outlines: ProofOnly<List<List<Point>>>,
) -> Point {
  proved require lead_to_roots(parents, outlines)

  claim lead_to_roots(parents, outlines)
  claim result == root(outlines, start) and result == root(outlines, result)

  var place = start
  while parents.get(place) is some(parent) {
    invariant lead_to_roots(parents, outlines) and root(outlines, place) == root(outlines, start)

    next = parents.get(parent) else return parent
    parents[place] = next
    place = next
  }

  place
}
