part of pieces

// The place that stands for all those that the rings' closing edges connect to this one.
spec fn root(outlines: [List<Point>], place: Point) -> Point {
  points = outlines.last() else return place
  earlier = outlines[..outlines.size - 1]
  found = root(earlier, place)
  [first, .., last] = points else return found
  if found == root(earlier, last) { root(earlier, first) } else { found }
}

spec fn lead_to_roots(parents: Map<Point, Point>, outlines: [List<Point>]) -> Bool {
  every place: Point {
    root(outlines, place)
      == if parents.get(place) is some(parent) { root(outlines, parent) } else { place }
  }
}

// Each ring is closed, or has an earlier one's ends, or has ends that weren't connected before.
spec fn each_is_harmless(outlines: [List<Point>]) -> Bool {
  points = outlines.last() else return true
  earlier = outlines[..outlines.size - 1]
  each_is_harmless(earlier)
    and if points is [first, .., last] {
      first == last
        or closes_any(Edge { from: last, to: first }, earlier)
        or root(earlier, first) != root(earlier, last)
    } else {
      true
    }
}

proof fn ends_share_a_root(outlines: [List<Point>], edge: Edge) {
  decreases outlines.size
  claim if closes_any(edge, outlines) { root(outlines, edge.from) == root(outlines, edge.to) }

  if outlines.size > 0 { ends_share_a_root(outlines[..outlines.size - 1], edge) }
}

proof fn a_path_has_one_root(outlines: [List<Point>], places: [Point], from: Int, to: Int) {
  require 0 <= from <= to < places.size
  require every at in from..to { closes_any(edge_of(places, at), outlines) }
  decreases to
  claim root(outlines, places[from]) == root(outlines, places[to])

  if from < to {
    a_path_has_one_root(outlines, places, from, to - 1)
    ends_share_a_root(outlines, edge_of(places, to - 1))
  }
}

// The rest of a loop connects the ends of any one of its edges.
proof fn the_long_way_round(outlines: [List<Point>], places: [Point], at: Int) {
  require 0 <= at < places.size
  require every other in 0..places.size {
    other == at or closes_any(edge_of(places, other), outlines)
  }

  claim root(outlines, edge_of(places, at).from) == root(outlines, edge_of(places, at).to)

  a_path_has_one_root(outlines, places, 0, at)
  if at + 1 < places.size {
    a_path_has_one_root(outlines, places, at + 1, places.size - 1)
    ends_share_a_root(outlines, edge_of(places, places.size - 1))
  }
}

proof fn harmless_rings_make_no_loop(outlines: [List<Point>], places: [Point]) {
  require each_is_harmless(outlines)
  decreases outlines.size
  claim not join_in_loop(outlines, places)

  if outlines.size > 0 and join_in_loop(outlines, places) {
    // The loop would have been there without the last ring.
    earlier = outlines[..outlines.size - 1]
    prove every at in 0..places.size { closes_any(edge_of(places, at), earlier) } by {
      if not closes_any(edge_of(places, at), earlier) { the_long_way_round(earlier, places, at) }
    }

    harmless_rings_make_no_loop(earlier, places)
  }
}
