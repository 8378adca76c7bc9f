// Finds the ground that's inside two rings of different zones.
//
// One ring is taken to be nudged northeast, and so the other is nudged southwest as seen from it.
// Then the two never touch or run together, and only cross cleanly. The nudge changes no area, and
// the corners that it adds along a shared stretch cancel out.
import ./bounds { Bounds, Index }
import ./fraction { Fraction }
import ./nudge { Nudge }
import ./numeral { Decimals }
import ./plane { Edge, Point }
import ./region { Corner }
import ./spot { Spot }
import ./whole { Whole }

// A `Ring` is only compared within its feature, so it has one scale. A border is compared with
// other zones', so it has two: its corners are scaled by 10^`decimals`, which is its zone's own,
// and the boxes of its edges are rounded down to `box_decimals`, which all borders share.
pub type Border {
  corners: List<Point>,
  decimals: Decimals,
  edge_index: Index,
  box_decimals: Decimals,
}

// A border at the scale of a pair. Its corners are only scaled as they're needed, so that a long
// border doesn't slow down each pair that it's in.
data ScaledBorder { border: read Border, factor: Whole }

// Takes the points of an open or a closed ring, which has no flaw and runs counterclockwise.
pub fn Border.new(take points: List<Point>, decimals: Decimals, box_decimals: Decimals) -> Border {
  corners = plane.corners_of(points)
  edge_index = Index.of_edges(rounded_down(corners, decimals, box_decimals))
  Border { corners, decimals, edge_index, box_decimals }
}

// Rounding never puts two numbers in the opposite order, so boxes that meet still do afterward.
fn rounded_down(points: [Point], decimals: Decimals, new_decimals: Decimals) -> List<Point> {
  if decimals <= new_decimals {
    factor = numeral.scale_factor(decimals, new_decimals)
    return points.map(point => point.times(factor))
  }

  divisor = numeral.scale_factor(new_decimals, decimals)
  points.map(point => Point {
    x: Fraction(point.x, divisor).rounded(:floor),
    y: Fraction(point.y, divisor).rounded(:floor),
  })
}

pub fn Border.extent(self) -> Bounds { @edge_index.extent() }

// Returns the corners of the ground that's inside both rings, at the finer of their two scales.
pub fn shared_corners(first: Border, second: Border) -> List<Corner> {
  require first.box_decimals == second.box_decimals

  // Walking the shorter ring keeps a city's outline quick.
  if second.corners.size < first.corners.size { return shared_corners(second, first) }
  decimals = max(first.decimals, second.decimals)
  still = ScaledBorder { border: first, factor: numeral.scale_factor(first.decimals, decimals) }
  nudged = ScaledBorder { border: second, factor: numeral.scale_factor(second.decimals, decimals) }
  var corners = List<Corner>()
  var first_crossings = Map<Size, Int>()
  var second_crossings = Map<Size, Int>()
  for at in first.edge_index.search(second.extent()) {
    for other_at in second.edge_index.search(first.edge_index.box(at)) {
      corners.push(crossing(still.edge(at), nudged.edge(other_at)) else continue)
      first_crossings.increment(at)
      second_crossings.increment(other_at)
    }
  }

  corners.append(still.corners_inside(nudged, :southwest, first_crossings))
  corners.append(nudged.corners_inside(still, :northeast, second_crossings))
  corners
}

fn ScaledBorder.edge(self, at: Size) -> Edge {
  corners = @border.corners
  Edge { from: corners[at].times(@factor), to: corners[(at + 1) % corners.size].times(@factor) }
}

// `crossings` says how often each edge crosses the other ring, if it does.
fn ScaledBorder.corners_inside(
  self,
  other: ScaledBorder,
  nudge: Nudge,
  crossings: Map<Size, Int>,
) -> List<Corner> {
  count = @border.corners.size
  var inside = List<Corner>(), is_inside = @starts_inside(other, nudge)
  for at in @border.edge_index.search(other.border.extent()) {
    if is_inside {
      outgoing = @edge(at)
      inside.push(Corner {
        at: Spot(outgoing.from),
        incoming: @edge((at + count - 1) % count),
        outgoing,
      })
    }

    if crossings.get(at) is some(times) and times % 2 == 1 { is_inside = not is_inside }
  }

  inside
}

// Whether the first corner is inside the other ring. It may be on it, and then the nudge decides.
fn ScaledBorder.starts_inside(self, other: ScaledBorder, nudge: Nudge) -> Bool {
  rounded = rounded_down(@border.corners[..1], @border.decimals, @border.box_decimals)[0]
  nudge.is_inside(@edge(0).from, other.border.edge_index, rounded, at => other.edge(at))
}

// Where two edges cross, the shared ground's boundary turns onto the one that's going inside.
// Unlike `Edge.cuts`, this counts edges that only meet, if the nudge takes one across the other.
fn crossing(still: Edge, nudged: Edge) -> Corner? {
  goes_inside = Nudge.southwest.is_left(still.to, nudged)
  if Nudge.southwest.is_left(still.from, nudged) == goes_inside { return none }
  if Nudge.northeast.is_left(nudged.from, still) == Nudge.northeast.is_left(nudged.to, still) {
    return none
  }

  (incoming, outgoing) = if goes_inside { (nudged, still) } else { (still, nudged) }
  Corner { at: Spot.where_lines_meet(incoming, outgoing), incoming, outgoing }
}
