// Measures a region of ground from just its corners, which may come in any order.
//
// Lists of corners add up as their regions do, and reversed corners take a region away. Where a
// boundary is then walked both ways, it cancels out.
import ./fraction { Fraction }
import ./plane { Edge, Point }
import ./spot { Spot }

// The boundary arrives along one edge and leaves along the other, with the ground on its left.
pub data Corner { at: Spot, incoming: Edge, outgoing: Edge }

pub fn Corner.reverse(edit self) { swap(edit @incoming, edit @outgoing) }

// The shoelace formula adds cross(p, q) for each stretch of boundary from p to q. If the stretch is
// on an edge that starts at a, that's cross(a, q) - cross(a, p), so each corner has its own term.
pub fn doubled_area(corners: [Corner]) -> Fraction {
  fraction.sum(corners.map(corner => {
    step = corner.incoming.from.minus(corner.outgoing.from)
    corner.at.y.times(step.x).plus(corner.at.x.times(step.y).times(:small(-1)))
  }))
}

// Returns the region's point with the least x, and of those the least y, or none if it's empty.
pub fn westmost(corners: [Corner]) -> Spot? {
  var order = List<Size>.filled_by(corners.size, at => at)
  order.sort_with((a, b) => corners[a].at.is_before(corners[b].at))
  var start = 0
  while start < order.size {
    spot = corners[order[start]].at
    end = start + order[start..].partition_point(at => not spot.is_before(corners[at].at))
    if not cancel_out(order[start..end].map(at => corners[at])) { return spot }
    start = end
  }

  none
}

// Whether the boundary leaves a spot along each line as often as it arrives along it. The region
// then has no corner there.
fn cancel_out(corners: [Corner]) -> Bool {
  incoming = sorted_slopes(corners.map(corner => corner.incoming))
  outgoing = sorted_slopes(corners.map(corner => corner.outgoing))
  for at, slope in incoming {
    if plane.side(origin(), slope, outgoing[at]) != :in_line { return false }
  }

  true
}

// An edge's slope is the step between its ends, taken northward, or else eastward.
fn sorted_slopes(edges: [Edge]) -> List<Point> {
  var slopes = edges.map(edge => {
    if edge.from.is_before(edge.to) { edge.to.minus(edge.from) } else { edge.from.minus(edge.to) }
  })

  slopes.sort_with((a, b) => plane.side(origin(), a, b) == :left)
  slopes
}

fn origin() -> Point { Point { x: :small(0), y: :small(0) } }
