// Tests on a point that's nudged east or west by less than any distance, and north or south by far
// less than that. It's then never on an edge's line, or level with a corner.
import ./bounds { Bounds, Index }
import ./plane { Edge, Point }

pub type Nudge = northeast | southwest

// Whether the point is left of the edge's line.
pub fn Nudge.is_left(self, point: Point, edge: Edge) -> Bool {
  side = plane.side(edge.from, edge.to, point)
  if side != :in_line { return side == :left }
  has_northeast_on_left = if edge.from.y == edge.to.y {
    edge.from.x.is_below(edge.to.x)
  } else {
    edge.to.y.is_below(edge.from.y)
  }

  has_northeast_on_left == (self == :northeast)
}

fn Nudge.is_south(self, point: Point, other: Point) -> Bool {
  if point.y == other.y { self == :southwest } else { point.y.is_below(other.y) }
}

// Whether the point is inside a ring, by counting the edges due east of it. The index of the ring's
// edges may have a scale of its own, and `indexed_point` is the same point at that scale.
pub fn Nudge.is_inside(
  self,
  point: Point,
  edge_index: Index,
  indexed_point: Point,
  edge_at: fn(Size) -> Edge,
) -> Bool {
  extent = edge_index.extent()
  if not extent.meets(Bounds.around(indexed_point, indexed_point)) { return false }
  ray = Bounds.around(indexed_point, Point { x: extent.east, y: indexed_point.y })
  passed = edge_index.search(ray).count(at => {
    edge = edge_at(at)
    match (@is_south(point, edge.from), @is_south(point, edge.to)) {
      (false, true) => @is_left(point, edge)
      (true, false) => not @is_left(point, edge)
      else => false
    }
  })

  passed % 2 == 1
}
