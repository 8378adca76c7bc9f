// Exact points that may lie between corners, as where two edges cut.
import ./fraction { Fraction }
import ./plane { Edge, Point }
import ./whole { Whole }

// A point whose coordinates needn't be whole.
pub data Spot { x: Fraction, y: Fraction }

pub fn Spot.new(point: Point) -> Spot { Spot { x: Fraction(point.x), y: Fraction(point.y) } }

// The edges mustn't be parallel.
pub fn Spot.where_lines_meet(edge: Edge, other: Edge) -> Spot {
  step = edge.to.minus(edge.from)
  other_step = other.to.minus(other.from)

  // The spot is `along` ÷ `whole_way` of the way along the first edge. A denominator has to be
  // positive, and swapping the edges changes its sign.
  whole_way = cross_product(step, other_step)
  if whole_way.is_below(:small(0)) { return Spot.where_lines_meet(other, edge) }
  along = cross_product(other.from.minus(edge.from), other_step)
  Spot {
    x: Fraction(edge.from.x.times(whole_way).plus(step.x.times(along)), whole_way),
    y: Fraction(edge.from.y.times(whole_way).plus(step.y.times(along)), whole_way),
  }
}

fn cross_product(a: Point, b: Point) -> Whole { a.x.times(b.y).minus(a.y.times(b.x)) }

// Orders spots from west to east, and then from south to north.
pub fn Spot.is_before(self, other: Spot) -> Bool {
  order = @x.compare(other.x)
  order < 0 or (order == 0 and @y.compare(other.y) < 0)
}
