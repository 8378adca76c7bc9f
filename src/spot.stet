// Exact points that may lie between corners, as where two edges cut.
import ./fraction { Fraction }
import ./plane { Edge, Point }
import ./whole { Whole, difference_of_products }

// A point whose coordinates needn't be whole.
pub data Spot { x: Fraction, y: Fraction }

pub fn Spot.new(point: Point) -> Spot { Spot { x: Fraction(point.x), y: Fraction(point.y) } }

// The edges mustn't be parallel.
pub fn Spot.where_lines_meet(edge: Edge, other: Edge) -> Spot {
  step = edge.to.minus(edge.from)
  other_step = other.to.minus(other.from)

  // The first edge starts `past` ÷ `denominator` steps past the spot. The denominator has to be
  // positive, and swapping the edges changes its sign.
  denominator = cross_product(step, other_step)
  if denominator.is_below(:small(0)) { return Spot.where_lines_meet(other, edge) }
  past = cross_product(edge.from.minus(other.from), other_step)
  Spot {
    x: Fraction(difference_of_products(edge.from.x, denominator, step.x, past), denominator),
    y: Fraction(difference_of_products(edge.from.y, denominator, step.y, past), denominator),
  }
}

fn cross_product(a: Point, b: Point) -> Whole { difference_of_products(a.x, b.y, a.y, b.x) }

// Orders spots from west to east, and then from south to north.
pub fn Spot.is_before(self, other: Spot) -> Bool {
  order = @x.compare(other.x)
  order < 0 or (order == 0 and @y.compare(other.y) < 0)
}
