// Whole numbers of any size, which are quick while they're as small as a usual coordinate.
import big

const max_small = 4_000_000_000_000_000_000

// The difference of two of these fits in an Int, and a product of two differences in an i128.
pub type Small = Int where -max_small <= it <= max_small

type Large { number: Frozen<big.Integer> }
  // Each number has just one form.
  claim @number.value().abs() > max_small

pub type Whole = small(Small) | large(Large)

pub spec fn Whole.value(self) -> Int {
  match self {
    :small(number) => number
    :large(large) => large.number.value()
  }
}

pub proof fn Whole.equals_by_value(self, other: Whole) {
  claim (self == other) == (@value() == other.value())

  if self is :large(a) and other is :large(b) { a.number.value.equals_by_value(b.number.value) }
}

pub fn Whole.from_big(take number: big.Integer) -> Whole {
  claim result.value() == (old number).value()

  if number.to_int() is some(fitted) and Small.of(fitted) is some(small) { return :small(small) }
  :large(Large { number: Frozen.of(number) })
}

pub fn Whole.to_big(self) -> big.Integer {
  claim result.value() == @value()

  match self {
    :small(number) => big.Integer.from_int(number)
    :large(large) => large.number.value
  }
}

pub fn Whole.is_below(self, other: Whole) -> Bool {
  claim result == (@value() < other.value())

  match (self, other) {
    (:small(a), :small(b)) => a < b
    (:large(a), :large(b)) => a.number.compare(b.number) < 0
    else => @to_big().compare(other.to_big()) < 0
  }
}

pub fn Whole.plus(self, other: Whole) -> Whole {
  claim result.value() == @value() + other.value()

  if self is :small(a) and other is :small(b) and Small.of(a + b) is some(sum) {
    return :small(sum)
  }

  Whole.from_big(@to_big().add(other.to_big()))
}

pub fn Whole.minus(self, other: Whole) -> Whole {
  claim result.value() == @value() - other.value()

  if self is :small(a) and other is :small(b) and Small.of(a - b) is some(difference) {
    return :small(difference)
  }

  Whole.from_big(@to_big().sub(other.to_big()))
}

pub fn Whole.times(self, other: Whole) -> Whole {
  claim result.value() == @value() * other.value()

  if self is :small(a)
      and other is :small(b)
      and a.checked_mul(b) is some(product)
      and Small.of(product) is some(small) {
    return :small(small)
  }

  // Numbers are often scaled to the decimals that they have already.
  if other is :small(1) { return self }
  Whole.from_big(@to_big().mul(other.to_big()))
}

// This is quicker than `times` and `minus` if the products are large, since it stores neither.
pub fn difference_of_products(a: Whole, b: Whole, c: Whole, d: Whole) -> Whole {
  claim result.value() == a.value() * b.value() - c.value() * d.value()

  if a is :small(small_a)
      and b is :small(small_b)
      and c is :small(small_c)
      and d is :small(small_d) {
    difference = i128(small_a) * small_b - i128(small_c) * small_d
    if Small.of(difference) is some(small) { return :small(small) }
    return Whole.from_big(big.Integer.from_i128(difference))
  }

  Whole.from_big(a.to_big().mul(b.to_big()).sub(c.to_big().mul(d.to_big())))
}

pub fn lesser(a: Whole, b: Whole) -> Whole {
  if b.is_below(a) { b } else { a }
}

pub fn greater(a: Whole, b: Whole) -> Whole {
  if a.is_below(b) { b } else { a }
}
