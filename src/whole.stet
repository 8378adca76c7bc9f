// Whole numbers of any size, which are quick while they're as small as a usual coordinate.
import big

// The difference of two of these fits in an Int, and a product of two differences in an i128.
pub type Small = Int where -4_000_000_000_000_000_000 <= it <= 4_000_000_000_000_000_000

// A number that fits in Small is never stored as large, so `==` compares values.
pub type Whole = small(Small) | large(Frozen<big.Integer>)

pub spec fn Whole.value(self) -> Int {
  match self {
    :small(number) => number
    :large(number) => number.value()
  }
}

pub fn Whole.from_big(take number: big.Integer) -> Whole {
  claim result.value() == (old number).value()

  if number.to_int() is some(fitted) and Small.of(fitted) is some(small) { return :small(small) }
  :large(Frozen.of(number))
}

pub fn Whole.to_big(self) -> big.Integer {
  claim result.value() == @value()

  match self {
    :small(number) => big.Integer.from_int(number)
    :large(number) => number.value
  }
}

pub fn Whole.is_below(self, other: Whole) -> Bool {
  claim result == (@value() < other.value())

  match (self, other) {
    (:small(a), :small(b)) => a < b
    (:large(a), :large(b)) => a.compare(b) < 0
    else => @to_big().compare(other.to_big()) < 0
  }
}

pub fn lesser(a: Whole, b: Whole) -> Whole {
  if b.is_below(a) { b } else { a }
}

pub fn greater(a: Whole, b: Whole) -> Whole {
  if a.is_below(b) { b } else { a }
}
