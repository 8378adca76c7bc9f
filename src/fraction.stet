// Exact fractions, for the points where edges cross and the areas that they mark off.
import big
import ./whole { Whole }

// It isn't kept in lowest terms, which would cost more than it saves, so `==` doesn't compare
// values.
pub type Fraction { pub readonly numerator: Whole, pub readonly denominator: Whole }
  claim @denominator.value() > 0

pub fn Fraction.new(take numerator: Whole, take denominator: Whole = :small(1)) -> Fraction {
  require Whole.small(0).is_below(denominator)

  Fraction { numerator, denominator }
}

pub fn Fraction.is_zero(self) -> Bool {
  claim result == (@numerator.value() == 0)

  @numerator is :small(0)
}

// Returns -1, 0 or 1, as this is less than, equal to or greater than the other.
pub fn Fraction.compare(self, other: Fraction) -> Int {
  claim result
    == (
      @numerator.value() * other.denominator.value()
        - other.numerator.value() * @denominator.value()
    ).sign()

  if @denominator == other.denominator { return order(@numerator, other.numerator) }
  order(@numerator.times(other.denominator), other.numerator.times(@denominator))
}

fn order(a: Whole, b: Whole) -> Int { Int(b.is_below(a)) - Int(a.is_below(b)) }

pub fn Fraction.plus(self, other: Fraction) -> Fraction {
  claim result.numerator.value() * @denominator.value() * other.denominator.value()
    == result.denominator.value() * (
      @numerator.value() * other.denominator.value()
        + other.numerator.value() * @denominator.value()
    )

  if @denominator == other.denominator {
    return Fraction { numerator: @numerator.plus(other.numerator), denominator: @denominator }
  }

  Fraction {
    numerator: @numerator.times(other.denominator).plus(other.numerator.times(@denominator)),
    denominator: @denominator.times(other.denominator),
  }
}

pub fn Fraction.times(self, factor: Whole) -> Fraction {
  Fraction { numerator: @numerator.times(factor), denominator: @denominator }
}

pub fn Fraction.rounded(self, rounding: Round) -> Whole {
  claim big.is_rounded_quotient(result.value(), @numerator.value(), @denominator.value(), rounding)

  quotient = @numerator.to_big().div_rounded(@denominator.to_big(), rounding)
  Whole.from_big(quotient else panic("the denominator is positive"))
}

// The denominator grows with each term. Adding by halves keeps most of the products short.
pub fn sum(terms: [Fraction]) -> Fraction {
  match terms {
    [] => Fraction(:small(0))
    [only] => only
    else => sum(terms[..terms.size / 2]).plus(sum(terms[terms.size / 2..]))
  }
}
