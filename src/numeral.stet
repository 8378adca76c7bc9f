// Reads JSON numbers exactly. Rounding them to floats could hide a crossing, or invent one.
part proofs/numeral

import big
import ./whole { Small, Whole }

// How far from the decimal point a digit may be. This is enough to write out any double in full,
// and keeps a number such as 1e999999999 from taking all of the memory.
pub const max_reach = 1100

// A number of digits after the decimal point.
pub type Decimals = Int where 0 <= it <= max_reach

// The number `digits` × 10^`exponent`. The digits don't end in 0, and zero has an exponent of 0, so
// `==` compares values.
pub type Numeral { digits: Whole, exponent: Int } where -max_reach <= exponent <= max_reach

// What a number's text says: its sign, all of its digits, and the power of ten of the last one.
spec data Spelling { sign: Int, digits: List<u8>, exponent: Int, has_valid_power: Bool }

spec fn spelling_of(written: [u8]) -> Spelling {
  is_negative = written.starts_with("-")
  (mantissa, power) = written[Int(is_negative)..].cut(if written.has('E') { 'E' } else { 'e' })
  (units, after_point) = mantissa.cut('.')
  fraction = after_point else []
  Spelling {
    sign: if is_negative { -1 } else { 1 },
    digits: units + fraction,
    exponent: (parsed_int(power else "0") else 0) - fraction.size,
    has_valid_power: parsed_int(power else "0") is not none,
  }
}

// Whether `scaled` is the written number × 10^`decimals`, with nothing rounded. A `power` is 1 if
// its exponent is negative, so only one side is multiplied.
pub spec fn is_exactly(scaled: Int, written: [u8], decimals: Int) -> Bool {
  spelling = spelling_of(written)
  shift = spelling.exponent + decimals
  scaled * Int(10).power(-shift)
    == spelling.sign * value_of_digits(spelling.digits, 10) * Int(10).power(shift)
}

// The definition means what a reader would expect.
pub proof fn exact_examples() {
  claim is_exactly(-1250, "-1.25e1", 2) and is_exactly(3, "0.30", 1) and is_exactly(7, "700E-2", 0)
  claim not is_exactly(3, "0.31", 1) and not is_exactly(1, "-1", 0)
}

// The number × 10^`decimals`, if that's at least as many decimals as it has.
pub spec fn Numeral.value(self, decimals: Int) -> Int {
  @digits.value() * Int(10).power(@exponent + decimals)
}

// Whether this is the written number, at each scale that it can be given.
pub spec fn Numeral.is_written(self, written: [u8]) -> Bool {
  every decimals: Decimals {
    if decimals >= @decimals() { is_exactly(@value(decimals), written, decimals) }
  }
}

// Reads a valid JSON number. Returns none if it has a digit beyond `max_reach`.
pub fn Numeral.parse(written: Str) -> Numeral? {
  claim if result is some(number) { number.is_written(written) }

  // No number is refused if all of its digits, other than zeros, are within reach.
  spec spelling = spelling_of(written)
  claim if result is none and spelling.has_valid_power {
    any at, digit in spelling.digits {
      digit != '0'
        and not -max_reach <= spelling.exponent + spelling.digits.size - 1 - at < max_reach
    }
  }

  (mantissa, power) = if written.has('E') { written.cut('E') } else { written.cut('e') }
  (before_point, after_point) = mantissa.trim_prefix("-").cut('.')
  fraction = after_point else ""
  all_digits = before_point + fraction
  prove all_digits == spelling.digits
  first = all_digits.bytes.find_where(digit => digit != '0') else {
    proof leading_zeros_add_nothing(all_digits, all_digits.size)
    return Numeral { digits: :small(0), exponent: 0 }
  }

  last = all_digits.bytes.find_last_where(digit => digit != '0') else panic("a digit isn't 0")
  significant = all_digits[first..last + 1]
  exponent = try (try (power else "0").to_int()).checked_add(before_point.size - last - 1)
  if exponent < -max_reach or exponent > max_reach - significant.size { return none }
  number = Numeral {
    digits: parse_digits(significant, is_negative: written.starts_with("-")),
    exponent,
  }

  spec zeros = all_digits.size - last - 1
  prove exponent == spelling.exponent + zeros
  prove value_of_digits(all_digits, 10)
      == value_of_digits(significant, 10) * Int(10).power(zeros) by {
    trailing_zeros_multiply(all_digits, last + 1)
    leading_zeros_add_nothing(all_digits.bytes[..last + 1], first)
  }

  prove every decimals: Decimals {
    if decimals >= number.decimals() { is_exactly(number.value(decimals), written, decimals) }
  } by {
    zeros_move_to_exponent(number, written, zeros, decimals)
  }

  number
}

fn parse_digits(digits: Str, is_negative: Bool) -> Whole {
  claim result.value() == value_of_digits(digits, 10) * if is_negative { -1 } else { 1 }

  if digits.bytes.parse_digits(10) is some(number) and Small.of(number) is some(small) {
    return :small(if is_negative { -small } else { small })
  }

  magnitude = big.Nat.parse_decimal(digits) else panic("there are only digits, and not too many")
  Whole.from_big(big.Integer.from_sign_and_magnitude(is_negative, magnitude))
}

// How many digits it needs after the decimal point.
pub fn Numeral.decimals(self) -> Decimals { max(-@exponent, 0) }

// Returns the number × 10^`decimals`.
pub fn Numeral.scaled(self, decimals: Decimals) -> Whole {
  require decimals >= @decimals()

  claim result.value() == @value(decimals)

  shift = @exponent + decimals
  if @digits is :small(digits)
      and Int(10).checked_pow(shift) is some(factor)
      and digits.checked_mul(factor) is some(product)
      and Small.of(product) is some(small) {
    return :small(small)
  }

  Whole.from_big(@digits.to_big().mul(power_of_ten(shift)))
}

pub fn power_of_ten(exponent: Size) -> big.Integer {
  claim result.value() == Int(10).power(exponent) by { powers_agree(10, exponent) }

  big.Integer.from_int(10).pow(exponent)
}

// What a number that's scaled by 10^`decimals` is multiplied by, to give it more decimals.
pub fn scale_factor(decimals: Decimals, more_decimals: Decimals) -> Whole {
  require decimals <= more_decimals

  claim result.value() == Int(10).power(more_decimals - decimals)

  Numeral { digits: :small(1), exponent: -decimals }.scaled(more_decimals)
}

// Writes `scaled` ÷ 10^`decimals` as a decimal, with no needless zeros.
pub fn format(scaled: big.Integer, decimals: Size) -> Text {
  digits = scaled.abs().decimal().pad_start(decimals + 1, '0')
  point = digits.size - decimals
  sign = if scaled.negative { "-" } else { "" }
  last = digits[point..].bytes.find_last_where(digit => digit != '0')
    else return "{sign}{digits[..point]}"
  "{sign}{digits[..point]}.{digits[point..point + last + 1]}"
}
