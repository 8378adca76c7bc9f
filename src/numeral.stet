// Reads JSON numbers exactly. Rounding them to floats could hide a crossing, or invent one.
part proofs/numeral

import big
import ./whole { Small, Whole }

// How far from the decimal point a digit may be. This is enough to write out any double in full,
// and keeps a number such as 1e999999999 from taking all of the memory.
pub const max_places = 1100

pub type Places = Int where 0 <= it <= max_places

// The number `digits` × 10^`exponent`. The digits don't end in 0, and zero has an exponent of 0, so
// `==` compares values.
pub type Numeral { digits: Whole, exponent: Int } where -max_places <= exponent <= max_places

// What a number's text says: its sign, all of its digits, and the power of ten of the last one.
spec data Spelling { sign: Int, digits: List<u8>, exponent: Int, has_valid_power: Bool }

spec fn spelling_of(written: [u8]) -> Spelling {
  is_negative = written.starts_with("-")
  (mantissa, power) = written[Int(is_negative)..].cut(if written.has('E') { 'E' } else { 'e' })
  (units, after_point) = mantissa.cut('.')
  fraction = after_point else []
  Spelling {
    sign: if is_negative { -1 } else { 1 },
    digits: units + fraction,
    exponent: (parsed_int(power else "0") else 0) - fraction.size,
    has_valid_power: parsed_int(power else "0") is not none,
  }
}

// Whether `scaled` is the written number × 10^`places`, with nothing rounded. A `power` is 1 if its
// exponent is negative, so only one side is multiplied.
pub spec fn is_exactly(scaled: Int, written: [u8], places: Int) -> Bool {
  spelling = spelling_of(written)
  shift = spelling.exponent + places
  scaled * Int(10).power(-shift)
    == spelling.sign * value_of_digits(spelling.digits, 10) * Int(10).power(shift)
}

// The definition means what a reader would expect.
pub proof fn exact_examples() {
  claim is_exactly(-1250, "-1.25e1", 2) and is_exactly(3, "0.30", 1) and is_exactly(7, "700E-2", 0)
  claim not is_exactly(3, "0.31", 1) and not is_exactly(1, "-1", 0)
}

// The number × 10^`places`, if that's at least as many places as it has.
pub spec fn Numeral.value(self, places: Int) -> Int {
  @digits.value() * Int(10).power(@exponent + places)
}

// Whether this is the written number, at each scale that it can be given.
pub spec fn Numeral.is_written(self, written: [u8]) -> Bool {
  every places: Places {
    if places >= @places() { is_exactly(@value(places), written, places) }
  }
}

// Reads a valid JSON number. Returns none if it has a digit beyond `max_places`.
pub fn Numeral.parse(written: Str) -> Numeral? {
  claim if result is some(number) { number.is_written(written) }

  // No number is refused if all of its digits, other than zeros, are within reach.
  spec spelling = spelling_of(written)
  claim if result is none and spelling.has_valid_power {
    any at, digit in spelling.digits {
      digit != '0'
        and not -max_places <= spelling.exponent + spelling.digits.size - 1 - at < max_places
    }
  }

  (mantissa, power) = if written.has('E') { written.cut('E') } else { written.cut('e') }
  (before_point, after_point) = mantissa.trim_prefix("-").cut('.')
  fraction = after_point else ""
  all_digits = before_point + fraction
  prove all_digits == spelling.digits
  first = all_digits.bytes.find_where(digit => digit != '0') else {
    proof leading_zeros_add_nothing(all_digits, all_digits.size)
    return Numeral { digits: :small(0), exponent: 0 }
  }

  last = all_digits.bytes.find_last_where(digit => digit != '0') else panic("a digit isn't 0")
  significant = all_digits[first..last + 1]
  exponent = try (try (power else "0").to_int()).checked_add(before_point.size - last - 1)
  if exponent < -max_places or exponent > max_places - significant.size { return none }
  number = Numeral {
    digits: parse_digits(significant, is_negative: written.starts_with("-")),
    exponent,
  }

  spec zeros = all_digits.size - last - 1
  prove exponent == spelling.exponent + zeros
  prove value_of_digits(all_digits, 10)
      == value_of_digits(significant, 10) * Int(10).power(zeros) by {
    trailing_zeros_multiply(all_digits, last + 1)
    leading_zeros_add_nothing(all_digits.bytes[..last + 1], first)
  }

  prove every places: Places {
    if places >= number.places() { is_exactly(number.value(places), written, places) }
  } by {
    zeros_move_to_exponent(number, written, zeros, places)
  }

  number
}

fn parse_digits(digits: Str, is_negative: Bool) -> Whole {
  claim result.value() == value_of_digits(digits, 10) * if is_negative { -1 } else { 1 }

  if digits.bytes.parse_digits(10) is some(number) and Small.of(number) is some(small) {
    return :small(if is_negative { -small } else { small })
  }

  magnitude = big.Nat.parse_decimal(digits) else panic("there are only digits, and not too many")
  Whole.from_big(big.Integer.from_sign_and_magnitude(is_negative, magnitude))
}

// How many digits it needs after the decimal point.
pub fn Numeral.places(self) -> Places { max(-@exponent, 0) }

// Returns the number × 10^`places`.
pub fn Numeral.scaled(self, places: Places) -> Whole {
  require places >= @places()

  claim result.value() == @value(places)

  shift = @exponent + places
  if @digits is :small(digits)
      and Int(10).checked_pow(shift) is some(factor)
      and digits.checked_mul(factor) is some(product)
      and Small.of(product) is some(small) {
    return :small(small)
  }

  Whole.from_big(@digits.to_big().mul(power_of_ten(shift)))
}

pub fn power_of_ten(exponent: Size) -> big.Integer {
  claim result.value() == Int(10).power(exponent) by { powers_agree(10, exponent) }

  big.Integer.from_int(10).pow(exponent)
}

// What a number that's scaled by 10^`places` is multiplied by, to give it more places.
pub fn scale_factor(places: Places, more_places: Places) -> Whole {
  require places <= more_places

  claim result.value() == Int(10).power(more_places - places)

  Numeral { digits: :small(1), exponent: -places }.scaled(more_places)
}

// Writes `scaled` ÷ 10^`places` as a decimal, with no needless zeros.
pub fn format(scaled: big.Integer, places: Size) -> Text {
  digits = scaled.abs().decimal().pad_start(places + 1, '0')
  point = digits.size - places
  sign = if scaled.negative { "-" } else { "" }
  last = digits[point..].bytes.find_last_where(digit => digit != '0')
    else return "{sign}{digits[..point]}"
  "{sign}{digits[..point]}.{digits[point..point + last + 1]}"
}
