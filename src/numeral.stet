// Reads JSON numbers exactly. Rounding them to floats could hide a crossing, or invent one.
import big
import ./whole { Small, Whole }

// How far from the decimal point a digit may be. This is enough to write out any double in full,
// and keeps a number such as 1e999999999 from taking all of the memory.
pub const max_places = 1100

pub type Places = Int where 0 <= it <= max_places

// The number `digits` × 10^`exponent`. The digits don't end in 0, and zero has an exponent of 0, so
// `==` compares values.
pub type Numeral { digits: Whole, exponent: Int } where -max_places <= exponent <= max_places

// Reads a valid JSON number. Returns none if it has a digit beyond `max_places`.
pub fn Numeral.parse(written: Str) -> Numeral? {
  (mantissa, power) = if written.has('E') { written.cut('E') } else { written.cut('e') }
  (before_point, after_point) = mantissa.trim_prefix("-").cut('.')
  fraction = after_point else ""
  all_digits = before_point + fraction
  first = all_digits.bytes.find_where(digit => digit != '0')
    else return Numeral { digits: :small(0), exponent: 0 }
  last = all_digits.bytes.find_last_where(digit => digit != '0') else panic("a digit isn't 0")
  significant = all_digits[first..last + 1]
  exponent = try (try (power else "0").to_int()).checked_add(before_point.size - last - 1)
  if exponent < -max_places or exponent > max_places - significant.size { return none }
  Numeral { digits: parse_digits(significant, is_negative: written.starts_with("-")), exponent }
}

fn parse_digits(digits: Str, is_negative: Bool) -> Whole {
  if digits.to_int() is some(number) and Small.of(number) is some(small) {
    return :small(if is_negative { -small } else { small })
  }

  magnitude = big.Nat.parse_decimal(digits) else panic("there are only digits, and not too many")
  Whole.from_big(big.Integer.from_sign_and_magnitude(is_negative, magnitude))
}

// How many digits it needs after the decimal point.
pub fn Numeral.places(self) -> Places { max(-@exponent, 0) }

// Returns the number × 10^`places`.
pub fn Numeral.scaled(self, places: Places) -> Whole {
  require places >= @places()

  shift = @exponent + places
  if @digits is :small(digits)
      and Int(10).checked_pow(shift) is some(factor)
      and digits.checked_mul(factor) is some(product)
      and Small.of(product) is some(small) {
    return :small(small)
  }

  Whole.from_big(@digits.to_big().mul(power_of_ten(shift)))
}

pub fn power_of_ten(exponent: Size) -> big.Integer { big.Integer.from_int(10).pow(exponent) }

// Writes `scaled` ÷ 10^`places` as a decimal, with no needless zeros.
pub fn format(scaled: big.Integer, places: Size) -> Text {
  digits = scaled.abs().decimal().pad_start(places + 1, '0')
  point = digits.size - places
  sign = if scaled.negative { "-" } else { "" }
  last = digits[point..].bytes.find_last_where(digit => digit != '0')
    else return "{sign}{digits[..point]}"
  "{sign}{digits[..point]}.{digits[point..point + last + 1]}"
}
