part of numeral

proof fn powers_agree(base: Int, exponent: Int) {
  claim big.power(base, exponent) == base.power(exponent)
}

proof fn leading_zeros_add_nothing(digits: [u8], count: Int) {
  require 0 <= count <= digits.size, every at in 0..count { digits[at] == '0' }
  decreases digits.size
  claim value_of_digits(digits, 10) == value_of_digits(digits[count..], 10)

  if digits.size > 0 {
    leading_zeros_add_nothing(digits[..digits.size - 1], min(count, digits.size - 1))
  }
}

proof fn trailing_zeros_multiply(digits: [u8], end: Int) {
  require 0 <= end <= digits.size, every at in end..digits.size { digits[at] == '0' }
  decreases digits.size
  claim value_of_digits(digits, 10)
    == value_of_digits(digits[..end], 10) * Int(10).power(digits.size - end)

  if end < digits.size { trailing_zeros_multiply(digits[..digits.size - 1], end) }
}

// Zeros can move from the end of the digits into the exponent.
proof fn zeros_move_to_exponent(number: Numeral, written: [u8], zeros: Int, decimals: Int) {
  spelling = spelling_of(written)

  require zeros >= 0, number.exponent == spelling.exponent + zeros, number.exponent + decimals >= 0
  require spelling.sign * value_of_digits(spelling.digits, 10)
    == number.digits.value() * Int(10).power(zeros)

  claim is_exactly(number.value(decimals), written, decimals)

  shift = spelling.exponent + decimals
  if shift >= 0 { power_of_sum(10, zeros, shift) } else { power_of_sum(10, zeros + shift, -shift) }
}
