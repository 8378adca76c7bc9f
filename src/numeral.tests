fn plainly(written: Str) -> Text? {
  number = try Numeral.parse(written)
  format(number.scaled(number.decimals()).to_big(), number.decimals())
}

expect plainly("-122.4194000") == "-122.4194"
expect plainly("1200") == "1200"
expect plainly("-0.0") == "0"
expect plainly("0e99999999999999999999") == "0"
expect plainly("1.5E+3") == "1500"
expect plainly("-25e-004") == "-0.0025"
expect plainly("0.10000000000000000000000000001") == "0.10000000000000000000000000001"
expect plainly("-9223372036854775808") == "-9223372036854775808"

test "every spelling of a number is equal" {
  expect Numeral.parse(each("12.50", "125e-1", "0.125E2", "12.5" + "0".repeat(9000)))
    == Numeral.parse("12.5")
}

test "digits reach as far as the limit, and no further" {
  expect plainly("1e1099") == "1" + "0".repeat(1099)
  expect plainly("1e-1100") == "0." + "0".repeat(1099) + "1"
  widest = "9".repeat(1100) + "." + "9".repeat(1100)
  expect plainly(widest) == widest
  expect Numeral.parse(
    each("1e1100", "1e-1101", "10e9223372036854775807", "1e99999999999999999999")
  ) is none
}

test "scaling keeps the order of numbers, small or large" (a: Int, b: Int, decimals: u8) {
  first = (try Numeral.parse("{a}")).scaled(decimals)
  second = (try Numeral.parse("{b}")).scaled(decimals)
  expect first.is_below(second) == (a < b)
  expect (first == second) == (a == b)
  expect format(first.to_big(), decimals) == "{a}"
}
