import ./whole { Small }

fn ratio(numerator: Small, denominator: Small) -> Fraction {
  Fraction(:small(numerator), :small(denominator))
}

expect ratio(1, 2).compare(ratio(2, 4)) == 0
expect ratio(-1, 2).compare(ratio(-1, 3)) == -1
expect ratio(2, 3).compare(ratio(1, 3)) == 1
expect ratio(5, 4).times(:small(2)).rounded(:half_even) == :small(2)
expect sum([]).is_zero() and sum([ratio(1, 3), ratio(-2, 6)]).is_zero()

test "a sum is exact, however long its denominator grows" (count: u8) {
  terms = List.filled_by(count, at => ratio(1, (at + 1) * (at + 2)))
  expect sum(terms).compare(ratio(count, Int(count) + 1)) == 0
}
