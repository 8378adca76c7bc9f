fn words_for(numerator: u32, denominator: u32, total: u32) -> Text {
  Share.of(Fraction(:small(numerator), :small(denominator)), :small(total)).words()
}

test words_for {
  999, 1000, 1000     => "under 0.1%"
  1, 1, 1000          => "0.1%"
  6249, 1000, 100     => "6.2%"
  1, 1, 16            => "6.3%"
  1, 2, 2             => "25.0%"
  999, 1, 1000        => "99.9%"
  999_001, 1000, 1000 => "over 99.9%"
  21, 3, 7            => "all"
}
