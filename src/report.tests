test "the summary's four counts are in plain digits" (repaired: u32, unchanged: u32, left: u32) {
  summary = Report { repaired, unchanged, left }.summary()
  total = Int(repaired) + unchanged + left
  expect summary.words().filter_map(word => word.to_int()) == [total, repaired, unchanged, left]
}
