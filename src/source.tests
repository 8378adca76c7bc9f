test "values are found as they're written" {
  document =
    "\u{feff} " + `{ "a" : [ 1.50E+2 , "]\"\\", {"b":[]} ,null,true,false] , "\u0063":-0 } `
  members = try parse(document).members()
  expect (try members["a"].items()).map(item => item.written())
    == ["1.50E+2", `"]\"\\"`, `{"b":[]}`, "null", "true", "false"]
  expect members["c"].written() == "-0"
  expect members["c"].items() is none and members["a"].members() is none
}

test "the last of two members with one name counts" {
  expect (try parse(`{"a":1,"a":2}`).members())["a"].written() == "2"
}

test "a syntax error is located" {
  expect parse("[1,\n 2,]") fails json.Error { offset: some(7), .. }
}

test "any JSON is split into the values that it was made of" (samples: List<json.Sample>) {
  parts = samples.map(sample => json.pretty(sample.tree().json()))
  document = "[{parts.join(" ,\r\n\t")}]"
  expect (try parse(document).items()).map(item => copy item.written()) == parts
}

test "patches replace just their values" {
  document = "[1, 22 ,3]\n"
  items = try parse(document).items()
  expect apply(document, [items[1].replaced_by("[]"), items[2].replaced_by("4.0")])
    == "[1, [] ,4.0]\n".bytes
}
