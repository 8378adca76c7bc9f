import json

fn report_on(rings: Str) -> Text {
  fix(`{"type":"Polygon","coordinates":[` + rings + "]}").report.text()
}

test "each fault is described" {
  (rings, expected) = each(
    ("[[0,0],[1,1]]", "ring 1 encloses no area"),
    ("[[0,0],[-1,2],[-2,0],[0,2]]", "ring 1 crosses itself at [-0.6666667, 1.3333333]"),
    ("[[0,0],[6,0],[4.50,0],[4,4]]", "ring 1 doubles back on itself at [4.5, 0]"),
    ("[[0,0],[1,0],[1,1]],[[1,1],[1,0],[0,0]]", "rings 1 and 2 enclose the same area"),
    (
      "[[0,0],[4,0],[0,4]],[[1,1],[5,1],[1,2]]",
      "ring 1 crosses ring 2 at [3, 1], [2.3333333, 1.6666667]",
    ),
  )
  expect report_on(rings).lines() == [
    "Feature 1 (line 1) needs redrawing:",
    "  {expected}",
    "1 feature: 0 repaired, 0 needed no repair, 1 reported and left as is",
  ]
}

// A saw whose edges cross the top of a box this many times.
fn saw_over_box(crossings: Size) -> Text {
  saw = List.filled_by(crossings + 1, x => "[{x},{x % 2 * 2}]").join(",")
  "[{saw},[0,-1]],[[-1,1],[-1,-5],[99,-5],[99,1]]"
}

test "ten places are listed for two rings, and the report says if there are more" {
  listed = List.filled_by(10, x => "[{x}.5, 1]").join(", ")
  expect report_on(saw_over_box(10)).lines()[1] == "  ring 1 crosses ring 2 at {listed}"
  expect report_on(saw_over_box(12)).lines()[1].ends_with("] and more places")
}

test "a name can't send commands to the terminal" {
  document = "\n\{\"type\":\"Feature\",\"id\":4,\"properties\":\{\"name\":\"a\\n\u{9b}b\"}}"
  expect fix(document).report.text().lines()[0]
    == "Feature 1 (name \"a\\n\u{fffd}b\", id 4, line 2) can't be read: it has no geometry"
}

test "everything but the polygon is kept, byte for byte" (properties: json.Sample) {
  before = "\u{feff}\{ \"properties\" :\r\n{json.pretty(properties.tree().json())},\t"
    + `"extra":{"a":1.10,"a":"\u00e9\/\ud800","type":"Polygon","coordinates":[[[0,0],[0,1],[1,1]]]},`
    + `"type":"Feature","geometry":{"bbox":[0,0,1.0,1.0],"type":"Polygon","coordinates": `
  after = " } }\n\n"
  expect fix(before + "[[[0,0],[0,1],[1,1]]]" + after).map
    == (before + "[[[0,0],[1,1],[0,1],[0,0]]]" + after).bytes
}
