import json
import ./geometries { collection, multi, polygon }

fn report_on(rings: Str) -> Text { fix(polygon(rings)).report.text() }

test "each fault is described" {
  (rings, expected) = each(
    ("[[0,0],[1,1]]", "ring 1 encloses no area"),
    ("[[0,0],[-1,2],[-2,0],[0,2]]", "ring 1 crosses itself at [-0.6666667, 1.3333333]"),
    ("[[0,0],[6,0],[4.50,0],[4,4]]", "ring 1 doubles back on itself at [4.5, 0]"),
    ("[[0,0],[1,0],[1,1]],[[1,1],[1,0],[0,0]]", "rings 1 and 2 enclose the same area"),
    (
      "[[0,0],[4,0],[0,4]],[[1,1],[5,1],[1,2]]",
      "ring 1 crosses ring 2 at [3, 1], [2.3333333, 1.6666667]",
    ),
  )
  expect report_on(rings).lines() == [
    "Feature 1 (line 1) needs redrawing:",
    "  {expected}",
    "1 feature: 0 repaired, 0 needed no repair, 1 reported and left as is",
  ]
}

// Checks that a map of one feature is left as it was, and returns its faults.
fn faults_of(document: Str) -> List<Text> {
  fixed = fix(document)
  expect fixed.map == document.bytes and fixed.report.has_problems()
  fixed.report.text().lines().filter_map(line => line.strip_prefix("  "))
}

fn filled(ring: Int) -> Text { "ring {ring} is filled completely by the rings inside it" }

const district = "[[0,0],[4,0],[4,2],[0,2]]"
const west_block = "[[0,0],[2,0],[2,2],[0,2]]"
const east_block = "[[2,0],[4,0],[4,2],[2,2]]"

test "a district that its blocks fill is left for redrawing" {
  expect faults_of(multi("[{district}],[{west_block}],[{east_block}]")) == [filled(1)]
}

test "a park that its lawns fill is left for redrawing, across a collection's members" {
  zone_and_lawn = polygon("[[0,0],[9,0],[9,9],[0,9],[0,0]],[[2,2],[6,2],[6,5],[2,2]]")
  park_and_lawn = polygon("[[2,2],[2,5],[6,5],[6,2],[2,2]],[[2.0,2],[2,5],[6,5.00]]")
  expect faults_of(collection([zone_and_lawn, park_and_lawn])) == [filled(3)]
}

test "a filled ring is reported though it was nested that way, and there's other ground" {
  nested = "[[0,0],[4,0],[4,2],[0,2],[0,0]],"
    + "[[0,0],[0,2],[2,2],[2,0],[0,0]],[[2,0],[2,2],[4,2],[4,0],[2,0]]"
  expect faults_of(multi("[[[7,0],[8,0],[8,1],[7,0]]],[{nested}]")) == [filled(2)]
}

test "each filled ring has a line, in ring order" {
  halves = "[[0,0],[2,0],[2,2]],[[0,0],[0,2],[2,2]]"
  expect faults_of(polygon("{east_block},{west_block},{halves},{district}"))
    == [filled(2), filled(5)]
}

test "a filled ring isn't looked for beside another fault" {
  expect faults_of(polygon("{district},{west_block},{east_block},[[7,7],[8,8]]"))
    == ["ring 4 encloses no area"]
}

test "a ring isn't filled if the thinnest sliver remains" {
  corner = "[2.000000000000000000000000000001,2]"
  fixed = fix(polygon("{district},{west_block},[[2,0],[4,0],[4,2],{corner}]"))
  holes = "[[0,0],[0,2],[2,2],[2,0],[0,0]],[[2,0],{corner},[4,2],[4,0],[2,0]]"
  expect fixed.map == polygon("[[0,0],[4,0],[4,2],[0,2],[0,0]],{holes}").bytes
  expect fixed.report.text()
    == "1 feature: 1 repaired, 0 needed no repair, 0 reported and left as is"
}

// Three pieces whose ends make a triangle, if `end` is [0,0].
fn three_pieces(end: Str) -> Text {
  "[[0,0],[4,-2],[8,0]],[[8,0],[8,5],[4,8]],[[4,8],[0,5],{end}]"
}

test "only the first ring that completes a loop of pieces has a line" {
  second_loop = "[[8,0],[12,-2],[16,0]],[[16,0],[16,5],[12,8]],[[12,8],[9,5],[8,0]]"
  expect faults_of(polygon("{three_pieces("[0,0]")},{second_loop}"))
    == ["ring 3 and earlier open rings may be pieces of one boundary, meeting at [4, 8]"]
}

test "pieces aren't looked for beside another fault" {
  (more, fault) = each(
    ("[[20,0],[21,1]]", "ring 4 encloses no area"),
    ("[[0,0],[4,-2],[8,0],[8,5],[4,8],[0,5],[0,0]],[[0,0],[8,0],[4,8],[0,0]]", filled(4)),
  )
  expect faults_of(polygon("{three_pieces("[0,0]")},{more}")) == [fault]
}

test "ends that just miss, that differ only in altitude, or that pair off make no loop" {
  rings = each(
    three_pieces("[0,1e-30]"),
    "[[0,0,1],[2,0],[2,1],[0,0,2]],[[0,0,2],[1,2],[0,2],[0,0,3]],[[0,0,3],[-2,1],[-2,0],[0,0,1]]",
    "[[0,0],[1,1],[2,0]],[[2,0],[3,1],[4,0]],[[4,0],[3,-1],[2,0]],[[2,0],[1,-1],[0,0]]",
  )
  expect report_on(rings) == "1 feature: 1 repaired, 0 needed no repair, 0 reported and left as is"
}

// A saw whose edges cross the top of a box this many times.
fn saw_over_box(crossings: Size) -> Text {
  saw = List.filled_by(crossings + 1, x => "[{x},{x % 2 * 2}]").join(",")
  "[{saw},[0,-1]],[[-1,1],[-1,-5],[99,-5],[99,1]]"
}

test "ten places are listed for two rings, and the report says if there are more" {
  listed = List.filled_by(10, x => "[{x}.5, 1]").join(", ")
  expect report_on(saw_over_box(10)).lines()[1] == "  ring 1 crosses ring 2 at {listed}"
  expect report_on(saw_over_box(12)).lines()[1].ends_with("] and more places")
}

test "a place is listed once, however many edges cross there" {
  expect faults_of(polygon("[[-2,0],[2,0],[1,2],[-1,-2],[1,-2],[-1,2]]"))
    == ["ring 1 crosses itself at [0, 0]"]
}

test "a repeated place stays where it first stood" {
  expect faults_of(polygon("[[3,2],[2,3],[3,3],[1,3],[1,2],[2,4]]"))
    == ["ring 1 crosses itself at [2.5, 3], [1.5, 3]"]
}

test "a search that stopped says so, even if all that it found is one place" {
  blades = List.filled_by(6, at => {
    sign = if at % 2 == 0 { 1 } else { -1 }
    "[{-sign * at},{-sign}],[{sign * at},{sign}]"
  })

  expect faults_of(polygon("[{blades.join(",")}]"))
    == ["ring 1 crosses itself at [0, 0] and more places"]
}

// Ten pairs of edges cut, and then a corner is found at the first of those places.
test "a search that finished doesn't count a repeat as more places" {
  expect faults_of(polygon("[[4,3],[2,3],[3,1],[3,4],[2,1],[3,3],[0,1]]")) == [
    "ring 1 crosses itself at [3, 3], [2.6666667, 3], [2.4, 2.2], [2.5, 2], [2.25, 2.5], [3, 2.5], "
      + "[2.5714286, 2.7142857], [2.6666667, 2.3333333]",
  ]
}

test "a thousand features are counted without a comma" {
  features = List.filled(1000, `{"type":"Feature","geometry":null}`).join(",\n")
  document = `{"type":"FeatureCollection","features":[` + features + "]}"
  fixed = fix(document)
  expect fixed.map == document.bytes
  expect fixed.report.text()
    == "1000 features: 0 repaired, 1000 needed no repair, 0 reported and left as is"
}

test "a name can't send commands to the terminal" {
  document = "\n\{\"type\":\"Feature\",\"id\":4,\"properties\":\{\"name\":\"a\\n\u{9b}b\"}}"
  expect fix(document).report.text().lines()[0]
    == "Feature 1 (name \"a\\n\u{fffd}b\", id 4, line 2) can't be read: it has no geometry"
}

test "everything but the polygon is kept, byte for byte" (properties: json.Sample) {
  before = "\u{feff}\{ \"properties\" :\r\n{json.pretty(properties.tree().json())},\t"
    + `"extra":{"a":1.10,"a":"\u00e9\/\ud800","type":"Polygon","coordinates":[[[0,0],[0,1],[1,1]]]},`
    + `"type":"Feature","geometry":{"bbox":[0,0,1.0,1.0],"type":"Polygon","coordinates": `
  after = " } }\n\n"
  expect fix(before + "[[[0,0],[0,1],[1,1]]]" + after).map
    == (before + "[[[0,0],[1,1],[0,1],[0,0]]]" + after).bytes
}

test "the summary counts zones and overlaps even if there are none" {
  (rings, zones) = each(("", "0 zones"), (district, "1 zone"))
  findings = fix(polygon(rings), finds_overlaps: true).report
  expect findings.text().ends_with(" 0 reported and left as is; {zones} compared, 0 overlaps")
  expect not findings.has_problems()
}
