import ./geometries { collection, geometry, multi, polygon }

const zone = "[[0,0],[9,0],[9,9],[0,9],[0,0]]"
const park = "[[1,1],[8,1],[8,8],[1,8],[1,1]]"
const park_hole = "[[1,1],[1,8],[8,8],[8,1],[1,1]]"
const island = "[[3,3],[6,3],[6,6],[3,3]]"

fn outcome_of(document: Str) -> Outcome { repair(geojson.read_features(source.parse(document))[0]) }

fn repaired(document: Str) -> Text? {
  :repaired(patches) = outcome_of(document) else return none
  source.apply(document, patches).into_text()
}

test "a park that was drawn as a zone becomes a hole" {
  expect repaired(multi("[{park}],[{zone}]")) == multi("[{zone},{park_hole}]")
}

test "a hole that was listed first goes after its boundary" {
  expect repaired(polygon("{park_hole},{zone}")) == polygon("{zone},{park_hole}")
}

test "an island becomes a polygon of its own" {
  expect repaired(polygon("{zone},{park},{island}")) == multi("[{zone},{park_hole}],[{island}]")
  expect repaired("\{\"coordinates\":[{zone},{park},{island}],\"type\":\"Polygon\"}")
    == "\{\"coordinates\":[[{zone},{park_hole}],[{island}]],\"type\":\"MultiPolygon\"}"
}

test "missing and extra brackets are put right" {
  expect repaired(polygon("[{zone}]")) == polygon(zone)
  expect repaired(multi(zone)) == multi("[{zone}]")
}

test "a ring is closed and reversed with its own digits" {
  document =
    polygon("[[-0.0, 0E0, 12.50], [0.10, 1e-1],\n [0.10, 1e-1], [0.1000000000000000000001, 0]]")
  expect repaired(document) == polygon(
    "[[-0.0,0E0,12.50],[0.1000000000000000000001,0],[0.10,1e-1],[0.10,1e-1],[-0.0,0E0,12.50]]"
  )
}

test "a ring is closed if its ends have the same numbers, however they're spelled" {
  expect outcome_of(polygon("[ [0,0], [1,0], [1,1], [0.0,-0] ]")) is :unchanged
  expect repaired(polygon("[[0,0,1],[1,0,1],[1,1,1],[0,0,2]]"))
    == polygon("[[0,0,1],[1,0,1],[1,1,1],[0,0,2],[0,0,1]]")
}

test "rings nest across the members of a collection" {
  expect repaired(collection([polygon(park), polygon(zone), polygon(island)]))
    == collection([polygon(""), polygon("{zone},{park_hole}"), polygon(island)])
}

test "a crossing that floats would miss is found" {
  slope = "[[0,0],[0.9,0],[0.9,0.3],[0,0]]"
  expect outcome_of(polygon("{slope},[[0.3,0.1],[0.6,0.1],[0.6,0.15]]")) is :repaired(_)
  expect outcome_of(polygon("{slope},[[0.3,0.10000000000000000000001],[0.6,0.1],[0.6,0.15]]"))
    is :needs_redrawing([:crossing(0, 1, [_, _])], 23)
}

expect outcome_of(polygon("[[0,0],[1]]")) is :unreadable(:bad_position)
expect outcome_of(geometry("Point", "[1,2]")) is :unchanged

fn zone_of(document: Str) -> Zone? {
  read_zone(geojson.read_features(source.parse(document))[0], 0)
}

test "a zone has all of a collection's rings, nested as they're repaired" {
  found = zone_of(collection([polygon(park), polygon("{island},{zone}")])) else panic("it's a zone")
  expect found.rings.map(ring => ring.is_hole) == [true, false, false]
}

test "a feature with no ring, or with a problem, isn't a zone" {
  rings = each("", "[]", "{zone},[[0,0],[1]]", "{zone},{zone}")
  expect zone_of(polygon(rings)) is none
}
