import ./geometries { collection, geometry, polygon }

// Returns the rings of a feature with this geometry, each as its positions' text.
fn rings_of(written: Str) -> List<Text> {
  document = `{"type":"Feature","geometry":` + written + "}"
  surfaces = read_features(source.parse(document))[0].read_surfaces()
  surfaces.flat_map(
    surface => surface.rings.map(ring => ring.map(position => position.written).join(""))
  )
}

test "rings are found at any depth" {
  ring = "[[0,0], [ 1.0,0,7 ],[1,1]]"
  coordinates = each("{ring}", "[{ring}]", "[[{ring}]]", "[[], [[{ring}, [ ]]]]")
  expect rings_of(geometry("Polygon", coordinates)) == ["[0,0][ 1.0,0,7 ][1,1]"]
}

test "a collection's polygons are all read" {
  line = geometry("LineString", "[[5,5],[6,6]]")
  expect rings_of(collection([polygon("[[1,1]]"), line, collection([polygon("[[2,2]]")])]))
    == ["[1,1]", "[2,2]"]
}

expect rings_of(`{"coordinates":[[[1,1]]],"type":"Polygon"}`) == ["[1,1]"]
expect rings_of("null") == []
expect rings_of(polygon("")) == []

test "each kind of damage is named" {
  expect rings_of(each("7", "\{}", `{"type":"polygon"}`, `{"type":"Feature"}`)) fails :unknown_type
  expect rings_of(`{"type":"GeometryCollection"}`) fails :no_geometries
  expect rings_of(`{"type":"Polygon"}`) fails :no_coordinates
  expect rings_of(geometry("Polygon", each("null", "[1,2]"))) fails :no_coordinates
  expect rings_of(
    polygon(each("[[1]]", `[["1","2"]]`, "[[],[1,2]]", "[[1,2],3]"))
  ) fails :bad_position
  expect rings_of(polygon("[[1e-5000,2]]")) fails :number_out_of_reach
  expect rings_of(geometry("Polygon", "[".repeat(500) + "]".repeat(500))) fails :too_deep
}

test "a polygon's point is read just when it has two, three or four numbers" {
  count = each(1..=10)
  point = "[{List.filled_by(count, at => "{at}").join(",")}]"
  written = polygon("[[0,0],{point}]")
  match count {
    1 => expect rings_of(written) fails :bad_position
    2..=4 => expect rings_of(written) == ["[0,0]{point}"]
    else => expect rings_of(written) fails :long_position
  }
}

test "a feature has an id and a name, if the file gives them" {
  document = `{"features":[{"id":7,"properties":{"NAME":"Elm"}},null],"type":"FeatureCollection"}`
  features = read_features(source.parse(document))
  expect features.map(feature => (feature.id?.written(), feature.name?.written()))
    == [(some("7"), some(`"Elm"`)), (none, none)]
  expect features[each(0, 1)].read_surfaces() fails :no_geometry
}

test "other JSON isn't a map" {
  document = each("[]", "\{}", `{"type":"Topology"}`, `{"type":"FeatureCollection","features":3}`)
  expect read_features(source.parse(document)) fails NotGeoJson {}
}
