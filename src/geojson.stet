// Reads a map's features and their rings.
import ./numeral { Numeral }
import ./source { Value }

// `written` is the whole array. `rest` has any altitude and measure, which follow x and y.
pub data Position { written: Str, x: Numeral, y: Numeral, rest: List<Numeral> }

// A Polygon or a MultiPolygon. Its rings are in the file's order, however they were nested.
pub data Surface { kind: Value, is_multi: Bool, coordinates: Value, rings: List<List<Position>> }

// `geometry` is none if the member is missing. `id` and `name` help a person to find the feature.
pub data Feature { whole: Value, geometry: Value?, id: Value? = none, name: Value? = none }

pub data NotGeoJson {}

// Why a feature's rings can't be read.
pub table Malformed   | message: Str {
  no_geometry         | "it has no geometry"
  unknown_type        | "its geometry isn't one of GeoJSON's types"
  no_geometries       | "its GeometryCollection has no list of geometries"
  no_coordinates      | "its coordinates aren't lists of points"
  bad_position        | "one of its points isn't a list of two or more numbers"
  long_position       | "one of its points has more than four numbers"
  number_out_of_reach | "a coordinate has a digit more than 1,100 places from the decimal point"
  too_deep            | "its geometry is nested more than 100 levels deep"
}

table Kind            | name_in_file: Str {
  feature_collection  | "FeatureCollection"
  feature             | "Feature"
  geometry_collection | "GeometryCollection"
  polygon             | "Polygon"
  multi_polygon       | "MultiPolygon"
  point               | "Point"
  multi_point         | "MultiPoint"
  line_string         | "LineString"
  multi_line_string   | "MultiLineString"
}

fn kind_of(members: Map<Text, Value>) -> Kind? {
  name = try (try members.get("type")).as_text()
  Kind.all.first_where(kind => kind.name_in_file == name)
}

// A feature's geometry is the member of that name.
pub spec fn Feature.has_own_geometry(self) -> Bool {
  @geometry == if @whole.members() is some(members) { members.get("geometry") } else { none }
}

// A geometry by itself counts as a feature.
pub fn read_features(root: Value) -> List<Feature> {
  // No feature is left out.
  claim if succeeds and root.members() is some(members) {
    match members.get("type")?.as_text() {
      some("FeatureCollection") => members.get("features")?.items()
          == result.map(feature => feature.whole)
        and every feature in result { feature.has_own_geometry() }
      some("Feature") => result is [only] and only.whole == root and only.has_own_geometry()
      else => result is [only] and only.whole == root and only.geometry == root
    }
  }

  claim if succeeds { are_separate(result) }

  members = root.members() else fail NotGeoJson {}
  match kind_of(members) else fail NotGeoJson {} {
    :feature_collection => {
      features = members.get("features")?.items() else fail NotGeoJson {}
      features.map(feature => read_feature(feature))
    }
    :feature => [read_feature(root)]
    else => [Feature { whole: root, geometry: root }]
  }
}

// The features don't overlap, and each one's geometry is part of it.
pub spec fn are_separate(features: [Feature]) -> Bool {
  every at, feature in features {
    (feature.geometry == feature.whole or feature.has_own_geometry())
      and every earlier in 0..at { features[earlier].whole.end <= feature.whole.from }
  }
}

fn read_feature(whole: Value) -> Feature {
  claim result.whole == whole and result.has_own_geometry()

  members = whole.members() else return Feature { whole, geometry: none }
  var feature = Feature { whole, geometry: members.get("geometry"), id: members.get("id") }
  for key, value in members.get("properties")?.members() else Map() {
    if key.bytes.equals_no_case_ascii("name") { feature.name = value }
  }

  feature
}

// Whether the surface's `kind` and `coordinates` are the members of a Polygon or a MultiPolygon,
// which is this geometry or is in it by way of GeometryCollections.
pub spec fn Surface.is_in(self, geometry: Value) -> Bool {
  decreases geometry.end - geometry.from
  claim if result { geometry.encloses(@kind) and geometry.encloses(@coordinates) }

  members = geometry.members() else return false
  kind = members.get("type") else return false
  if kind.as_text() == "GeometryCollection" {
    list = members.get("geometries") else return false
    parts = list.items() else return false
    return any part in parts { @is_in(part) }
  }

  kind.as_text() == (if @is_multi { "MultiPolygon" } else { "Polygon" })
    and @kind == kind
    and members.get("coordinates") == @coordinates
}

// Whether the value is a list of more than four numbers, or has one in it at any depth.
spec fn has_long_point(value: Value) -> Bool {
  decreases value.end - value.from

  items = value.items() else return false
  (items.size > 4 and every item in items { item.is_number() })
    or any item in items { has_long_point(item) }
}

// This covers all of the geometry's polygons, and not just the rings that were gathered from them.
pub spec fn no_polygon_has_long_point(geometry: Value) -> Bool {
  decreases geometry.end - geometry.from

  members = geometry.members() else return true
  kind = members.get("type")?.as_text()
  if kind == "GeometryCollection" {
    parts = members.get("geometries")?.items() else return true
    return every part in parts { no_polygon_has_long_point(part) }
  }

  coordinates = members.get("coordinates") else return true
  (kind != "Polygon" and kind != "MultiPolygon") or not has_long_point(coordinates)
}

// Returns the surfaces that have rings, in the file's order.
pub fn Feature.read_surfaces(self) -> List<Surface> {
  claim if succeeds {
    @geometry is some(geometry) and every surface in result { surface.is_in(geometry) }
  }

  geometry = @geometry else fail Malformed.no_geometry
  surfaces_in(geometry) catch TooDeep(_) { fail Malformed.too_deep }
}

fn surfaces_in(geometry: Value) -> List<Surface> {
  max_depth 100

  claim if succeeds {
    every surface in result { surface.is_in(geometry) }
  }

  claim if succeeds { no_polygon_has_long_point(geometry) }

  if geometry.is_null() { return [] }
  members = geometry.members() else fail Malformed.unknown_type
  kind = kind_of(members) else fail Malformed.unknown_type
  prove members.get("type")?.as_text() == kind.name_in_file
  match kind {
    :polygon | :multi_polygon => {
      coordinates = members.get("coordinates") else fail Malformed.no_coordinates
      rings = rings_in(coordinates)
      if rings.is_empty() { return [] }
      [Surface { kind: members["type"], is_multi: kind == :multi_polygon, coordinates, rings }]
    }
    :geometry_collection => {
      parts = members.get("geometries")?.items() else fail Malformed.no_geometries
      var surfaces = List<Surface>()
      for at, part in parts {
        invariant every done in parts[..at] { no_polygon_has_long_point(done) }

        surfaces.append(surfaces_in(part))
      }

      surfaces
    }
    :point | :multi_point | :line_string | :multi_line_string => []
    :feature | :feature_collection => fail Malformed.unknown_type
  }
}

// A ring is a list of positions at any depth, since a missing or an extra pair of brackets is one
// of the ways to nest rings wrongly.
fn rings_in(list: Value) -> List<List<Position>> {
  max_depth 100

  claim if succeeds { list.is_array() and not has_long_point(list) }

  items = list.items() else fail Malformed.no_coordinates
  if items.any(item => looks_like_position(item)) {
    return [items.map(item => read_position(item))]
  }

  rings = items.flat_map(item => rings_in(item))
  prove every item in items { item.is_array() }  // So this list isn't itself a point.
  rings
}

fn looks_like_position(value: Value) -> Bool {
  value.is_array() and value.written()[1..].trim_start()[0] is not '[' | ']'
}

fn read_position(value: Value) -> Position {
  claim if succeeds {
    result.written == value.written()
      and value.items() is some(items)
      and 2 <= items.size <= 4
      and (every item in items { item.is_number() })
      and result.x.is_written(items[0].written())
      and result.y.is_written(items[1].written())
  }

  items = value.items() else fail Malformed.bad_position
  if items.size < 2 or not items.all(item => item.is_number()) { fail Malformed.bad_position }
  if items.size > 4 { fail Malformed.long_position }
  Position {
    written: value.written(),
    x: read_number(items[0]),
    y: read_number(items[1]),
    rest: items[2..].map(item => read_number(item)),
  }
}

fn read_number(value: Value) -> Numeral {
  Numeral.parse(value.written()) else fail Malformed.number_out_of_reach
}
