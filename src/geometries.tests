// Short ways for tests to write GeoJSON geometries.
import ./writing

pub fn geometry(kind: Str, coordinates: Str) -> Text {
  "\{\"type\":\"{kind}\",\"coordinates\":{coordinates}}"
}

pub fn polygon(rings: Str) -> Text { geometry("Polygon", "[{rings}]") }
pub fn multi(polygons: Str) -> Text { geometry("MultiPolygon", "[{polygons}]") }

pub fn collection(parts: [Text]) -> Text {
  `{"type":"GeometryCollection","geometries":` + writing.array_of(parts) + "}"
}
