// Writes rings as JSON, closed and facing the right way, with the digits that they came with.
import ./geojson { Area, Position }
import ./nesting { Polygon }
import ./source { Patch }

// RFC 7946 has boundaries run counterclockwise, and holes clockwise.
pub fn write_polygon(polygon: Polygon, rings: [[Position]], is_counterclockwise: [Bool]) -> Text {
  boundary = write_ring(rings[polygon.boundary], not is_counterclockwise[polygon.boundary])
  holes = polygon.holes.map(hole => write_ring(rings[hole], is_counterclockwise[hole]))
  array_of([boundary] + holes)
}

fn is_closed(ring: [Position]) -> Bool {
  first = ring[0]
  last = ring[ring.size - 1]
  first.x == last.x and first.y == last.y and first.rest == last.rest
}

// Closes a ring, and turns it around if it's backward.
fn mend_ring(ring: [Position], is_backward: Bool) -> List<Position> {
  require not ring.is_empty()

  claim is_closed(result)

  // The only point that's ever added is a copy of the first, to close an open ring.
  claim result.size == ring.size + if is_closed(ring) { 0 } else { 1 }
  claim every at in 0..result.size {
    result[if is_backward { result.size - 1 - at } else { at }].written
      == ring[if at < ring.size { at } else { 0 }].written
  }

  var mended = copy ring
  if not is_closed(ring) { mended.push(ring[0]) }
  if is_backward { mended.reverse() }
  mended
}

fn write_ring(ring: [Position], is_backward: Bool) -> Text {
  array_of(mend_ring(ring, is_backward).map(position => without_spaces(position.written)))
}

// There are none if the area is right already.
pub fn patches_for(area: Area, polygons: [Text]) -> List<Patch> {
  var patches = List<Patch>()
  if not area.is_multi and polygons.size > 1 {
    patches.push(area.kind.replaced_by(`"MultiPolygon"`))
  }

  coordinates = if not area.is_multi and polygons is [only] { only } else { array_of(polygons) }
  if coordinates != without_spaces(area.coordinates.written()) {
    patches.push(area.coordinates.replaced_by(coordinates))
  }

  patches
}

pub fn array_of(items: [Text]) -> Text { "[{items.join(",")}]" }

fn without_spaces(numbers: Str) -> Text {
  var compact = ""
  for word in numbers.words() { compact.add(word) }
  compact
}
