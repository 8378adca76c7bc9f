// Writes rings as JSON, closed and facing the right way, with the digits that they came with.
part proofs/writing

import ./geojson { Surface, Position }
import ./nesting { Polygon }
import ./source { Patch }

// A ring's positions, closed, and turned around if it's backward.
pub spec fn mended(ring: [Position], is_backward: Bool) -> [Position] {
  (some(first), some(last)) = (ring.first(), ring.last()) else return []
  closed = if is_same_place(first, last) { ring } else { ring + [first] }
  if is_backward { closed.reversed() } else { closed }
}

pub spec fn is_same_place(a: Position, b: Position) -> Bool {
  a.x == b.x and a.y == b.y and a.rest == b.rest
}

// The ring at a position, as it should be written to run the given way.
pub spec fn facing(
  counterclockwise: Bool,
  rings: [[Position]],
  is_counterclockwise: [Bool],
  at: Int,
) -> [Position] {
  mended(rings.get(at) else [], is_counterclockwise.get(at) != counterclockwise)
}

pub spec fn polygon_text(
  polygon: Polygon,
  rings: [[Position]],
  is_counterclockwise: [Bool],
) -> [u8] {
  boundary = ring_text(facing(true, rings, is_counterclockwise, polygon.boundary))
  holes = polygon.holes.map(hole => ring_text(facing(false, rings, is_counterclockwise, hole)))
  array_text([boundary] + holes)
}

// Each position keeps all of its text but for white space.
spec fn ring_text(ring: [Position]) -> [u8] {
  array_text(ring.map(position => compact(position.written)))
}

spec fn array_text(items: [[u8]]) -> [u8] { "[" + items.join(",") + "]" }

spec fn compact(text: [u8]) -> [u8] { text.filter(byte => not byte.is_space()) }

// RFC 7946 has boundaries run counterclockwise, and holes clockwise.
pub fn write_polygon(polygon: Polygon, rings: [[Position]], is_counterclockwise: [Bool]) -> Text {
  claim result == polygon_text(polygon, rings, is_counterclockwise)

  boundary = write_ring(rings[polygon.boundary], not is_counterclockwise[polygon.boundary])
  holes = polygon.holes.map(hole => write_ring(rings[hole], is_counterclockwise[hole]))
  array_of([boundary] + holes)
}

fn is_closed(ring: [Position]) -> Bool {
  first = ring[0]
  last = ring[ring.size - 1]
  first.x == last.x and first.y == last.y and first.rest == last.rest
}

// Closes a ring, and turns it around if it's backward.
fn mend_ring(ring: [Position], is_backward: Bool) -> List<Position> {
  require not ring.is_empty()

  claim result == mended(ring, is_backward)
  claim is_closed(result)

  // The only point that's ever added is a copy of the first, to close an open ring.
  claim result.size == ring.size + if is_closed(ring) { 0 } else { 1 }
  claim every at in 0..result.size {
    result[if is_backward { result.size - 1 - at } else { at }].written
      == ring[if at < ring.size { at } else { 0 }].written
  }

  var positions = copy ring
  if not is_closed(ring) { positions.push(ring[0]) }
  if is_backward { positions.reverse() }
  positions
}

fn write_ring(ring: [Position], is_backward: Bool) -> Text {
  claim result == ring_text(mended(ring, is_backward))

  array_of(mend_ring(ring, is_backward).map(position => without_spaces(position.written)))
}

// A Polygon's coordinates have one less pair of brackets, unless it has to become a MultiPolygon.
spec fn coordinates_text(surface: Surface, polygons: [[u8]]) -> [u8] {
  if not surface.is_multi and polygons.size == 1 { polygons[0] } else { array_text(polygons) }
}

spec fn must_become_multi(surface: Surface, polygons: [[u8]]) -> Bool {
  not surface.is_multi and polygons.size > 1
}

spec fn holds_already(surface: Surface, polygons: [[u8]]) -> Bool {
  compact(surface.coordinates.written()) == coordinates_text(surface, polygons)
}

// Whether this is one of the changes that the surface needs, in order to hold just these polygons.
pub spec fn is_needed(patch: Patch, surface: Surface, polygons: [[u8]]) -> Bool {
  sets_kind = patch.replaces(surface.kind) and patch.text == `"MultiPolygon"`
  sets_coordinates =
    patch.replaces(surface.coordinates) and patch.text == coordinates_text(surface, polygons)
  (sets_kind and must_become_multi(surface, polygons))
    or (sets_coordinates and not holds_already(surface, polygons))
}

// Whether the patches include all of those changes.
pub spec fn include_all_needed(patches: [Patch], surface: Surface, polygons: [[u8]]) -> Bool {
  sets_kind = any patch in patches {
    patch.replaces(surface.kind) and patch.text == `"MultiPolygon"`
  }

  sets_coordinates = any patch in patches {
    patch.replaces(surface.coordinates) and patch.text == coordinates_text(surface, polygons)
  }

  (sets_kind or not must_become_multi(surface, polygons))
    and (sets_coordinates or holds_already(surface, polygons))
}

// There are none if the surface is right already.
pub fn patches_for(surface: Surface, polygons: [Text]) -> List<Patch> {
  claim every patch in result { is_needed(patch, surface, polygons) }
  claim include_all_needed(result, surface, polygons)

  var patches = List<Patch>()
  if not surface.is_multi and polygons.size > 1 {
    patches.push(surface.kind.replaced_by(`"MultiPolygon"`))
  }

  coordinates = if not surface.is_multi and polygons is [only] { only } else { array_of(polygons) }
  if coordinates != without_spaces(surface.coordinates.written()) {
    patches.push(surface.coordinates.replaced_by(coordinates))
  }

  patches
}

pub fn array_of(items: [Text]) -> Text {
  claim result == array_text(items)

  "[{items.join(",")}]"
}

fn without_spaces(numbers: Str) -> Text {
  claim result == compact(numbers) by { words_are_all_but_spaces(numbers) }

  var joined = ""
  for word in numbers.words() {
    invariant joined.bytes + _rest.remaining().flat_map(each => each)
      == numbers.word_list().flat_map(each => each)

    joined.add(word)
  }

  joined
}
