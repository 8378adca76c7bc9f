// Rebuilds one feature's polygons, or says why it can't.
import ./geojson { Area, Feature, Malformed, Position }
import ./nesting { Polygon }
import ./numeral { Places }
import ./plane { ExactPoint, Point }
import ./source { Patch }
import ./survey { Fault, Layout }

// Only a repair has patches, so every other feature stays as it was. The points in `faults` are
// scaled by 10^`places`.
pub type Outcome =
  | unchanged
  | repaired(List<Patch>)
  | needs_redrawing(faults: List<Fault>, places: Places)
  | unreadable(Malformed)

pub fn repair(feature: Feature) -> Outcome {
  // A feature is only changed if its rings were surveyed, and no fault was found.
  claim if result is :repaired(_) { last survey.survey returned :sound(_) }

  // The survey is of all the rings that were read, and each fault that it finds is passed on.
  claim (result is :unreadable(_)) == (feature.read_areas() fails _)
  claim if feature.read_areas() returns areas {
    any survey.survey(outlines) returned found {
      any places: Places {
        are_outlines(outlines, all_rings(areas), places) and match found {
          :faulty(faults) => result == :needs_redrawing(faults, places)
          :sound(_) => result is :unchanged | :repaired(_)
        }
      }
    }
  }

  areas = feature.read_areas() catch problem { return :unreadable(problem) }
  rings = rings_of(areas)
  places = places_needed(rings)
  match survey.survey(outlines_of(rings, places)) {
    :faulty(faults) => :needs_redrawing(faults, places)
    :sound(layout) => rebuild(areas, rings, layout)
  }
}

spec fn all_rings(areas: [Area]) -> [[Position]] { areas.flat_map(area => area.rings) }

fn rings_of(areas: [Area]) -> List<[Position]> {
  claim result == all_rings(areas)
  claim result.size == areas.sum(area => area.rings.size)

  var rings = List<[Position]>()
  for area in areas {
    for ring in area.rings { rings.push(ring) }
  }

  rings
}

spec fn are_enough(places: Int, ring: [Position]) -> Bool {
  every position in ring {
    position.x.places() <= places and position.y.places() <= places
  }
}

fn places_needed(rings: [[Position]]) -> Places {
  claim every ring in rings { are_enough(result, ring) }

  var places: Places = 0
  for ring in rings {
    for position in ring {
      places = max(places, max(position.x.places(), position.y.places()))
    }
  }

  places
}

spec fn scaled(ring: [Position], places: Int) -> [ExactPoint] {
  ring.map(position => ExactPoint { x: position.x.value(places), y: position.y.value(places) })
}

// Each ring has an outline with all of its points, at one scale that rounds none of them.
spec fn are_outlines(outlines: [List<Point>], rings: [[Position]], places: Int) -> Bool {
  outlines.size == rings.size and every at, ring in rings {
    are_enough(places, ring) and plane.values(outlines[at]) == scaled(ring, places)
  }
}

fn outlines_of(rings: [[Position]], places: Places) -> List<List<Point>> {
  proved require every ring in rings { are_enough(places, ring) }

  claim are_outlines(result, rings, places)

  rings.map(ring => {
    ring.map(position => Point { x: position.x.scaled(places), y: position.y.scaled(places) })
  })
}

// `rings` holds each area's rings in turn.
fn rebuild(areas: [Area], rings: [[Position]], layout: Layout) -> Outcome {
  proved require areas.sum(area => area.rings.size) == layout.containers.size

  claim result is :unchanged | :repaired(_)

  arranged = nesting.arrange(layout.containers, areas.map(area => area.rings.size))
  var patches = List<Patch>()
  for at, area in areas {
    polygons =
      arranged[at].map(polygon => write_polygon(polygon, rings, layout.is_counterclockwise))
    patches.append(patches_for(area, polygons))
  }

  if patches.is_empty() { return :unchanged }
  patches.sort_by(patch => patch.from)
  :repaired(patches)
}

// RFC 7946 has boundaries run counterclockwise, and holes clockwise.
fn write_polygon(polygon: Polygon, rings: [[Position]], is_counterclockwise: [Bool]) -> Text {
  boundary = write_ring(rings[polygon.boundary], not is_counterclockwise[polygon.boundary])
  holes = polygon.holes.map(hole => write_ring(rings[hole], is_counterclockwise[hole]))
  array_of([boundary] + holes)
}

fn is_closed(ring: [Position]) -> Bool {
  first = ring[0]
  last = ring[ring.size - 1]
  first.x == last.x and first.y == last.y and first.rest == last.rest
}

// Closes a ring, and turns it around if it's backward.
fn mend_ring(ring: [Position], is_backward: Bool) -> List<Position> {
  require not ring.is_empty()

  claim is_closed(result)

  // The only point that's ever added is a copy of the first, to close an open ring.
  claim result.size == ring.size + if is_closed(ring) { 0 } else { 1 }
  claim every at in 0..result.size {
    result[if is_backward { result.size - 1 - at } else { at }].written
      == ring[if at < ring.size { at } else { 0 }].written
  }

  var mended = copy ring
  if not is_closed(ring) { mended.push(ring[0]) }
  if is_backward { mended.reverse() }
  mended
}

fn write_ring(ring: [Position], is_backward: Bool) -> Text {
  array_of(mend_ring(ring, is_backward).map(position => without_spaces(position.written)))
}

// There are none if the area is right already.
fn patches_for(area: Area, polygons: [Text]) -> List<Patch> {
  var patches = List<Patch>()
  if not area.is_multi and polygons.size > 1 {
    patches.push(area.kind.replaced_by(`"MultiPolygon"`))
  }

  coordinates = if not area.is_multi and polygons is [only] { only } else { array_of(polygons) }
  if coordinates != without_spaces(area.coordinates.written()) {
    patches.push(area.coordinates.replaced_by(coordinates))
  }

  patches
}

fn array_of(items: [Text]) -> Text { "[{items.join(",")}]" }

fn without_spaces(numbers: Str) -> Text {
  var compact = ""
  for word in numbers.words() { compact.add(word) }
  compact
}
