// Rebuilds one feature's polygons, or says why it can't.
import ./geojson { Area, Feature, Malformed, Position }
import ./nesting
import ./numeral { Places }
import ./plane { ExactPoint, Point }
import ./source { Patch }
import ./survey { Fault, Layout }
import ./writing

// Only a repair has patches, so every other feature stays as it was. The points in `faults` are
// scaled by 10^`places`.
pub type Outcome =
  | unchanged
  | repaired(List<Patch>)
  | needs_redrawing(faults: List<Fault>, places: Places)
  | unreadable(Malformed)

pub fn repair(feature: Feature) -> Outcome {
  // A feature is only changed if its rings were surveyed, and no fault was found.
  claim if result is :repaired(_) { last survey.survey returned :sound(_) }

  // The survey is of all the rings that were read, and each fault that it finds is passed on.
  claim (result is :unreadable(_)) == (feature.read_areas() fails _)
  claim if feature.read_areas() returns areas {
    any survey.survey(outlines) returned found {
      any places: Places {
        are_outlines(outlines, all_rings(areas), places) and match found {
          :faulty(faults) => result == :needs_redrawing(faults, places)
          :sound(_) => result is :unchanged | :repaired(_)
        }
      }
    }
  }

  areas = feature.read_areas() catch problem { return :unreadable(problem) }
  rings = rings_of(areas)
  places = places_needed(rings)
  match survey.survey(outlines_of(rings, places)) {
    :faulty(faults) => :needs_redrawing(faults, places)
    :sound(layout) => rebuild(areas, rings, layout)
  }
}

spec fn all_rings(areas: [Area]) -> [[Position]] { areas.flat_map(area => area.rings) }

fn rings_of(areas: [Area]) -> List<[Position]> {
  claim result == all_rings(areas)
  claim result.size == areas.sum(area => area.rings.size)

  var rings = List<[Position]>()
  for area in areas {
    for ring in area.rings { rings.push(ring) }
  }

  rings
}

spec fn are_enough(places: Int, ring: [Position]) -> Bool {
  every position in ring {
    position.x.places() <= places and position.y.places() <= places
  }
}

fn places_needed(rings: [[Position]]) -> Places {
  claim every ring in rings { are_enough(result, ring) }

  var places: Places = 0
  for ring in rings {
    for position in ring {
      places = max(places, max(position.x.places(), position.y.places()))
    }
  }

  places
}

spec fn scaled(ring: [Position], places: Int) -> [ExactPoint] {
  ring.map(position => ExactPoint { x: position.x.value(places), y: position.y.value(places) })
}

// Each ring has an outline with all of its points, at one scale that rounds none of them.
spec fn are_outlines(outlines: [List<Point>], rings: [[Position]], places: Int) -> Bool {
  outlines.size == rings.size and every at, ring in rings {
    are_enough(places, ring) and plane.values(outlines[at]) == scaled(ring, places)
  }
}

fn outlines_of(rings: [[Position]], places: Places) -> List<List<Point>> {
  proved require every ring in rings { are_enough(places, ring) }

  claim are_outlines(result, rings, places)

  rings.map(ring => {
    ring.map(position => Point { x: position.x.scaled(places), y: position.y.scaled(places) })
  })
}

// `rings` holds each area's rings in turn.
fn rebuild(areas: [Area], rings: [[Position]], layout: Layout) -> Outcome {
  proved require areas.sum(area => area.rings.size) == layout.containers.size

  claim result is :unchanged | :repaired(_)

  arranged = nesting.arrange(layout.containers, areas.map(area => area.rings.size))
  var patches = List<Patch>()
  for at, area in areas {
    polygons =
      arranged[at].map(polygon => writing.write_polygon(polygon, rings, layout.is_counterclockwise))
    patches.append(writing.patches_for(area, polygons))
  }

  if patches.is_empty() { return :unchanged }
  patches.sort_by(patch => patch.from)
  :repaired(patches)
}
