// Reads a feature's rings as whole points, which is the first step both in repairing it and in
// comparing it with other zones.
import ./geojson { Area, Feature, Position }
import ./numeral { Places }
import ./plane { ExactPoint, Point }

// `outlines` holds each area's rings in turn, with their points scaled by 10^`places`.
pub data Reading { areas: List<Area>, outlines: List<List<Point>>, places: Places }

pub fn Reading.of(feature: Feature) -> Reading {
  areas = feature.read_areas()
  rings = rings_of(areas)
  places = places_needed(rings)
  outlines = outlines_of(rings, places)
  Reading { areas, outlines, places }
}

pub spec fn all_rings(areas: [Area]) -> [[Position]] { areas.flat_map(area => area.rings) }

pub fn rings_of(areas: [Area]) -> List<[Position]> {
  claim result == all_rings(areas)
  claim result.size == areas.sum(area => area.rings.size)

  var rings = List<[Position]>()
  for area in areas {
    for ring in area.rings { rings.push(ring) }
  }

  rings
}

spec fn are_enough(places: Int, ring: [Position]) -> Bool {
  every position in ring {
    position.x.places() <= places and position.y.places() <= places
  }
}

fn places_needed(rings: [[Position]]) -> Places {
  claim every ring in rings { are_enough(result, ring) }

  var places: Places = 0
  for ring in rings {
    for position in ring {
      places = max(places, max(position.x.places(), position.y.places()))
    }
  }

  places
}

pub spec fn scaled(ring: [Position], places: Int) -> [ExactPoint] {
  ring.map(position => ExactPoint { x: position.x.value(places), y: position.y.value(places) })
}

// Each ring has an outline with all of its points, at one scale that rounds none of them.
pub spec fn are_outlines(outlines: [List<Point>], rings: [[Position]], places: Int) -> Bool {
  outlines.size == rings.size and every at, ring in rings {
    are_enough(places, ring) and plane.values(outlines[at]) == scaled(ring, places)
  }
}

fn outlines_of(rings: [[Position]], places: Places) -> List<List<Point>> {
  proved require every ring in rings { are_enough(places, ring) }

  claim are_outlines(result, rings, places)

  rings.map(ring => {
    ring.map(position => Point { x: position.x.scaled(places), y: position.y.scaled(places) })
  })
}
