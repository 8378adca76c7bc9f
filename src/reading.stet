// Reads a feature's rings as whole points, which is the first step both in repairing it and in
// comparing it with other zones.
import ./geojson { Surface, Feature, Position }
import ./numeral { Decimals }
import ./plane { ExactPoint, Point }

// `outlines` holds each surface's rings in turn, with their points scaled by 10^`decimals`.
pub data Reading { surfaces: List<Surface>, outlines: List<List<Point>>, decimals: Decimals }

pub fn Reading.of(feature: Feature) -> Reading {
  surfaces = feature.read_surfaces()
  rings = rings_of(surfaces)
  decimals = decimals_needed(rings)
  outlines = outlines_of(rings, decimals)
  Reading { surfaces, outlines, decimals }
}

pub spec fn all_rings(surfaces: [Surface]) -> [[Position]] {
  surfaces.flat_map(surface => surface.rings)
}

pub fn rings_of(surfaces: [Surface]) -> List<[Position]> {
  claim result == all_rings(surfaces)
  claim result.size == surfaces.sum(surface => surface.rings.size)

  var rings = List<[Position]>()
  for surface in surfaces {
    for ring in surface.rings { rings.push(ring) }
  }

  rings
}

spec fn rounds_nothing(decimals: Int, ring: [Position]) -> Bool {
  every position in ring {
    position.x.decimals() <= decimals and position.y.decimals() <= decimals
  }
}

fn decimals_needed(rings: [[Position]]) -> Decimals {
  claim every ring in rings { rounds_nothing(result, ring) }

  var decimals: Decimals = 0
  for ring in rings {
    for position in ring {
      decimals = max(decimals, max(position.x.decimals(), position.y.decimals()))
    }
  }

  decimals
}

pub spec fn scaled(ring: [Position], decimals: Int) -> [ExactPoint] {
  ring.map(position => ExactPoint { x: position.x.value(decimals), y: position.y.value(decimals) })
}

// Each ring has an outline with all of its points, at one scale that rounds none of them.
pub spec fn are_outlines(outlines: [List<Point>], rings: [[Position]], decimals: Int) -> Bool {
  outlines.size == rings.size and every at, ring in rings {
    rounds_nothing(decimals, ring) and plane.values(outlines[at]) == scaled(ring, decimals)
  }
}

fn outlines_of(rings: [[Position]], decimals: Decimals) -> List<List<Point>> {
  proved require every ring in rings { rounds_nothing(decimals, ring) }

  claim are_outlines(result, rings, decimals)

  rings.map(ring => {
    ring.map(position => Point { x: position.x.scaled(decimals), y: position.y.scaled(decimals) })
  })
}
