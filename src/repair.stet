// Rebuilds one feature's polygons, or says why it can't.
part proofs/repair

import ./geojson { Surface, Feature, Malformed, Position }
import ./nesting { Polygon }
import ./numeral { Decimals }
import ./overlaps { Zone, ZoneRing }
import ./plane { ExactPoint, Point }
import ./reading { Reading, all_rings, are_outlines, scaled }
import ./source { Patch }
import ./survey { Fault, Layout }
import ./writing

// Only a repair has patches, so every other feature stays as it was. The points in `faults` are
// scaled by 10^`decimals`.
pub type Outcome =
  | unchanged
  | repaired(List<Patch>)
  | needs_redrawing(faults: List<Fault>, decimals: Decimals)
  | unreadable(Malformed)

pub spec fn Outcome.patches(self) -> [Patch] {
  if self is :repaired(patches) { patches } else { [] }
}

pub spec fn Outcome.is_problem(self) -> Bool { self is :needs_redrawing(_, _) | :unreadable(_) }

pub fn repair(feature: Feature) -> Outcome {
  // A feature is only changed if its rings were surveyed, and no fault was found.
  claim if result is :repaired(_) { last survey.survey returned :sound(_) }

  // A feature that's passed as repaired, or as right already, has no ring that's filled completely.
  claim if not result.is_problem() and feature.read_surfaces() returns surfaces {
    last survey.survey returned :sound(layout)
      and last reading.decimals_needed returned decimals
      and nesting.none_is_filled(layout.containers, ring_areas(all_rings(surfaces), decimals))
  }

  // A feature whose polygon has a point of more than four numbers is always left as unreadable.
  claim if feature.geometry is some(geometry) {
    geojson.no_polygon_has_long_point(geometry) or result is :unreadable(_)
  }

  // A patch covers just the `coordinates` or the `type` of one of the feature's polygons.
  claim if feature.read_surfaces() returns surfaces and feature.geometry is some(geometry) {
    every patch in result.patches() {
      any surface in surfaces {
        surface.is_in(geometry)
          and (patch.replaces(surface.coordinates) or patch.replaces(surface.kind))
      }
    }
  }

  claim every patch in result.patches() {
    feature.geometry is some(geometry) and patch.is_within(geometry)
  }

  claim (result is :unreadable(_)) == (feature.read_surfaces() fails _)

  // The survey is of all the rings that were read. Its faults are passed on, and if it has none,
  // the rings are rebuilt as it found them to lie.
  claim if feature.read_surfaces() returns surfaces {
    last survey.survey(outlines) returned found
      and last reading.decimals_needed returned decimals
      and are_outlines(outlines, all_rings(surfaces), decimals)
      and match found {
        :faulty(faults) => result == :needs_redrawing(faults, decimals)
        :sound(layout) => layout.is_counterclockwise == directions(all_rings(surfaces), decimals)
          and last nesting.arrange returned arranged
          and nesting.is_arranged(arranged, layout.containers, ring_counts(surfaces))
          and writes_out(result, arranged, surfaces, layout)
      }
  }

  Reading { surfaces, outlines, decimals } = Reading.of(feature) catch problem {
    return :unreadable(problem)
  }

  match survey.survey(outlines) {
    :faulty(faults) => :needs_redrawing(faults, decimals)
    :sound(layout) => {
      prove layout.is_counterclockwise == directions(all_rings(surfaces), decimals)
      rebuild(surfaces, nesting.arrange(layout.containers, ring_counts(surfaces)), layout)
    }
  }
}

// Returns none if the feature has no ring, or is left as it was for a problem. This reads it
// afresh, so that a repair is the same whether or not zones are wanted.
pub fn read_zone(feature: Feature, position: Size) -> Zone? {
  claim (result is not none)
    == (not repair(feature).is_problem()
      and feature.read_surfaces() returns surfaces
      and all_rings(surfaces).size > 0)

  // The zone has all of the feature's rings, with nothing rounded.
  claim if result is some(zone) {
    zone.feature == position
      and feature.read_surfaces() returns surfaces
      and are_outlines(zone.rings.map(ring => ring.points), all_rings(surfaces), zone.decimals)
  }

  Reading { outlines, decimals, .. } = Reading.of(feature) catch _ { return none }
  if outlines.is_empty() { return none }
  :sound(layout) = survey.survey(outlines) else return none
  nested = List.filled_by(outlines.size, at => {
    ZoneRing { points: outlines[at], is_hole: layout.containers[at].size % 2 == 1 }
  })

  Zone { feature: position, rings: nested, decimals }
}

fn ring_counts(surfaces: [Surface]) -> List<Size> { surfaces.map(surface => surface.rings.size) }

spec fn directions(rings: [[Position]], decimals: Int) -> [Bool] {
  rings.map(ring => plane.ring_area(scaled(ring, decimals)) > 0)
}

spec fn ring_areas(rings: [[Position]], decimals: Int) -> [Int] {
  rings.map(ring => plane.ring_area(scaled(ring, decimals)).abs())
}

// Whichever way a ring was drawn, it's written closed, never clockwise if it's a boundary, and
// never counterclockwise if it's a hole.
pub proof fn rings_face_the_right_way(rings: [[Position]], decimals: Int, at: Int) {
  require 0 <= at < rings.size, rings[at].size > 0

  boundary = writing.facing(true, rings, directions(rings, decimals), at)
  hole = writing.facing(false, rings, directions(rings, decimals), at)
  area = plane.ring_area(scaled(rings[at], decimals))
  claim plane.ring_area(scaled(boundary, decimals)) == area.abs()
  claim plane.ring_area(scaled(hole, decimals)) == -area.abs()
  claim every ring in [boundary, hole] { writing.is_same_place(ring[0], ring[ring.size - 1]) }

  mending_keeps_the_area(rings[at], decimals)
}

spec fn texts(polygons: [Polygon], surfaces: [Surface], layout: Layout) -> [[u8]] {
  polygons.map(
    polygon => writing.polygon_text(polygon, all_rings(surfaces), layout.is_counterclockwise)
  )
}

// The patches make each surface hold the polygons that are arranged for it, and do nothing else.
spec fn writes_out(
  outcome: Outcome,
  arranged: [List<Polygon>],
  surfaces: [Surface],
  layout: Layout,
) -> Bool {
  opaque

  if arranged.size != surfaces.size or outcome is not :unchanged | :repaired([_, ..]) {
    return false
  }

  leaves_nothing_out = every at, surface in surfaces {
    writing.include_all_needed(outcome.patches(), surface, texts(arranged[at], surfaces, layout))
  }

  leaves_nothing_out and every patch in outcome.patches() {
    any at, surface in surfaces {
      writing.is_needed(patch, surface, texts(arranged[at], surfaces, layout))
    }
  }
}

fn rebuild(surfaces: [Surface], arranged: [List<Polygon>], layout: Layout) -> Outcome {
  proved require arranged.size == surfaces.size

  claim writes_out(result, arranged, surfaces, layout)
  claim every patch in result.patches() {
    any surface in surfaces {
      patch.replaces(surface.coordinates) or patch.replaces(surface.kind)
    }
  }

  rings = reading.rings_of(surfaces)
  var patches = List<Patch>()
  for at, surface in surfaces {
    invariant every done in 0..at {
      writing.include_all_needed(patches, surfaces[done], texts(arranged[done], surfaces, layout))
    }

    invariant every patch in patches {
      any done in 0..at {
        writing.is_needed(patch, surfaces[done], texts(arranged[done], surfaces, layout))
      }
    }

    polygons =
      arranged[at].map(polygon => writing.write_polygon(polygon, rings, layout.is_counterclockwise))
    prove polygons == texts(arranged[at], surfaces, layout)
    patches.append(writing.patches_for(surface, polygons))
  }

  patches.sort_by(patch => patch.from)
  if patches.is_empty() { :unchanged } else { :repaired(patches) }
}
