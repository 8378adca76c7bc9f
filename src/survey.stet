// Compares all of one feature's rings, which are named by their positions.
part proofs/survey

import ./bounds
import ./nesting
import ./pieces
import ./plane { Point, never_cut }
import ./relation { Relation }
import ./ring { Place, Ring }

// A reason that a feature has to be redrawn.
pub type Fault =
  | no_area(Size)
  | crosses_itself(Size, List<Place>)
  | doubles_back(Size, List<Place>)
  | crossing(Size, Size, List<Place>)
  | same_area(Size, Size)
  | filled(Size)
  | in_pieces(Size, Point)

// Both lists have an item for each ring. `containers` holds all the rings that it's inside.
pub data Layout { is_counterclockwise: List<Bool>, containers: List<List<Size>> }

pub type Survey = sound(Layout) | faulty(List<Fault>)

data Shape { position: Size, ring: Ring, has_flaw: Bool }

pub fn survey(take outlines: List<List<Point>>) -> Survey {
  // However slightly one edge passes through another, of its own ring or not, there's a fault.
  claim if result is :sound(_) {
    every first in old outlines {
      every second in old outlines { never_cut(first, second) }
    }
  }

  claim if result is :sound(layout) {
    nesting.none_is_filled(
      layout.containers,
      (old outlines).map(points => plane.ring_area(plane.values(points)).abs()),
    )
  }

  // There's a fault if open rings join in a loop, in any order or direction, among any others.
  claim if result is :sound(_) {
    every places: List<Point> { not pieces.join_in_loop(old outlines, places) }
  }

  claim result is not :faulty([])
  claim if result is :sound(layout) {
    layout.containers.size == (old outlines).size
      and layout.is_counterclockwise
        == (old outlines).map(points => plane.ring_area(plane.values(points)) > 0)
  }

  var containers = List.filled(outlines.size, List<Size>()), faults = List<Fault>()
  loop_of_pieces = pieces.find_loop(outlines)
  shapes = trace_shapes(outlines, edit faults)
  spec is_traced = faults.is_empty()
  extents = shapes.map(shape => shape.ring.extent())
  pairs = bounds.meeting_pairs(extents)
  for count, (first_at, second_at) in pairs {
    invariant if faults.is_empty() {
      is_traced and every pair in pairs[..count] { are_uncut(shapes, pair.0, pair.1) }
    }

    first = shapes[first_at].position
    second = shapes[second_at].position
    match compare(shapes[first_at], shapes[second_at]) {
      :apart => {}
      :first_inside => containers[first].push(second)
      :second_inside => containers[second].push(first)
      :same_area => faults.push(:same_area(first, second))
      :crossing(places) => faults.push(:crossing(first, second, places))
    }
  }

  if not faults.is_empty() { return :faulty(faults) }
  filled = nesting.find_filled(containers, shapes.map(shape => shape.ring.doubled_area.abs()))
  if not filled.is_empty() { return :faulty(filled.map(at => Fault.filled(at))) }
  if loop_of_pieces is some((at, place)) { return :faulty([:in_pieces(at, place)]) }
  proof no_outlines_cut(old outlines, shapes, extents)
  :sound(Layout {
    is_counterclockwise: shapes.map(shape => shape.ring.is_counterclockwise()),
    containers,
  })
}

spec fn are_traced(shapes: [Shape], outlines: [List<Point>]) -> Bool {
  shapes.size == outlines.size and every at, shape in shapes {
    shape.ring.has_edges_of(outlines[at])
      and not shape.has_flaw
      and never_cut(shape.ring.corners, shape.ring.corners)
      and shape.ring.doubled_area.value() == plane.ring_area(plane.values(outlines[at]))
  }
}

// Returns the rings that have an area, and adds the faults that each ring has by itself.
fn trace_shapes(take outlines: List<List<Point>>, edit faults: List<Fault>) -> List<Shape> {
  claim if faults.is_empty() { are_traced(result, old outlines) }

  var shapes = List<Shape>()
  for position, points in take outlines {
    traced = Ring.through(points) else {
      faults.push(:no_area(position))
      continue
    }

    flaw = traced.find_flaw()
    match flaw {
      some(:crosses_itself(places)) => faults.push(:crosses_itself(position, places))
      some(:doubles_back(places)) => faults.push(:doubles_back(position, places))
      none => {}
    }

    shapes.push(Shape { position, ring: traced, has_flaw: flaw is not none })
  }

  shapes
}

fn compare(first: Shape, second: Shape) -> Relation {
  claim if not first.has_flaw and not second.has_flaw {
    result is :crossing(_) or never_cut(first.ring.corners, second.ring.corners)
  }

  if not first.has_flaw and not second.has_flaw { return relation.relate(first.ring, second.ring) }

  // A flawed ring has no clear inside, but whoever redraws it should hear what else it cuts.
  cuts = relation.find_cuts(first.ring, second.ring)
  if cuts.is_empty() { :apart } else { :crossing(cuts) }
}
