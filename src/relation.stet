// How two rings lie. They cross if one passes through the other at a point, or if they share some
// ground and each also has ground of its own.
import ./plane { Point, edge_of, never_cut }
import ./ring { Place, Ring, Spoke, enough_places }

pub type Relation = apart | first_inside | second_inside | same_area | crossing(List<Place>)

// Where two rings meet. A touch is a corner of one that's on the other. Once there are enough cuts,
// the rest of both lists is left out.
data Contact { cuts: List<Place>, touches: List<Point> }

// The kinds of ground that have been seen.
data Ground { shared: Bool = false, first_only: Bool = false, second_only: Bool = false }

// Neither ring may have a flaw.
pub fn relate(first: Ring, second: Ring) -> Relation {
  claim result is :crossing(_) or never_cut(first.corners, second.corners)

  contact = find_contact(first, second)
  if contact.cuts.is_empty() and contact.touches.is_empty() {
    if second.encloses(first.corners[0]) { return :first_inside }
    return if first.encloses(second.corners[0]) { :second_inside } else { :apart }
  }

  // Without cuts, each stretch of either ring starts at a touch, so every part of the ground shows
  // beside one.
  var seen = Ground {}, crossings = copy contact.cuts
  var first_leaves = List<Place>(), second_leaves = List<Place>(), passes = List<Place>()
  for touch in contact.touches {
    first_spokes = first.spokes_at(touch)
    second_spokes = second.spokes_at(touch)
    if pass_through_each_other(touch, first_spokes, second_spokes) { passes.push(:corner(touch)) }
    here = ground_around(touch, first, first_spokes, second, second_spokes)
    seen = seen.plus(here)
    if here.is_mixed() { crossings.push(:corner(touch)) }
    if here.shared and here.first_only { first_leaves.push(:corner(touch)) }
    if here.shared and here.second_only { second_leaves.push(:corner(touch)) }
  }

  if not crossings.is_empty() { return :crossing(crossings) }
  if seen.is_mixed() {
    // The rings swap sides along a shared stretch. The likely mistake is the rarer way of parting.
    return :crossing(
      if first_leaves.size < second_leaves.size { first_leaves } else { second_leaves }
    )
  }

  // Where both rings touch themselves, they can pass through each other and leave the ground clear.
  if not passes.is_empty() { return :crossing(passes) }
  if not seen.shared { return :apart }
  if seen.first_only {
    :second_inside
  } else if seen.second_only {
    :first_inside
  } else {
    :same_area
  }
}

// Where the edges of two rings pass through each other. The rings may have flaws.
pub fn find_cuts(first: Ring, second: Ring) -> List<Place> { find_contact(first, second).cuts }

fn find_contact(first: Ring, second: Ring) -> Contact {
  claim if result.cuts.is_empty() { never_cut(first.corners, second.corners) }

  // Walking the shorter ring keeps a large zone with many small parks quick.
  if second.corners.size < first.corners.size { return find_contact(second, first) }
  var cuts = List<Place>(), touches = List<Point>()
  for at in 0..first.corners.size {
    invariant if cuts.is_empty() {
      every done in 0..at { plane.misses(edge_of(first.corners, done), second.corners) }
    }

    edge = first.edge(at)
    spec earlier = cuts
    nearby = second.edges_near(edge.from, edge.to)
    for count, other_at in nearby {
      invariant if cuts.is_empty() {
        earlier.is_empty() and every done in nearby[..count] {
          if done < second.corners.size { not edge.passes_through(edge_of(second.corners, done)) }
        }
      }

      other = second.edge(other_at)
      if other.has(edge.from) { touches.push(edge.from) }
      if edge.has(other.from) { touches.push(other.from) }
      if edge.cuts(other) { cuts.push(:cut(edge, other)) }
      if cuts.size > enough_places { return Contact { cuts, touches: [] } }
    }
  }

  Contact { cuts, touches: ring.distinct(touches) }
}

// Whether some visit of one ring has a spoke strictly on each side of some visit of the other.
fn pass_through_each_other(center: Point, first: [Spoke], second: [Spoke]) -> Bool {
  others = visits(second)
  visits(first).any(((a, b)) => {
    others.any(((c, d)) => are_in_order(center, [a, c, b, d]) or are_in_order(center, [c, a, d, b]))
  })
}

// Returns where each visit's two spokes lead, in the order that they had.
fn visits(spokes: [Spoke]) -> List<(Point, Point)> {
  spokes.sorted_by(spoke => spoke.visit).chunks(2).map(pair => (pair[0].toward, pair[1].toward))
}

fn are_in_order(center: Point, points: [Point]) -> Bool {
  for at in 1..points.size {
    if not plane.is_earlier_around(center, points[at - 1], points[at]) { return false }
  }

  true
}

// Goes once around a point that's on both rings, and looks at the ground between each two spokes.
fn ground_around(
  center: Point,
  first: Ring,
  first_spokes: [Spoke],
  second: Ring,
  second_spokes: [Spoke],
) -> Ground {
  var ground = Ground {}
  for spoke in first_spokes + second_spokes {
    is_in_first = is_inside_just_past(spoke.toward, center, first, first_spokes)
    is_in_second = is_inside_just_past(spoke.toward, center, second, second_spokes)
    ground = ground.plus(Ground {
      shared: is_in_first and is_in_second,
      first_only: is_in_first and not is_in_second,
      second_only: is_in_second and not is_in_first,
    })
  }

  ground
}

// Whether the ring has the ground just counterclockwise of the direction from `center` to `toward`.
fn is_inside_just_past(toward: Point, center: Point, shape: Ring, spokes: [Spoke]) -> Bool {
  passed =
    spokes.partition_point(spoke => not plane.is_earlier_around(center, toward, spoke.toward))
  latest = spokes[(passed + spokes.size - 1) % spokes.size]
  latest.is_outgoing == shape.is_counterclockwise()
}

fn Ground.plus(self, other: Ground) -> Ground {
  Ground {
    shared: @shared or other.shared,
    first_only: @first_only or other.first_only,
    second_only: @second_only or other.second_only,
  }
}

fn Ground.is_mixed(self) -> Bool { @shared and @first_only and @second_only }
