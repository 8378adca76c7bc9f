// Decides which rings are boundaries and which are holes. Rings are named by their positions, and
// `containers[ring]` lists all the rings that it's inside.
import big

// An island is a boundary too, of a polygon that lies in another's hole.
type Role = boundary(holes: List<Size>) | hole

pub data Polygon { boundary: Size, holes: List<Size> }

// A feature's surfaces hold its rings in turn, and `ring_counts` says how many each has. This says
// whether `polygons`, which has a list for each surface, nests them rightly.
pub spec fn is_arranged(
  polygons: [List<Polygon>],
  containers: [List<Size>],
  ring_counts: [Size],
) -> Bool {
  // No ring is lost or repeated.
  uses_each_ring_once = every ring in 0..containers.size {
    polygons.sum(in_surface => in_surface.sum(polygon => times_used(ring, polygon))) == 1
  }

  // A polygon goes to the surface that had its boundary.
  polygons.size == ring_counts.size
    and uses_each_ring_once
    and every surface, in_surface in polygons {
      every polygon in in_surface {
        is_nested(polygon, containers)
          and ring_counts[..surface].sum() <= polygon.boundary < ring_counts[..surface + 1].sum()
      }
    }
}

spec fn times_used(ring: Int, polygon: Polygon) -> Int {
  Int(polygon.boundary == ring) + polygon.holes.count(hole => hole == ring)
}

// The boundary is inside an even number of rings. Each hole is inside it, and just one level
// deeper.
pub spec fn is_nested(polygon: Polygon, containers: [List<Size>]) -> Bool {
  polygon.boundary < containers.size
    and containers[polygon.boundary].size % 2 == 0
    and every hole in polygon.holes {
      hole < containers.size
        and containers[hole].has(polygon.boundary)
        and containers[hole].size == containers[polygon.boundary].size + 1
    }
}

// Every ring is larger than the rings directly inside it are together.
pub spec fn none_is_filled(containers: [List<Size>], areas: [Int]) -> Bool {
  areas.size == containers.size and every outer, area in areas {
    range_list(0, areas.size).sum(ring => taken_from(outer, ring, containers, areas)) < area
  }
}

spec fn taken_from(outer: Int, ring: Int, containers: [List<Size>], areas: [Int]) -> Int {
  (some(around_outer), some(around)) = (containers.get(outer), containers.get(ring)) else return 0
  is_directly_inside = around.any(other => other == outer) and around.size == around_outer.size + 1
  if is_directly_inside { areas.get(ring) else 0 } else { 0 }
}

// Returns the rings that are filled completely, in order. No ring may have another fault. Then the
// rings directly inside one don't overlap, so they cover it just when their areas add up to its
// own.
pub fn find_filled(containers: [List<Size>], areas: [big.Integer]) -> List<Size> {
  proved require areas.size == containers.size and every area in areas { area.value() >= 0 }

  spec exact = areas.map(area => area.value())
  claim if result.is_empty() { none_is_filled(containers, exact) }

  var uncovered = copy areas
  for ring, around in containers {
    invariant every outer, area in exact {
      uncovered[outer].value()
        <= area - range_list(0, ring).sum(done => taken_from(outer, done, containers, exact))
    }

    spec before = uncovered
    for count, outer in around {
      invariant every other in 0..areas.size {
        is_taken = around[..count].has(other) and around.size == containers[other].size + 1
        uncovered[other].value() <= before[other].value() - if is_taken { exact[ring] } else { 0 }
      }

      if around.size == containers[outer].size + 1 {
        uncovered[outer] = uncovered[outer].sub(areas[ring])
      }
    }
  }

  List<Size>.filled_by(areas.size, ring => ring).filter(ring => uncovered[ring].sign() <= 0)
}

// Returns each surface's polygons.
pub fn arrange(containers: [List<Size>], ring_counts: [Size]) -> List<List<Polygon>> {
  proved require ring_counts.sum() == containers.size

  claim is_arranged(result, containers, ring_counts)

  roles = assign_roles(containers)
  var polygons = List<List<Polygon>>(), first_ring: Size = 0
  for surface, count in ring_counts {
    invariant first_ring == ring_counts[..surface].sum() and polygons.size == surface
    invariant every ring in 0..containers.size {
      polygons.sum(in_surface => in_surface.sum(polygon => times_used(ring, polygon)))
        == times_used_by(ring, roles, 0, first_ring)
    }

    polygons.push(polygons_among(roles, first_ring, first_ring + count))
    first_ring += count
  }

  polygons
}

spec fn times_used_by(ring: Int, roles: [Role], from: Int, end: Int) -> Int {
  if not 0 <= from <= end <= roles.size { return 0 }
  Int(from <= ring < end and roles[ring] is :boundary(_))
    + roles[from..end].sum(role => times_cut_out(ring, role))
}

// Returns the polygons whose boundaries are the rings at `from..end`.
fn polygons_among(roles: [Role], from: Size, end: Size) -> List<Polygon> {
  require from <= end <= roles.size

  claim every polygon in result {
    from <= polygon.boundary < end and roles[polygon.boundary] == :boundary(polygon.holes)
  }

  claim every ring in 0..roles.size {
    result.sum(polygon => times_used(ring, polygon)) == times_used_by(ring, roles, from, end)
  }

  var polygons = List<Polygon>()
  for boundary in from..end {
    if roles[boundary] is :boundary(holes) { polygons.push(Polygon { boundary, holes }) }
  }

  polygons
}

// Returns the role of each ring. No two of them may cross.
fn assign_roles(containers: [List<Size>]) -> List<Role> {
  claim result.size == containers.size

  // A ring inside an odd number of others is a hole.
  claim every ring in 0..containers.size {
    (result[ring] is :hole) == (containers[ring].size % 2 == 1)
  }

  // Ground is only cut out by a hole, and only from the ring directly around it.
  claim every ring in 0..containers.size {
    if result[ring] is :boundary(holes) {
      every hole in holes {
        hole < containers.size
          and containers[hole].has(ring)
          and containers[hole].size == containers[ring].size + 1
      }
    }
  }

  // Each hole is cut out once, so that no park is swept and no ring is lost or repeated.
  claim every ring in 0..containers.size {
    result.sum(role => times_cut_out(ring, role)) == containers[ring].size % 2
  }

  var roles = containers.map(around => if around.size % 2 == 1 { Role.hole } else { :boundary([]) })
  for ring, around in containers {
    invariant every other in 0..containers.size {
      roles.sum(role => times_cut_out(other, role))
        == if other < ring { containers[other].size % 2 } else { 0 }
    }

    if around.size % 2 == 0 { continue }
    parent = around.first_where(other => containers[other].size == around.size - 1)
      else panic("the rings around a ring are nested one inside another")
    :boundary(holes) = edit roles[parent] else panic("the parent's depth is even")
    holes.push(ring)
  }

  roles
}

spec fn times_cut_out(ring: Int, role: Role) -> Int {
  if role is :boundary(holes) { holes.count(hole => hole == ring) } else { 0 }
}

expect assign_roles([]) == []
expect assign_roles([[1], [], [1], []]) == [:hole, :boundary([0, 2]), :hole, :boundary([])]

test "a polygon goes to the surface that had its boundary" {
  expect arrange([[2], [], []], [1, 2])
    == [[], [Polygon { boundary: 1, holes: [] }, Polygon { boundary: 2, holes: [0] }]]
}

test "a pond on an island in a park belongs to the island" {
  expect assign_roles([[1, 2, 3], [], [1], [1, 2]])
    == [:hole, :boundary([2]), :hole, :boundary([0])]
}
