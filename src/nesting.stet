// Decides which rings are boundaries and which are holes. Rings are named by their positions, and
// `containers[ring]` lists all the rings that it's inside.

// An island is a boundary too, of a polygon that lies in another's hole.
pub type Role = boundary(holes: List<Size>) | hole

// Returns the role of each ring. No two of them may cross.
pub fn assign_roles(containers: [List<Size>]) -> List<Role> {
  claim result.size == containers.size

  // A ring inside an odd number of others is a hole.
  claim every ring in 0..containers.size {
    (result[ring] is :hole) == (containers[ring].size % 2 == 1)
  }

  // Ground is only cut out by a hole, and only from the ring directly around it.
  claim every ring in 0..containers.size {
    if result[ring] is :boundary(holes) {
      every hole in holes {
        hole < containers.size
          and containers[hole].has(ring)
          and containers[hole].size == containers[ring].size + 1
      }
    }
  }

  // Each hole is cut out once, so that no park is swept and no ring is lost or repeated.
  claim every ring in 0..containers.size {
    result.sum(role => times_cut_out(ring, role)) == containers[ring].size % 2
  }

  var roles = containers.map(around => if around.size % 2 == 1 { Role.hole } else { :boundary([]) })
  for ring, around in containers {
    invariant every other in 0..containers.size {
      roles.sum(role => times_cut_out(other, role))
        == if other < ring { containers[other].size % 2 } else { 0 }
    }

    if around.size % 2 == 0 { continue }
    parent = around.first_where(other => containers[other].size == around.size - 1)
      else panic("the rings around a ring are nested one inside another")
    :boundary(holes) = edit roles[parent] else panic("the parent's depth is even")
    holes.push(ring)
  }

  roles
}

spec fn times_cut_out(ring: Int, role: Role) -> Int {
  if role is :boundary(holes) { holes.count(hole => hole == ring) } else { 0 }
}

expect assign_roles([]) == []
expect assign_roles([[1], [], [1], []]) == [:hole, :boundary([0, 2]), :hole, :boundary([])]

test "a pond on an island in a park belongs to the island" {
  expect assign_roles([[1, 2, 3], [], [1], [1, 2]])
    == [:hole, :boundary([2]), :hole, :boundary([0])]
}
