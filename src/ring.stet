// One ring's shape: which way it runs, what it encloses, and whether it's badly drawn.
part proofs/ring

import big
import ./bounds { Bounds, Index }
import ./nudge { Nudge }
import ./plane { Edge, Point, edge_of }

// A scribbled ring can cross itself millions of times, so a search stops once it has more than
// this.
pub const enough_places = 10

// Somewhere that a boundary needs redrawing.
pub type Place = corner(Point) | cut(Edge, Edge)

// Whether the search that found these places stopped before it had looked everywhere.
pub fn stopped_early(found: [Place]) -> Bool {
  found.count(place => place is :cut(_, _)) > enough_places
}

pub type Flaw = crosses_itself(List<Place>) | doubles_back(List<Place>)

// Each corner is joined to the next, and the last to the first. No edge has zero length.
pub type Ring {
  pub readonly corners: List<Point>,
  edge_index: Index,
  // This is negative if the ring runs clockwise, and means nothing if it has a flaw.
  pub readonly doubled_area: big.Integer,
}
  claim @edge_index.boxes().size == @corners.size
  claim every at, box in @edge_index.boxes() { box.holds(edge_of(@corners, at)) }

// A direction in which a ring leaves or reaches a point. Each visit to the point has one spoke of
// each kind, and is named by the edge that it leaves along.
pub data Spoke { toward: Point, is_outgoing: Bool, visit: Size }

// Each edge between the points, unless it has no length, is one of the ring's.
pub spec fn Ring.has_edges_of(self, points: [Point]) -> Bool {
  every at in 0..points.size {
    edge_of(points, at).from == edge_of(points, at).to
      or any corner in 0..@corners.size { edge_of(@corners, corner) == edge_of(points, at) }
  }
}

// Takes the points of an open or a closed ring. Returns none if they're all on one line.
pub fn Ring.through(take points: List<Point>) -> Ring? {
  claim if result is some(ring) {
    ring.doubled_area.value() == plane.ring_area(plane.values(old points))
  }

  claim if result is some(ring) { ring.has_edges_of(old points) } by {
    if result is some(ring) { corners_keep_edges(old points, ring) }
  }

  if points.is_empty() { return none }
  doubled_area = plane.doubled_ring_area(points)
  corners = plane.corners_of(points)
  if corners.size < 3 { return none }
  if corners.all(corner => plane.side(corners[0], corners[1], corner) == :in_line) { return none }
  edge_index = Index.of_edges(corners)
  Ring { corners, edge_index, doubled_area }
}

pub fn Ring.is_counterclockwise(self) -> Bool { @doubled_area.sign() > 0 }

pub fn Ring.extent(self) -> Bounds {
  claim every at in 0..@corners.size { result.holds(edge_of(@corners, at)) }

  @edge_index.extent()
}

// The edge that starts at corner `at`.
pub fn Ring.edge(self, at: Size) -> Edge {
  claim at < @corners.size and result == edge_of(@corners, at)

  Edge { from: @corners[at], to: @corners[(at + 1) % @corners.size] }
}

// Returns the positions of some edges, which include all that meet the line from `a` to `b`.
pub fn Ring.edges_near(self, a: Point, b: Point) -> List<Size> {
  claim every at in 0..@corners.size {
    if (Edge { from: a, to: b }).passes_through(edge_of(@corners, at)) { result.has(at) }
  } by {
    bounds.boxes_of_a_cut_meet(
      Bounds.around(a, b),
      Edge { from: a, to: b },
      @edge_index.boxes()[at],
      edge_of(@corners, at),
    )
  }

  @edge_index.search(Bounds.around(a, b))
}

// Returns the ring's spokes at a point, counterclockwise from east.
pub fn Ring.spokes_at(self, center: Point) -> List<Spoke> {
  var spokes = List<Spoke>()
  for at in @edges_near(center, center) {
    edge = @edge(at)
    if not edge.has(center) { continue }
    if edge.to != center {
      spokes.push(Spoke { toward: edge.to, is_outgoing: true, visit: at })
    }

    if edge.from != center {
      visit = if edge.to == center { (at + 1) % @corners.size } else { at }
      spokes.push(Spoke { toward: edge.from, is_outgoing: false, visit })
    }
  }

  spokes.sort_with((a, b) => plane.is_earlier_around(center, a.toward, b.toward))
  spokes
}

// Whether a point is inside the ring. It mustn't be on it, and then either nudge would do.
pub fn Ring.encloses(self, point: Point) -> Bool {
  Nudge.northeast.is_inside(point, @edge_index, point, at => @edge(at))
}

// Returns none if the inside is on the same side of every edge. The ring may still touch itself.
pub fn Ring.find_flaw(self) -> Flaw? {
  claim if result is none { plane.never_cut(@corners, @corners) }

  var crossings = List<Place>(), revisited = List<Point>()
  for at in 0..@corners.size {
    invariant if crossings.is_empty() {
      every done in 0..at {
        every later in done + 1..@corners.size {
          not edge_of(@corners, done).passes_through(edge_of(@corners, later))
        }
      }
    }

    edge = @edge(at)
    var edges_here = 0
    spec earlier = crossings
    nearby = @edges_near(edge.from, edge.to)
    for count, other_at in nearby {
      invariant if crossings.is_empty() {
        earlier.is_empty() and every done in nearby[..count] {
          if at < done < @corners.size { not edge.passes_through(edge_of(@corners, done)) }
        }
      }

      other = @edge(other_at)
      if other.has(edge.from) { edges_here += 1 }
      if at < other_at and edge.cuts(other) { crossings.push(:cut(edge, other)) }
      if crossings.size > enough_places { return :crosses_itself(crossings) }
    }

    if edges_here > 2 { revisited.push(edge.from) }
  }

  var retraced = List<Place>()
  for center in distinct(revisited) {
    spokes = @spokes_at(center)
    if has_overlap(center, spokes) {
      retraced.push(:corner(center))
    } else if not takes_turns(spokes) or has_crossed_visits(spokes) {
      crossings.push(:corner(center))
    }
  }

  if not crossings.is_empty() { return :crosses_itself(crossings) }
  if not retraced.is_empty() { return :doubles_back(retraced) }
  none
}

fn has_overlap(center: Point, spokes: [Spoke]) -> Bool {
  for at in 1..spokes.size {
    if not plane.is_earlier_around(center, spokes[at - 1].toward, spokes[at].toward) { return true }
  }

  false
}

// Where a ring only touches itself, inside and outside take turns around the point, and so its
// spokes go in and out by turns.
fn takes_turns(spokes: [Spoke]) -> Bool {
  for at in 1..spokes.size {
    if spokes[at - 1].is_outgoing == spokes[at].is_outgoing { return false }
  }

  true
}

// Three visits can pass through each other and still take turns, as at a propeller's hub. The
// spokes of visits that only touch pair up as brackets do.
fn has_crossed_visits(spokes: [Spoke]) -> Bool {
  var open = List<Size>()
  for spoke in spokes {
    if open.last() == spoke.visit { _ = open.pop() } else { open.push(spoke.visit) }
  }

  not open.is_empty()
}

pub fn distinct(take points: List<Point>) -> List<Point> {
  points.sort_with((a, b) => a.is_before(b))
  points.dedup()
  points
}
