// Bounding boxes, and an index of them, so that only nearby edges and rings need to be compared.
part proofs/bounds

import ./plane { Edge, Point }
import ./whole { Whole, greater, lesser }

pub data Bounds { west: Whole, south: Whole, east: Whole, north: Whole }

pub fn Bounds.around(a: Point, b: Point) -> Bounds {
  claim result.holds(Edge { from: a, to: b })

  Bounds {
    west: lesser(a.x, b.x),
    south: lesser(a.y, b.y),
    east: greater(a.x, b.x),
    north: greater(a.y, b.y),
  }
}

pub spec fn Bounds.holds(self, edge: Edge) -> Bool { @has(edge.from) and @has(edge.to) }

spec fn Bounds.has(self, point: Point) -> Bool {
  @west.value() <= point.x.value() <= @east.value()
    and @south.value() <= point.y.value() <= @north.value()
}

pub proof fn boxes_of_a_cut_meet(box: Bounds, edge: Edge, other_box: Bounds, other: Edge) {
  claim if box.holds(edge) and other_box.holds(other) and edge.passes_through(other) {
    other_box.shares_a_point(box)
  }

  if edge.passes_through(other) { plane.cutting_edges_overlap(edge, other) }
}

pub spec fn Bounds.covers(self, other: Bounds) -> Bool {
  @west.value() <= other.west.value()
    and @south.value() <= other.south.value()
    and other.east.value() <= @east.value()
    and other.north.value() <= @north.value()
}

pub spec fn Bounds.shares_a_point(self, other: Bounds) -> Bool {
  other.west.value() <= @east.value()
    and @west.value() <= other.east.value()
    and other.south.value() <= @north.value()
    and @south.value() <= other.north.value()
}

// Boxes that only touch meet too.
pub fn Bounds.meets(self, other: Bounds) -> Bool {
  claim result == @shares_a_point(other)

  not (@east.is_below(other.west)
    or other.east.is_below(@west)
    or @north.is_below(other.south)
    or other.north.is_below(@south))
}

fn union(boxes: [Bounds]) -> Bounds {
  claim every box in boxes { result.covers(box) }

  var all = boxes[0]
  for box in boxes[1..] {
    all = Bounds {
      west: lesser(all.west, box.west),
      south: lesser(all.south, box.south),
      east: greater(all.east, box.east),
      north: greater(all.north, box.north),
    }
  }

  all
}

const group_size = 8

// The first level has the given boxes. Each later one has a box around each group of the level
// before it, and the last has just one.
pub type Index { levels: List<List<Bounds>> }
  claim @levels.size > 0 and @levels[@levels.size - 1].size == 1
  claim every level in 1..@levels.size { covers_groups(@levels[level], @levels[level - 1]) }

spec fn covers_groups(above: [Bounds], below: [Bounds]) -> Bool {
  every at, box in below {
    at / group_size < above.size and above[at / group_size].covers(box)
  }
}

pub spec fn Index.boxes(self) -> [Bounds] { @levels[0] }

// Searches are quick if boxes that are close in the list are close on the map, as a ring's edges
// are.
pub fn Index.new(take boxes: List<Bounds>) -> Index {
  require not boxes.is_empty()

  claim result.boxes() == old boxes

  var levels = List<List<Bounds>>(), level = boxes
  while level.size > 1 {
    invariant level.size > 0 and (levels + [level])[0] == old boxes

    above = level.chunks(group_size).map(group => union(group))
    prove covers_groups(above, level)
    levels.push(replace(edit level, above))
  }

  levels.push(level)
  Index { levels }
}

// Has a box for the edge from each of a ring's corners.
pub fn Index.of_edges(corners: [Point]) -> Index {
  Index(List.filled_by(corners.size, at => {
    Bounds.around(corners[at], corners[(at + 1) % corners.size])
  }))
}

pub fn Index.box(self, at: Size) -> Bounds {
  claim at < @boxes().size and result == @boxes()[at]

  @levels[0][at]
}

// The box around all of the others.
pub fn Index.extent(self) -> Bounds {
  claim every at, box in @boxes() { result.covers(box) } by {
    ancestor_covers(self, at, @levels.size - 1)
  }

  @levels[@levels.size - 1][0]
}

// Returns the positions of the boxes that meet `wanted`, in order.
pub fn Index.search(self, wanted: Bounds) -> List<Size> {
  claim every at, box in @boxes() {
    if box.shares_a_point(wanted) { result.has(at) }
  } by {
    ancestor_covers(self, at, @levels.size - 1)
  }

  var found = List<Size>()
  @search_group(@levels.size - 1, 0, wanted, edit found)
  found
}

fn Index.search_group(self, level: Size, group: Size, wanted: Bounds, edit found: List<Size>) {
  claim every at in old found { found.has(at) }
  claim every leaf, box in @boxes() {
    if box.shares_a_point(wanted) and ancestor(leaf, level) / group_size == group {
      found.has(leaf)
    }
  }

  boxes = @levels[level]

  // Each given box is covered by its ancestor here, so skipping one that's missed loses nothing.
  prove every leaf, box in @boxes() {
    0 <= ancestor(leaf, level) < boxes.size and boxes[ancestor(leaf, level)].covers(box)
  } by {
    ancestor_covers(self, leaf, level)
  }

  for at in group * group_size..min((group + 1) * group_size, boxes.size) {
    invariant every leaf, box in @boxes() {
      if box.shares_a_point(wanted) and group * group_size <= ancestor(leaf, level) < at {
        found.has(leaf)
      }
    }

    if not boxes[at].meets(wanted) { continue }
    if level == 0 { found.push(at) } else { @search_group(level - 1, at, wanted, edit found) }
  }
}

// Returns the positions of each two boxes that meet, with the lower one first, in order.
pub fn meeting_pairs(boxes: [Bounds]) -> List<(Size, Size)> {
  claim every first, box in boxes {
    every second in first + 1..boxes.size {
      if boxes[second].shares_a_point(box) { result.has((first, second)) }
    }
  }

  if boxes.is_empty() { return [] }
  var order = List<Size>.filled_by(boxes.size, at => at)
  gather_neighbors(edit order, boxes, is_by_longitude: true)
  index = Index(order.map(at => boxes[at]))
  var pairs = List<(Size, Size)>()
  for first, box in boxes {
    neighbors = index.search(box).map(at => order[at]).sorted()
    prove every second in 0..boxes.size {
      if boxes[second].shares_a_point(box) { neighbors.has(second) }
    }

    for at, second in neighbors {
      invariant every done in neighbors[..at] {
        if first < done { pairs.has((first, done)) }
      }

      if first < second { pairs.push((first, second)) }
    }
  }

  pairs
}

// Reorders positions in `boxes` so that neighbors on the map are close, as in a k-d tree.
fn gather_neighbors(edit order: [Size], boxes: [Bounds], is_by_longitude: Bool) {
  claim is_permutation(order, old order)

  if order.size <= group_size { return }
  order.sort_with((a, b) => {
    if is_by_longitude { return boxes[a].west.is_below(boxes[b].west) }
    boxes[a].south.is_below(boxes[b].south)
  })

  // Splitting at a power of two keeps the index's groups from straddling the split.
  var split = group_size
  while split * 2 < order.size { split *= 2 }
  gather_neighbors(edit order[..split], boxes, not is_by_longitude)
  gather_neighbors(edit order[split..], boxes, not is_by_longitude)
}
