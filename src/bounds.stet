// Bounding boxes, and an index of them, so that only nearby edges and rings need to be compared.
import ./plane { Point }
import ./whole { Whole, greater, lesser }

pub data Bounds { west: Whole, south: Whole, east: Whole, north: Whole }

pub fn Bounds.around(a: Point, b: Point) -> Bounds {
  Bounds {
    west: lesser(a.x, b.x),
    south: lesser(a.y, b.y),
    east: greater(a.x, b.x),
    north: greater(a.y, b.y),
  }
}

// Boxes that only touch meet too.
pub fn Bounds.meets(self, other: Bounds) -> Bool {
  not (@east.is_below(other.west)
    or other.east.is_below(@west)
    or @north.is_below(other.south)
    or other.north.is_below(@south))
}

fn union(boxes: [Bounds]) -> Bounds {
  var all = boxes[0]
  for box in boxes[1..] {
    all = Bounds {
      west: lesser(all.west, box.west),
      south: lesser(all.south, box.south),
      east: greater(all.east, box.east),
      north: greater(all.north, box.north),
    }
  }

  all
}

const group_size = 8

// The first level has the given boxes. Each later one has a box around each group of the level
// before it, and the last has just one.
pub type Index { levels: List<List<Bounds>> }

// Searches are quick if boxes that are close in the list are close on the map, as a ring's edges
// are.
pub fn Index.new(take boxes: List<Bounds>) -> Index {
  require not boxes.is_empty()

  var levels = List<List<Bounds>>(), level = boxes
  while level.size > 1 {
    above = level.chunks(group_size).map(group => union(group))
    levels.push(replace(edit level, above))
  }

  levels.push(level)
  Index { levels }
}

// The box around all of the others.
pub fn Index.extent(self) -> Bounds { @levels[@levels.size - 1][0] }

// Returns the positions of the boxes that meet `wanted`, in order.
pub fn Index.search(self, wanted: Bounds) -> List<Size> {
  var found = List<Size>()
  @search_group(@levels.size - 1, 0, wanted, edit found)
  found
}

fn Index.search_group(self, level: Size, group: Size, wanted: Bounds, edit found: List<Size>) {
  boxes = @levels[level]
  for at in group * group_size..min((group + 1) * group_size, boxes.size) {
    if not boxes[at].meets(wanted) { continue }
    if level == 0 { found.push(at) } else { @search_group(level - 1, at, wanted, edit found) }
  }
}

// Returns the positions of each two boxes that meet, with the lower one first, in order.
pub fn meeting_pairs(boxes: [Bounds]) -> List<(Size, Size)> {
  if boxes.is_empty() { return [] }
  var order = List<Size>.filled_by(boxes.size, at => at)
  gather_neighbors(edit order, boxes, is_by_longitude: true)
  index = Index(order.map(at => boxes[at]))
  var pairs = List<(Size, Size)>()
  for first, box in boxes {
    for second in index.search(box).map(at => order[at]).sorted() {
      if first < second { pairs.push((first, second)) }
    }
  }

  pairs
}

// Reorders positions in `boxes` so that neighbors on the map are close, as in a k-d tree.
fn gather_neighbors(edit order: [Size], boxes: [Bounds], is_by_longitude: Bool) {
  if order.size <= group_size { return }
  order.sort_with((a, b) => {
    if is_by_longitude { return boxes[a].west.is_below(boxes[b].west) }
    boxes[a].south.is_below(boxes[b].south)
  })

  // Splitting at a power of two keeps the index's groups from straddling the split.
  var split = group_size
  while split * 2 < order.size { split *= 2 }
  gather_neighbors(edit order[..split], boxes, not is_by_longitude)
  gather_neighbors(edit order[split..], boxes, not is_by_longitude)
}
