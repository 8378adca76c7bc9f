import random
import ./plane { Edge }
import ./shapes { point, points }

fn survey_of(rings: [Str]) -> Survey { survey(rings.map(written => points(written))) }

test "each ring learns all the rings around it" {
  expect survey_of(["3,3 4,4 4,3", "0,0 9,0 9,9 0,9", "1,1 8,1 8,8 1,8", "20,0 21,0 21,1"])
    == :sound(Layout {
      is_counterclockwise: [false, true, true, true],
      containers: [[1, 2], [], [1], []],
    })
}

test "one fault doesn't hide another" {
  :faulty(faults) = survey_of([
    "1,1 2,2", "0,0 4,4 4,0 0,4", "3,2 9,2 9,3", "20,0 21,0 21,1", "21,0 20,0 21,1",
  ]) else panic("the rings have faults")
  expect faults is [:no_area(0), :crosses_itself(1, _), :crossing(1, 2, _), :same_area(3, 4)]
}

// The model paints rings on a small grid. Their edges follow its lines and diagonals, so each
// quarter of a cell is wholly inside or outside, and rings very often touch.
const grid_size = 5

data GridPoint { x: Int, y: Int }

fn random_drawing(edit rng: random.Rng) -> List<GridPoint> {
  size = 1 + rng.below(grid_size)
  west = rng.below(grid_size - size + 1)
  south = rng.below(grid_size - size + 1)
  stops = List.filled_by(3 + rng.below(4), _ => {
    GridPoint { x: west + rng.below(size + 1), y: south + rng.below(size + 1) }
  })

  var drawing = List<GridPoint>()
  for (from, to) in sides_of(stops) {
    slant = min((to.x - from.x).abs(), (to.y - from.y).abs())
    drawing.push(from)
    drawing.push(GridPoint {
      x: from.x + slant * (to.x - from.x).sign(),
      y: from.y + slant * (to.y - from.y).sign(),
    })
  }

  drawing
}

fn sides_of(drawing: [GridPoint]) -> List<(GridPoint, GridPoint)> {
  List.filled_by(drawing.size, at => (drawing[at], drawing[(at + 1) % drawing.size]))
}

// How many times the drawing winds around each quarter of each cell, counted from the north.
fn paint(drawing: [GridPoint]) -> List<Int> {
  sides = sides_of(drawing)
  var windings = List<Int>()
  for cell in 0..grid_size * grid_size {
    for (across, up) in [(1, 2), (2, 1), (3, 2), (2, 3)] {
      x = cell % grid_size * 4 + across
      y = cell / grid_size * 4 + up
      windings.push(sides.sum(((from, to)) => {
        if (from.x * 4 < x) == (to.x * 4 < x) { return 0 }
        height = from.y * 4 + (x - from.x * 4) * (to.y - from.y) / (to.x - from.x)
        if height > y { (from.x - to.x).sign() } else { 0 }
      }))
    }
  }

  windings
}

fn is_retraced(drawing: [GridPoint]) -> Bool {
  var middles = List<(Int, Int, Int)>()
  for (from, to) in sides_of(drawing) {
    (across, up) = ((to.x - from.x).sign(), (to.y - from.y).sign())
    for step in 0..max((to.x - from.x).abs(), (to.y - from.y).abs()) {
      half_steps = 2 * step + 1
      middles.push((2 * from.x + half_steps * across, 2 * from.y + half_steps * up, across * up))
    }
  }

  Set.of(middles).size < middles.size
}

// Paint can't show that a propeller crosses itself. None is drawn here, and ring.tests has one.
fn is_well_drawn(drawing: [GridPoint]) -> Bool {
  windings = Set.of(paint(drawing) + [0])
  windings.size == 2 and (windings.has(1) or windings.has(-1)) and not is_retraced(drawing)
}

fn grid_point(corner: Point) -> GridPoint {
  (:small(x), :small(y)) = (corner.x, corner.y) else panic("the grid is small")
  GridPoint { x, y }
}

fn turn(a: GridPoint, b: GridPoint, c: GridPoint) -> Int {
  (b.x - a.x) * (c.y - a.y) - (b.y - a.y) * (c.x - a.x)
}

fn passes_through(drawing: [GridPoint], at: GridPoint) -> Bool {
  sides_of(drawing).any(((from, to)) => {
    turn(from, to, at) == 0
      and (from.x - at.x) * (to.x - at.x) + (from.y - at.y) * (to.y - at.y) <= 0
  })
}

fn is_cut(first: [GridPoint], edge: Edge, second: [GridPoint], other: Edge) -> Bool {
  (a, b, c, d) =
    (grid_point(edge.from), grid_point(edge.to), grid_point(other.from), grid_point(other.to))
  sides_of(first).has((a, b))
    and sides_of(second).has((c, d))
    and turn(a, b, c) * turn(a, b, d) < 0
    and turn(c, d, a) * turn(c, d, b) < 0
}

fn are_on_both(places: [Place], first: [GridPoint], second: [GridPoint]) -> Bool {
  not places.is_empty() and places.all(place => match place {
    :corner(at) => passes_through(first, grid_point(at)) and passes_through(second, grid_point(at))
    :cut(edge, other) => is_cut(first, edge, second, other) or is_cut(second, edge, first, other)
  })
}

fn is_located(fault: Fault, drawings: [List<GridPoint>]) -> Bool {
  match fault {
    :no_area(_) | :same_area(_, _) | :filled(_) => true
    :in_pieces(at, place) => grid_point(place) == drawings[at][0]
    :crosses_itself(at, places) | :doubles_back(at, places) =>
      are_on_both(places, drawings[at], drawings[at])
    :crossing(first, second, places) => are_on_both(places, drawings[first], drawings[second])
  }
}

// Also checks that each place that's reported is on the rings that are named.
fn survey_drawings(drawings: [List<GridPoint>]) -> Survey {
  found = survey(drawings.map(drawing => drawing.map(stop => point(stop.x, stop.y))))
  if found is :faulty(faults) {
    for fault in faults { expect is_located(fault, drawings) }
  }

  found
}

test "among many rings, well drawn or not, each place is on the rings that are named" (seed: u64) {
  var rng = random.new(seed)
  _ = survey_drawings(List.filled_by(12, _ => random_drawing(edit rng)))
}

test "one ring is judged as painting it would" {
  var rng = random.new(1), sound = 0
  for _ in 0..3000 {
    drawing = random_drawing(edit rng)
    if not is_well_drawn(drawing) {
      expect survey_drawings([drawing]) is :faulty([_])
      continue
    }

    sound += 1
    expect survey_drawings([drawing])
      == :sound(Layout { is_counterclockwise: [paint(drawing).has(1)], containers: [[]] })
  }

  expect sound > 300
}

test "two rings are judged as painting them would" {
  var rng = random.new(2), drawings = List<List<GridPoint>>(), outcomes = Set<Text>()
  while drawings.size < 150 {
    drawing = random_drawing(edit rng)
    if is_well_drawn(drawing) { drawings.push(drawing) }
  }

  painted = drawings.map(drawing => paint(drawing))
  for first in 0..drawings.size {
    for second in 0..drawings.size {
      kinds = Set.of(List.filled_by(painted[first].size, at => {
        (painted[first][at] != 0, painted[second][at] != 0)
      }))

      expected = match (
        kinds.has((true, true)),
        kinds.has((true, false)),
        kinds.has((false, true)),
      ) {
        (false, _, _) => "[[], []]"
        (true, false, true) => "[[1], []]"
        (true, true, false) => "[[], [0]]"
        (true, false, false) => "same"
        (true, true, true) => "crossing"
      }

      found: Text = match survey_drawings([drawings[first], drawings[second]]) {
        :sound(layout) => "{layout.containers}"
        :faulty([:same_area(0, 1)]) => "same"
        :faulty([:crossing(0, 1, [_, ..])]) => "crossing"
        :faulty(_) => "some other fault"
      }

      expect found == expected
      outcomes.add(found)
    }
  }

  expect outcomes.size == 5
}

// Two triangles that meet at the origin, which is written as a corner both times.
fn random_lobes(edit rng: random.Rng) -> List<GridPoint> {
  List.filled_by(6, at => {
    if at % 3 == 0 {
      GridPoint { x: 0, y: 0 }
    } else {
      GridPoint { x: rng.below(5) - 2, y: rng.below(5) - 2 }
    }
  })
}

// The same line, without the corners at which it goes straight on.
fn straightened(drawing: [GridPoint]) -> List<GridPoint> {
  var kept = List<GridPoint>()
  for at, (corner, next) in sides_of(drawing) {
    previous = drawing[(at + drawing.size - 1) % drawing.size]
    is_repeated = corner == previous or corner == next
    if is_repeated or not passes_through([previous, next], corner) { kept.push(corner) }
  }

  kept
}

// A cut between corners is proved to be found, so this carries that over to crossings at corners.
test "a corner on a straight line never changes how two rings are judged" {
  var rng = random.new(3), drawings = List<List<GridPoint>>(), sound = 0
  while drawings.size < 100 {
    drawing = random_lobes(edit rng)
    if straightened(drawing) != drawing and survey_drawings([drawing]) is :sound(_) {
      drawings.push(drawing)
    }
  }

  for first in drawings {
    for second in drawings {
      found = survey_drawings([first, second])
      plain = survey_drawings([straightened(first), straightened(second)])
      expect found == plain or (found is :faulty(_) and plain is :faulty(_))
      if found is :sound(_) { sound += 1 }
    }
  }

  expect sound > 300
}
