import random
import ./shapes { point, points }

fn survey_of(rings: [Str]) -> Survey { survey(rings.map(written => points(written))) }

test "each ring learns all the rings around it" {
  expect survey_of(["3,3 4,4 4,3", "0,0 9,0 9,9 0,9", "1,1 8,1 8,8 1,8", "20,0 21,0 21,1"])
    == :sound(Layout {
      is_counterclockwise: [false, true, true, true],
      containers: [[1, 2], [], [1], []],
    })
}

test "one fault doesn't hide another" {
  :faulty(faults) = survey_of([
    "1,1 2,2", "0,0 4,4 4,0 0,4", "3,2 9,2 9,3", "20,0 21,0 21,1", "21,0 20,0 21,1",
  ]) else panic("the rings have faults")
  expect faults is [:no_area(0), :crosses_itself(1, _), :crossing(1, 2, _), :same_area(3, 4)]
}

// The model paints rings on a small grid. Their edges follow its lines and diagonals, so each
// quarter of a cell is wholly inside or outside, and rings very often touch.
const grid_size = 5

data Spot { x: Int, y: Int }

fn random_drawing(edit rng: random.Rng) -> List<Spot> {
  size = 1 + rng.below(grid_size)
  west = rng.below(grid_size - size + 1)
  south = rng.below(grid_size - size + 1)
  stops = List.filled_by(3 + rng.below(4), _ => {
    Spot { x: west + rng.below(size + 1), y: south + rng.below(size + 1) }
  })

  var drawing = List<Spot>()
  for (from, to) in sides_of(stops) {
    slant = min((to.x - from.x).abs(), (to.y - from.y).abs())
    drawing.push(from)
    drawing.push(Spot {
      x: from.x + slant * (to.x - from.x).sign(),
      y: from.y + slant * (to.y - from.y).sign(),
    })
  }

  drawing
}

fn sides_of(drawing: [Spot]) -> List<(Spot, Spot)> {
  List.filled_by(drawing.size, at => (drawing[at], drawing[(at + 1) % drawing.size]))
}

// How many times the drawing winds around each quarter of each cell, counted from the north.
fn paint(drawing: [Spot]) -> List<Int> {
  sides = sides_of(drawing)
  var windings = List<Int>()
  for cell in 0..grid_size * grid_size {
    for (across, up) in [(1, 2), (2, 1), (3, 2), (2, 3)] {
      x = cell % grid_size * 4 + across
      y = cell / grid_size * 4 + up
      windings.push(sides.sum(((from, to)) => {
        if (from.x * 4 < x) == (to.x * 4 < x) { return 0 }
        height = from.y * 4 + (x - from.x * 4) * (to.y - from.y) / (to.x - from.x)
        if height > y { (from.x - to.x).sign() } else { 0 }
      }))
    }
  }

  windings
}

fn is_retraced(drawing: [Spot]) -> Bool {
  var middles = List<(Int, Int, Int)>()
  for (from, to) in sides_of(drawing) {
    (across, up) = ((to.x - from.x).sign(), (to.y - from.y).sign())
    for step in 0..max((to.x - from.x).abs(), (to.y - from.y).abs()) {
      half_steps = 2 * step + 1
      middles.push((2 * from.x + half_steps * across, 2 * from.y + half_steps * up, across * up))
    }
  }

  Set.of(middles).size < middles.size
}

fn is_well_drawn(drawing: [Spot]) -> Bool {
  windings = Set.of(paint(drawing) + [0])
  windings.size == 2 and (windings.has(1) or windings.has(-1)) and not is_retraced(drawing)
}

fn survey_drawings(drawings: [List<Spot>]) -> Survey {
  survey(drawings.map(drawing => drawing.map(spot => point(spot.x, spot.y))))
}

test "one ring is judged as painting it would" {
  var rng = random.new(1), sound = 0
  for _ in 0..3000 {
    drawing = random_drawing(edit rng)
    if not is_well_drawn(drawing) {
      expect survey_drawings([drawing]) is :faulty([_])
      continue
    }

    sound += 1
    expect survey_drawings([drawing])
      == :sound(Layout { is_counterclockwise: [paint(drawing).has(1)], containers: [[]] })
  }

  expect sound > 300
}

test "two rings are judged as painting them would" {
  var rng = random.new(2), drawings = List<List<Spot>>(), outcomes = Set<Text>()
  while drawings.size < 150 {
    drawing = random_drawing(edit rng)
    if is_well_drawn(drawing) { drawings.push(drawing) }
  }

  painted = drawings.map(drawing => paint(drawing))
  for first in 0..drawings.size {
    for second in 0..drawings.size {
      kinds = Set.of(List.filled_by(painted[first].size, at => {
        (painted[first][at] != 0, painted[second][at] != 0)
      }))

      expected = match (
        kinds.has((true, true)),
        kinds.has((true, false)),
        kinds.has((false, true)),
      ) {
        (false, _, _) => "[[], []]"
        (true, false, true) => "[[1], []]"
        (true, true, false) => "[[], [0]]"
        (true, false, false) => "same"
        (true, true, true) => "crossing"
      }

      found: Text = match survey_drawings([drawings[first], drawings[second]]) {
        :sound(layout) => "{layout.containers}"
        :faulty([:same_area(0, 1)]) => "same"
        :faulty([:crossing(0, 1, [_, ..])]) => "crossing"
        :faulty(_) => "some other fault"
      }

      expect found == expected
      outcomes.add(found)
    }
  }

  expect outcomes.size == 5
}
