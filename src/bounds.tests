import random
import ./shapes { point }

test "the index finds just the pairs that comparing them all does" (seed: u64, count: u8) {
  var rng = random.new(seed)
  corners = List.filled_by(count, _ => (rng.below(40), rng.below(40), rng.below(6), rng.below(6)))
  var expected = List<(Size, Size)>()
  for first, (x, y, width, height) in corners {
    for second, (other_x, other_y, other_width, other_height) in corners {
      if first < second
          and max(x, other_x) <= min(x + width, other_x + other_width)
          and max(y, other_y) <= min(y + height, other_y + other_height) {
        expected.push((first, second))
      }
    }
  }

  boxes = corners.map(((x, y, width, height)) => {
    Bounds.around(point(x + width, y), point(x, y + height))
  })

  expect meeting_pairs(boxes) == expected
}
