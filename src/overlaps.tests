import ./shapes { points }

// Each zone is its rings, with a ";" between them and a "-" before each hole.
fn overlaps_among(written: [Str]) -> List<Text> {
  zones = List.filled_by(written.size, at => Zone {
    feature: at,
    rings: written[at].split(';').map(ring => {
      ZoneRing { points: points(ring.trim_prefix(" - ")), is_hole: ring.starts_with(" - ") }
    }),
    decimals: 0,
  })

  find_overlaps(zones).map(found => {
    shares =
      "{found.first_share.words()} of {found.first}, {found.second_share.words()} of {found.second}"
    x = found.westmost.x.rounded(:floor).to_big()
    y = found.westmost.y.rounded(:floor).to_big()
    "{shares}, at {x},{y}"
  })
}

const square = "0,0 4,0 4,4 0,4"

expect overlaps_among([]) == []

test "each pair is listed once, in order" {
  expect overlaps_among(["3,3 3,5 5,5 5,3", square, "0,0 1,0 1,1 0,1; 3,3 4,3 4,4 3,4"]) == [
    "25.0% of 0, 6.3% of 1, at 3,3",
    "25.0% of 0, 50.0% of 2, at 3,3",
    "12.5% of 1, all of 2, at 0,0",
  ]
}

test "a zone that fills a hole doesn't overlap, though the hole runs along its boundary" {
  expect overlaps_among(["{square}; - 0,0 2,0 2,4 0,4", "0,0 2,0 2,4 0,4"]) == []
}

test "where both zones have a hole, it's only left out once" {
  expect overlaps_among(["{square}; - 0,0 2,0 2,4 0,4", "{square}; - 0,0 4,0 4,1 0,1"])
    == ["75.0% of 0, 50.0% of 1, at 2,1"]
}
