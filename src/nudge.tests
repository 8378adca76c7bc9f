import ./shapes { points }

test "the nudge only decides for a point that's on the ring" {
  square = points("0,0 4,0 4,4 0,4")
  (written, inside_with) = each(
    ("2,2", "northeast southwest"),
    ("0,0 2,0 0,2", "northeast"),
    ("4,4 2,4 4,2", "southwest"),
    ("4,0 0,4 -1,0 -1,4 5,2", ""),
  )
  for point in points(written) {
    nudges = Nudge.all.filter(nudge => nudge.is_inside(point, Index.of_edges(square), point, at => {
      Edge { from: square[at], to: square[(at + 1) % 4] }
    }))

    expect nudges.map(nudge => nudge.name).join(" ") == inside_with
  }
}
