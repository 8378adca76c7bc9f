# Notes

## Rules that must always hold
1. No point is lost or moved, and each keeps the digits it was written with.
2. A zone's properties, and everything else that isn't a polygon, stay exactly as they were.
3. In a feature that isn't reported, a ring inside an odd number of its other rings is a hole in the
   ring directly around it. Every other ring is the boundary of a polygon.
4. In a repaired zone every ring is closed, boundaries run counterclockwise and holes run clockwise.
5. A feature is reported if its rings cross, however slightly.
6. A feature is reported if the rings directly inside a boundary, a hole or an island fill it and leave
   no sliver, even if it has other ground or was already nested that way. Each filled ring gets a line,
   in ring order, unless the feature has another fault besides rule 7's.
7. A feature is reported if the edges that would close its open rings join end to end in a loop through
   three or more places, and pass none twice. So two pairs of halves that share an end make no loop.
   Ends meet if their x and y are equal, whatever their altitudes. If there's no other fault, the first
   ring that completes a loop gets the one line, with its first point.
8. A feature is reported if its polygon has a point of more than four numbers.
9. Each feature that's reported is copied byte for byte, the others are still repaired, and the run
   exits with 1.
10. With `--overlaps`, two zones are listed, once, just when the ground that they share has any area.
11. The map that's written is the same, byte for byte, with or without `--overlaps`.
12. No save overwrites or removes the file that MAP names.
13. A map or a report that's saved into a folder has just the bytes that would have been printed. No other
    file there is changed, and nothing else is left there, apart from killed saves' hidden files.
14. The program is allowed to write only what `--out` and `--report` name.

## Other rules

### Reading
- The map is UTF-8 JSON of under 1 GiB: a FeatureCollection, a Feature or a bare geometry. The refusal
  of any other file begins with MAP, in quotes.
- If an object repeats a member's name, the last one counts, and both are kept.
- Rings are found under too many or too few brackets. A list with no points is dropped when its
  polygon has other rings. A polygon with no rings at all is left alone.
- A feature can't be read if its geometry is missing, is of an unknown type or is nested more than 100
  levels deep, or if a coordinate has a digit more than 1,100 places from the decimal point.
- Only a polygon's points are checked, and each is two, three or four numbers. The first that can't be
  read gives the message. One that holds anything but numbers "isn't a list of two or more numbers",
  however long it is.

### Rings
- Coordinates are compared with no tolerance. Altitudes play no part in nesting.
- A ring is closed if its first and last points have equal numbers, altitude included, however they're
  spelled. Otherwise its first point is repeated at the end.
- Touching isn't crossing. Rings may share points or stretches of boundary, and a ring may touch
  itself at a point. Along a shared stretch, two rings cross only if they overlap and each has ground
  of its own. But a ring that passes through itself or another ring at a corner does cross, even if the
  inside is clear, as a three-bladed propeller's is.
- The rings with no clear inside are one with no area, one that doubles back along itself or is joined
  to its hole by a bridge, and two around the same area.

### The repaired map
- Polygons are in the order of their boundaries in the file, and each one's holes are in the file's
  order too. An island in a hole is a polygon of its own.
- A Polygon that turns out to be several becomes a MultiPolygon. A MultiPolygon stays one.
- Repaired coordinates are written on one line with no spaces. Ones that were right keep their layout.
- All the polygons in a GeometryCollection are nested together. Each rebuilt polygon goes to the member
  that had its boundary, and a member that had only holes is left with empty coordinates.

### The report
- There's a line for each faulty ring or pair of rings. A ring that's faulty by itself is only reported
  against another where their edges cut.
- A line lists the first ten places found, which may not be all of them. Those that print alike appear
  once, where the first stood. It ends with "and more places" if it leaves out one that was found, or if
  the search stopped, as it does at the eleventh pair of edges that cut.
- Every place is found exactly, and then rounded to seven decimals, with halves going to the even digit.
  If its feature has more, or either zone of an overlap does, it's rounded to the most that they have.
  A feature's decimals are those that its rings' x and y need, so trailing zeros and altitudes don't count.
- The summary's counts are in plain digits, with no commas. With `--overlaps`, it always ends with those
  of zones and overlaps.

### Overlaps
- All the polygons of a GeometryCollection are one zone. Its ground leaves out holes, and includes islands.
- Pairs come after the other entries and before the summary, in order of the lower feature number
  and then of the other.
- A share is `all` only if it's exactly the whole. It's `under 0.1%` or `over 99.9%` if the exact share
  is so, and otherwise has one decimal, with halves rounded up. Exactly 0.1% and 99.9% are plain.
- An overlap's place is the point of the shared ground, edge included, with the least x and then the
  least y.

### Saving
- With `--report`, the report is saved before the map, and its last line goes to standard error too. It
  stays even if the map then can't be written or would overwrite it. Without `--report`, it's printed
  after the map is written, so exit code 3 may leave a new map.
- The name in a folder is the last part of MAP as it was typed, even if MAP is a link. A pipe is told by
  what was typed too, so `/dev/stdin`, and anything that begins with `/dev/fd/` or `/proc/self/fd/`,
  counts as one even if a file is behind it.
- A symbolic link that has that name in the folder is never replaced or saved through. The run exits with
  2 if the name is the original map or a link to it, or is the file that the other option names. It exits
  with 3 if it's a folder, any other symbolic link or a pipe, or is too long. Where a second link is
  involved, a link to the original may instead exit with 3 and "access is denied", with nothing changed.
  `ringfix in/w -o link -r .` does, if `link` leads to `fixed`, and `fixed/w` to `../in/w`.
- A killed run's hidden file is removed by the next save of its name. If that run was saving beside
  another, the file has a number, as in `….-2.saving~`, and is only removed when the option names the
  folder and the name is at most 222 bytes. Another name's file and a running save's are never removed.
  One that can't be listed, locked or removed stays, and the run doesn't fail for that. MAP counts as a
  hidden file even if it only leads to one, by a link or a descriptor.
