# Notes

## Rules that must always hold
1. No point is lost or moved, and each keeps the digits it was written with.
2. A zone's properties, and everything else that isn't a polygon, stay exactly as they were.
3. In a feature that isn't reported, a ring inside an odd number of its other rings is a hole in the
   ring directly around it. Every other ring is the boundary of a polygon.
4. In a repaired zone every ring is closed, boundaries run counterclockwise and holes run clockwise.
5. A zone with crossing rings is reported and left as it was, however slight the crossing.
6. No save overwrites or removes the file that MAP names.
7. Each feature that's reported is copied byte for byte, the others are still repaired, and the run
   exits with 1.
8. No feature that's counted as repaired, or as needing no repair, has a ring that the rings inside it
   fill completely.
9. A feature whose polygon has a point of more than four numbers is never rewritten.
10. With `--overlaps`, two zones are listed, once, just when they share ground, however little.
11. The map that's written is the same, byte for byte, with or without `--overlaps`.
12. A map or a report that's saved into a folder has just the bytes that would have been printed
    without the option.
13. No other file in that folder is changed, and nothing else is left there. This doesn't cover the
    hidden file that a run may leave if it's killed while saving, as by Ctrl-C, or its later removal.
14. A feature is never rewritten if the edges that would close its open rings join end to end in a loop
    through three or more different places. Ends meet if their x and y are equal, whatever their altitudes.
15. The program is allowed to write only what `--out` and `--report` name.

## Other rules
- The map is UTF-8 JSON of under 1 GiB: a FeatureCollection, a Feature or a bare geometry. The refusal
  of any other file begins with MAP, in quotes.
- Coordinates are points on a flat plane, with no tolerance and no wrapping at the antimeridian.
  Altitudes are kept, and play no part in nesting.
- Touching isn't crossing. Rings may share points or stretches of boundary, and a ring may touch
  itself at a point. Along a shared stretch, two rings cross only if they overlap and each has ground
  of its own.
- A ring that passes through itself or another ring at a corner does cross, even if the inside is
  clear, as a three-bladed propeller's is.
- Rings with no clear inside are reported, and their feature is left as it was: a ring with no area,
  one that doubles back along itself or is joined to its hole by a bridge, and two around the same area.
- A boundary, a hole or an island is filled if the rings directly inside it cover all of its area, and
  not if any sliver remains. Each gets a line in the report, in ring order, even if the feature has
  other ground or was already nested that way. It's only looked for in a feature with no other fault.
- A loop of pieces gets one line in the report, for the first ring that completes one, with that ring's
  first point. It's only reported in a feature with no other fault, counting a filled ring as one.
- Such a loop passes no place twice, so two pairs of halves that share an end don't make one.
- A ring is nested only among its own feature's rings, so a park that's a feature of its own isn't cut
  out of the zone around it.
- A ring is closed if its first and last points have equal numbers, altitude included, however they're
  spelled. Otherwise its first point is repeated at the end. Repeated points are kept.
- Rings are found under too many or too few brackets. A list with no points is dropped when its
  polygon has other rings. A polygon with no rings at all is left alone.
- Polygons are in the order of their boundaries in the file, and each one's holes are in the file's
  order too. An island in a hole is a polygon of its own.
- A Polygon that turns out to be several becomes a MultiPolygon. A MultiPolygon stays one.
- Repaired coordinates are written on one line with no spaces. Ones that were right keep their layout.
- All the polygons in a GeometryCollection are nested together. Each rebuilt polygon goes to the member
  that had its boundary, and a member that had only holes is left with empty coordinates.
- Points, lines, null geometries and `bbox` members are left alone.
- A feature that can't be read is reported and left as it was, and the others are still repaired. That
  includes a coordinate with a digit more than 1,100 places from the decimal point, and a geometry
  nested more than 100 levels deep.
- A polygon's point is two, three or four numbers. The first point that can't be read gives the
  message. One that holds anything but numbers "isn't a list of two or more numbers", however long it
  is. The points of Point and line geometries aren't checked.
- If an object repeats a member's name, the last one counts, and both are kept.
- The report has a line for each faulty ring or pair of rings, with up to ten places, which may not be
  all of them. A place between corners is rounded to seven decimals, or to the feature's own if it has
  more. A ring that's faulty by itself is only reported against another where their edges cut.
- A line lists the first ten places found, and those that print alike appear once, where the first
  stood. It ends with "and more places" if it leaves one out, or if the search stopped, as it does at
  the eleventh pair of edges that cut.
- The summary's four counts are in plain digits, with no commas.
- With `--report`, the report is saved before the map, and its last line goes to standard error too.
  Without it, the report is printed after the map is written, so exit code 3 may leave a new map.
- If `--out` names a folder that exists, or a link to one, the map is saved in it under the last part of
  MAP as it was typed, even if MAP is a link. `--report` adds `.txt` to that name. A file of that name is
  replaced. No folder is made, so a name that doesn't exist is a file's.
- The run exits with 2 if that name in the folder is the original map or a link to it, or is the file
  that the other option names. It exits with 3 if it's a folder, any other link or a pipe, or is too long.
  Where a second link is involved, a link to the original may instead exit with 3 and "access is
  denied", with nothing changed.
- A symbolic link that has that name in the folder is never replaced or saved through.
- A killed run's hidden file is removed by the next save of its name. A numbered one, from a run that
  saved beside another, stays until a run saves that name by naming the folder, and stays for good if
  the name is over 222 bytes. Another name's file and a running save's are never removed. One that
  can't be listed, locked or removed stays, and the run doesn't fail for that.
- If MAP is typed as `/dev/stdin`, or begins with `/dev/fd/` or `/proc/self/fd/`, and either option names
  a folder, the run exits with 2 and saves nothing, even if a file and not a pipe is behind that name.
  Other spellings of a pipe, such as `/dev//stdin`, are saved under their last part.
- If MAP is a save's hidden file, or leads to one by a link or a descriptor, a run with either option
  exits with 2 and changes nothing. Such a map can still be printed.
- A path on the command line that leaves a named folder by a link exits with 2, and changes nothing.
- A report that has been saved stays, even if the map then can't be written or would overwrite it.
- Only `--out` and `--report` are checked, and not where the shell sends the command's output.
- For `--overlaps`, a zone is a feature that has a ring, and was repaired or needed no repair. All the
  polygons of a GeometryCollection are one zone. Its ground leaves out holes, and includes islands.
- Zones overlap if the ground that they share has any area. Shared points and stretches don't count.
- Pairs come after the other entries and before the summary, in order of the lower feature number
  and then of the other. Overlapping zones are still repaired, and counted as usual.
- A share is `all` only if it's exactly the whole. It's `under 0.1%` or `over 99.9%` if the exact share
  is so, and otherwise has one decimal, with halves rounded up. Exactly 0.1% and 99.9% are plain.
- An overlap's place is the point of the shared ground, edge included, with the least x and then the
  least y. It's chosen exactly, and then rounded to seven decimals, or to the most that either zone has.
- In rounding any place, halves go to the even digit. A feature's decimals are those that its rings' x
  and y need, so trailing zeros and altitudes don't count.
- With `--overlaps`, the summary always ends with the counts of zones and overlaps, in plain digits too.
