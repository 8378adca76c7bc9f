# Sweeping Zone Ring Fixer

`ringfix` repairs the nesting of GeoJSON polygons. It closes open rings, works out which contain
which, and rebuilds each feature's polygons. A ring inside an odd number of its feature's other rings
becomes a hole. Boundaries run counterclockwise and holes clockwise, as RFC 7946 asks. Coordinates
keep their digits, and everything but a repaired polygon's `coordinates` and `type` is copied byte
for byte. A feature whose rings cross is reported and left as it was.

## Running it

    stet build -o tmp/ringfix
    tmp/ringfix examples/zones.geojson --out tmp/fixed.geojson --report tmp/redraw.txt

In that map, Elm Park's park becomes a hole, Harbor is right already, and the report says:

    Feature 2 (name "Market", id "Z-2", line 6) needs redrawing:
      ring 1 crosses ring 2 at [-122.39, 37.772], [-122.39, 37.775]
    3 features: 1 repaired, 1 needed no repair, 1 reported and left as is

Features and their rings are counted from 1, and lines are those of the original file. Without
`--out` the map goes to standard output, and without `--report` the report goes to standard error.
Neither option may name the original map.

| Exit code | Meaning |
|-|-|
| 0 | The map was written, and there's nothing to report. |
| 1 | The map was written, but some features were reported and left as they were. |
| 2 | The command line is wrong, or the file can't be read as GeoJSON. No map was written. |
| 3 | The map or the report couldn't be written. |

The map is held in memory. One of 5 million points (146 MB) took 6 seconds and 1.3 GB. Thousands of
rings nested one inside the next, or of long slanted edges side by side, take time that grows with
the square of their number. [NOTES.md](NOTES.md) has the finer rules, such as for rings that touch.

## What's proved
- Given which rings are inside which, a ring is made a hole just when it's inside an odd number. Each
  hole is given to exactly one boundary, which is the ring directly around it.
- Closing and reversing a ring keeps every point's text, in order or in reverse order, and adds at
  most a copy of the first point.
- A feature is only changed if the search for crossings and other faults ran, and found none.
- The output is the input, byte for byte, outside the spans that were chosen for replacing.
- Once coordinates are read, comparing two of them, and telling which side of a line a point is on,
  are exact for numbers of any size.

## What's only tested
- Finding the crossings, each ring's direction, and which rings are inside which. These are compared
  with two slow models, on thousands of random rings that often touch (src/survey.tests and
  test/model.py).
- Reading the numbers and rings, choosing the spans to replace, and writing the polygons as JSON.
- The report, the exit codes, the speed on large maps, and that a crash leaves no half-saved map.

Each run checks that an output isn't the original map, and can write no file but the two it's given.
