# Sweeping Zone Ring Fixer

`ringfix` repairs the GeoJSON zone maps that contractors deliver to a street sweeping department. Their
rings are often nested wrongly, so that a park that should be left out becomes a zone to sweep.

The command closes open rings, works out which contain which, and rebuilds each feature's polygons. A
ring inside an odd number of its feature's other rings becomes a hole. Boundaries run counterclockwise
and holes clockwise, as RFC 7946 asks. Coordinates keep their digits, and everything but a repaired
polygon's `coordinates` and `type` is copied byte for byte.

Some features need a person to redraw them. A feature is reported and left as it was if its rings cross
or have no clear inside, if one is filled completely by the rings inside it, or if its open rings may be
pieces of one boundary. So is one that can't be read, as when a polygon's point has more than four
numbers. [NOTES.md](NOTES.md) has the finer rules, such as those for rings that touch.

## Repairing a map
Run these commands from the top of the project:

    stet build -o tmp/ringfix
    tmp/ringfix examples/zones.geojson --out tmp/fixed.geojson --report tmp/redraw.txt

In that map, Elm Park's park becomes a hole, and Harbor is right already. Market needs redrawing, so the
run exits with 1, and tmp/redraw.txt says:

    Feature 2 (name "Market", id "Z-2", line 6) needs redrawing:
      ring 1 crosses ring 2 at [-122.39, 37.772], [-122.39, 37.775]
    3 features: 1 repaired, 1 needed no repair, 1 reported and left as is

Features and their rings are counted from 1, and lines are those of the original file, which is called
MAP below. Without `--out` the repaired map goes to standard output, and without `--report` the report
goes to standard error. Their short forms are `-o` and `-r`, and neither may name the original map.

| Exit code | Meaning |
|-|-|
| 0 | The map was written, and there's nothing to report. |
| 1 | The map was written, but some features were reported and left as they were, or zones overlap. |
| 2 | The command line is wrong, or the file can't be read as GeoJSON. No map was written. |
| 3 | The map or the report couldn't be written. |

### What to watch for
- **Don't point `>` or `>>` at the map or the report.** The command doesn't check where the shell sends
  its output. `> MAP` empties the contractor's file, `>> MAP` adds to it, and `--report F > F` loses
  the repaired map.
- **A boundary that comes in pieces can lose ground.** Pieces are never joined. They're reported if the
  edges that would close them join end to end in a loop through three or more different places. Two
  halves, and pieces that make no such loop, are closed one by one. So if a piece is missing, or two
  ends miss by a digit, the ground between the pieces is lost.
- **A feature with no ring counts as needing no repair.** So you aren't told of a zone whose geometry is
  null, is empty or was drawn as lines.
- **The plane is flat,** so a zone across the antimeridian must be split there first.

## Finding zones that overlap
With `--overlaps`, the report also lists each pair of zones that share ground, however thin. Nothing
is cut out. Zones that only touch don't overlap, and nor does one that's in another's hole.

    tmp/ringfix examples/week.geojson --overlaps --out tmp/week.geojson

That prints this report:

    Feature 1 (name "Mon", line 2) overlaps feature 2 (name "Tue", line 4):
      12.5% of feature 1 and 25.0% of feature 2, at [3, 1]
    Feature 1 (name "Mon", line 2) overlaps feature 3 (name "Park", line 6):
      6.3% of feature 1 and all of feature 3, at [1, 1]
    3 features: 1 repaired, 2 needed no repair, 0 reported and left as is; 3 zones compared, 2 overlaps

The shares say how much of each zone's ground is shared, and the place is the westmost point of it.
**Features that need redrawing or can't be read aren't compared, so run again once they're mended.**

## Saving into a folder
`--out` and `--report` may each name a folder that exists, or a link to one. The map is saved there under
its own file's name, and the report under that name plus `.txt`. These commands save
tmp/wards/zones.geojson and tmp/wards/zones.geojson.txt:

    mkdir -p tmp/wards
    tmp/ringfix examples/zones.geojson --out tmp/wards/ --report tmp/wards/

- **Files with those names are replaced without asking.** But the run fails if the name in the folder is
  the original map, a folder or a symbolic link.
- **No folder is made.** The slash is optional, but without it a mistyped folder becomes a file's name.
- **A folder's map may be old, or may not be its report's,** after a run that failed, or after two runs at
  once under one name. So check each exit code, and run that map again by itself.

### Links and pipes
If MAP or an option's path leaves a folder that either option names by a symbolic link, the run exits
with 2 and "access is denied", and changes nothing. That happens with `--out .`, for example, if MAP is
reached by a link that leads out of the current folder. Type the path that the link leads to instead.

A map that's piped in, as `/dev/stdin`, `/dev/fd/N` or `/proc/self/fd/N`, has no file name. It can be
printed or saved to a named file, but if either option names a folder, the run exits with 2 and saves
nothing. Other spellings of a pipe, such as `/dev//stdin`, are saved under their last part.

### Hidden files
A run that's killed while it's saving may leave a hidden `.NAME.….saving~` file. The next save of NAME
usually removes it, and NOTES.md says when it doesn't. Delete any that stay by hand, when no run is
saving. A hidden file can be given as MAP and printed, but a run that would save anything from it exits
with 2, so copy it to another name first.

## Time and memory
The map is held in memory. One of 5 million points (146 MB) took 6 seconds and 1.3 GB. Some shapes,
when one feature has thousands of them, take time that grows with the square of their number: rings
that are nested, repeated or all overlapping, edges that meet at one point, long slanted edges side
by side, the turns of a square spiral, and parks that are level with as many of the boundary's edges.

With `--overlaps`, a city of 10,000 zones with slivers along every boundary, and its outline (106 MB),
took 8 seconds and 0.9 GB. Ten of them in one map took a minute and 9 GB. Time grows with the square of
the number of rings whose bounding boxes all meet, as those of thousands of concentric zones would.
Memory can grow with the square too: 3,000 long slanted zones took 1.1 GB. A feature also pays
throughout for its longest number, so one coordinate such as `5e-324` can make a large feature take five
times the time and memory.

## What's proved
`stet prove` checks these rules for every input, in runs that don't panic. They rely on four jobs that
are only tested. Those are finding the features and their rings in the file's text, finding which rings
are inside which, wording a report that has an entry for each problem that was found, and getting the
finished map onto standard output, or the map or the report into its file, intact.

### Repairs
- **Numbers are exact.** A point's x and y are the numbers that its digits spell. A repair rounds
  nothing in comparing them, or in telling which side of a line a point is on.
- **A zone is left for redrawing if any of its edges passes through another,** however slightly, in
  one ring or in two. Finding rings that cross just at a corner, or along a shared stretch, is only
  tested. So is accepting a good zone.
- **A zone is left for redrawing if a ring is filled completely,** which is when the areas of the rings
  directly inside it add up to its own. Accepting a ring that keeps a sliver is only tested.
- **A zone is left for redrawing if its open rings join in a loop** through three or more different
  places, in any order and direction. Which ring is named, and accepting other open rings, are only tested.
- **A feature is left as unreadable if its polygon has a point of more than four numbers,** under any
  brackets and in any member of a collection. Accepting two to four is only tested.
- **Each ring of a repaired zone is written exactly once.** It keeps every point's text but for white
  space, in order or in reverse order, and gains at most a copy of its first point.
- **A ring is a hole just when it's inside an odd number of others,** and it's written under the
  boundary directly around it.
- **A repaired zone's rings are closed, no boundary runs clockwise, and no hole runs counterclockwise.**
  A ring's ends are proved to match in x and y. That their altitudes match is only tested.
- **Only a repaired polygon's `coordinates` and `type` change.** Every other byte is kept, including
  each feature's properties, and the whole of a feature that's reported or needed no repair.

### Overlaps
- **The map is the same, byte for byte, with or without `--overlaps`,** if both runs write one.
- **The zones to compare are just the features that have a ring, and were repaired or needed no repair.**
- **No pair of zones is found twice, and pairs are in order,** with the lower feature number first.
- **Two zones are a pair just when they share ground, but this is mostly only tested.** It's proved
  that once their shared area is worked out, any area but zero counts, however small. Choosing which
  zones are near enough to measure, and working out the area and the place, are only tested.
- **A share is rounded rightly,** to all, under 0.1%, over 99.9% or the nearest tenth of a percent.
  That it's worked out from the right two areas is only tested.

### Files and exit codes
- **A run that finishes exits with 1 just when a feature was left** for redrawing or as unreadable,
  or `--overlaps` found a pair, and otherwise with 0. Without `--report`, it has printed the report
  on standard error.
- **No file is written unless the system has said that it isn't the original map.** That doesn't
  cover a map that's piped in, the shell's `>`, or another program renaming files during the run.
- **No file is written or removed if MAP leads to a save's hidden file.** Telling one by its name is
  only tested, and so is that a run removes no other kind of file.
- **Nothing is saved but the map and the report, each where its option says.** In a folder, that's under
  the map's own file name, plus `.txt` for the report. That a save changes no other file, and leaves
  none behind, is only tested.

## What's checked on each run
- The spans that are replaced are in order and don't overlap, and each hole has a boundary directly
  around it. If not, the run panics before it writes anything.
- An overlap's area is positive, and is no more than either zone's. If not, the run panics likewise.
- Nothing can be written outside the files and folders that `--out` and `--report` name.

## What's only tested
`stet test --scripts` runs the tests in src/ and the scripts in test/. They cover the jobs that are named
above, and the rest of what the command does.

- Two slow models (src/survey.tests and test/model.py) judge thousands of random rings that often touch.
  The second compares the whole output byte for byte, on Polygons, MultiPolygons and
  GeometryCollections with odd brackets, spacing and member order.
- Both models check that each place in the report is on the rings named. The second also checks each
  line's fault, that something is wrong at each place, how the place is rounded, and that none is listed
  twice.
- A third model (test/overlaps.py) works out each line of the list of overlaps exactly, for thousands of
  random pairs that have holes, often touch, and differ in their decimals.
- The tests in src/command/ run the command on a simulated machine. They check exit codes 2 and 3, that a
  refused map is named, that the saved files hold the map and the report, that a crash leaves no
  half-saved map, and that two runs can save at once. They also check that a ring isn't closed again if
  its ends are equal but spelled differently.
- Three scripts save into real folders. They try odd names and piped maps (test/folders.py), links
  (test/links.py), and which hidden files are removed (test/hidden_files.py).
- Two scripts (test/large.py and test/city.py) check the speed on large maps.
