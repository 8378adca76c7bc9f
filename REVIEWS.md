# Reviews

## 2027-01-08, at 22559a8
One minor bug was found. No repair, report or overlap broke the rules.

### What was tried, on the built program
- 12,000 zones traced from known ground, with pinched rings, holes, islands and mixed decimals. Every
  repair, and all 10,700 or so overlaps, matched a new exact model. A second run changed nothing.
- 6,000 damaged or cut-short maps, and odd JSON: escapes, repeated names, a byte order mark, a map
  inside a map, geometry inside properties, and the limits on depth and digits. None panicked.
- About 90 ways of naming the outputs: links, `..`, slashes, odd names, pipes, devices, clashes and
  failed writes. Also 80 runs at once into one folder, and runs that were killed while saving.
- Padded maps on each side of 1 GiB, the city of test/city.py, an outline of 200,000 points beside its
  rounded copy, and 200,000 overlapping zones. None took over 7 seconds.

### Bugs
**1. A killed run's temporary file can outlast every later save.** This is minor, and no data is lost.
- Input: `in/w` is `{"type":"Polygon","coordinates":[[[0,0],[0,1],[1,1]]]}` and then 100 million
  spaces, and `fixed` is an empty folder. Start `ringfix in/w --out fixed` twice at once, and send both
  SIGINT as soon as `fixed` has two hidden files. Then run the command again, to its end.
- Right answer: `fixed` holds only `w`. README.md and NOTES.md say that the next save of that name
  removes a killed run's temporary file.
- What it did, five times in five: the later run saved `w` and exited with 0, but
  `fixed/.w.af63ea4c86020456-2.saving~` stayed, and was still there after one more save. The file of a
  run that was killed while saving alone is removed, as promised.

### For the owner to decide
Each of these was seen. The rules allow them, and most are documented, but they could hurt a user.
- **A missing folder saves one ward over another.** If `fixed` doesn't exist,
  `for f in in/*; do ringfix $f --out fixed; done` exits with 0 each time, and leaves one file, `fixed`,
  with just the last ward. The ticket asks for this. Writing `fixed/` fails safely.
- **A folder's report may not be its map's.** If a corrected delivery's map can't be saved (exit 3), or
  the run is killed, the new report says "0 reported" beside the old map, whose rings still cross. And
  when two deliveries of one name were saved at once, one's map was left with the other's report in
  106 of 200 tries.
- **A report can replace another map.** With deliveries `in/w` and `in/w.txt`, `ringfix in/w --report in`
  overwrites the second, and exits with 0.
- **The shell can still lose the original.** `> MAP` empties it, `>> MAP` spoils it, and
  `cat MAP | ringfix /dev/stdin --out MAP` replaces it. `--report F > F` loses the repaired map. All but
  the first exit with 0.
- **A zone can come out wrong, as "repaired" with exit 0.** Across the antimeridian, its park becomes
  ground to sweep. A district whose two blocks fill all but a gap of 0.0000001 is left with just that gap.
- **With `--overlaps`, memory grows with the square too.** README.md warns only of time. 3,000 long
  slanted zones side by side, a map of 373 KB with no overlap, took 1.1 GB, and 1,000 took 0.13 GB.

## 2027-01-08, a second review, at 4528d50
No new bug was found. The code is the same as above, so that review's bug is still open.

### What was tried, on the built program
- 60,000 zones, about half of them faulty, stretched, sheared and moved to each side of 4×10^18, 2^63,
  2^64 and 2^127, with up to 1,100 decimals. Their repairs, faults, pairs and shares never changed.
- 6,000 triangles of 10 to 30 decimals that touch, or miss or overlap by the last digit. All 36,742
  overlaps, with their shares and places, matched exact clipping.
- Contractors' slips in a ring of 300,000 points: traced twice, there and back, sorted, cut into
  segments, delivered twice, or with stray `[0,0]` points. Also a slanted street grid with 160,000
  blocks as both holes and zones, and 2,000 copies of a zone. None took over 4 seconds.
- A city of 10,000 blocks as just two or five MultiPolygons, with 7 or 15 decimals or as doubles at
  Greenwich, and as separate zones with 47. With `--overlaps`, each took under a minute. A map of 135
  million points, just under 1 GiB, was repaired in 68 seconds and 8.5 GB.
- Bad JSON 150 levels down, other encodings and line ends, huge exponents, and misplaced brackets.
- Closed, full and non-blocking output, appending to a log, a stalled pipe, the program piped into
  itself, hard links and file modes. A map rewritten as it was read, in 600 runs, came out whole or was
  refused. A link planted in the folder during a run, or the folder's removal, gave exit 3.

### For the owner to decide
Each of these was seen. The rules allow them, but they could hurt a user.
- **Piped wards are saved over each other.** `cat $f | ringfix /dev/stdin --out fixed/` saves every ward
  as `fixed/stdin`, and `ringfix <(cat $f) --out fixed/` as `fixed/63`, with no warning. Piping is the
  natural way to unzip a delivery, or to convert one that's refused as not UTF-8.
- **A folder can keep the old delivery.** If a corrected one is cut short, the run exits with 2, and the
  old map and its clean report stay. The message, "the map must be JSON, but ends too soon", names no
  file, so a loop doesn't show which ward it was. And a slow run on the first delivery replaces a
  correction that was saved meanwhile, with exit 0 from both.
- **A zone with no ground "needed no repair".** So did one with a null geometry, one with empty
  coordinates, and one whose self-crossing outline came as a MultiLineString, with exit 0. Only
  `--overlaps` gives a hint, with "0 zones compared".
- **A boundary that comes in pieces loses ground.** `[[[0,0],[4,0],[4,2]],[[4,4],[0,4],[0,2]]]` is two
  parts of a square's outline. Each is closed by itself, so it's "repaired" into two triangles with a
  quarter of the square's area. The report doesn't say which features were repaired, or how wide a gap
  was closed.
- **A run can lose its own input in two odd ways,** both with exit 0. A map that's moved into the output
  folder during its run is replaced by the repair, as README.md warns. And a killed run's hidden
  `.w.….saving~` file is deleted if it's given as MAP with `--out fixed/w`.
- **Two costs aren't in README.md.** With `--overlaps`, a MultiPolygon pays throughout for its longest
  number. In the city as five features, changing one 0 to `5e-324` took it from 6 seconds and 1.1 GB to
  29 seconds and 5.8 GB. As two features of doubles at Greenwich, it took 48 seconds and 5.3 GB. Also,
  a square spiral's time grows with the square: 20,000 points took 0.8 seconds, and 80,000 took 15.
