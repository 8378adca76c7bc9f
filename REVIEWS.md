# Reviews

## 2027-01-08, at 22559a8
One minor bug was found. No repair, report or overlap broke the rules.

### What was tried, on the built program
- 12,000 zones traced from known ground, with pinched rings, holes, islands and mixed decimals. Every
  repair, and all 10,700 or so overlaps, matched a new exact model. A second run changed nothing.
- 6,000 damaged or cut-short maps, and odd JSON: escapes, repeated names, a byte order mark, a map
  inside a map, geometry inside properties, and the limits on depth and digits. None panicked.
- About 90 ways of naming the outputs: links, `..`, slashes, odd names, pipes, devices, clashes and
  failed writes. Also 80 runs at once into one folder, and runs that were killed while saving.
- Padded maps on each side of 1 GiB, the city of test/city.py, an outline of 200,000 points beside its
  rounded copy, and 200,000 overlapping zones. None took over 7 seconds.

### Bugs
**1. A killed run's temporary file can outlast every later save.** This is minor, and no data is lost.
- Input: `in/w` is `{"type":"Polygon","coordinates":[[[0,0],[0,1],[1,1]]]}` and then 100 million
  spaces, and `fixed` is an empty folder. Start `ringfix in/w --out fixed` twice at once, and send both
  SIGINT as soon as `fixed` has two hidden files. Then run the command again, to its end.
- Right answer: `fixed` holds only `w`. README.md and NOTES.md say that the next save of that name
  removes a killed run's temporary file.
- What it did, five times in five: the later run saved `w` and exited with 0, but
  `fixed/.w.af63ea4c86020456-2.saving~` stayed, and was still there after one more save. The file of a
  run that was killed while saving alone is removed, as promised.

### For the owner to decide
Each of these was seen. The rules allow them, and most are documented, but they could hurt a user.
- **A missing folder saves one ward over another.** If `fixed` doesn't exist,
  `for f in in/*; do ringfix $f --out fixed; done` exits with 0 each time, and leaves one file, `fixed`,
  with just the last ward. The ticket asks for this. Writing `fixed/` fails safely.
- **A folder's report may not be its map's.** If a corrected delivery's map can't be saved (exit 3), or
  the run is killed, the new report says "0 reported" beside the old map, whose rings still cross. And
  when two deliveries of one name were saved at once, one's map was left with the other's report in
  106 of 200 tries.
- **A report can replace another map.** With deliveries `in/w` and `in/w.txt`, `ringfix in/w --report in`
  overwrites the second, and exits with 0.
- **The shell can still lose the original.** `> MAP` empties it, `>> MAP` spoils it, and
  `cat MAP | ringfix /dev/stdin --out MAP` replaces it. `--report F > F` loses the repaired map. All but
  the first exit with 0.
- **A zone can come out wrong, as "repaired" with exit 0.** Across the antimeridian, its park becomes
  ground to sweep. A district whose two blocks fill all but a gap of 0.0000001 is left with just that gap.
- **With `--overlaps`, memory grows with the square too.** README.md warns only of time. 3,000 long
  slanted zones side by side, a map of 373 KB with no overlap, took 1.1 GB, and 1,000 took 0.13 GB.
