// These tests run the real main on a simulated machine.
import server/scenarios {
  CommandResult, check_all_or_nothing, check_concurrent, main_host, read_file, run_command,
  write_file,
}
import ./geometries { collection, geometry, multi, polygon }

const zones: [u8] = embed "../examples/zones.geojson"

const report = """
  Feature 2 (name "Market", id "Z-2", line 6) needs redrawing:
    ring 1 crosses ring 2 at [-122.39, 37.772], [-122.39, 37.775]
  3 features: 1 repaired, 1 needed no repair, 1 reported and left as is

  """

// Only Elm Park's coordinates change: its park becomes a hole.
fn repaired_zones() -> Text {
  lines = zones.utf8_lossy().lines().map(line => "{line}\n")
  lines[..2].join("")
    + `   "geometry": {"type": "MultiPolygon", "coordinates": [[`
    + "[[-122.4200,37.7700],[-122.4100,37.7700],[-122.4100,37.7800],[-122.4200,37.7800],"
    + "[-122.4200,37.7700]],"
    + "[[-122.4180,37.7720],[-122.4180,37.7780],[-122.4120,37.7780],[-122.4120,37.7720],"
    + "[-122.4180,37.7720]]]]}},\n"
    + lines[5..].join("")
}

fn with_tool(scene: fn()) {
  scenarios.run(main, autostart: false, () => {
    write_file("zones", zones)
    scene()
  })
}

const outputs_clash = "--out and --report are the same file"

fn refusal(message: Str) -> CommandResult {
  CommandResult { exit_code: 2, stderr: "ringfix: {message}\n" }
}

test "the map is repaired, and the crossing is reported" with scenarios {
  with_tool(() => {
    expect run_command("zones")
      == CommandResult { exit_code: 1, stdout: repaired_zones(), stderr: report }
  })
}

test "a map with nothing to report exits with 0" with scenarios {
  empty = `{"type":"FeatureCollection","features":[]}`
  summary = "0 features: 0 repaired, 0 needed no repair, 0 reported and left as is\n"
  with_tool(() => {
    write_file("empty", empty)
    expect run_command("empty") == CommandResult { stdout: empty, stderr: summary }
  })
}

// Takes each feature's name and geometry, and gives it a line of its own.
fn map_of(features: [(Str, Text)]) -> Text {
  lines = features.map(((name, shape)) => {
    `{"type":"Feature","properties":{"name":"` + name + `"},"geometry":` + shape + "}"
  })

  `{"type":"FeatureCollection","features":[` + "\n{lines.join(",\n")}\n]}\n"
}

test "rings that are flat lists are left, and a survey's four numbers are kept" with scenarios {
  flat = ("Flat", polygon("[0,0,9,0,9,9,0,9,0,0],[1,5,2,5,2,6,1,5],[5,1,6,1,6,2,5,1]"))
  route = ("Route", geometry("LineString", "[[0,0,1,2,3],[1,1,1,2,3]]"))
  surveyed = ("Survey", polygon("[[0,0,1.50,2],[9,9,1,3],[9,0,1,4]]"))
  repaired = ("Survey", polygon("[[0,0,1.50,2],[9,0,1,4],[9,9,1,3],[0,0,1.50,2]]"))
  stderr = """
    Feature 1 (name "Flat", line 2) can't be read: one of its points has more than four numbers
    3 features: 1 repaired, 1 needed no repair, 1 reported and left as is

    """
  with_tool(() => {
    write_file("map", map_of([flat, surveyed, route]))
    expect run_command("map")
      == CommandResult { exit_code: 1, stdout: map_of([flat, repaired, route]), stderr }
  })
}

test "the first unreadable point gives the message" with scenarios {
  map = map_of([
    ("Five", polygon("[[0,0],[9,9,0,0,0],[9]]")),
    ("Text", polygon(`[[0,0],[9,9,0,0,"a"],[9,0]]`)),
  ])
  stderr = """
    Feature 1 (name "Five", line 2) can't be read: one of its points has more than four numbers
    Feature 2 (name "Text", line 3) can't be read: one of its points isn't a list of two or more numbers
    2 features: 0 repaired, 0 needed no repair, 2 reported and left as is

    """
  with_tool(() => {
    write_file("map", map)
    expect run_command("map") == CommandResult { exit_code: 1, stdout: map, stderr }
  })
}

test "a file that isn't a map is refused" with scenarios {
  with_tool(() => {
    expect run_command("x") == refusal(`"x": no such file or folder`)
    write_file("x", "[1,\n 2,]")
    expect run_command("x")
      == refusal(`"x": the map must be JSON, but has a syntax error at line 2, column 4`)
    write_file("x", "[]")
    expect run_command("x")
      == refusal(`"x": the map must be a GeoJSON FeatureCollection, Feature or geometry`)
  })
}

test "a delivery that's cut short is named, and its old map stays" with scenarios {
  with_tool(() => {
    write_file("in/ward3.geojson", elm_ward()[..150])
    write_file("fixed/ward3.geojson", "last week's map")
    expect run_command("in/ward3.geojson --out fixed")
      == refusal(`"in/ward3.geojson": the map must be JSON, but ends too soon`)
    expect read_file("fixed/ward3.geojson") == "last week's map"
  })
}

test "any refused map is named as a missing one is" (at: u16, damage: List<u8>) with scenarios {
  set_time_limit(120s)
  name = each("x", "./in/ward3.geojson", "a \"b\"\t\\ü")
  cut = Int(at) % zones.size
  contents = each(damage, zones[..cut] + damage, zones[..cut] + damage + zones[cut + 1..])
  with_tool(() => {
    named = run_command("'{name}'").stderr.strip_suffix("no such file or folder\n")
      else panic("it's missing")
    write_file(name, contents)
    outcome = run_command("'{name}'")
    expect outcome.exit_code <= 1 or (outcome.exit_code == 2 and outcome.stderr.starts_with(named))
  })
}

test "the map and the report can be saved, and a second repair changes nothing" with scenarios {
  summary = "{report.lines()[2]}\n"
  with_tool(() => {
    expect run_command("zones --out fixed --report todo")
      == CommandResult { exit_code: 1, stderr: summary }
    expect read_file("fixed") == repaired_zones() and read_file("todo") == report
    expect run_command("fixed").stdout == repaired_zones()
  })
}

test "the original map is never overwritten" with scenarios {
  option = each("--out", "--report")
  with_tool(() => {
    expect run_command("zones {option} ./zones")
      == refusal("{option} would overwrite the original map")
    expect read_file("zones") == zones.utf8_lossy()
  })
}

test "a killed run's hidden file can be printed, but isn't lost to a save" with scenarios {
  hidden = "fixed/.w.af63ea4c86020456.saving~"
  with_tool(() => {
    write_file(hidden, map_of([("Elm", polygon("[[0,0],[8.50,0],[8.50,8],[0,8]]"))]))
    expect run_command("{hidden} --out fixed/w")
      == refusal("a save could remove the original map, which is another save's hidden file")
    expect files_in("fixed") == [hidden]
    expect run_command(hidden) == CommandResult {
      stdout: map_of([("Elm", polygon("[[0,0],[8.50,0],[8.50,8],[0,8],[0,0]]"))]),
      stderr: "1 feature: 1 repaired, 0 needed no repair, 0 reported and left as is\n",
    }
  })
}

test "the map never overwrites the report" with scenarios {
  with_tool(() => {
    for _ in 0..2 {
      expect run_command("zones -o both -r ./both") == refusal(outputs_clash)
      expect read_file("both") == report
    }
  })
}

test "no map is written if its report can't be" with scenarios {
  with_tool(() => {
    expect run_command("zones -o fixed -r nowhere/todo").exit_code == 3
    expect read_file("fixed") is none
  })
}

test "whatever fails, the saved map is the old one or the new one" with scenarios {
  with_tool(() => {
    write_file("open", `{"type":"Polygon","coordinates":[[[0,0],[0,1],[1,1]]]}`)
    write_file("fixed", "last week's map")
    check_all_or_nothing("open --out fixed")
  })
}

// Returns the paths of all the files below a folder, including hidden ones.
fn files_in(folder: Str) -> List<Text> {
  paths = main_host().edit_disk(disk => disk.files.keys())
  paths.filter(path => path.starts_with("{folder}/")).sorted()
}

fn elm_ward() -> Text {
  map_of([("Elm", multi("[[[0,0],[8.50,0],[8.50,8],[0,8]]],[[[2,2],[4,2],[4,4],[2,4],[2,2]]]"))])
}

test "a map is saved into a folder under its own name, beside the other wards" with scenarios {
  folder = each("fixed", "fixed/", "./fixed/.")
  repaired = map_of([
    ("Elm", multi("[[[0,0],[8.50,0],[8.50,8],[0,8],[0,0]],[[2,2],[2,4],[4,4],[4,2],[2,2]]]")),
  ])
  with_tool(() => {
    write_file("in/ward3.geojson", elm_ward())
    write_file("fixed/ward2.geojson", zones)
    expect run_command("in/ward3.geojson --out {folder}") == CommandResult {
      stderr: "1 feature: 1 repaired, 0 needed no repair, 0 reported and left as is\n",
    }

    expect run_command("fixed/ward3.geojson") == CommandResult {
      stdout: repaired,
      stderr: "1 feature: 0 repaired, 1 needed no repair, 0 reported and left as is\n",
    }

    expect files_in("fixed") == ["fixed/ward2.geojson", "fixed/ward3.geojson"]
    expect read_file("fixed/ward2.geojson") == zones.utf8_lossy()
  })
}

test "a corrected delivery replaces the first, and its report can share the folder" with scenarios {
  name = "Ward 4.v2.json"
  entries = week().first_items(2).map(entry => (entry.name, entry.given))
  summary = "2 features: 1 repaired, 1 needed no repair, 0 reported and left as is; "
    + "2 zones compared, 1 overlap\n"
  with_tool(() => {
    write_file("in/march/{name}", map_of(entries))
    write_file("fixed/{name}", map_of(entries[1..]))
    printed = run_command("'in/march/{name}' --overlaps")
    expect run_command("'in/march/{name}' -o fixed/ -r fixed --overlaps")
      == CommandResult { exit_code: 1, stderr: summary }
    expect run_command("'fixed/{name}'") == CommandResult {
      stdout: printed.stdout,
      stderr: "2 features: 0 repaired, 2 needed no repair, 0 reported and left as is\n",
    }

    expect read_file("fixed/{name}.txt") == printed.stderr
    expect run_command("'fixed/{name}.txt'")
      == refusal("\"fixed/{name}.txt\": the map must be JSON, but has a syntax error at byte 0")
    expect files_in("fixed") == ["fixed/{name}", "fixed/{name}.txt"]
  })
}

test "a report can be saved into a folder while the map is printed" with scenarios {
  map = map_of([("Market", polygon("[[0,0],[2,2],[2,0],[0,2]]"))])
  summary = "1 feature: 0 repaired, 0 needed no repair, 1 reported and left as is\n"
  with_tool(() => {
    write_file("ward5", map)
    write_file("reports/ward2.txt", "an earlier report\n")
    expect run_command("ward5 --report reports/")
      == CommandResult { exit_code: 1, stdout: map, stderr: summary }
    expect read_file("reports/ward5.txt") == run_command("ward5").stderr
    expect read_file("reports/ward2.txt") == "an earlier report\n"
    expect files_in("reports") == ["reports/ward2.txt", "reports/ward5.txt"]
  })
}

test "each option may name a file or a folder, whatever the other names" with scenarios {
  (out, map_file) = each(("to/a", "to/a/zones"), ("to/a/map", "to/a/map"))
  (todo, report_file) = each(("to/b", "to/b/zones.txt"), ("to/b/todo", "to/b/todo"))
  with_tool(() => {
    write_file("to/a/kept", "a")
    write_file("to/b/kept", "b")
    expect run_command("zones -o {out} -r {todo}").exit_code == 1
    expect read_file(map_file) == repaired_zones() and read_file(report_file) == report
    expect files_in("to") == ["to/a/kept", map_file, "to/b/kept", report_file]
  })
}

test "the original map's own folder takes its report, but not the map" with scenarios {
  with_tool(() => {
    expect run_command("zones -o . -r .") == refusal("--out would overwrite the original map")
    expect read_file("zones.txt") is none
    expect run_command("zones -r .").exit_code == 1
    expect read_file("zones") == zones.utf8_lossy() and read_file("zones.txt") == report
  })
}

test "the map never overwrites the report by way of a folder" with scenarios {
  (options, file) = each(
    ("-o fixed -r fixed/zones", "fixed/zones"),
    ("-o fixed/zones.txt -r fixed", "fixed/zones.txt"),
  )
  with_tool(() => {
    write_file("fixed/ward2", "another ward")
    for _ in 0..2 {
      expect run_command("zones {options}") == refusal(outputs_clash)
      expect read_file(file) == report
    }
  })
}

test "a map that has no name of its own is refused" with scenarios {
  map = each(".", "..", "/")
  with_tool(() => {
    write_file("fixed/ward2", "another ward")
    expect run_command("{map} -o fixed -r fixed") == refusal("\"{map}\": it's a folder")
    expect files_in("fixed") == ["fixed/ward2"]
  })
}

fn unwritten(what: Str, reason: Str) -> CommandResult {
  CommandResult { exit_code: 3, stderr: "ringfix: couldn't write the {what}: {reason}\n" }
}

test "no folder is made" with scenarios {
  (option, what) = each(("--out", "map"), ("--report", "report"))
  with_tool(() => {
    write_file("in/ward3.geojson", elm_ward())
    expect run_command("in/ward3.geojson {option} missing/")
      == unwritten(what, `"missing/": the path or the operation is invalid`)
    expect read_file("missing") is none
    expect not main_host().edit_disk(disk => disk.is_folder("missing"))
  })
}

test "nothing is saved further down if a folder has the name" with scenarios {
  (option, what, taken) =
    each(("--out", "map", "fixed/ward3.geojson"), ("--report", "report", "fixed/ward3.geojson.txt"))
  with_tool(() => {
    write_file("in/ward3.geojson", elm_ward())
    write_file("{taken}/note.txt", "a folder has the name\n")
    expect run_command("in/ward3.geojson {option} fixed")
      == unwritten(what, "\"{taken}\": it's a folder")
    expect files_in("fixed") == ["{taken}/note.txt"]
  })
}

test "a full disk leaves the folder as it was" with scenarios {
  with_tool(() => {
    write_file("fixed/zones", "last week's map")
    main_host().edit_disk(disk => { disk.free_bytes = 100 })
    expect run_command("zones --out fixed").exit_code == 3
    expect files_in("fixed") == ["fixed/zones"] and read_file("fixed/zones") == "last week's map"
  })
}

test "whatever fails, the map in a folder is the old one or the new one" with scenarios {
  with_tool(() => {
    write_file("ward3", elm_ward())
    write_file("fixed/ward2", "another ward")
    write_file("fixed/ward3", "last week's map")
    check_all_or_nothing("ward3 --out fixed")
  })
}

test "two wards can be saved into one folder at the same time" with scenarios {
  with_tool(() => {
    write_file("ward3", elm_ward())
    write_file("fixed/ward2", "another ward")
    check_concurrent("ward3 -o fixed -r fixed", "zones -o fixed -r fixed")
  })
}

test "a save into a folder removes what two killed saves of that name left" with scenarios {
  with_tool(() => {
    write_file("in/w", elm_ward())
    for number in ["", "-2"] {
      write_file("fixed/.w.af63ea4c86020456{number}.saving~", "half a map")
    }

    expect run_command("in/w --out fixed").exit_code == 0
    expect files_in("fixed") == ["fixed/w"]
  })
}

test "two saves of one name at the same time leave each other's hidden files alone" with scenarios {
  with_tool(() => {
    write_file("in/w", elm_ward())
    write_file("fixed/.w.af63ea4c86020456-3.saving~", "half a map")
    check_concurrent("in/w -o fixed -r fixed", "in/w -o fixed -r fixed")
  })
}

// A feature's name and geometry, and its geometry after the run if that's different.
data Entry { name: Str, given: Text, repaired: Text? = none }

fn zone(name: Str, rings: Str, repaired: Str? = none) -> Entry {
  Entry { name, given: polygon(rings), repaired: repaired.map(after => polygon(after)) }
}

// Runs the command on a map of these features, and checks all that it prints.
fn check_run(options: Str, entries: [Entry], exit_code: u8, stderr: [Str]) {
  write_file("map", map_of(entries.map(entry => (entry.name, entry.given))))
  stdout = map_of(entries.map(entry => (entry.name, entry.repaired else entry.given)))
  expect run_command("map {options}")
    == CommandResult { exit_code, stdout, stderr: "{stderr.join("\n")}\n" }
}

fn week() -> List<Entry> {
  [
    zone("Mon", "[[0,0],[4,0],[4,4],[0,4]]", "[[0,0],[4,0],[4,4],[0,4],[0,0]]"),
    zone("Tue", "[[3,1],[7,1],[7,3],[3,3],[3,1]]"),
    zone("Park", "[[1,1],[2,1],[2,2],[1,2],[1,1]]"),
    zone("Wed", "[[10,0],[12,0],[12,2],[10,2],[10,0]]"),
    zone(
      "Wed again",
      "[[12,2],[12.0,0],[11,0],[1e1,0],[10,2]]",
      "[[12,2],[10,2],[1e1,0],[11,0],[12.0,0],[12,2]]",
    ),
  ]
}

test "a park, a zone delivered twice and two that run together are reported" with scenarios {
  with_tool(() => check_run("--overlaps", week(), 1, [
    `Feature 1 (name "Mon", line 2) overlaps feature 2 (name "Tue", line 3):`,
    "  12.5% of feature 1 and 25.0% of feature 2, at [3, 1]",
    `Feature 1 (name "Mon", line 2) overlaps feature 3 (name "Park", line 4):`,
    "  6.3% of feature 1 and all of feature 3, at [1, 1]",
    `Feature 4 (name "Wed", line 5) overlaps feature 5 (name "Wed again", line 6):`,
    "  all of feature 4 and all of feature 5, at [10, 0]",
    "5 features: 2 repaired, 3 needed no repair, 0 reported and left as is; "
      + "5 zones compared, 3 overlaps",
  ]))
}

test "zones aren't compared without --overlaps" with scenarios {
  with_tool(() => check_run("", week(), 0, [
    "5 features: 2 repaired, 3 needed no repair, 0 reported and left as is",
  ]))
}

test "a saved report has the pairs, and only its summary is printed" with scenarios {
  summary = "2 features: 1 repaired, 1 needed no repair, 0 reported and left as is; "
    + "2 zones compared, 1 overlap"
  with_tool(() => {
    check_run("--overlaps --report todo", week()[..2], 1, [summary])
    expect read_file("todo") == """
      Feature 1 (name "Mon", line 2) overlaps feature 2 (name "Tue", line 3):
        12.5% of feature 1 and 25.0% of feature 2, at [3, 1]
      {summary}

      """
  })
}

test "zones in holes, next door or at a corner don't overlap" with scenarios {
  entries = [
    Entry {
      name: "Ward",
      given: multi(
        "[[[1,1],[3,1],[3,3],[1,3],[1,1]]],"
          + "[[[0,0],[10,0],[10,10],[0,10],[0,0]]],[[[5,5],[9,5],[9,9],[5,9],[5,5]]]"
      ),
      repaired: multi(
        "[[[0,0],[10,0],[10,10],[0,10],[0,0]],"
          + "[[1,1],[1,3],[3,3],[3,1],[1,1]],[[5,5],[5,9],[9,9],[9,5],[5,5]]]"
      ),
    },
    zone("Fills a hole", "[[1.00,1.00],[3.00,1.00],[3.00,3.00],[1.00,3.00],[1.00,1.00]]"),
    zone("In a hole", "[[6,6],[7,6],[7,7],[6,7],[6,6]]"),
    zone("Next door", "[[10,2],[12,2],[12,5],[10,5],[10,2]]"),
    zone("At a corner", "[[10,10],[11,10],[11,11],[10,11],[10,10]]"),
  ]
  with_tool(() => check_run("--overlaps", entries, 0, [
    "5 features: 1 repaired, 4 needed no repair, 0 reported and left as is; "
      + "5 zones compared, 0 overlaps",
  ]))
}

test "holes are left out of a share, and islands count" with scenarios {
  entries = [
    zone("Around the pond", "[[1,1],[5,1],[5,5],[1,5],[1,1]]"),
    Entry {
      name: "Ward",
      given: polygon(
        "[[0,0],[20,0],[20,20],[0,20],[0,0]],[[2,2],[4,2],[4,4],[2,4],[2,2]],"
          + "[[8,8],[18,8],[18,18],[8,18],[8,8]],[[10,10],[14,10],[14,14],[10,14],[10,10]]"
      ),
      repaired: multi(
        "[[[0,0],[20,0],[20,20],[0,20],[0,0]],[[2,2],[2,4],[4,4],[4,2],[2,2]],"
          + "[[8,8],[8,18],[18,18],[18,8],[8,8]]],[[[10,10],[14,10],[14,14],[10,14],[10,10]]]"
      ),
    },
    zone("Over the island", "[[9,9],[15,9],[15,15],[9,15],[9,9]]"),
  ]
  with_tool(() => check_run("--overlaps", entries, 1, [
    `Feature 1 (name "Around the pond", line 2) overlaps feature 2 (name "Ward", line 3):`,
    "  75.0% of feature 1 and 3.8% of feature 2, at [1, 1]",
    `Feature 2 (name "Ward", line 3) overlaps feature 3 (name "Over the island", line 4):`,
    "  5.1% of feature 2 and 44.4% of feature 3, at [10, 10]",
    "3 features: 1 repaired, 2 needed no repair, 0 reported and left as is; "
      + "3 zones compared, 2 overlaps",
  ]))
}

test "the thinnest sliver is an overlap, and the thinnest gap isn't" with scenarios {
  entries = [
    zone("Mon", "[[0,0],[4,0],[4,4],[0,4],[0,0]]"),
    zone(
      "Sliver in",
      "[[3.99999999999999999999,0],[8,0],[8,4],[3.99999999999999999999,4],"
        + "[3.99999999999999999999,0]]",
    ),
    zone("Sliver out", "[[1,3],[2,3],[2,4.00000000000000000001],[1,4.00000000000000000001],[1,3]]"),
    zone(
      "Sliver clear",
      "[[-4,0],[-0.00000000000000000001,0],[-0.00000000000000000001,4],[-4,4],[-4,0]]",
    ),
  ]
  with_tool(() => check_run("--overlaps", entries, 1, [
    `Feature 1 (name "Mon", line 2) overlaps feature 2 (name "Sliver in", line 3):`,
    "  under 0.1% of feature 1 and under 0.1% of feature 2, at [3.99999999999999999999, 0]",
    `Feature 1 (name "Mon", line 2) overlaps feature 3 (name "Sliver out", line 4):`,
    "  6.3% of feature 1 and over 99.9% of feature 3, at [1, 3]",
    "4 features: 0 repaired, 4 needed no repair, 0 reported and left as is; "
      + "4 zones compared, 2 overlaps",
  ]))
}

test "the place may be between corners, and isn't where zones only touch" with scenarios {
  entries = [
    zone("Wedge", "[[0,0],[4,0],[4,3],[0,0]]"),
    zone("Strip", "[[0,1],[6,1],[6,5],[0,5],[0,1]]"),
    zone("Street", "[[20,0],[30,0],[30,2],[20,2],[20,0]]"),
    zone(
      "Comb",
      "[[20,2],[21,2],[21,3],[24,3],[24,1],[25,1],[25,3],[28,3],"
        + "[28,0],[30,0],[30,4],[20,4],[20,2]]",
    ),
  ]
  with_tool(() => check_run("--overlaps", entries, 1, [
    `Feature 1 (name "Wedge", line 2) overlaps feature 2 (name "Strip", line 3):`,
    "  44.4% of feature 1 and 11.1% of feature 2, at [1.3333333, 1]",
    `Feature 3 (name "Street", line 4) overlaps feature 4 (name "Comb", line 5):`,
    "  25.0% of feature 3 and 26.3% of feature 4, at [24, 1]",
    "4 features: 0 repaired, 4 needed no repair, 0 reported and left as is; "
      + "4 zones compared, 2 overlaps",
  ]))
}

test "a collection is one zone, and features without sound rings aren't compared" with scenarios {
  entries = [
    Entry {
      name: "Ward",
      given: collection([
        polygon("[[0,0],[6,0],[6,6],[0,6],[0,0]]"),
        polygon("[[2,2],[4,2],[4,4],[2,4],[2,2]]"),
      ]),
      repaired: collection([
        polygon("[[0,0],[6,0],[6,6],[0,6],[0,0]],[[2,2],[2,4],[4,4],[4,2],[2,2]]"),
        polygon(""),
      ]),
    },
    zone("Half in the park", "[[3,2],[5,2],[5,4],[3,4],[3,2]]"),
    zone("Bow tie", "[[0,0],[2,2],[2,0],[0,2]]"),
    Entry { name: "Depot", given: geometry("Point", "[1,1]") },
    Entry { name: "Blank", given: "null" },
    zone("Empty", ""),
  ]
  with_tool(() => check_run("--overlaps", entries, 1, [
    `Feature 3 (name "Bow tie", line 4) needs redrawing:`,
    "  ring 1 crosses itself at [1, 1]",
    `Feature 1 (name "Ward", line 2) overlaps feature 2 (name "Half in the park", line 3):`,
    "  6.3% of feature 1 and 50.0% of feature 2, at [4, 2]",
    "6 features: 1 repaired, 4 needed no repair, 1 reported and left as is; "
      + "2 zones compared, 1 overlap",
  ]))
}

test "shares are right when one zone has more decimals" with scenarios {
  entries = [
    zone("Coarse", "[[-2,303],[0,300],[2,300],[-2,303]]"),
    zone("Fine", "[[-2,303.0001],[0,300.0001],[2,300.0001],[-2,303.0001]]"),
  ]
  with_tool(() => check_run("--overlaps", entries, 1, [
    `Feature 1 (name "Coarse", line 2) overlaps feature 2 (name "Fine", line 3):`,
    "  over 99.9% of feature 1 and over 99.9% of feature 2, at [-1.9998667, 302.9999]",
    "2 features: 0 repaired, 2 needed no repair, 0 reported and left as is; "
      + "2 zones compared, 1 overlap",
  ]))
}

test "cuts and overlaps are rounded alike, with halves going to the even digit" with scenarios {
  entries = [
    zone("Bow", "[[0,0],[-5e-7,3e-7],[-5e-7,0],[0,3e-7]]"),
    zone("Fine bow", "[[0,0],[7e-9,1e-9],[7e-9,0],[0,1e-9]]"),
    zone("Wedge", "[[0,0],[5e-7,0],[5e-7,2e-7],[0,0]]"),
    zone("Strip", "[[0,1e-7],[5e-7,1e-7],[5e-7,3e-7],[0,3e-7],[0,1e-7]]"),
  ]
  with_tool(() => check_run("--overlaps", entries, 1, [
    `Feature 1 (name "Bow", line 2) needs redrawing:`,
    "  ring 1 crosses itself at [-0.0000002, 0.0000002]",
    `Feature 2 (name "Fine bow", line 3) needs redrawing:`,
    "  ring 1 crosses itself at [0.000000004, 0]",
    `Feature 3 (name "Wedge", line 4) overlaps feature 4 (name "Strip", line 5):`,
    "  25.0% of feature 3 and 12.5% of feature 4, at [0.0000002, 0.0000001]",
    "4 features: 0 repaired, 2 needed no repair, 2 reported and left as is; "
      + "2 zones compared, 1 overlap",
  ]))
}

const three_corners = "[[2,0],[4,0],[4,2]],[[4,2],[4,4],[2,4]],[[2,4],[0,4],[0,2]]"

test "a boundary in pieces is left for redrawing, and isn't compared" with scenarios {
  entries = [
    zone("Square", "{three_corners},[[0,2],[0,0],[2,0]]"),
    zone("Elm", "[[0,0],[8.50,0],[8.50,8],[0,8]]", "[[0,0],[8.50,0],[8.50,8],[0,8],[0,0]]"),
  ]
  with_tool(() => check_run("--overlaps", entries, 1, [
    `Feature 1 (name "Square", line 2) needs redrawing:`,
    "  ring 4 and earlier open rings may be pieces of one boundary, meeting at [0, 2]",
    "2 features: 1 repaired, 0 needed no repair, 1 reported and left as is; "
      + "1 zone compared, 0 overlaps",
  ]))
}

test "pieces meet across members, whatever their direction, spelling and altitude" with scenarios {
  hill = collection([
    polygon("[[0,0,5],[4,-2,5],[8,0,5]],[[3,1],[5,1],[4,3],[3,1]]"),
    multi("[[[0.0,0,7],[0,5,7],[4,8,7]]],[[[4.00,8],[8,5],[8e0,0]]],[[[20,0],[21,0],[21,1]]]"),
  ])
  with_tool(() => check_run("", [Entry { name: "Hill", given: hill }], 1, [
    `Feature 1 (name "Hill", line 2) needs redrawing:`,
    "  ring 4 and earlier open rings may be pieces of one boundary, meeting at [4, 8]",
    "1 feature: 0 repaired, 0 needed no repair, 1 reported and left as is",
  ]))
}

test "two halves, and pieces that make no loop, are closed one by one" with scenarios {
  entries = [
    Entry {
      name: "Halves",
      given: polygon("[[0,0],[4,0],[4,4]],[[4,4],[0,4],[0,0]]"),
      repaired: multi("[[[0,0],[4,0],[4,4],[0,0]]],[[[4,4],[0,4],[0,0],[4,4]]]"),
    },
    Entry {
      name: "Corners",
      given: polygon("{three_corners},[[0,2],[0,0],[2,0],[0,2]]"),
      repaired: multi(
        "[[[2,0],[4,0],[4,2],[2,0]]],[[[4,2],[4,4],[2,4],[4,2]]],"
          + "[[[2,4],[0,4],[0,2],[2,4]]],[[[0,2],[0,0],[2,0],[0,2]]]"
      ),
    },
  ]
  with_tool(() => check_run("", entries, 0, [
    "2 features: 2 repaired, 0 needed no repair, 0 reported and left as is",
  ]))
}
