// What the command repairs, and what it reports and leaves as it was.
import server/scenarios { CommandResult, run_command, write_file }
import /src/geometries { collection, geometry, multi, polygon }
import /src/main { check_run, with_tool }
import ./maps { Entry, map_of, repaired_zones, zone, zones_report }

// Three pieces of a square's outline.
const three_corners = "[[2,0],[4,0],[4,2]],[[4,2],[4,4],[2,4]],[[2,4],[0,4],[0,2]]"

test "the map is repaired, and the crossing is reported" with scenarios {
  with_tool(() => {
    expect run_command("zones")
      == CommandResult { exit_code: 1, stdout: repaired_zones(), stderr: zones_report }
  })
}

test "a map with nothing to report exits with 0" with scenarios {
  empty = `{"type":"FeatureCollection","features":[]}`
  summary = "0 features: 0 repaired, 0 needed no repair, 0 reported and left as is\n"
  with_tool(() => {
    write_file("empty", empty)
    expect run_command("empty") == CommandResult { stdout: empty, stderr: summary }
  })
}

test "four nested rings make two polygons, and the rest of the feature is kept" with scenarios {
  start = `{ "type": "Feature", "id": 7, "properties": {"km": 4.20, "note": "caf\u00e9"},`
    + "\n  "
    + `"geometry": {"bbox": [0, 0, 9.0, 9], "type": `
  given = `"Polygon", "coordinates": [ [[4,4],[5,4],[5,5]], [[3,3],[3,6],[6,6],[6,3]],`
    + "\n [[1,1],[8,1],[8,8],[1,8]], [[0,0],[0,9],[9.00,9],[9e0,0]] ]} }\n"
  repaired = `"MultiPolygon", "coordinates": `
    + "[[[[3,3],[6,3],[6,6],[3,6],[3,3]],[[4,4],[5,5],[5,4],[4,4]]],"
    + "[[[0,0],[9e0,0],[9.00,9],[0,9],[0,0]],[[1,1],[1,8],[8,8],[8,1],[1,1]]]]} }\n"
  with_tool(() => {
    write_file("map", start + given)
    expect run_command("map") == CommandResult {
      stdout: start + repaired,
      stderr: "1 feature: 1 repaired, 0 needed no repair, 0 reported and left as is\n",
    }
  })
}

test "a ring's ends are compared by value, and its brackets are put right" with scenarios {
  entries = [
    zone("Spelled", " [ [0, 0], [1, 0], [1, 1], [0.0, -0] ] "),
    zone("Ramp", "[[0,0,1],[1,0,1],[1,1,1],[0,0,2]]", "[[0,0,1],[1,0,1],[1,1,1],[0,0,2],[0,0,1]]"),
    Entry {
      name: "Brackets",
      given: multi("[[0,0],[1,0],[1,1],[0,0]],[]"),
      repaired: multi("[[[0,0],[1,0],[1,1],[0,0]]]"),
    },
  ]
  with_tool(() => check_run("", entries, 0, [
    "3 features: 2 repaired, 1 needed no repair, 0 reported and left as is",
  ]))
}

test "rings that cross, or have no clear inside, are left for redrawing" with scenarios {
  entries = [
    zone("Market", "[[0,0],[4,0],[4,4],[0,4]],[[3,1],[6,2],[3,3]]"),
    zone("Line", "[[0,0],[1,1],[2,2]]"),
    zone("Spike", "[[0,0],[4,0],[4,4],[6,6],[4,4],[0,4]]"),
    zone("Twice", "[[0,0],[2,0],[2,2]],[[2,2],[2.0,0],[1,0],[0,0]]"),
  ]
  with_tool(() => check_run("", entries, 1, [
    `Feature 1 (name "Market", line 2) needs redrawing:`,
    "  ring 1 crosses ring 2 at [4, 1.3333333], [4, 2.6666667]",
    `Feature 2 (name "Line", line 3) needs redrawing:`,
    "  ring 1 encloses no area",
    `Feature 3 (name "Spike", line 4) needs redrawing:`,
    "  ring 1 doubles back on itself at [4, 4]",
    `Feature 4 (name "Twice", line 5) needs redrawing:`,
    "  rings 1 and 2 enclose the same area",
    "4 features: 0 repaired, 0 needed no repair, 4 reported and left as is",
  ]))
}

test "a boundary in pieces is left for redrawing, and isn't compared" with scenarios {
  entries = [
    zone("Square", "{three_corners},[[0,2],[0,0],[2,0]]"),
    zone("Elm", "[[0,0],[8.50,0],[8.50,8],[0,8]]", "[[0,0],[8.50,0],[8.50,8],[0,8],[0,0]]"),
  ]
  with_tool(() => check_run("--overlaps", entries, 1, [
    `Feature 1 (name "Square", line 2) needs redrawing:`,
    "  ring 4 and earlier open rings may be pieces of one boundary, meeting at [0, 2]",
    "2 features: 1 repaired, 0 needed no repair, 1 reported and left as is; "
      + "1 zone compared, 0 overlaps",
  ]))
}

test "pieces meet across members, whatever their direction, spelling and altitude" with scenarios {
  hill = collection([
    polygon("[[0,0,5],[4,-2,5],[8,0,5]],[[3,1],[5,1],[4,3],[3,1]]"),
    multi("[[[0.0,0,7],[0,5,7],[4,8,7]]],[[[4.00,8],[8,5],[8e0,0]]],[[[20,0],[21,0],[21,1]]]"),
  ])
  with_tool(() => check_run("", [Entry { name: "Hill", given: hill }], 1, [
    `Feature 1 (name "Hill", line 2) needs redrawing:`,
    "  ring 4 and earlier open rings may be pieces of one boundary, meeting at [4, 8]",
    "1 feature: 0 repaired, 0 needed no repair, 1 reported and left as is",
  ]))
}

test "two halves, and pieces that make no loop, are closed one by one" with scenarios {
  entries = [
    Entry {
      name: "Halves",
      given: polygon("[[0,0],[4,0],[4,4]],[[4,4],[0,4],[0,0]]"),
      repaired: multi("[[[0,0],[4,0],[4,4],[0,0]]],[[[4,4],[0,4],[0,0],[4,4]]]"),
    },
    Entry {
      name: "Corners",
      given: polygon("{three_corners},[[0,2],[0,0],[2,0],[0,2]]"),
      repaired: multi(
        "[[[2,0],[4,0],[4,2],[2,0]]],[[[4,2],[4,4],[2,4],[4,2]]],"
          + "[[[2,4],[0,4],[0,2],[2,4]]],[[[0,2],[0,0],[2,0],[0,2]]]"
      ),
    },
  ]
  with_tool(() => check_run("", entries, 0, [
    "2 features: 2 repaired, 0 needed no repair, 0 reported and left as is",
  ]))
}

test "rings that are flat lists are left, and a survey's four numbers are kept" with scenarios {
  entries = [
    zone("Flat", "[0,0,9,0,9,9,0,9,0,0],[1,5,2,5,2,6,1,5],[5,1,6,1,6,2,5,1]"),
    zone(
      "Survey",
      "[[0,0,1.50,2],[9,9,1,3],[9,0,1,4]]",
      "[[0,0,1.50,2],[9,0,1,4],[9,9,1,3],[0,0,1.50,2]]",
    ),
    Entry { name: "Route", given: geometry("LineString", "[[0,0,1,2,3],[1,1,1,2,3]]") },
  ]
  with_tool(() => check_run("", entries, 1, [
    `Feature 1 (name "Flat", line 2) can't be read: one of its points has more than four numbers`,
    "3 features: 1 repaired, 1 needed no repair, 1 reported and left as is",
  ]))
}

test "the first unreadable point gives the message" with scenarios {
  entries = [zone("Five", "[[0,0],[9,9,0,0,0],[9]]"), zone("Text", `[[0,0],[9,9,0,0,"a"],[9,0]]`)]
  with_tool(() => check_run("", entries, 1, [
    `Feature 1 (name "Five", line 2) can't be read: one of its points has more than four numbers`,
    `Feature 2 (name "Text", line 3) can't be read: `
      + "one of its points isn't a list of two or more numbers",
    "2 features: 0 repaired, 0 needed no repair, 2 reported and left as is",
  ]))
}

test "a missing or unknown geometry is reported, and lines are left alone" with scenarios {
  map = map_of([
    Entry { name: "Missing", given: "null" },
    Entry { name: "Round", given: `{"type":"Circle"}` },
    Entry {
      name: "Lines",
      given: geometry("MultiLineString", "[[[0,0],[2,2],[2,0],[0,2],[0,0]]]"),
    },
  ]).replace(`,"geometry":null`, "")
  stderr = """
    Feature 1 (name "Missing", line 2) can't be read: it has no geometry
    Feature 2 (name "Round", line 3) can't be read: its geometry isn't one of GeoJSON's types
    3 features: 0 repaired, 1 needed no repair, 2 reported and left as is

    """
  with_tool(() => {
    write_file("map", map)
    expect run_command("map") == CommandResult { exit_code: 1, stdout: map, stderr }
  })
}
