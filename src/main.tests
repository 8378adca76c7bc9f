// These tests run the real main on a simulated machine.
import server/scenarios { CommandResult, check_all_or_nothing, read_file, run_command, write_file }

const zones: [u8] = embed "../examples/zones.geojson"

const report = """
  Feature 2 (name "Market", id "Z-2", line 6) needs redrawing:
    ring 1 crosses ring 2 at [-122.39, 37.772], [-122.39, 37.775]
  3 features: 1 repaired, 1 needed no repair, 1 reported and left as is

  """

// Only Elm Park's coordinates change: its park becomes a hole.
fn repaired_zones() -> Text {
  lines = zones.utf8_lossy().lines().map(line => "{line}\n")
  lines[..2].join("")
    + `   "geometry": {"type": "MultiPolygon", "coordinates": [[`
    + "[[-122.4200,37.7700],[-122.4100,37.7700],[-122.4100,37.7800],[-122.4200,37.7800],"
    + "[-122.4200,37.7700]],"
    + "[[-122.4180,37.7720],[-122.4180,37.7780],[-122.4120,37.7780],[-122.4120,37.7720],"
    + "[-122.4180,37.7720]]]]}},\n"
    + lines[5..].join("")
}

fn with_tool(scene: fn()) {
  scenarios.run(main, autostart: false, () => {
    write_file("zones", zones)
    scene()
  })
}

fn refusal(message: Str) -> CommandResult {
  CommandResult { exit_code: 2, stderr: "ringfix: {message}\n" }
}

test "the map is repaired, and the crossing is reported" with scenarios {
  with_tool(() => {
    expect run_command("zones")
      == CommandResult { exit_code: 1, stdout: repaired_zones(), stderr: report }
  })
}

test "a map with nothing to report exits with 0" with scenarios {
  empty = `{"type":"FeatureCollection","features":[]}`
  summary = "0 features: 0 repaired, 0 needed no repair, 0 reported and left as is\n"
  with_tool(() => {
    write_file("empty", empty)
    expect run_command("empty") == CommandResult { stdout: empty, stderr: summary }
  })
}

test "a file that isn't a map is refused" with scenarios {
  with_tool(() => {
    expect run_command("x") == refusal(`"x": no such file or folder`)
    write_file("x", "[1,\n 2,]")
    expect run_command("x")
      == refusal("the map must be JSON, but has a syntax error at line 2, column 4")
    write_file("x", "[]")
    expect run_command("x")
      == refusal("the map must be a GeoJSON FeatureCollection, Feature or geometry")
  })
}

test "the map and the report can be saved, and a second repair changes nothing" with scenarios {
  summary = "{report.lines()[2]}\n"
  with_tool(() => {
    expect run_command("zones --out fixed --report todo")
      == CommandResult { exit_code: 1, stderr: summary }
    expect read_file("fixed") == repaired_zones() and read_file("todo") == report
    expect run_command("fixed").stdout == repaired_zones()
  })
}

test "the original map is never overwritten" with scenarios {
  option = each("--out", "--report")
  with_tool(() => {
    expect run_command("zones {option} ./zones")
      == refusal("{option} would overwrite the original map")
    expect read_file("zones") == zones.utf8_lossy()
  })
}

test "the map never overwrites the report" with scenarios {
  with_tool(() => {
    for _ in 0..2 {
      expect run_command("zones -o both -r ./both") == refusal(outputs_clash)
      expect read_file("both") == report
    }
  })
}

test "no map is written if its report can't be" with scenarios {
  with_tool(() => {
    expect run_command("zones -o fixed -r nowhere/todo").exit_code == 3
    expect read_file("fixed") is none
  })
}

test "whatever fails, the saved map is the old one or the new one" with scenarios {
  with_tool(() => {
    write_file("open", `{"type":"Polygon","coordinates":[[[0,0],[0,1],[1,1]]]}`)
    write_file("fixed", "last week's map")
    check_all_or_nothing("open --out fixed")
  })
}
