// The maps and the command lines that are refused with exit code 2.
import server/scenarios { read_file, run_command, write_file }
import /src/geometries { polygon }
import /src/main { files_in, refusal, with_tool }
import ./maps { elm_ward, map_of, zones, zones_report }

const outputs_clash = "--out and --report are the same file"

test "a file that isn't a map is refused" with scenarios {
  with_tool(() => {
    expect run_command("x") == refusal(`"x": no such file or folder`)
    write_file("x", "[1,\n 2,]")
    expect run_command("x")
      == refusal(`"x": the map must be JSON, but has a syntax error at line 2, column 4`)
    for other_json in ["[]", `{"type":"Topology","objects":{}}`] {
      write_file("x", other_json)
      expect run_command("x")
        == refusal(`"x": the map must be a GeoJSON FeatureCollection, Feature or geometry`)
    }
  })
}

test "a delivery that's cut short is named, and its old map stays" with scenarios {
  with_tool(() => {
    write_file("in/ward3.geojson", map_of(elm_ward())[..150])
    write_file("fixed/ward3.geojson", "last week's map")
    expect run_command("in/ward3.geojson --out fixed")
      == refusal(`"in/ward3.geojson": the map must be JSON, but ends too soon`)
    expect read_file("fixed/ward3.geojson") == "last week's map"
  })
}

test "any refused map is named as a missing one is" (at: u16, damage: List<u8>) with scenarios {
  set_time_limit(120s)
  name = each("x", "./in/ward3.geojson", "a \"b\"\t\\ü")
  cut = Int(at) % zones.size
  contents = each(damage, zones[..cut] + damage, zones[..cut] + damage + zones[cut + 1..])
  with_tool(() => {
    named = run_command("'{name}'").stderr.strip_suffix("no such file or folder\n")
      else panic("it's missing")
    write_file(name, contents)
    outcome = run_command("'{name}'")
    expect outcome.exit_code <= 1 or (outcome.exit_code == 2 and outcome.stderr.starts_with(named))
  })
}

test "a map that has no name of its own is refused" with scenarios {
  map = each(".", "..", "/")
  with_tool(() => {
    write_file("fixed/ward2", "another ward")
    expect run_command("{map} -o fixed -r fixed") == refusal("\"{map}\": it's a folder")
    expect files_in("fixed") == ["fixed/ward2"]
  })
}

test "the original map is never overwritten" with scenarios {
  option = each("--out", "--report")
  with_tool(() => {
    expect run_command("zones {option} ./zones")
      == refusal("{option} would overwrite the original map")
    expect read_file("zones") == zones.utf8_lossy()
  })
}

test "the original map's own folder takes its report, but not the map" with scenarios {
  with_tool(() => {
    expect run_command("zones -o . -r .") == refusal("--out would overwrite the original map")
    expect read_file("zones.txt") is none
    expect run_command("zones -r .").exit_code == 1
    expect read_file("zones") == zones.utf8_lossy() and read_file("zones.txt") == zones_report
  })
}

test "a map isn't saved back into the folder that it came from" with scenarios {
  map = polygon("[[0,0],[0,1],[1,1]]")
  with_tool(() => {
    write_file("in/ward3.geojson", map)
    expect run_command("in/ward3.geojson --out in/")
      == refusal("--out would overwrite the original map")
    expect read_file("in/ward3.geojson") == map
  })
}

test "the map never overwrites the report" with scenarios {
  with_tool(() => {
    for _ in 0..2 {
      expect run_command("zones -o both -r ./both") == refusal(outputs_clash)
      expect read_file("both") == zones_report
    }
  })
}

test "the map never overwrites the report by way of a folder" with scenarios {
  (options, file) = each(
    ("-o fixed -r fixed/zones", "fixed/zones"),
    ("-o fixed/zones.txt -r fixed", "fixed/zones.txt"),
  )
  with_tool(() => {
    write_file("fixed/ward2", "another ward")
    for _ in 0..2 {
      expect run_command("zones {options}") == refusal(outputs_clash)
      expect read_file(file) == zones_report
    }
  })
}
