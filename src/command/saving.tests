// Saving into files and folders, and what's left if a save fails.
import server/scenarios {
  CommandResult, check_all_or_nothing, check_concurrent, main_host, read_file, run_command,
  write_file,
}
import /src/main { check_run, files_in, refusal, with_tool }
import ./maps { elm_ward, map_of, repaired_map_of, repaired_zones, week, zone, zones, zones_report }

fn unwritten(what: Str, reason: Str) -> CommandResult {
  CommandResult { exit_code: 3, stderr: "ringfix: couldn't write the {what}: {reason}\n" }
}

test "the map and the report can be saved, and a second repair changes nothing" with scenarios {
  summary = "{zones_report.lines()[2]}\n"
  with_tool(() => {
    expect run_command("zones --out fixed --report todo")
      == CommandResult { exit_code: 1, stderr: summary }
    expect read_file("fixed") == repaired_zones() and read_file("todo") == zones_report
    expect run_command("fixed").stdout == repaired_zones()
  })
}

test "a saved report has the pairs, and only its summary is printed" with scenarios {
  summary = "2 features: 1 repaired, 1 needed no repair, 0 reported and left as is; "
    + "2 zones compared, 1 overlap"
  with_tool(() => {
    check_run("--overlaps --report todo", week()[..2], 1, [summary])
    expect read_file("todo") == """
      Feature 1 (name "Mon", line 2) overlaps feature 2 (name "Tue", line 3):
        12.5% of feature 1 and 25.0% of feature 2, at [3, 1]
      {summary}

      """
  })
}

test "a map is saved into a folder under its own name, beside the other wards" with scenarios {
  folder = each("fixed", "fixed/", "./fixed/.")
  with_tool(() => {
    write_file("in/ward3.geojson", map_of(elm_ward()))
    write_file("fixed/ward2.geojson", zones)
    expect run_command("in/ward3.geojson --out {folder}") == CommandResult {
      stderr: "1 feature: 1 repaired, 0 needed no repair, 0 reported and left as is\n",
    }

    expect run_command("fixed/ward3.geojson") == CommandResult {
      stdout: repaired_map_of(elm_ward()),
      stderr: "1 feature: 0 repaired, 1 needed no repair, 0 reported and left as is\n",
    }

    expect files_in("fixed") == ["fixed/ward2.geojson", "fixed/ward3.geojson"]
    expect read_file("fixed/ward2.geojson") == zones.utf8_lossy()
  })
}

test "a corrected delivery replaces the first, and its report can share the folder" with scenarios {
  name = "Ward 4.v2.json"
  entries = week()[..2]
  summary = "2 features: 1 repaired, 1 needed no repair, 0 reported and left as is; "
    + "2 zones compared, 1 overlap\n"
  with_tool(() => {
    write_file("in/march/{name}", map_of(entries))
    write_file("fixed/{name}", map_of(entries[1..]))
    printed = run_command("'in/march/{name}' --overlaps")
    expect run_command("'in/march/{name}' -o fixed/ -r fixed --overlaps")
      == CommandResult { exit_code: 1, stderr: summary }
    expect run_command("'fixed/{name}'") == CommandResult {
      stdout: printed.stdout,
      stderr: "2 features: 0 repaired, 2 needed no repair, 0 reported and left as is\n",
    }

    expect read_file("fixed/{name}.txt") == printed.stderr
    expect run_command("'fixed/{name}.txt'")
      == refusal("\"fixed/{name}.txt\": the map must be JSON, but has a syntax error at byte 0")
    expect files_in("fixed") == ["fixed/{name}", "fixed/{name}.txt"]
  })
}

test "a report can be saved into a folder while the map is printed" with scenarios {
  map = map_of([zone("Market", "[[0,0],[2,2],[2,0],[0,2]]")])
  summary = "1 feature: 0 repaired, 0 needed no repair, 1 reported and left as is\n"
  with_tool(() => {
    write_file("ward5", map)
    write_file("reports/ward2.txt", "an earlier report\n")
    expect run_command("ward5 --report reports/")
      == CommandResult { exit_code: 1, stdout: map, stderr: summary }
    expect read_file("reports/ward5.txt") == run_command("ward5").stderr
    expect read_file("reports/ward2.txt") == "an earlier report\n"
    expect files_in("reports") == ["reports/ward2.txt", "reports/ward5.txt"]
  })
}

test "each option may name a file or a folder, whatever the other names" with scenarios {
  (out, map_file) = each(("to/a", "to/a/zones"), ("to/a/map", "to/a/map"))
  (todo, report_file) = each(("to/b", "to/b/zones.txt"), ("to/b/todo", "to/b/todo"))
  with_tool(() => {
    write_file("to/a/kept", "a")
    write_file("to/b/kept", "b")
    expect run_command("zones -o {out} -r {todo}").exit_code == 1
    expect read_file(map_file) == repaired_zones() and read_file(report_file) == zones_report
    expect files_in("to") == ["to/a/kept", map_file, "to/b/kept", report_file]
  })
}

test "two wards can be saved into one folder at the same time" with scenarios {
  with_tool(() => {
    write_file("ward3", map_of(elm_ward()))
    write_file("fixed/ward2", "another ward")
    check_concurrent("ward3 -o fixed -r fixed", "zones -o fixed -r fixed")
  })
}

test "no map is written if its report can't be" with scenarios {
  with_tool(() => {
    expect run_command("zones -o fixed -r nowhere/todo").exit_code == 3
    expect read_file("fixed") is none
  })
}

test "no folder is made" with scenarios {
  (option, what) = each(("--out", "map"), ("--report", "report"))
  with_tool(() => {
    write_file("in/ward3.geojson", map_of(elm_ward()))
    expect run_command("in/ward3.geojson {option} missing/")
      == unwritten(what, `"missing/": the path or the operation is invalid`)
    expect read_file("missing") is none
    expect not main_host().edit_disk(disk => disk.is_folder("missing"))
  })
}

test "nothing is saved further down if a folder has the name" with scenarios {
  (option, what, taken) =
    each(("--out", "map", "fixed/ward3.geojson"), ("--report", "report", "fixed/ward3.geojson.txt"))
  with_tool(() => {
    write_file("in/ward3.geojson", map_of(elm_ward()))
    write_file("{taken}/note.txt", "a folder has the name\n")
    expect run_command("in/ward3.geojson {option} fixed")
      == unwritten(what, "\"{taken}\": it's a folder")
    expect files_in("fixed") == ["{taken}/note.txt"]
  })
}

test "a full disk leaves the folder as it was" with scenarios {
  with_tool(() => {
    write_file("fixed/zones", "last week's map")
    main_host().edit_disk(disk => { disk.free_bytes = 100 })
    expect run_command("zones --out fixed").exit_code == 3
    expect files_in("fixed") == ["fixed/zones"] and read_file("fixed/zones") == "last week's map"
  })
}

test "whatever fails, the saved map is the old one or the new one" with scenarios {
  with_tool(() => {
    write_file("open", `{"type":"Polygon","coordinates":[[[0,0],[0,1],[1,1]]]}`)
    write_file("fixed", "last week's map")
    check_all_or_nothing("open --out fixed")
  })
}

test "whatever fails, the map in a folder is the old one or the new one" with scenarios {
  with_tool(() => {
    write_file("ward3", map_of(elm_ward()))
    write_file("fixed/ward2", "another ward")
    write_file("fixed/ward3", "last week's map")
    check_all_or_nothing("ward3 --out fixed")
  })
}
