// The hidden files that killed saves leave.
import server/scenarios { CommandResult, check_concurrent, run_command, write_file }
import /src/main { files_in, refusal, with_tool }
import ./maps { elm_ward, map_of, repaired_map_of, zone }

test "a killed run's hidden file can be printed, but isn't lost to a save" with scenarios {
  hidden = "fixed/.w.af63ea4c86020456.saving~"
  elm = zone("Elm", "[[0,0],[8.50,0],[8.50,8],[0,8]]", "[[0,0],[8.50,0],[8.50,8],[0,8],[0,0]]")
  with_tool(() => {
    write_file(hidden, map_of([elm]))
    expect run_command("{hidden} --out fixed/w")
      == refusal("a save could remove the original map, which is another save's hidden file")
    expect files_in("fixed") == [hidden]
    expect run_command(hidden) == CommandResult {
      stdout: repaired_map_of([elm]),
      stderr: "1 feature: 1 repaired, 0 needed no repair, 0 reported and left as is\n",
    }
  })
}

test "a save into a folder removes what two killed saves of that name left" with scenarios {
  with_tool(() => {
    write_file("in/w", map_of(elm_ward()))
    for number in ["", "-2"] {
      write_file("fixed/.w.af63ea4c86020456{number}.saving~", "half a map")
    }

    expect run_command("in/w --out fixed").exit_code == 0
    expect files_in("fixed") == ["fixed/w"]
  })
}

test "two saves of one name at the same time leave each other's hidden files alone" with scenarios {
  with_tool(() => {
    write_file("in/w", map_of(elm_ward()))
    write_file("fixed/.w.af63ea4c86020456-3.saving~", "half a map")
    check_concurrent("in/w -o fixed -r fixed", "in/w -o fixed -r fixed")
  })
}
