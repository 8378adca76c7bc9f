// Runs the real main on a simulated machine, for the tests in src/command/.
import server/scenarios { CommandResult, main_host, run_command, write_file }
import ./command/maps { Entry, map_of, repaired_map_of, zones }

// The machine starts with README.md's example map, in the file `zones`.
pub fn with_tool(scene: fn()) {
  scenarios.run(main, autostart: false, () => {
    write_file("zones", zones)
    scene()
  })
}

// Runs the command on a map of these features, and checks all that it prints.
pub fn check_run(options: Str, entries: [Entry], exit_code: u8, stderr: [Str]) {
  write_file("map", map_of(entries))
  expect run_command("map {options}") == CommandResult {
    exit_code,
    stdout: repaired_map_of(entries),
    stderr: "{stderr.join("\n")}\n",
  }
}

pub fn refusal(message: Str) -> CommandResult {
  CommandResult { exit_code: 2, stderr: "ringfix: {message}\n" }
}

// Returns the paths of all the files below a folder, including hidden ones.
pub fn files_in(folder: Str) -> List<Text> {
  paths = main_host().edit_disk(disk => disk.files.keys())
  paths.filter(path => path.starts_with("{folder}/")).sorted()
}
