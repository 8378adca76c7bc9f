// What kind of file MAP names.
import io
import system { FileName }
import /src/failure { Failure }

// Fails if the map has no name of its own to be saved under.
pub fn file_name(map: Path) -> FileName {
  claim if succeeds { map.name() == result }

  if is_piped(map.display()) {
    fail Failure.bad_input("the map has no file name, so name a file and not a folder")
  }

  map.name() else fail Failure.bad_input("{io.error(map, :is_folder)}")
}

// Every ward that's piped in has the same few names.
fn is_piped(map: Str) -> Bool {
  map == "/dev/stdin" or map.starts_with("/dev/fd/") or map.starts_with("/proc/self/fd/")
}
