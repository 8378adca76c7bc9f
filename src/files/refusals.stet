// Refuses the saves that could lose the original map, or one of the two outputs.
import io
import /src/failure { Failure }
import ./hidden
import ./output { Output }

// `check_saves` would fail for these paths too, but always as bad input.
pub fn check_reachable(original: Path, saved: Output) {
  file = saved.file else return
  if not saved.is_in_folder() { return }

  // MAP is denied if a link leads it out of the folder, and that isn't a failure to write.
  _ = io.stat(original) catch e { fail Failure.bad_input("{e}") }

  // A name that can't even be looked up, such as one that's too long, can't be written.
  _ = io.stat(file) catch e { fail saved.write_failure(e) }
}

pub fn check_saves(original: Path, map: Output, report: Output) {
  check_spares(original, map)
  check_spares(original, report)
  check_apart(map, report)
  if map.is_saved() or report.is_saved() { check_not_hidden(original) }
}

fn check_spares(original: Path, saved: Output) {
  if is_same_file(original, saved.file) {
    fail Failure.bad_input("{saved.kind.option} would overwrite the original map")
  }
}

// Two names can only be seen to clash once their file exists.
pub fn check_apart(map: Output, report: Output) {
  if is_same_file(map.file, report.file) {
    fail Failure.bad_input("--out and --report are the same file")
  }
}

fn is_same_file(first: Path?, second: Path?) -> Bool {
  (some(a), some(b)) = (first, second) else return false
  io.is_same_file(a, b) catch e { fail Failure.bad_input("{e}") }
}

// A save removes what a killed save of the same name left, whatever link leads to it.
fn check_not_hidden(original: Path) {
  real_path = io.real_path(original) catch e {
    if e.reason is :missing { return }  // A pipe has no path, so there's nothing to remove.
    fail Failure.bad_input("{e}")
  }

  if hidden.is_hidden_file(real_path) {
    fail Failure.bad_input(
      "a save could remove the original map, which is another save's hidden file"
    )
  }
}
