// ringfix MAP [--out PATH] [--report PATH] [--overlaps]
import cli
import io
import json
import system
import ./files/hidden
import ./fixer { Fixed }
import ./geojson

// Repairs the nesting of a GeoJSON map's polygons, and reports the boundaries that need redrawing.
// Exits with 1 if any feature was reported and left as it was, or if an overlap was found.
// In a folder, the map is saved under MAP's file name, and the report under that name plus .txt.
data Options {
  map: cli.File,      // the GeoJSON file to read
  out: cli.File?,     // save the repaired map to this file or folder, instead of printing it
  report: cli.File?,  // save the report to this file or folder, instead of standard error
  overlaps: Bool,     // also report each pair of zones that share ground
}

Options is cli.Cli { map as "MAP", out as "-o --out", report as "-r --report" }

// Files are only changed by these two, so the claims on `run` cover every change.
claim never uses files except [files.read, write, hidden.remove_numbered]
claim never uses write except [run]
claim never uses hidden.remove_numbered except [run]

const outputs_clash = "--out and --report are the same file"

// The ways that a run can fail. Each one holds the message for the user.
type Failure = bad_input(Text) | write_failed(Text)

fn write_failure(what: Str, cause: io.Error) -> Failure {
  :write_failed("couldn't write the {what}: {cause}")
}

fn read_and_fix(map: Path, finds_overlaps: Bool) -> Fixed {
  claim if succeeds {
    last io.read_text(path, _) returned text
      and identical(path, map)
      and result == fixer.fix(text, finds_overlaps)
  }

  fixer.fix(io.read_text(map), finds_overlaps) catch e {
    name: LogLine = "{map}"  // This quotes it just as an `io.Error` does.
    fail Failure.bad_input(match e {
      io.Error(problem) => "{problem}"
      json.Error(problem) => "{name}: the map {problem.reason}"
      geojson.NotGeoJson(_) =>
        "{name}: the map must be a GeoJSON FeatureCollection, Feature or geometry"
    })
  }
}

// Returns the file that an option names. In a folder, that has the map's name followed by `suffix`.
fn destination(option: cli.File?, map: Path, suffix: Str, what: Str) -> Path? {
  claim if succeeds { is_destination(result, option, map, suffix) }

  named = try option?.path()
  found = io.stat(named) catch e { fail Failure.bad_input("{e}") }
  if found?.kind is not some(:folder) { return named }

  if is_descriptor(map.display()) {
    fail Failure.bad_input("the map has no file name, so name a file and not a folder")
  }

  name = map.name() else fail Failure.bad_input("{io.error(map, :is_folder)}")

  // A save to a path from `inside` refuses a link, which could lead to another ward's file.
  file = named.inside(name.text() + suffix) else panic("a file's name is still one with a suffix")

  // MAP is denied if a link leads it out of the folder, and that isn't a failure to write.
  _ = io.stat(map) catch e { fail Failure.bad_input("{e}") }

  // A name that can't even be looked up, such as one that's too long, can't be written.
  _ = io.stat(file) catch e { fail write_failure(what, e) }
  file
}

// Every ward that's piped in has the same few names.
fn is_descriptor(map: Str) -> Bool {
  map == "/dev/stdin" or map.starts_with("/dev/fd/") or map.starts_with("/proc/self/fd/")
}

// True if `output` is where `option` says to save, by what the system said is at that path.
spec fn is_destination(output: Path?, option: cli.File?, map: Path, suffix: Str) -> Bool {
  if option is some(named) {
    output is not none and any io.stat(path) returned found {
      identical(path, named.path())
        and if found?.kind is some(:folder) {
          map.name() is some(name) and is_in_folder(output, path, name.text() + suffix)
        } else {
          identical(output, some(path))
        }
    }
  } else {
    output is none
  }
}

// A proof's strings have no limit on their size, but those that `inside` takes do.
spec fn is_in_folder(output: Path?, folder: Path, name: Str) -> Bool {
  name.size > Size.max_items() or identical(output, folder.inside(name))
}

fn refuse_same_file(first: Path?, second: Path?, message: Str) {
  (some(a), some(b)) = (first, second) else return
  is_same = io.is_same_file(a, b) catch e { fail Failure.bad_input("{e}") }
  if is_same { fail Failure.bad_input(message) }
}

// A save removes what a killed save of the same name left, whatever link leads to it.
fn refuse_hidden_file(map: Path) {
  real_path = io.real_path(map) catch e {
    if e.reason is :missing { return }  // A pipe has no path, so there's nothing to remove.
    fail Failure.bad_input("{e}")
  }

  if hidden.is_hidden_file(real_path) {
    fail Failure.bad_input(
      "a save could remove the original map, which is another save's hidden file"
    )
  }
}

// True if the system has said that the path leads to no file, or not to a save's hidden one.
spec fn is_known_not_hidden(map: Path) -> Bool {
  (any io.real_path(path) returned real {
    identical(path, map) and not hidden.is_hidden_file(real)
  }) or any io.real_path(path) failed io.Error { reason: :missing, .. } { identical(path, map) }
}

fn write(file: Path?, contents: [u8], what: Str) {
  claim never uses files except [io.save_or_print]
  claim before io.save_or_print(path, _) { identical(path, file) }

  io.save_or_print(file, add => add(contents)) catch e { fail write_failure(what, e) }
}

fn remove_hidden_files(option: cli.File?, map: Path, suffix: Str) {
  (some(folder), some(name)) = (option?.path(), map.name()) else return
  hidden.remove_numbered(folder, name.text() + suffix)
}

// `io.print_error` would ignore a write that failed.
fn print_report(report: [u8]) {
  claim if succeeds {
    last Stderr.write(printed) returned :done and printed == report
  }

  if Stderr.write(report) is :failed(_) {
    fail Failure.write_failed("couldn't write the report to standard error")
  }
}

fn run(options: Options) -> u8 {
  // No file is written until the system has said that it isn't the original map.
  claim before write(output, _, _) {
    if output is some(file) {
      any io.is_same_file(first, second) returned false {
        identical(first, options.map.path()) and identical(second, file)
      }
    }
  }

  // Nor is one written or removed if the original map is a save's hidden file.
  claim before write(output, _, _) { output is none or is_known_not_hidden(options.map.path()) }
  claim before hidden.remove_numbered(_, _) { is_known_not_hidden(options.map.path()) }

  // Even a run that fails writes nothing but the map and the report, each to its own destination.
  claim before write(output, contents, _) {
    last read_and_fix(map, _) returned fixed
      and ((is_destination(output, options.out, map, "") and contents == fixed.map)
        or (is_destination(output, options.report, map, ".txt")
          and contents == "{fixed.report.text()}\n".bytes))
  }

  // A run that succeeds has written the repaired map, and its exit code tells of any problem.
  claim if succeeds {
    last read_and_fix(map, finds_overlaps) returned fixed
      and finds_overlaps == options.overlaps
      and identical(map, options.map.path())
      and last write(output, contents, _) returned _
      and is_destination(output, options.out, map, "")
      and contents == fixed.map
      and result == if fixed.report.has_problems() { 1 } else { 0 }
  }

  // It has delivered the whole report too, to the file that was named or else to standard error.
  claim if succeeds {
    last read_and_fix returned fixed
      and if options.report is none {
        last Stderr.write(printed) returned :done and printed == "{fixed.report.text()}\n".bytes
      } else {
        any write(output, contents, _) returned _ {
          is_destination(output, options.report, options.map.path(), ".txt")
            and contents == "{fixed.report.text()}\n".bytes
        }
      }
  }

  original = options.map.path()
  map_file = destination(options.out, original, "", "map")
  report_file = destination(options.report, original, ".txt", "report")
  refuse_same_file(original, map_file, "--out would overwrite the original map")
  refuse_same_file(original, report_file, "--report would overwrite the original map")
  refuse_same_file(map_file, report_file, outputs_clash)
  if map_file is not none or report_file is not none { refuse_hidden_file(original) }
  fixed = read_and_fix(original, options.overlaps)
  report = "{fixed.report.text()}\n"

  // The report is saved first, so that a new map is never found beside an old report.
  if report_file is not none {
    write(report_file, report, "report")

    // Two names can only be seen to clash once their file exists.
    refuse_same_file(map_file, report_file, outputs_clash)
  }

  write(map_file, fixed.map, "map")
  remove_hidden_files(options.out, original, "")
  remove_hidden_files(options.report, original, ".txt")
  if report_file is none { print_report(report) } else { io.print_error(fixed.report.summary()) }
  if fixed.report.has_problems() { 1 } else { 0 }
}

fn report_error(exit_code: u8, message: Str) -> u8 {
  io.report(exit_code, "ringfix: {system.unquoted_line(message)}")
}

fn main() -> u8 {
  options = cli.read<Options>("ringfix") catch e { return cli.report(e) }
  run(options) catch failure {
    match failure {
      :bad_input(message) => report_error(2, message)
      :write_failed(message) => report_error(3, message)
    }
  }
}
