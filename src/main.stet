// ringfix MAP [--out PATH] [--report PATH] [--overlaps]
import cli
import io
import json
import system
import ./failure { Failure }
import ./files/hidden
import ./files/output { Output, is_destination }
import ./files/refusals
import ./fixer { Fixed }
import ./geojson

// Repairs the nesting of a GeoJSON map's polygons, and reports the boundaries that need redrawing.
// Exits with 1 if any feature was reported and left as it was, or if an overlap was found.
// In a folder, the map is saved under MAP's file name, and the report under that name plus .txt.
data Options {
  map: cli.File,      // the GeoJSON file to read
  out: cli.File?,     // save the repaired map to this file or folder, instead of printing it
  report: cli.File?,  // save the report to this file or folder, instead of standard error
  overlaps: Bool,     // also report each pair of zones that share ground
}

Options is cli.Cli { map as "MAP", out as "-o --out", report as "-r --report" }

// Files are only changed by these two, so the claims on `run` cover every change.
claim never uses files except [files.read, Output.write, hidden.remove_numbered]
claim never uses Output.write except [run]
claim never uses hidden.remove_numbered except [run]

fn main() -> u8 {
  options = cli.read<Options>("ringfix") catch e { return cli.report(e) }
  run(options) catch failure {
    match failure {
      :bad_input(message) => report_error(2, message)
      :write_failed(message) => report_error(3, message)
    }
  }
}

fn report_error(exit_code: u8, message: Str) -> u8 {
  io.report(exit_code, "ringfix: {system.unquoted_line(message)}")
}

fn run(options: Options) -> u8 {
  // No file is written until the system has said that it isn't the original map.
  claim before Output.write(written, _) {
    if written.file is some(file) {
      any io.is_same_file(first, second) returned false {
        identical(first, options.map.path()) and identical(second, file)
      }
    }
  }

  // Nor is one written or removed if the original map is a save's hidden file.
  claim before Output.write(written, _) {
    written.file is none or is_known_not_hidden(options.map.path())
  }

  claim before hidden.remove_numbered(_, _) { is_known_not_hidden(options.map.path()) }

  // Even a run that fails writes nothing but the map and the report, each to its own destination.
  claim before Output.write(written, contents) {
    last read_and_fix(map, _) returned fixed
      and ((is_destination(written.file, options.out, map, "") and contents == fixed.map)
        or (is_destination(written.file, options.report, map, ".txt")
          and contents == "{fixed.report.text()}\n".bytes))
  }

  // A run that succeeds has written the repaired map, and its exit code tells of any problem.
  claim if succeeds {
    last read_and_fix(map, finds_overlaps) returned fixed
      and finds_overlaps == options.overlaps
      and identical(map, options.map.path())
      and last Output.write(written, contents) returned _
      and is_destination(written.file, options.out, map, "")
      and contents == fixed.map
      and result == if fixed.report.has_problems() { 1 } else { 0 }
  }

  // It has delivered the whole report too, to the file that was named or else to standard error.
  claim if succeeds {
    last read_and_fix returned fixed
      and if options.report is none {
        last Stderr.write(printed) returned :done and printed == "{fixed.report.text()}\n".bytes
      } else {
        any Output.write(written, contents) returned _ {
          is_destination(written.file, options.report, options.map.path(), ".txt")
            and contents == "{fixed.report.text()}\n".bytes
        }
      }
  }

  original = options.map.path()
  map_output = Output(:map, options.out, original)
  refusals.check_reachable(original, map_output)
  report_output = Output(:report, options.report, original)
  refusals.check_reachable(original, report_output)
  refusals.check_saves(original, map_output, report_output)

  fixed = read_and_fix(original, options.overlaps)
  report = "{fixed.report.text()}\n"

  // The report is saved first, so that a new map is never found beside an old report.
  if report_output.is_saved() {
    report_output.write(report)
    refusals.check_apart(map_output, report_output)
  }

  map_output.write(fixed.map)
  map_output.remove_hidden_files()
  report_output.remove_hidden_files()
  if report_output.is_saved() {
    io.print_error(fixed.report.summary())
  } else {
    print_report(report)
  }

  if fixed.report.has_problems() { 1 } else { 0 }
}

// True if the system has said that the path leads to no file, or not to a save's hidden one.
spec fn is_known_not_hidden(map: Path) -> Bool {
  (any io.real_path(path) returned real {
    identical(path, map) and not hidden.is_hidden_file(real)
  }) or any io.real_path(path) failed io.Error { reason: :missing, .. } { identical(path, map) }
}

fn read_and_fix(map: Path, finds_overlaps: Bool) -> Fixed {
  claim if succeeds {
    last io.read_text(path, _) returned text
      and identical(path, map)
      and result == fixer.fix(text, finds_overlaps)
  }

  fixer.fix(io.read_text(map), finds_overlaps) catch e {
    name: LogLine = "{map}"  // This quotes it just as an `io.Error` does.
    fail Failure.bad_input(match e {
      io.Error(problem) => "{problem}"
      json.Error(problem) => "{name}: the map {problem.reason}"
      geojson.NotGeoJson(_) =>
        "{name}: the map must be a GeoJSON FeatureCollection, Feature or geometry"
    })
  }
}

// `io.print_error` would ignore a write that failed.
fn print_report(report: [u8]) {
  claim if succeeds {
    last Stderr.write(printed) returned :done and printed == report
  }

  if Stderr.write(report) is :failed(_) {
    fail Failure.write_failed("couldn't write the report to standard error")
  }
}
