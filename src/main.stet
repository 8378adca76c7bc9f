// ringfix MAP
//
// Prints the repaired map, and prints the report on standard error.
import cli
import io
import json
import system
import ./fixer { Fixed }
import ./geojson

// Repairs the nesting of a GeoJSON map's polygons, and reports the boundaries that need redrawing.
// Exits with 1 if any feature was reported and left as it was.
data Options {
  map: cli.File,  // the GeoJSON file to read
}

Options is cli.Cli { map as "MAP" }

// The ways that a run can fail. Each one holds the message for the user.
type Failure = bad_input(Text) | write_failed(Text)

fn read_and_fix(map: Path) -> Fixed {
  fixer.fix(io.read_text(map)) catch e {
    fail Failure.bad_input(match e {
      io.Error(problem) => "{problem}"
      json.Error(problem) => "the map {problem.reason}"
      geojson.NotGeoJson(_) => "the map must be a GeoJSON FeatureCollection, Feature or geometry"
    })
  }
}

fn run(options: Options) -> u8 {
  fixed = read_and_fix(options.map.path())
  io.with_stdout(add => add(fixed.map)) catch e {
    fail Failure.write_failed("couldn't write the map: {e}")
  }

  io.print_error(fixed.report.text())
  if fixed.report.has_problems() { 1 } else { 0 }
}

fn report_error(exit_code: u8, message: Str) -> u8 {
  io.report(exit_code, "ringfix: {system.unquoted_line(message)}")
}

fn main() -> u8 {
  options = cli.read<Options>("ringfix") catch e { return cli.report(e) }
  run(options) catch failure {
    match failure {
      :bad_input(message) => report_error(2, message)
      :write_failed(message) => report_error(3, message)
    }
  }
}
