// The report, which tells a person what to redraw and where.
import printf
import scan
import ./geojson { Feature }
import ./numeral { Decimals }
import ./overlaps { Overlap }
import ./plane { Point }
import ./repair { Outcome }
import ./ring { Place, enough_places }
import ./spot { Spot }
import ./survey { Fault }

// In degrees, this is about a centimeter.
const least_printed_decimals = 7

pub type Report {
  details: Text = "",
  repaired: Size = 0,
  unchanged: Size = 0,
  left: Size = 0,
  // This is none unless overlaps were looked for.
  zones_compared: Size? = none,
  overlaps: Size = 0,
}

pub fn Report.new() -> Report { Report {} }

// Features have to be added in the file's order. `line` is where this one starts.
pub fn Report.add(edit self, feature: Feature, line: Int, outcome: Outcome) {
  claim @has_problems() == ((old self).has_problems() or outcome.is_problem())

  match outcome {
    :unchanged => @unchanged += 1
    :repaired(_) => @repaired += 1
    :unreadable(problem) => {
      @left += 1
      @details.add("{title(feature, @total(), line)} can't be read: {problem.message}\n")
    }
    :needs_redrawing(faults, decimals) => {
      @left += 1
      @details.add("{title(feature, @total(), line)} needs redrawing:\n")
      for fault in faults { @details.add("  {describe(fault, decimals)}\n") }
    }
  }
}

// Call this once, after all of the features have been added.
pub fn Report.add_overlaps(
  edit self,
  found: [Overlap],
  zones_compared: Size,
  features: [Feature],
  lines: scan.LineIndex,
) {
  claim @has_problems() == ((old self).has_problems() or not found.is_empty())

  @zones_compared = zones_compared
  @overlaps += found.size
  for overlap in found { @details.add(describe_overlap(overlap, features, lines)) }
}

pub fn Report.has_problems(self) -> Bool { @left > 0 or @overlaps > 0 }

pub fn Report.summary(self) -> Text {
  outcomes = "{@repaired} repaired, {@unchanged} needed no repair, {@left} reported and left as is"
  features = "{counted(@total(), "feature")}: {outcomes}"
  zones = @zones_compared else return features
  "{features}; {counted(zones, "zone")} compared, {counted(@overlaps, "overlap")}"
}

// `with_noun` would put commas in the number.
fn counted(count: Int, noun: Str) -> Text {
  if count == 1 { "1 {noun}" } else { "{count} {noun}s" }
}

// The whole report, without a final line break.
pub fn Report.text(self) -> Text { @details + @summary() }

fn Report.total(self) -> Int { @repaired + @unchanged + @left }

fn title(feature: Feature, number: Int, line: Int) -> Text {
  "Feature {number} ({clues_to(feature, line)})"
}

fn clues_to(feature: Feature, line: Int) -> Text {
  var clues = List<Text>()
  if feature.name is some(name) { clues.push("name {name.written()}") }
  if feature.id is some(id) { clues.push("id {id.written()}") }
  clues.push("line {line}")
  printf.replace_control_chars(clues.join(", "))
}

fn describe_overlap(overlap: Overlap, features: [Feature], lines: scan.LineIndex) -> Text {
  names = [overlap.first, overlap.second].map(at => {
    "{at + 1} ({clues_to(features[at], lines.line_at(features[at].whole.from))})"
  })

  first_share = "{overlap.first_share.words()} of feature {overlap.first + 1}"
  second_share = "{overlap.second_share.words()} of feature {overlap.second + 1}"
  "Feature {names[0]} overlaps feature {names[1]}:\n"
    + "  {first_share} and {second_share}, at {write_rounded(overlap.westmost, overlap.decimals)}\n"
}

fn describe(fault: Fault, decimals: Decimals) -> Text {
  match fault {
    :no_area(at) => "ring {at + 1} encloses no area"
    :crosses_itself(at, places) => "ring {at + 1} crosses itself at {list(places, decimals)}"
    :doubles_back(at, places) => "ring {at + 1} doubles back on itself at {list(places, decimals)}"
    :crossing(a, b, places) => "ring {a + 1} crosses ring {b + 1} at {list(places, decimals)}"
    :same_area(a, b) => "rings {a + 1} and {b + 1} enclose the same area"
    :filled(at) => "ring {at + 1} is filled completely by the rings inside it"
    :in_pieces(at, point) => "ring {at + 1} and earlier open rings may be pieces of one boundary, "
      + "meeting at {write_point(point, decimals)}"
  }
}

// Places are compared as they're printed, since different ones may be rounded alike.
fn list(places: [Place], decimals: Decimals) -> Text {
  var listed = List<Text>()
  count = min(places.size, enough_places)
  for place in places[..count] { listed.push_unique(locate(place, decimals)) }
  has_more = ring.stopped_early(places)
    or places[count..].any(place => not listed.has(locate(place, decimals)))
  listed.join(", ") + if has_more { " and more places" } else { "" }
}

fn locate(place: Place, decimals: Decimals) -> Text {
  match place {
    :corner(point) => write_point(point, decimals)
    :cut(edge, other) => write_rounded(Spot.where_lines_meet(edge, other), decimals)
  }
}

fn write_rounded(exact: Spot, decimals: Decimals) -> Text {
  printed_decimals = max(decimals, least_printed_decimals)
  factor = numeral.scale_factor(decimals, printed_decimals)
  x = exact.x.times(factor).rounded(:half_even)
  y = exact.y.times(factor).rounded(:half_even)
  write_point(Point { x, y }, printed_decimals)
}

fn write_point(point: Point, decimals: Decimals) -> Text {
  "[{numeral.format(point.x.to_big(), decimals)}, {numeral.format(point.y.to_big(), decimals)}]"
}
