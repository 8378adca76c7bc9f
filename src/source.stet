// Finds values in JSON text, and replaces some without touching the rest. Parsing a map and writing
// it out again would respell its escapes and lose its layout.
import json

// The value at `from..end` of a document that's known to be valid.
pub type Value { document: Str, pub readonly from: Size, pub readonly end: Size }
  where from < end <= document.size

// New text for the bytes at `from..end`.
pub data Patch { from: Size, end: Size, text: Text } where from <= end

const spaces = ascii_set(" \t\r\n")
const separators = ascii_set(" \t\r\n,:")
const scalar_chars = ascii_set("+-.0123456789Eaeflnrstu")
const byte_order_mark = "\u{feff}"

pub fn parse(document: Str) -> Value {
  // Properties are only passed on, so they may repeat names and nest to any depth.
  options = json.Options { allow_duplicates: true, keep_deeper_raw: true }
  _ = json.parse_with(document, options)
  start = if document.starts_with(byte_order_mark) { byte_order_mark.size } else { 0 }
  value_at(document, document.bytes.skip(start, spaces), limit: document.size)
}

fn value_at(document: Str, from: Size, limit: Size) -> Value {
  Value { document, from, end: end_of_value(document.bytes[..limit], from) }
}

fn end_of_value(document: [u8], from: Size) -> Size {
  claim result <= document.size

  if document[from] is not '"' | '[' | '{' { return document.skip(from, scalar_chars) }
  var at = from, depth = 0
  loop {
    match document[at] {
      '"' => at = closing_quote(document, at)
      '[' | '{' => depth += 1
      ']' | '}' => depth -= 1
      else => {}
    }

    at += 1
    if depth == 0 { return at }
  }
}

fn closing_quote(document: [u8], opening: Size) -> Size {
  var at = opening + 1
  while document[at] != '"' {
    at += if document[at] == '\\' { 2 } else { 1 }
  }

  at
}

pub fn Value.written(self) -> Str { @document[@from..@end] }
pub fn Value.is_number(self) -> Bool { @document[@from] is '-' | '0'..='9' }
pub fn Value.is_null(self) -> Bool { @document[@from] == 'n' }
pub fn Value.is_array(self) -> Bool { @document[@from] == '[' }

// Returns a string's contents, or none for any other value.
pub fn Value.as_text(self) -> Text? { json.unquote(@written()) }

pub spec fn Value.encloses(self, inner: Value) -> Bool { @from < inner.from and inner.end < @end }

pub spec fn Value.is_apart_from(self, other: Value) -> Bool {
  @end <= other.from or other.end <= @from
}

// The values are inside this one, each after the one before.
pub spec fn Value.encloses_in_order(self, values: [Value]) -> Bool {
  every at, value in values {
    @encloses(value) and every earlier in 0..at { values[earlier].end <= value.from }
  }
}

pub fn Value.items(self) -> List<Value>? {
  claim if result is some(items) { @encloses_in_order(items) }

  if @is_array() { @children() } else { none }
}

// Returns an object's members. Of two with one name the last counts, as it does in most readers.
pub fn Value.members(self) -> Map<Text, Value>? {
  claim if @is_null() { result is none }
  claim if result is some(members) {
    every name, value in members {
      @encloses(value)
        and every other_name, other in members { other_name == name or value.is_apart_from(other) }
    }
  }

  if @document[@from] != '{' { return none }
  var members = Map<Text, Value>()
  children = @children()
  for at in 0..children.size by 2 {
    invariant every name, value in members {
      @encloses(value)
        and (at >= children.size or value.end <= children[at].from)
        and every other_name, other in members { other_name == name or value.is_apart_from(other) }
    }

    members[children[at].as_text() else panic("a name is a string")] = children[at + 1]
  }

  members
}

// An array's items, or an object's names and values by turns.
fn Value.children(self) -> List<Value> {
  claim @encloses_in_order(result)

  var children = List<Value>(), at = @document.bytes.skip(@from + 1, separators)
  while at < @end - 1 {
    child = value_at(@document, at, limit: @end - 1)
    children.push(child)
    at = @document.bytes.skip(child.end, separators)
  }

  children
}

pub spec fn Patch.replaces(self, value: Value) -> Bool { @from == value.from and @end == value.end }

pub spec fn Patch.is_within(self, value: Value) -> Bool {
  value.from <= @from and @end <= value.end
}

pub spec fn Patch.avoids(self, value: Value) -> Bool { @end <= value.from or value.end <= @from }

pub fn Value.replaced_by(self, take text: Text) -> Patch { Patch { from: @from, end: @end, text } }

// The document as far as the end of the last patch, with the patches in place.
spec fn patched_start(document: [u8], patches: [Patch]) -> [u8] {
  last = patches.last() else return []
  earlier = patches[..patches.size - 1]
  patched_start(document, earlier) + between(document, end_of(earlier), last.from) + last.text.bytes
}

spec fn end_of(patches: [Patch]) -> Int {
  if patches.last() is some(last) { last.end } else { 0 }
}

spec fn between(document: [u8], from: Int, end: Int) -> [u8] {
  if 0 <= from <= end <= document.size { document[from..end] } else { [] }
}

// The patches have to be in order, and mustn't overlap.
pub fn apply(document: [u8], patches: [Patch]) -> List<u8> {
  // Every byte that no patch covers is kept, in its place.
  claim result
    == patched_start(document, patches) + between(document, end_of(patches), document.size)
  claim if patches.is_empty() { result == document }
  claim every at in 1..patches.size { patches[at - 1].end <= patches[at].from }

  var output = List<u8>(), kept_from = 0
  for patch in patches {
    output.extend(document[kept_from..patch.from])
    output.extend(patch.text)
    kept_from = patch.end
  }

  output.extend(document[kept_from..])
  output
}
