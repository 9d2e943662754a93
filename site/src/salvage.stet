// Reads saved text a part at a time, so that damage costs only the part that it's in. Each reader
// gives none for text that can't be read at all.
import json { Json, RawJson }
import ./logbook { Entry, Logbook }
import ./moves { Move }
import ./notebook { Notebook }

// Damage costs only the sequence that it's in.
pub fn read_notebook(text: Str) -> Notebook? { read_record(text, "sequences", read_sequence) }

// Damage costs at most the entry that it's in.
pub fn read_logbook(text: Str) -> Logbook? { read_record(text, "entries", read_entry) }

// An award stays won if its sequence can't be read.
fn read_entry(text: Str) -> Entry? { read_record(text, "sequences", read_sequence) }

// A sequence is read whole or not at all.
fn read_sequence(text: Str) -> List<Move>? { json.try_decode<List<Move>>(text) }

// Reads a record that has a Map in the field `map_name`. If it's damaged, it's read again without
// those members of the Map that `read_member` can't read.
fn read_record<Record: Json + Owned, Member: Json + Owned>(
  text: Str,
  map_name: Str,
  read_member: fn(Str) -> Member?,
) -> Record? {
  if json.try_decode<Record>(text) is some(whole) { return whole }
  var fields = List<Text>()
  for (name, value) in try members(text) {
    mended = if name == map_name { json.encode(try readable(value, read_member)) } else { value }
    fields.push("{json.quote(name)}:{mended}")
  }

  json.try_decode<Record>("\{{fields.join(",")}}")
}

fn readable<T: Owned>(object: Str, read_member: fn(Str) -> T?) -> Map<Text, T>? {
  var kept = Map<Text, T>()
  for (name, text) in try members(object) {
    if read_member(text) is some(value) { kept[name] = value }
  }

  kept
}

// An object's names, each with the text of its value. It's none for anything but a JSON object.
fn members(text: Str) -> List<(Text, Text)>? {
  object = try json.try_decode<RawJson>(text)
  if not object.text().starts_with("\{") { return none }
  var unread = json.Parts.of(object.text()), found = List<(Text, Text)>()
  while unread.next_member() is some((name, value)) { found.push((name, value)) }
  found
}
