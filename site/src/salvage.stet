// Reads saved text a part at a time, so that damage costs only the part that it's in. Each reader
// gives none for text that can't be read at all.
import json { Json, RawJson }
import ./logbook { Entry, Logbook }
import ./moves { Move }
import ./notebook { Notebook }

// Damage costs only the sequence that it's in.
pub fn read_notebook(text: Str) -> Notebook? {
  read_record(text, "sequences", read_sequence, (it, kept) => it.sequences = kept)
}

// Damage costs at most the entry that it's in.
pub fn read_logbook(text: Str) -> Logbook? {
  read_record(text, "entries", read_entry, (it, kept) => it.entries = kept)
}

// An award stays won if its sequence can't be read.
fn read_entry(text: Str) -> Entry? {
  read_record(text, "sequences", read_sequence, (it, kept) => it.sequences = kept)
}

// A sequence is read whole or not at all.
fn read_sequence(text: Str) -> List<Move>? { json.try_decode<List<Move>>(text) }

// Reads a record that has a Map in the field `map_name`. If it's damaged, it's read with that Map
// empty, and then `refill` puts back the members that `read_member` can read.
fn read_record<Record: Json + Owned, Member: Owned>(
  text: Str,
  map_name: Str,
  read_member: fn(Str) -> Member?,
  refill: fn(edit Record, take Map<Text, Member>),
) -> Record? {
  if json.try_decode<Record>(text) is some(whole) { return whole }
  raw = try json.try_decode<RawJson>(text)
  var unread = try members(raw.text()), fields = List<Text>(), kept = Map<Text, Member>()
  while unread.next_member() is some((name, value)) {
    if name == map_name { kept = try readable(value, read_member) }
    fields.push("{json.quote(name)}:{if name == map_name { "\{}" } else { value }}")
  }

  var record = try json.try_decode<Record>("\{{fields.join(",")}}")
  refill(edit record, kept)
  record
}

fn readable<T: Owned>(object: Str, read_member: fn(Str) -> T?) -> Map<Text, T>? {
  var unread = try members(object), kept = Map<Text, T>()
  while unread.next_member() is some((name, text)) {
    if read_member(text) is some(value) { kept[name] = value }
  }

  kept
}

// `value` has to be JSON. It's none for anything but an object.
fn members(value: Str) -> json.Parts? {
  if value.starts_with("\{") { json.Parts.of(value) } else { none }
}
