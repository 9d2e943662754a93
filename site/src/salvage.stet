// Reads what's saved a part at a time, so that damage costs only the part that it's in.
import json { RawJson }

// The members of an object that can be read, whatever state the others are in. It's none for
// anything but an object.
pub fn readable<T: Owned>(object: RawJson, read_member: fn(Str) -> T?) -> Map<Text, T>? {
  if not object.text().starts_with("\{") { return none }
  var unread = json.Parts.of(object.text()), kept = Map<Text, T>()
  while unread.next_member() is some((name, text)) {
    if read_member(text) is some(value) { kept[name] = value }
  }

  kept
}
