// Puts saved games in a tab's storage. The text is spelled out here, and not by the page's own
// code, so that a change to what's saved can't go unnoticed. An open page hears of each as another
// tab's doing, unless `is_heard` is false.
import test_tabs { BrowserTab }
import ./creatures { Creature }
import ./logbook { Award }

// Replaces the notebook with one that has just this creature's sequence.
pub fn save_trace(tab: BrowserTab, creature: Creature, letters: Str, is_heard: Bool = true) {
  sequences = object([(creature.name, sequence_text(creature, letters))])
  tab.store(:local, "notebook", object([("sequences", sequences)]), is_heard: is_heard)
}

// Replaces the logbook with one that has just this creature's entry. With no `bests`, it's as the
// page wrote it before awards kept their sequences.
pub fn save_entry(
  tab: BrowserTab,
  creature: Creature,
  fewest_moves: Int,
  was_steady: Bool = false,
  bests: [(Award, Str)] = [],
  is_heard: Bool = true,
) {
  var fields: List<(Str, Text)> = [
    ("fewest_moves", "{fewest_moves}"),
    ("was_steady", "{was_steady}"),
  ]
  sequences = bests.map(((award, letters)) => (award.name, sequence_text(creature, letters)))
  if not sequences.is_empty() { fields.push(("sequences", object(sequences))) }
  entries = object([(creature.name, object(fields))])
  tab.store(:local, "logbook", object([("entries", entries)]), is_heard: is_heard)
}

// A letter needn't be one of the creature's chambers.
fn sequence_text(creature: Creature, letters: Str) -> Text {
  latch = creature.anatomy().tubes.find_where(tube => tube.latch != :missing)
  made = letters.bytes.map(letter => if letter == 'L' {
    object([("snap", "{latch else panic("it has no latch")}")])
  } else {
    object([("squeeze", "{letter - 'A'}")])
  })

  "[{made.join(",")}]"
}

fn object(members: [(Str, Text)]) -> Text {
  "\{{members.map(((name, value)) => "\"{name}\":{value}").join(",")}}"
}

expect sequence_text(:crab, "DL") == `[{"squeeze":3},{"snap":1}]`
