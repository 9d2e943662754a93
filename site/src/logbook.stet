// The best that the player has done with each creature.
import json { Json }
import ./creatures { Creature }

pub table Award | label: Str {
  fed           | "Fed"
  brief         | "Brief"
  steady        | "Steady"
}

pub data Entry { fewest_moves: Int, was_steady: Bool }
Entry is Json

// A creature has an entry, under its name, once it has been fed.
pub data Logbook { entries: Map<Text, Entry> = Map() }
pub Logbook is Json

pub fn Logbook.has(self, creature: Creature, award: Award) -> Bool {
  // Nothing is won for a creature that has never been recorded.
  claim if result { @entries.has(creature.name) }

  entry = @entries.get(creature.name) else return false
  match award {
    :fed => true
    :brief => entry.fewest_moves <= creature.par
    :steady => entry.was_steady
  }
}

// Notes a sequence that fed a creature.
pub fn Logbook.record(edit self, creature: Creature, moves: Int, is_steady: Bool) {
  claim @has(creature, :fed)
  claim @has(creature, :brief) == ((old self).has(creature, :brief) or moves <= creature.par)
  claim @has(creature, :steady) == ((old self).has(creature, :steady) or is_steady)

  // A worse try never costs the player an award.
  claim every other: Creature {
    every award: Award {
      if (old self).has(other, award) { @has(other, award) }
    }
  }

  // Nor does it win one for another creature.
  claim every other: Creature {
    every award: Award {
      other == creature or @has(other, award) == (old self).has(other, award)
    }
  }

  best = @entries.get(creature.name) else Entry { fewest_moves: moves, was_steady: is_steady }
  @entries[creature.name] = Entry {
    fewest_moves: min(best.fewest_moves, moves),
    was_steady: best.was_steady or is_steady,
  }
}

pub fn Logbook.first_hungry(self) -> Creature? {
  Creature.all.first_where(creature => not @has(creature, :fed))
}

// The next creature in order, and after the last, any that was skipped.
pub fn Logbook.creature_after(self, creature: Creature) -> Creature? {
  if creature.next() is some(next) { next } else { @first_hungry() }
}

pub fn Logbook.award_count(self, creature: Creature) -> Int {
  Award.all.count(award => @has(creature, award))
}
