// The awards that the player has won with each creature. The page draws each as a little heart, but
// in the code a heart is always a circulation.
import json { Json }
import ./creatures { Creature }
import ./heart { Heart }
import ./moves { Move }
import ./rules { Model }

pub table Award | label: Str {
  fed           | "Fed"
  brief         | "Brief"
  steady        | "Steady"
}

// What each award asks of a sequence, for a creature whose heart begins as `first`.
spec fn Award.is_earned(self, creature: Creature, first: Model, sequence: [Move]) -> Bool {
  (every move in sequence { first.offers(move) }) and match self {
    :fed => first.end_of_round(sequence, 1).is_fed()
    :brief => first.end_of_round(sequence, 1).is_fed() and sequence.size <= creature.par
    :steady => first.feeds_for_ever(sequence)
  }
}

// Here and below, `start` is the creature's heart.
fn earns(creature: Creature, start: Heart, award: Award, sequence: [Move]) -> Bool {
  claim result == award.is_earned(creature, start.model(), sequence)

  if not moves.are_offered(start, sequence) { return false }
  if award == :steady { return moves.first_lapse(start, sequence) is none }
  if award == :brief and sequence.size > creature.par { return false }
  moves.after(moves.start_of_round(start, sequence, 1), sequence).is_fed()
}

pub data Entry {
  // These two alone decide which awards are won, and `Logbook.has` reads them. They can't be worked
  // out from `sequences`, since an award may have been won before those were kept, or its sequence
  // lost to damage.
  fewest_moves: Int,
  was_steady: Bool,
  // This only decides what a won award brings back, and `Logbook.best` reads it. It has the
  // shortest sequence for each award, under its name.
  sequences: Map<Text, List<Move>> = Map(),
}

Entry is Json

// A creature has an entry, under its name, once it has been fed.
pub data Logbook { entries: Map<Text, Entry> = Map() }
pub Logbook is Json

pub fn Logbook.has(self, creature: Creature, award: Award) -> Bool {
  // Nothing is won for a creature that has never been recorded.
  claim if result { @entries.has(creature.name) }

  entry = @entries.get(creature.name) else return false
  match award {
    :fed => true
    :brief => entry.fewest_moves <= creature.par
    :steady => entry.was_steady
  }
}

// What's saved may be from another version of the page, so a sequence only counts if it earns its
// award today.
spec fn Logbook.kept(self, creature: Creature, first: Model, award: Award) -> List<Move>? {
  sequence = try (try @entries.get(creature.name)).sequences.get(award.name)
  if @has(creature, award) and award.is_earned(creature, first, sequence) { sequence } else { none }
}

// The sequence that an award brings back.
pub fn Logbook.best(self, creature: Creature, start: Heart, award: Award) -> List<Move>? {
  claim result == @kept(creature, start.model(), award)
  claim if result is some(sequence) {
    @has(creature, award) and award.is_earned(creature, start.model(), sequence)
  }

  if not @has(creature, award) { return none }
  sequence = try @entries[creature.name].sequences.get(award.name)
  if earns(creature, start, award, sequence) { sequence } else { none }
}

// Gives a creature the awards that a sequence earns.
pub fn Logbook.record(edit self, creature: Creature, start: Heart, sequence: [Move]) {
  spec first = start.model()
  claim every award: Award {
    @has(creature, award)
      == ((old self).has(creature, award) or award.is_earned(creature, first, sequence))
  }

  // Each keeps the shortest sequence that has earned it, and the earlier of two that are as short.
  claim every award: Award {
    had = (old self).kept(creature, first, award)
    is_beaten = if had is some(earlier) { sequence.size < earlier.size } else { true }
    if is_beaten and award.is_earned(creature, first, sequence) {
      @kept(creature, first, award) is some(now) and now == sequence
    } else {
      @kept(creature, first, award) == had
    }
  }

  // Nothing changes for another creature.
  claim every other: Creature {
    other == creature or @entries.get(other.name) == (old @entries).get(other.name)
  }

  // Those three claims say all that it does. The next two follow from them, and are here to say
  // what must never happen, even if the rules above are changed. A worse try never costs an award.
  claim every other: Creature {
    every award: Award {
      if (old self).has(other, award) { @has(other, award) }
    }
  }

  // Nor does it lose a sequence, or swap one for a longer.
  claim every award: Award {
    if (old self).kept(creature, first, award) is some(earlier) {
      @kept(creature, first, award) is some(now) and now.size <= earlier.size
    }
  }

  earned = Award.all.filter(award => earns(creature, start, award, sequence))
  if earned.is_empty() { return }
  var entry = @entries.get(creature.name)
    else Entry { fewest_moves: sequence.size, was_steady: false }
  entry.fewest_moves = min(entry.fewest_moves, sequence.size)
  entry.was_steady = entry.was_steady or earned.has(:steady)
  spec before = entry.sequences
  for done, award in earned {
    invariant every other: Award {
      had = @kept(creature, first, other)
      is_beaten = if had is some(earlier) { sequence.size < earlier.size } else { true }
      if is_beaten and earned[..done].has(other) {
        entry.sequences.get(other.name) is some(now) and now == sequence
      } else {
        entry.sequences.get(other.name) == before.get(other.name)
      }
    }

    if @best(creature, start, award) is some(earlier) and earlier.size <= sequence.size { continue }
    entry.sequences[award.name] = copy sequence
  }

  @entries[creature.name] = entry
}

pub fn Logbook.first_hungry(self) -> Creature? {
  Creature.all.first_where(creature => not @has(creature, :fed))
}

// The next creature in order, and after the last, any that was skipped.
pub fn Logbook.creature_after(self, creature: Creature) -> Creature? {
  if creature.next() is some(next) { next } else { @first_hungry() }
}

pub fn Logbook.award_count(self, creature: Creature) -> Int {
  Award.all.count(award => @has(creature, award))
}
