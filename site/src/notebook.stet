// The sequence that the player has left each creature with.
import json { Json }
import ./creatures { Creature }
import ./heart { Heart }
import ./moves { Move }

// A sequence is under its creature's name.
pub data Notebook { sequences: Map<Text, List<Move>> = Map() }
pub Notebook is Json

// `start` is the creature's heart. A sequence is left out if that doesn't offer all of its moves.
pub fn Notebook.recall(self, creature: Creature, start: Heart) -> List<Move> {
  claim every move in result { start.model().offers(move) }
  claim if @sequences.get(creature.name) is some(kept)
      and (every move in kept { start.model().offers(move) }) {
    result == kept
  } else {
    result.is_empty()
  }

  sequence = @sequences.get(creature.name) else return []
  if moves.are_offered(start, sequence) { sequence } else { [] }
}

pub fn Notebook.keep(edit self, creature: Creature, sequence: [Move]) {
  claim @sequences.get(creature.name) is some(kept) and kept == sequence

  // Playing one creature never costs another its moves.
  claim every other: Creature {
    other == creature or @sequences.get(other.name) == (old @sequences).get(other.name)
  }

  @sequences[creature.name] = copy sequence
}
