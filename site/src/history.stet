// The player's sequence, and what Undo and Restart do to it.
import ./moves { Move }

pub type History {
  pub readonly sequence: List<Move>,
  // The last sequence that Restart dropped, for as long as Undo offers to bring it back.
  dropped: List<Move> = [],
}

pub fn History.new(take sequence: List<Move>) -> History {
  claim result.sequence == old sequence and result.dropped.is_empty()

  History { sequence }
}

pub fn History.add(edit self, move: Move) {
  claim @sequence == old @sequence + [move] and @dropped == old @dropped

  @sequence.push(move)
}

pub fn History.restart(edit self) {
  claim if (old @sequence).is_empty() {
    self == old self
  } else {
    @sequence.is_empty() and @dropped == old @sequence
  }

  if not @sequence.is_empty() { @dropped = replace(edit @sequence, []) }
}

pub fn History.can_undo(self) -> Bool { not (@sequence.is_empty() and @dropped.is_empty()) }

// `is_repeat` is true for a key that's being held down.
pub fn History.undo(edit self, is_repeat: Bool) {
  claim if (old @sequence).last() is some(last) {
    @sequence + [last] == old @sequence and @dropped == old @dropped
  } else if is_repeat {
    self == old self
  } else {
    @sequence == old @dropped and @dropped.is_empty()
  }

  if @sequence.pop() is none and not is_repeat { @sequence = replace(edit @dropped, []) }
}

spec fn History.restarted_and_undone(self) -> History {
  var history = self
  history.restart()
  history.undo(false)
  history
}

// A slip onto Restart costs nothing.
pub proof fn undo_takes_back_restart(history: History) {
  claim history.sequence.is_empty() or history.restarted_and_undone().sequence == history.sequence
}
