// The player's sequence, and what edits, Undo and Restart do to it.
import ./moves { Move }

// `at` is the number of moves before the one that went in or came out. A replacement keeps the
// sequence and the cursor that it found.
type Edit =
  | inserted(at: Size)
  | deleted(at: Size, move: Move)
  | replaced(sequence: List<Move>, cursor: Size)

pub type History {
  pub readonly sequence: List<Move>,
  // The edits that Undo can take back, with the latest last.
  edits: List<Edit> = [],
  // The last sequence that Restart dropped, for as long as Undo offers to bring it back.
  dropped: List<Move> = [],
}

pub fn History.new(take sequence: List<Move>) -> History {
  claim result.sequence == old sequence and result.edits.is_empty() and result.dropped.is_empty()

  History { sequence }
}

// A cursor is the number of moves that come before it.
pub fn History.insert(edit self, cursor: Size, move: Move) {
  require cursor <= @sequence.size
  claim @sequence == (old @sequence)[..cursor] + [move] + (old @sequence)[cursor..]
  claim @edits == old @edits + [:inserted(cursor)] and @dropped == old @dropped

  @sequence.insert(cursor, move)
  @edits.push(:inserted(cursor))
}

// Removes the move before the cursor.
pub fn History.delete(edit self, cursor: Size) {
  require 1 <= cursor <= @sequence.size
  claim @sequence == (old @sequence)[..cursor - 1] + (old @sequence)[cursor..]
  claim @edits == old @edits + [:deleted(cursor - 1, (old @sequence)[cursor - 1])]
  claim @dropped == old @dropped

  @edits.push(:deleted(cursor - 1, @sequence.remove(cursor - 1)))
}

// Putting in the sequence that's there already isn't an edit.
pub fn History.replace(edit self, cursor: Size, take sequence: List<Move>) {
  claim @sequence == old sequence and @dropped == old @dropped
  claim if @sequence == old @sequence {
    @edits == old @edits
  } else {
    @edits == old @edits + [:replaced(old @sequence, cursor)]
  }

  if sequence != @sequence {
    @edits.push(:replaced(replace(edit @sequence, sequence), cursor))
  }
}

pub fn History.restart(edit self) {
  claim if (old @sequence).is_empty() {
    self == old self
  } else {
    @sequence.is_empty() and @edits.is_empty() and @dropped == old @sequence
  }

  if @sequence.is_empty() { return }
  @dropped = replace(edit @sequence, [])
  @edits.clear()
}

pub fn History.can_undo(self) -> Bool {
  not (@sequence.is_empty() and @edits.is_empty() and @dropped.is_empty())
}

// Returns where the cursor goes. `is_repeat` is true for a key that's being held down.
pub fn History.undo(edit self, is_repeat: Bool) -> Size {
  // This is for when no edit is left. Otherwise `undo_takes_back_an_edit` and
  // `undo_takes_back_a_replacement` say what it does.
  claim if (old @edits).is_empty() {
    result == @sequence.size
      and @edits.is_empty()
      and if (old @sequence).last() is some(last) {
        @sequence + [last] == old @sequence and @dropped == old @dropped
      } else if is_repeat {
        self == old self
      } else {
        @sequence == old @dropped and @dropped.is_empty()
      }
  }

  match @edits.pop() {
    some(:inserted(at)) => {
      _ = @sequence.remove(at)
      at
    }
    some(:deleted(at, move)) => {
      @sequence.insert(at, move)
      at + 1
    }
    some(:replaced(sequence, cursor)) => {
      @sequence = sequence
      cursor
    }
    none => {
      if @sequence.pop() is none and not is_repeat { @sequence = replace(edit @dropped, []) }
      @sequence.size
    }
  }
}

// These three are only for the lemmas. They give the history and the cursor that Undo leaves.
fn History.inserted_and_undone(
  take self,
  cursor: Size,
  move: Move,
  is_repeat: Bool,
) -> (History, Size)? {
  @insert(cursor, move)
  restored = @undo(is_repeat)
  (self, restored)
}

fn History.deleted_and_undone(take self, cursor: Size, is_repeat: Bool) -> (History, Size)? {
  @delete(cursor)
  restored = @undo(is_repeat)
  (self, restored)
}

fn History.replaced_and_undone(
  take self,
  cursor: Size,
  take sequence: List<Move>,
  is_repeat: Bool,
) -> (History, Size)? {
  @replace(cursor, sequence)
  restored = @undo(is_repeat)
  (self, restored)
}

// Undo gives back the cursor and the whole history, so the edit before can be taken back in turn.
pub proof fn undo_takes_back_an_edit(history: History, cursor: Size, move: Move, is_repeat: Bool) {
  require cursor <= history.sequence.size
  claim if history.inserted_and_undone(cursor, move, is_repeat) is some(undone) {
    undone == (history, cursor)
  }

  claim if cursor > 0 and history.deleted_and_undone(cursor, is_repeat) is some(undone) {
    undone == (history, cursor)
  }
}

// A slip onto an award costs nothing.
pub proof fn undo_takes_back_a_replacement(
  history: History,
  cursor: Size,
  sequence: List<Move>,
  is_repeat: Bool,
) {
  require sequence != history.sequence
  claim if history.replaced_and_undone(cursor, sequence, is_repeat) is some(undone) {
    undone == (history, cursor)
  }
}

spec fn History.restarted_and_undone(self) -> History {
  var history = self
  history.restart()
  _ = history.undo(false)
  history
}

// A slip onto Restart costs nothing.
pub proof fn undo_takes_back_restart(history: History) {
  claim history.sequence.is_empty() or history.restarted_and_undone().sequence == history.sequence
}
