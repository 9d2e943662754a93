// The game as it stands: the creature, its sequence and the cursor. These change together and at
// once, and `drawing` catches up with them.
import ./creatures { Creature }
import ./cursor { Cursor, Place }
import ./history { History }
import ./logbook { Award }
import ./moves { Move }
import ./saves

pub var creature = saves.logbook.first_hungry() else Creature.mudpip
pub live anatomy = @creature.anatomy()
pub live start = @anatomy.heart()

pub live saved_sequence = saves.notebook.recall(@creature, @start)
var history = History(@saved_sequence)
pub live sequence = @history.sequence
pub live can_undo = @history.can_undo()

// The player's own moves are round 1.
pub var cursor = Cursor(@start, @sequence, @sequence.size)

// These follow the whole sequence, wherever the cursor is. `outcome` is the heart that it leaves.
pub live outcome = @cursor.outcome
pub live lapse = moves.first_lapse(@start, @sequence)
pub live is_fed = @outcome.is_fed()
pub live is_steady = @is_fed and @lapse is none
pub live is_unsteady = @is_fed and @lapse is not none

// These follow the cursor's round. Its opening has a name so that a step within the round doesn't
// work out the strengths again.
pub live cursor_round = @cursor.place.round
live cursor_opening = @cursor.opening
pub live cursor_strengths = moves.strengths(@cursor_opening, @sequence)

// The cursor is in the game's own sequence.
tested claim @cursor.start == @start and @cursor.rhythm == @sequence

// No move is left unsaved.
tested claim @sequence == @saved_sequence

// However the sequence came to be on the trace, Restart can't lose what it has earned.
tested claim every award in Award.all {
  is_earned = match award {
    :fed => @is_fed
    :brief => @is_fed and @sequence.size <= @creature.par
    :steady => @is_steady
  }

  not is_earned or (best(award) is some(kept) and kept.size <= @sequence.size)
}

pub fn best(award: Award) -> List<Move>? { saves.logbook.best(@creature, @start, award) }

pub fn go_to(place: Place) { @cursor.go_to(place) }

pub fn forward() { @cursor.forward() }

// Takes up a creature's saved sequence. That forgets the edits, and ends Undo's offer of a sequence
// that Restart dropped.
pub fn open(creature: Creature) {
  @creature = creature
  @history = History(@saved_sequence)
  follow_sequence(@sequence.size)
}

// This and the next two need the cursor to be in round 1.
pub fn insert(move: Move) {
  done = @cursor.place.done
  @history.insert(done, move)
  save_edit(done + 1)
}

pub fn delete() {
  done = @cursor.place.done
  @history.delete(done)
  save_edit(done - 1)
}

pub fn replace_sequence(take sequence: List<Move>) {
  @history.replace(@cursor.place.done, sequence)
  save_edit(@sequence.size)
}

pub fn restart() {
  @history.restart()
  save_edit(0)
}

pub fn undo(is_repeat: Bool) { save_edit(@history.undo(is_repeat)) }

fn save_edit(done: Size) {
  saves.keep_sequence(@creature, @sequence)
  follow_sequence(done)
}

// Every change to the sequence ends here. The cursor goes after its first `done` moves.
fn follow_sequence(done: Size) {
  @cursor = Cursor(@start, @sequence, done)
  win_awards()
}

// The page may open on a sequence whose awards weren't saved, or they may go from storage later.
task win_missing_awards {
  restart on saves.outside_logbook_changes

  win_awards()
}

fn win_awards() {
  if @is_fed { saves.record_awards(@creature, @start, @sequence) }
}
