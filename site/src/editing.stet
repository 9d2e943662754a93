// Each way that the sequence on the trace changes: by the player's edits, a visit or another tab.
import ./creatures { Creature }
import ./cursor { Place }
import ./drawing
import ./hints
import ./logbook { Award }
import ./moves { Move }
import ./remarks
import ./rhythm
import ./session
import ./stepping

// A squeeze that would move nothing isn't counted. The rhythm starts at a move on the end that
// feeds the creature.
pub fn play(move: Move) {
  if session.cursor_round > 1 {
    leave_later_round()
  } else if move is :squeeze(chamber) and moves.is_refused(session.cursor.heart, move) {
    remarks.refuse(chamber)
  } else {
    was_fed = session.is_fed
    remarks.clear()
    session.insert(move)
    drawing.add_move()
    if session.cursor.is_at_end() and session.is_fed and not was_fed { rhythm.start() }
  }
}

pub fn delete() {
  if session.cursor_round > 1 {
    leave_later_round()
  } else if session.cursor.place.done > 0 {
    session.delete()
    stepping.settle()
  }
}

pub fn bring_back(award: Award) {
  best = session.best(award) else return

  // Undo can only put the cursor back in round 1.
  if session.cursor_round > 1 { leave_later_round() }
  session.replace_sequence(best)
  stepping.settle()
}

// Only round 1 can be edited. In a later one, a move or Delete only leads back there.
fn leave_later_round() {
  if rhythm.is_beating {
    stepping.go_to_end()
  } else {
    stepping.jump_to(Place { ..session.cursor.place, round: 1 })
  }
}

pub fn restart() {
  if session.sequence.is_empty() { return }
  session.restart()
  stepping.settle()
}

pub fn undo(is_repeat: Bool = false) {
  session.undo(is_repeat)
  stepping.settle()
}

pub fn visit(creature: Creature) {
  hints.consider(none)
  session.open(creature)
  stepping.settle()
}

// Two tabs on one creature show the same game, so that neither saves over the other's moves.
task follow_other_tab {
  restart on session.saved_sequence

  if session.sequence == session.saved_sequence { return }
  session.open(session.creature)
  stepping.settle()
}
