// What the player does to move the cursor: Back, Forward, Home, End, a spike, Beat and Stop.
import ./cursor { Place }
import ./drawing
import ./remarks
import ./rhythm
import ./session

// Stops whatever is playing, takes away what was said, and draws the heart at the cursor.
pub fn settle() {
  drawing.jump()
  rhythm.pause()
  remarks.clear()
}

pub fn jump_to(place: Place) {
  session.go_to(place)
  settle()
}

pub fn go_to_start() { jump_to(Place { round: 1, done: 0 }) }

pub fn go_to_end() { jump_to(Place { round: 1, done: session.sequence.size }) }

pub fn go_after(move_number: Size) {
  jump_to(Place { round: session.cursor_round, done: move_number })
}

// In the middle of a beat, the cursor is already one past the last beat that ended.
pub fn step_back() {
  if rhythm.is_mid_beat and session.cursor.previous() is some(ended) { session.go_to(ended) }
  if session.cursor.previous() is some(previous) { jump_to(previous) }
}

// A beat that's under way is the one to play, so it's left to finish.
pub fn step_forward() {
  if session.cursor.next() is none { return }
  if not rhythm.is_mid_beat { rhythm.play_next_beat() }
  rhythm.pause()
}

pub fn toggle_rhythm() {
  if rhythm.is_beating {
    go_to_end()
  } else if session.is_fed {
    if not session.cursor.is_at_end() { go_to_end() }
    remarks.clear()
    rhythm.start()
  }
}
