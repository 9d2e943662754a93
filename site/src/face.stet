// Decides the creature's face, which follows the drawing however far ahead the cursor is.
import ./cursor { Cursor }
import ./heart { Heart }
import ./playback { Playback }

pub type Mood = asleep | stirring | awake | faint

// `drawn` is the heart that's on the screen. In round 1 the face goes by its meals, and after that
// by the last round to end. So it changes on the very frame that a round's last beat ends.
pub fn mood(cursor: Cursor, playback: Playback, drawn: Heart) -> Mood {
  (round, is_faint) = if playback.current_beat() is some(beat) {
    (beat.place.round, beat.follows_lapse)
  } else {
    (cursor.place.round, is_faint_at(cursor))
  }

  if is_faint { return :faint }
  if round > 1 or drawn.is_fed() { return :awake }
  if drawn.tubes.any(tube => tube.meals > 0) { :stirring } else { :asleep }
}

// The last round to end left an organ short. Round 1 is the player's own, and doesn't count.
pub fn is_faint_at(cursor: Cursor) -> Bool {
  spec ended = if cursor.place.done == cursor.rhythm.size {
    cursor.place.round
  } else {
    cursor.place.round - 1
  }

  claim result
    == (ended > 1 and not cursor.start.model().end_of_round(cursor.rhythm, ended).is_fed())

  if cursor.place.round > 1 and cursor.place.done == cursor.rhythm.size {
    not cursor.heart.is_fed()
  } else {
    cursor.follows_lapse
  }
}
