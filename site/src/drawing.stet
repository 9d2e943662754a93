// What's on the screen, which is always on its way to the cursor. `rhythm` moves it on.
import ./face
import ./moves
import ./playback { Playback }
import ./session

pub var playback = Playback(session.cursor.heart)
pub live pose = @playback.pose()
pub live mood = face.mood(session.cursor, @playback, @pose.heart())

// The cursor was last moved by adding a move to the end.
var is_playing_on = false

// The heart that the caption speaks of. That's the whole sequence's, except that it doesn't tell
// what a move on the end does before that has been drawn.
pub live caption_heart = if @is_playing_on { @pose.heart() } else { session.outcome }

// The drawing is heading for the cursor's heart.
tested claim @playback.destination() == moves.after(
  moves.start_of_round(session.start, session.sequence, session.cursor_round),
  session.sequence[..session.cursor.place.done],
)

// The trace gives each move of its round the beads that the drawing pumps for it.
tested claim every beat in @playback.beats {
  beat.place.round < session.cursor_round
    or session.cursor_strengths[beat.place.done - 1] == beat.routes.size
}

tested claim if session.cursor_round == 1 { @mood != :faint }

// While a beat is being drawn, the face is that beat's, however far ahead the cursor is. In a later
// round, the creature is faint just when the round before fell short.
tested claim if @playback.current_beat()?.place.round is some(round) {
  if round == 1 {
    @mood != :faint and (@mood == :awake) == @pose.heart().is_fed()
  } else {
    last_end = moves.after(
      moves.start_of_round(session.start, session.sequence, round - 1),
      session.sequence,
    )
    @mood == if last_end.is_fed() { :awake } else { :faint }
  }
}

// Drops any beats, and draws the heart at the cursor.
pub fn jump() {
  @playback = Playback(session.cursor.heart)
  @is_playing_on = false
}

// Adds the beat that the cursor has just stepped over.
pub fn add_step() {
  @playback.add(session.cursor)
  @is_playing_on = false
}

// Adds the beat of a move that the player has just made.
pub fn add_move() {
  @playback.add(session.cursor)
  @is_playing_on = session.cursor.is_at_end()
}

pub fn advance(share_of_beat: F64) { @playback.advance(share_of_beat) }
