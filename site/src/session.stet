// The game that's being played. All that it stores is a creature and a sequence of moves.
import ./creatures { Creature }
import ./moves { Move }
import ./playback { Playback }

const beat_ms = 850.0

pub var creature = Creature.mudpip
pub var sequence: List<Move> = []
pub var playback = Playback(Creature.mudpip.anatomy().heart())

// The chamber that was last squeezed, if nothing came of it.
pub var refused: Size? = none

pub live anatomy = @creature.anatomy()
pub live start = @anatomy.heart()
pub live heart = moves.after(@start, @sequence)
pub live pose = @playback.pose()

pub fn visit(other: Creature) {
  @creature = other
  restart()
}

pub fn restart() {
  @sequence = []
  settle()
}

pub fn undo() {
  _ = @sequence.pop()
  settle()
}

// Drops whatever is being shown, and draws the heart as the sequence leaves it.
fn settle() {
  @playback = Playback(@heart)
  @refused = none
}

// A squeeze that would move nothing isn't counted.
pub fn play(move: Move) {
  if move is :squeeze(chamber) and moves.after(@heart, [move]) == @heart {
    @refused = chamber
    return
  }

  @refused = none
  @playback.add(move, @sequence.size)
  @sequence.push(move)
}

task animate {
  run while not @playback.is_idle()

  var last_frame = await Window.next_frame()
  loop {
    now = await Window.next_frame()

    // A hidden tab gets no frames, so a long gap counts as a short one.
    @playback.advance(min(now - last_frame, 100.0) / beat_ms)
    last_frame = now
  }
}
