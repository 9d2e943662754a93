// The game that's being played. All that it stores is a creature and a sequence of moves.
import ./creatures { Creature }
import ./moves { Move }
import ./playback { Playback }

// A move is shown slowly enough to follow the first time, and more briskly as part of a rhythm.
const move_ms = 850.0
const rhythm_ms = 560.0

pub var creature = Creature.mudpip
pub var sequence: List<Move> = []
pub var playback = Playback(Creature.mudpip.anatomy().heart())

// While the sequence is beating as a rhythm, this counts the beats that have been added to it.
var repeats: Int? = none

// The chamber that was last squeezed, if nothing came of it.
pub var refused: Size? = none

pub live anatomy = @creature.anatomy()
pub live start = @anatomy.heart()
pub live heart = moves.after(@start, @sequence)
pub live pose = @playback.pose()
pub live is_beating = @repeats is not none

// The creature is fed, and the drawing has caught up with that.
pub live is_awake = @heart.is_fed() and @pose.heart().is_fed()

pub fn visit(other: Creature) {
  @creature = other
  restart()
}

pub fn restart() {
  @sequence = []
  settle()
}

pub fn undo() {
  _ = @sequence.pop()
  settle()
}

// Drops whatever is being shown, and draws the heart as the sequence leaves it.
fn settle() {
  @playback = Playback(@heart)
  @refused = none
  @repeats = none
}

pub fn toggle_rhythm() {
  if @is_beating { settle() } else if @heart.is_fed() { @repeats = 0 }
}

// A squeeze that would move nothing isn't counted. The move that feeds the creature starts its
// rhythm.
pub fn play(move: Move) {
  if @is_beating { return }
  if move is :squeeze(chamber) and moves.after(@heart, [move]) == @heart {
    @refused = chamber
    return
  }

  was_fed = @heart.is_fed()
  @refused = none
  @playback.add(move, @sequence.size)
  @sequence.push(move)
  if @heart.is_fed() and not was_fed { @repeats = 0 }
}

fn advance(elapsed_ms: F64) {
  @playback.advance(elapsed_ms / if (@repeats else 0) > 0 { rhythm_ms } else { move_ms })
  if @playback.is_idle() and @repeats is some(count) {
    number = count % @sequence.size
    @playback.add(@sequence[number], number)
    @repeats = count + 1
  }
}

task animate {
  run while @is_beating or not @playback.is_idle()

  var last_frame = await Window.next_frame()
  loop {
    now = await Window.next_frame()

    // A hidden tab gets no frames, so a long gap counts as a short one.
    advance(min(now - last_frame, 100.0))
    last_frame = now
  }
}
