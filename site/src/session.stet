// The game that's being played. Its heart is worked out afresh from the sequence of moves.
import storage
import ./advice { Flow, Hint }
import ./creatures { Creature }
import ./history { History }
import ./logbook { Logbook }
import ./moves { Move }
import ./notebook { Notebook }
import ./playback { Playback }

// A move is shown slowly enough to follow the first time, and more briskly as part of a rhythm.
const move_ms = 850.0
const rhythm_ms = 540.0
const rest_between_rounds = 560ms

live saved_logbook = storage.slot("logbook", Logbook {})
pub live logbook = @saved_logbook.value

pub var creature = @logbook.first_hungry() else Creature.mudpip
pub live anatomy = @creature.anatomy()
pub live start = @anatomy.heart()

live saved_notebook = storage.slot("notebook", Notebook {})
live saved_sequence = @saved_notebook.value.recall(@creature, @start)

var history = History(@saved_sequence)
pub live sequence = @history.sequence
pub live can_undo = @history.can_undo()
pub live heart = moves.after(@start, @sequence)
pub var playback = Playback(@heart)

// A rhythm starts beating at the move that feeds the creature. The player's own moves are round 1.
pub var is_beating = false
pub var round = 1

// The heart as it was when that round began.
var round_start = @start

// The last round to end left an organ short.
pub var is_faint = false

// The chamber that was last squeezed, if nothing came of it.
pub var refused: Size? = none
pub var hint: Hint? = none

// The chamber that has the pointer or the focus.
pub var considered: Size? = none

pub live pose = @playback.pose()

// The creature is fed, and the drawing has caught up with that.
pub live is_awake = @heart.is_fed() and (@round > 1 or @pose.heart().is_fed())

pub live lapse = moves.first_lapse(@start, @sequence)

pub live strengths = moves.strengths(@round_start, @sequence)

pub live forecast = if @considered is some(chamber) and @playback.is_idle() and not @is_beating {
  advice.forecast(@heart, chamber)
} else {
  List<Flow>()
}

// The drawing is always on its way to the heart that the game has, and in a later round, to the one
// that `lapse` was judged by.
tested claim if @round == 1 { @playback.destination() == @heart }

tested claim if @round > 1 and @playback.beats.last() is some(beat) {
  opening = moves.start_of_round(@start, @sequence, @round)
  @playback.destination() == moves.after(opening, @sequence[..beat.number + 1])
}

// The trace gives each move the beads that the drawing pumps for it.
tested claim every beat in @playback.beats { @strengths[beat.number] == beat.routes.size }

// While a beat is being shown, the creature is faint just when the round before fell short.
tested claim if @round == 1 { not @is_faint }

tested claim if @round > 1 and not @playback.is_idle() {
  last_end = moves.after(moves.start_of_round(@start, @sequence, @round - 1), @sequence)
  @is_faint == not last_end.is_fed()
}

// No move is left unsaved.
tested claim @sequence == @saved_sequence

// A refusal or a hint is shown only while it's true of the heart that the drawing is heading for.
tested claim if @refused is some(chamber) {
  advice.forecast(@playback.destination(), chamber).is_empty()
}

tested claim if @hint is some(shown) { shown == advice.hint(@playback.destination()) }

pub fn consider(chamber: Size?) { @considered = chamber }

pub fn ask_for_hint() {
  if @heart.is_fed() { return }
  @refused = none
  @hint = advice.hint(@heart)
}

pub fn visit(other: Creature) {
  @considered = none
  @creature = other
  load_sequence()
}

// Two tabs on one creature show the same game, so that neither saves over the other's moves.
task follow_other_tab {
  restart on @saved_sequence

  if @sequence != @saved_sequence { load_sequence() }
}

// This also ends Undo's offer of a sequence that Restart dropped.
fn load_sequence() {
  @history = History(@saved_sequence)
  settle()
}

fn save_sequence() {
  (played, made) = (@creature, @sequence)
  @saved_notebook.change(it => it.keep(played, made))
}

pub fn restart() {
  if @sequence.is_empty() { return }
  @history.restart()
  save_sequence()
  settle()
}

pub fn undo(is_repeat: Bool = false) {
  @history.undo(is_repeat)
  save_sequence()
  settle()
}

// Drops whatever is being shown, and draws the heart as the sequence leaves it.
fn settle() {
  @playback = Playback(@heart)
  @refused = none
  @hint = none
  @is_beating = false
  @round = 1
  @round_start = @start
  @is_faint = false
}

pub fn toggle_rhythm() {
  if @is_beating {
    settle()
  } else if @heart.is_fed() {
    @refused = none
    @is_beating = true
  }
}

// A squeeze that would move nothing isn't counted. The move that feeds the creature starts its
// rhythm.
pub fn play(move: Move) {
  // Round 1 is still the player's own. After that, a press only stops the rhythm.
  if @round > 1 {
    settle()
    return
  }

  if move is :squeeze(chamber) and moves.after(@heart, [move]) == @heart {
    @refused = chamber
    return
  }

  was_fed = @heart.is_fed()
  @refused = none
  @hint = none
  @playback.add(move, @sequence.size)
  @history.add(move)
  save_sequence()
  if not @heart.is_fed() { return }
  record_success()
  if not was_fed { @is_beating = true }
}

fn record_success() {
  (fed, move_count, is_steady) = (@creature, @sequence.size, @lapse is none)
  @saved_logbook.change(it => it.record(fed, move_count, is_steady))
}

task repeat_sequence {
  run while @is_beating
  restart on @sequence  // A move that's added in round 1 is shown before round 2 begins.

  await finish_beats()
  loop {
    await sleep(rest_between_rounds)
    @round_start = @playback.settled
    @round_start.digest()
    @playback = Playback(@round_start)
    @refused = none
    @round += 1
    for number in 0..@sequence.size {
      await finish_beats()
      @playback.add(@sequence[number], number)
    }

    // The face changes on the very frame that the last beat ends.
    await until @playback.is_idle()
    @is_faint = not @playback.settled.is_fed()
  }
}

fn finish_beats() {
  while not @playback.is_idle() { _ = await Window.next_frame() }
}

task animate {
  run while not @playback.is_idle()

  var last_frame = await Window.next_frame()
  loop {
    now = await Window.next_frame()

    // A hidden tab gets no frames, so a long gap counts as a short one.
    elapsed_ms = min(now - last_frame, 100.0)
    @playback.advance(elapsed_ms / if @round > 1 { rhythm_ms } else { move_ms })
    last_frame = now
  }
}
