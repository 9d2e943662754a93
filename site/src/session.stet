// The game that's being played. Its heart is worked out afresh from the sequence of moves.
import worker
import ./advice { Flow, Hint, Shortfall }
import ./creatures { Creature }
import ./cursor { Cursor, Place }
import ./face
import ./history { History }
import ./logbook { Award }
import ./moves { Move }
import ./playback { Playback }
import ./saves

// A move is shown slowly enough to follow the first time, and more briskly as part of a rhythm.
const move_ms = 850.0
const rhythm_ms = 540.0
const rest_between_rounds = 560ms

pub var creature = saves.logbook.first_hungry() else Creature.mudpip
pub live anatomy = @creature.anatomy()
pub live start = @anatomy.heart()

live saved_sequence = saves.notebook.recall(@creature, @start)

var history = History(@saved_sequence)
pub live sequence = @history.sequence
pub live can_undo = @history.can_undo()

// The cursor is where the drawing is heading. The player's own moves are round 1.
pub var cursor = Cursor(@start, @sequence, @sequence.size)
pub live round = @cursor.place.round
pub var playback = Playback(@cursor.heart)

// The heart that the whole sequence leaves, wherever the cursor is.
pub live heart = @cursor.outcome

// A rhythm starts beating at the move that feeds the creature.
pub var is_beating = false

// A later round is beating, and the beat that ends at the cursor is still being shown.
live is_mid_beat = @is_beating and @round > 1 and not @playback.is_idle()

// The place that the trace names. While a later round beats, it's after the last beat that ended.
pub live place = if @is_mid_beat {
  Place { ..@cursor.place, done: @cursor.place.done - 1 }
} else {
  @cursor.place
}

// The chamber that was last squeezed, if nothing came of it.
pub var refused: Size? = none
pub var hint: Hint? = none

// What Show why found, for as long as the cursor stays on it.
pub var shortfall: Shortfall? = none

// The chamber that has the pointer or the focus.
pub var considered: Size? = none

pub live pose = @playback.pose()
pub live mood = face.mood(@cursor, @playback, @pose.heart())

// The cursor was last moved by adding a move to the end.
var is_playing_on = false

// The heart that the caption speaks of. That's the whole sequence's, except that it doesn't tell
// what a move on the end does before that has been shown.
pub live reported = if @is_playing_on { @pose.heart() } else { @heart }

pub live lapse = moves.first_lapse(@start, @sequence)
pub live is_steady = @heart.is_fed() and @lapse is none
pub live is_unsteady = @heart.is_fed() and @lapse is not none

live round_start = @cursor.opening
pub live strengths = moves.strengths(@round_start, @sequence)

live is_resting = @round == 1 and @playback.is_idle() and not @is_beating

pub live forecast = if @considered is some(chamber) and @is_resting {
  advice.forecast(@cursor.heart, chamber)
} else {
  List<Flow>()
}

// The cursor is in the game's own sequence, and the drawing is always on its way there.
tested claim @cursor.start == @start and @cursor.rhythm == @sequence

tested claim @playback.destination()
  == moves.after(moves.start_of_round(@start, @sequence, @round), @sequence[..@cursor.place.done])

// The trace gives each move of its round the beads that the drawing pumps for it.
tested claim every beat in @playback.beats {
  beat.place.round < @round or @strengths[beat.place.done - 1] == beat.routes.size
}

tested claim if @round == 1 { @mood != :faint }

// While a beat is being shown, the face is that beat's, however far ahead the cursor is. In a later
// round, the creature is faint just when the round before fell short.
tested claim if @playback.current_beat()?.place.round is some(shown) {
  if shown == 1 {
    @mood != :faint and (@mood == :awake) == @pose.heart().is_fed()
  } else {
    last_end = moves.after(moves.start_of_round(@start, @sequence, shown - 1), @sequence)
    @mood == if last_end.is_fed() { :awake } else { :faint }
  }
}

// No move is left unsaved.
tested claim @sequence == @saved_sequence

// However the sequence came to be on the trace, Restart can't lose what it has earned.
tested claim every award in Award.all {
  is_earned = match award {
    :fed => @heart.is_fed()
    :brief => @heart.is_fed() and @sequence.size <= @creature.par
    :steady => @is_steady
  }

  not is_earned
    or (saves.logbook.best(@creature, @start, award) is some(kept) and kept.size <= @sequence.size)
}

// A refusal or a hint is shown only while it's true of the heart that the drawing is heading for.
tested claim if @refused is some(chamber) {
  advice.forecast(@playback.destination(), chamber).is_empty()
}

tested claim if @hint is some(shown) and not @is_unsteady {
  shown == advice.hint(@playback.destination())
}

// A hint for Steady is too slow to work out again on each frame, so it's tied to its question.
tested claim if @hint is some(:steadying(..) | :out_of_reach) or seek_steady_hint.running {
  @is_unsteady and @cursor.is_at_end() and not @is_beating
}

tested claim if @shortfall is some(shown) { shown.place == @place }

pub fn best(award: Award) -> List<Move>? { saves.logbook.best(@creature, @start, award) }

pub fn consider(chamber: Size?) { @considered = chamber }

pub fn ask_for_hint() {
  if @is_steady { return }
  if @is_beating or not @cursor.is_at_end() { go_to_end() }
  @refused = none
  if not @heart.is_fed() {
    @hint = advice.hint(@heart)
  } else if @hint is none {
    seek_steady_hint()
  }
}

// The search would freeze the page, so it's left to a worker, unless that can't be loaded.
pub action seek_steady_hint() {
  skip if running

  (first, rhythm) = (@start, @sequence)
  @hint =
    await worker.run(() => advice.steady_hint(first, rhythm)) else advice.steady_hint(first, rhythm)
  @refused = none
}

pub fn show_why() {
  if not @is_unsteady { return }
  found = advice.shortfall(@start, @sequence, @lapse else panic("an unsteady rhythm has a lapse"))
  jump_to(found.place)
  @shortfall = found
}

pub fn visit(other: Creature) {
  @considered = none
  @creature = other
  load_sequence()
}

// This also forgets the edits, and ends Undo's offer of a sequence that Restart dropped.
fn load_sequence() {
  @history = History(@saved_sequence)
  follow_sequence(@sequence.size)
  settle()
}

// Follows any change that the player makes.
fn keep_sequence(done: Size) {
  saves.keep_sequence(@creature, @sequence)
  follow_sequence(done)
}

// Every change to the sequence ends here. The cursor goes after its first `done` moves.
fn follow_sequence(done: Size) {
  @cursor = Cursor(@start, @sequence, done)
  win_awards()
}

// The page may open on a sequence whose awards weren't saved, or they may go from storage later.
task win_missing_awards {
  restart on saves.outside_logbook_changes

  win_awards()
}

fn win_awards() {
  if @heart.is_fed() { saves.record_awards(@creature, @start, @sequence) }
}

// Two tabs on one creature show the same game, so that neither saves over the other's moves.
task follow_other_tab {
  restart on @saved_sequence

  if @sequence != @saved_sequence { load_sequence() }
}

pub fn restart() {
  if @sequence.is_empty() { return }
  @history.restart()
  keep_sequence(0)
  settle()
}

pub fn undo(is_repeat: Bool = false) {
  keep_sequence(@history.undo(is_repeat))
  settle()
}

// Takes away whatever was said of the place that the cursor is leaving.
fn clear_remarks() {
  @refused = none
  @hint = none
  @shortfall = none
  seek_steady_hint.stop()
}

// Drops whatever is being shown, and draws the heart at the cursor.
fn settle() {
  @playback = Playback(@cursor.heart)
  @is_beating = false
  @is_playing_on = false
  clear_remarks()
}

fn jump_to(place: Place) {
  @cursor.go_to(place)
  settle()
}

pub fn go_to_start() { jump_to(Place { round: 1, done: 0 }) }

pub fn go_to_end() { jump_to(Place { round: 1, done: @sequence.size }) }

pub fn go_after(move_number: Size) { jump_to(Place { round: @round, done: move_number }) }

// In the middle of a beat, the cursor is already one past the last beat that ended.
pub fn step_back() {
  if @is_mid_beat and @cursor.previous() is some(ended) { @cursor.go_to(ended) }
  if @cursor.previous() is some(previous) { jump_to(previous) }
}

// A beat that's under way is the one to play, so it's left to finish.
pub fn step_forward() {
  if @cursor.next() is none { return }
  if not @is_mid_beat { play_next_beat() }
  @is_beating = false
}

fn play_next_beat() {
  @cursor.forward()
  @playback.add(@cursor)
  @is_playing_on = false
  clear_remarks()
}

pub fn toggle_rhythm() {
  if @is_beating {
    go_to_end()
  } else if @heart.is_fed() {
    if not @cursor.is_at_end() { go_to_end() }
    clear_remarks()
    @is_beating = true
  }
}

// Only round 1 can be edited. In a later one, a move or Delete only leads back there.
fn leave_later_round() {
  if @is_beating { go_to_end() } else { jump_to(Place { ..@cursor.place, round: 1 }) }
}

// A squeeze that would move nothing isn't counted. The rhythm starts at a move on the end that
// feeds the creature.
pub fn play(move: Move) {
  if @round > 1 {
    leave_later_round()
    return
  }

  if move is :squeeze(chamber) and moves.is_refused(@cursor.heart, move) {
    @refused = chamber
    return
  }

  (done, was_fed) = (@cursor.place.done, @heart.is_fed())
  clear_remarks()
  @history.insert(done, move)
  keep_sequence(done + 1)
  @playback.add(@cursor)
  @is_playing_on = @cursor.is_at_end()
  if @is_playing_on and @heart.is_fed() and not was_fed { @is_beating = true }
}

pub fn delete() {
  done = @cursor.place.done
  if @round > 1 {
    leave_later_round()
  } else if done > 0 {
    @history.delete(done)
    keep_sequence(done - 1)
    settle()
  }
}

pub fn bring_back(award: Award) {
  kept = best(award) else return
  if @round > 1 { leave_later_round() }  // Undo can only put the cursor back in round 1.
  @history.replace(@cursor.place.done, kept)
  keep_sequence(@sequence.size)
  settle()
}

task repeat_sequence {
  run while @is_beating
  restart on @sequence  // A move that's added in round 1 is shown before round 2 begins.

  await finish_beats()
  loop {
    await sleep(rest_between_rounds)
    for _ in 0..@sequence.size {
      await finish_beats()
      play_next_beat()
    }

    await until @playback.is_idle()
  }
}

fn finish_beats() {
  while not @playback.is_idle() { _ = await Window.next_frame() }
}

task animate {
  run while not @playback.is_idle()

  var last_frame = await Window.next_frame()
  loop {
    now = await Window.next_frame()

    // A hidden tab gets no frames, so a long gap counts as a short one.
    elapsed_ms = min(now - last_frame, 100.0)
    @playback.advance(elapsed_ms / if @round > 1 { rhythm_ms } else { move_ms })
    last_frame = now
  }
}
