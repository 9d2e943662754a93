// The help that the player asks for: a forecast, Hint and Show why.
import ./advice { Flow }
import ./drawing
import ./remarks
import ./rhythm
import ./session
import ./stepping

// The chamber that has the pointer or the focus.
var considered: Size? = none

live is_resting = session.cursor_round == 1 and drawing.playback.is_idle() and not rhythm.is_beating

pub live forecast = if @considered is some(chamber) and @is_resting {
  advice.forecast(session.cursor.heart, chamber)
} else {
  List<Flow>()
}

// A hint for Steady is too slow to work out again on each frame, so it's tied to its question.
tested claim if remarks.hint is some(:steadying(..) | :out_of_reach)
    or remarks.seek_steady_hint.running {
  session.is_unsteady and session.cursor.is_at_end() and not rhythm.is_beating
}

tested claim if remarks.shortfall is some(shown) { shown.place == rhythm.trace_place }

pub fn consider(chamber: Size?) { @considered = chamber }

pub fn ask_for_hint() {
  if session.is_steady { return }
  if rhythm.is_beating or not session.cursor.is_at_end() { stepping.go_to_end() }
  remarks.give_hint()
}

pub fn show_why() {
  if not session.is_unsteady { return }
  lapse = session.lapse else panic("an unsteady rhythm has a lapse")
  found = advice.shortfall(session.start, session.sequence, lapse)
  stepping.jump_to(found.place)
  remarks.explain(found)
}
