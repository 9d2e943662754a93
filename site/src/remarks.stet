// What the page has said of the cursor's place, which lasts until the cursor leaves it.
import worker
import ./advice { Hint, Shortfall }
import ./drawing
import ./session

// The chamber that was last squeezed, if nothing came of it.
pub var refused: Size? = none
pub var hint: Hint? = none

// What Show why found.
pub var shortfall: Shortfall? = none

// A refusal or a hint is shown only while it's true of the heart that the drawing is heading for.
tested claim if @refused is some(chamber) {
  advice.forecast(drawing.playback.destination(), chamber).is_empty()
}

tested claim if @hint is some(shown) and not session.is_unsteady {
  shown == advice.hint(drawing.playback.destination())
}

pub fn refuse(chamber: Size) { @refused = chamber }

pub fn explain(take shortfall: Shortfall) { @shortfall = shortfall }

// The cursor has to be at the end of a sequence that isn't steady.
pub fn give_hint() {
  @refused = none
  if not session.is_fed {
    @hint = advice.hint(session.outcome)
  } else if @hint is none {
    seek_steady_hint()
  }
}

// The search would freeze the page, so it's left to a worker, unless that can't be loaded.
pub action seek_steady_hint() {
  skip if running

  (start, rhythm) = (session.start, session.sequence)
  @hint =
    await worker.run(() => advice.steady_hint(start, rhythm)) else advice.steady_hint(start, rhythm)
  @refused = none
}

pub fn clear() {
  @refused = none
  @hint = none
  @shortfall = none
  seek_steady_hint.stop()
}
