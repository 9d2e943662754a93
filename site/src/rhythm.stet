// Keeps time. It beats the sequence round after round, and moves the drawing on with each frame.
import ./cursor { Place }
import ./drawing
import ./remarks
import ./session

// A move is shown slowly enough to follow the first time, and more briskly as part of a rhythm.
const move_ms = 850.0
const rhythm_ms = 540.0
const rest_between_rounds = 560ms

pub var is_beating = false

// A later round is beating, and the beat that ends at the cursor is still being drawn.
pub live is_mid_beat = @is_beating and session.cursor_round > 1 and not drawing.playback.is_idle()

// The place that the trace names. That's the cursor's, except that while a later round beats, it's
// after the last beat that ended.
pub live trace_place = if @is_mid_beat {
  Place { ..session.cursor.place, done: session.cursor.place.done - 1 }
} else {
  session.cursor.place
}

pub fn start() { @is_beating = true }

// This leaves the cursor where it is, and lets any beat finish.
pub fn pause() { @is_beating = false }

pub fn play_next_beat() {
  session.forward()
  drawing.add_step()
  remarks.clear()
}

task repeat_sequence {
  run while @is_beating
  restart on session.sequence  // A move that's added in round 1 is shown before round 2 begins.

  await wait_for_still_frame()
  loop {
    await sleep(rest_between_rounds)
    for _ in 0..session.sequence.size {
      await wait_for_still_frame()
      play_next_beat()
    }

    // The rest keeps this round's end on the screen, so it's timed from the instant of that end.
    await until drawing.playback.is_idle()
  }
}

// This looks once a frame, before `animate` does, so a beat's end is drawn before the next begins.
// `await until` would go on within the same frame, and the rhythm would run a little faster.
fn wait_for_still_frame() {
  while not drawing.playback.is_idle() { _ = await Window.next_frame() }
}

task animate {
  run while not drawing.playback.is_idle()

  var last_frame = await Window.next_frame()
  loop {
    now = await Window.next_frame()

    // A hidden tab gets no frames, so a long gap counts as a short one.
    elapsed_ms = min(now - last_frame, 100.0)
    drawing.advance(elapsed_ms / if session.cursor_round > 1 { rhythm_ms } else { move_ms })
    last_frame = now
  }
}
