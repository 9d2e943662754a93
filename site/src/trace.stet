// The player's sequence, drawn as a cardiogram with a spike for each move.
import page
import ./drawing
import ./moves { Move }
import ./rhythm
import ./session
import ./stepping
import ./words

const flat_line = "M 0 32 H 60"

// These are in pixels, as the style sheets have them.
const narrowest_spike = 24
const widest_page = 1560

pub view Trace() {
  live count = session.sequence.size
  live par = session.creature.par
  live sounding = if drawing.playback.current_beat() is some(beat)
      and beat.place.round == session.cursor_round {
    beat.place.done
  } else {
    0
  }

  live done = rhythm.trace_place.done

  // Only the trace is scrolled, and never the page, so that no button moves from under a finger.
  task keep_cursor_in_sight {
    restart on @done, @count, session.creature

    loop {
      await next_draw()
      if not surely_fits(@count) { scroll_to_cursor() }
      await Window.wait_for(["resize"])
    }
  }

  <section class="trace" aria-label="Your rhythm">
    <p class="count">
      <b>{@count.with_noun("move", "moves")}</b>
      <span>"Par {@par}"</span>
    </p>
    <p class="place">{words.place(rhythm.trace_place)}</p>
    <ol id="spikes" class.at-start={@done == 0}>
      for number, move in session.sequence key number {
        <li class="made" class.extra={number >= @par} class.sounding={@sounding == number + 1}>
          // The arrow keys reach every place, so Tab doesn't stop at each spike.
          <button
            class="plain"
            tabindex="-1"
            aria-label="Move {number + 1}, {words.symbol(move)}"
            on.click={stepping.go_after(number + 1)}
          >
            <Wave path={spike(move, session.cursor_strengths[number])}/>
            {words.symbol(move)}
          </button>
          if number + 1 == max(@done, 1) { <i class="cursor"></i> }
        </li>
      }
      for number in @count..@par {
        <li aria-hidden="true">
          <Wave path={flat_line}/>
          if number == 0 { <i class="cursor"></i> }
        </li>
      }
    </ol>
  </section>
}

// Measuring takes a layout, so it's skipped for a short trace. Its frame is always more than a
// third of the page.
fn surely_fits(count: Int) -> Bool {
  count * narrowest_spike <= min(Window.size().0, widest_page) / 3
}

// Centers the cursor if it's out of sight, or too near an edge to show the spike beside it.
fn scroll_to_cursor() {
  (some(frame), some(first), some(cursor)) =
    (page.rect("#spikes"), page.rect("#spikes li"), page.rect("#spikes .cursor")) else return
  if frame.x + first.width <= cursor.x <= frame.x + frame.width - first.width { return }
  left = cursor.x - first.x - frame.width / 2.0
  Window.scroll("spikes", left.to_int() else panic("a box has a size"), 0)
}

view Wave(path: Str) {
  <svg viewBox="0 0 60 42" preserveAspectRatio="none" aria-hidden="true"><path d={path}/></svg>
}

// A squeeze is as tall as the number of beads that it moves in this round, and a snap is a square
// step.
fn spike(move: Move, beads: Int) -> Text {
  match move {
    :squeeze(_) if beads == 0 => flat_line
    :squeeze(_) => "M 0 32 H 20 l 3 3 L 29 {30 - 5 * beads} L 34 40 l 3 -8 H 42 q 5 -7 10 0 H 60"
    :snap(_) => "M 0 32 H 22 V 20 H 38 V 32 H 60"
  }
}
