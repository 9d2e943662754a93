// The player's sequence, drawn as a cardiogram with a spike for each move.
import ./cursor { Place }
import ./moves { Move }
import ./session
import ./words

const flat_line = "M 0 32 H 60"

pub view Trace() {
  live count = session.sequence.size
  live par = session.creature.par
  live sounding = session.playback.beats.first()?.place

  <section class="trace" aria-label="Your rhythm">
    <p class="count">
      <b>{@count.with_noun("move", "moves")}</b>
      <span>
        if session.round > 1 { "Round {session.round}" } else { "Par {@par}" }
      </span>
    </p>
    <p class="place">{words.place(session.place)}</p>
    <ol>
      for number, move in session.sequence key number {
        <li class="made" class.extra={number >= @par} class.sounding={@sounding == Place { round: session.round, done: number + 1 }}>
          <Wave path={spike(move, session.strengths[number])}/>
          {words.symbol(move)}
        </li>
      }
      for _ in @count..@par { <li aria-hidden="true"><Wave path={flat_line}/></li> }
    </ol>
  </section>
}

view Wave(path: Str) {
  <svg viewBox="0 0 60 42" preserveAspectRatio="none" aria-hidden="true"><path d={path}/></svg>
}

// A squeeze is as tall as the number of beads that it moves in this round, and a snap is a square
// step.
fn spike(move: Move, beads: Int) -> Text {
  match move {
    :squeeze(_) if beads == 0 => flat_line
    :squeeze(_) => "M 0 32 H 20 l 3 3 L 29 {30 - 5 * beads} L 34 40 l 3 -8 H 42 q 5 -7 10 0 H 60"
    :snap(_) => "M 0 32 H 22 V 20 H 38 V 32 H 60"
  }
}
