import ./creatures { Creature }
import ./panel
import ./session
import ./stage { Stage }
import ./trace { Trace }
import ./words

live status = if session.refused is some(chamber) {
  words.obstacle(session.heart, chamber)
} else if session.is_awake and session.is_beating {
  "Every organ is fed. This is your rhythm, beating over and over."
} else if session.is_awake {
  "Add more moves to the rhythm, or set it beating."
} else if session.sequence.is_empty() {
  "Press a chamber to squeeze it."
} else {
  ""
}

view Page() {
  <div class="page dark {session.creature.name}">
    <header class="masthead">
      <h1>"Hearts " <i>"of"</i> " Odd Creatures"</h1>
      <nav aria-label="Creatures">
        for other in Creature.all {
          <button
            aria-label={other.title}
            aria-current={other == session.creature}
            on.click={session.visit(other)}
          >
            "{Int(other) + 1}"
          </button>
        }
      </nav>
    </header>
    <main>
      <div class="tank">
        <Stage key={session.creature}/>
        <p class="caption" role="status">{@status}</p>
        <Trace/>
      </div>
      <aside>
        <panel.Introduction/>
        <panel.Appetites/>
        if session.is_awake { <panel.RhythmButton/> }
        <panel.Tools/>
      </aside>
    </main>
  </div>
}
