import widgets/tooltips
import ./gallery { Gallery }
import ./panel
import ./session
import ./stage { Stage }
import ./trace { Trace }
import ./words

live status = if session.refused is some(chamber) {
  words.obstacle(session.heart, chamber)
} else if session.is_awake {
  words.verdict(session.anatomy, session.sequence.size, session.creature.par, session.lapse)
} else if session.sequence.is_empty() {
  "Press a chamber to squeeze it."
} else {
  ""
}

view Page() {
  <div class="page dark {session.creature.name}">
    <header class="masthead">
      <h1>"Hearts " <i>"of"</i> " Odd Creatures"</h1>
      <Gallery/>
    </header>
    <main>
      <div class="tank">
        <Stage key={session.creature}/>
        <p class="caption" role="status">{@status}</p>
        <Trace/>
      </div>
      <aside>
        <panel.Introduction/>
        <panel.Appetites/>
        <panel.Tools/>
        <panel.Awards/>
        if session.is_awake { <panel.Encore/> }
      </aside>
    </main>
    <tooltips.Tooltips/>
  </div>
}
