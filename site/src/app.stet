import icons { Icon }
import widgets/tooltips
import ./commands
import ./drawing
import ./gallery { Gallery }
import ./help { Help }
import ./hints
import ./panel
import ./remarks
import ./session
import ./sound
import ./stage { Stage }
import ./trace { Trace }
import ./words

// The one line under the drawing says whatever is most pressing.
fn message() -> Text {
  (move_count, par) = (session.sequence.size, session.creature.par)
  if remarks.refused is some(chamber) { return words.obstacle(session.cursor.heart, chamber) }
  if remarks.hint is some(hint) { return words.hint(hint, par - move_count) }
  if remarks.seek_steady_hint.running { return "Looking for a way to steady it…" }
  if remarks.shortfall is some(found) { return words.shortfall(session.anatomy, found) }
  if not hints.forecast.is_empty() { return words.forecast(hints.forecast) }
  if drawing.caption_heart.is_fed() {
    return words.verdict(session.anatomy, move_count, par, session.lapse)
  }

  if move_count == 0 { return "Press a chamber to squeeze it." }
  words.hunger(session.anatomy, drawing.caption_heart)
}

view Page() {
  var shows_help = false
  live longest = words.longest_caption(session.anatomy, session.start, session.creature.par)

  <div class="page dark {session.creature.name}" on.keydown={commands.press(event)}>
    <header class="masthead">
      <h1>"Hearts " <i>"of"</i> " Odd Creatures"</h1>
      <Gallery/>
      <div class="settings">
        <button
          class="ghost icon"
          aria-label="Sound"
          data-tip="Sound"
          aria-pressed={not sound.is_muted}
          on.click={sound.toggle_mute()}
        >
          <Icon name={if sound.is_muted { icons.volume_x } else { icons.volume_2 }}/>
        </button>
        <button
          class="ghost icon"
          aria-label="How to play"
          data-tip="How to play"
          on.click={@shows_help = true}
        >
          <Icon name={icons.circle_question_mark}/>
        </button>
      </div>
    </header>
    <main>
      <div class="tank">
        <Stage key={session.creature}/>
        <p class="caption" role="status" data-longest={@longest}><span>{message()}</span></p>
        <Trace/>
      </div>
      <aside>
        <panel.Introduction/>
        <panel.Appetites/>
        <panel.Tools/>
        <panel.Steps/>
        <panel.Awards/>
        if drawing.caption_heart.is_fed() { <panel.Encore/> }
      </aside>
    </main>
    if @shows_help { <Help on.close={@shows_help = false}/> }
    <tooltips.Tooltips/>
  </div>
}
