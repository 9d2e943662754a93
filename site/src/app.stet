import ./creatures { Creature }
import ./playback { Playback }
import ./stage { Stage }

var creature = Creature.mudpip

view Page() {
  <div class="page dark {@creature.name}">
    <header class="masthead">
      <h1>"Hearts " <i>"of"</i> " Odd Creatures"</h1>
      <nav aria-label="Creatures">
        for other in Creature.all {
          <button
            aria-label={other.title}
            aria-current={other == @creature}
            on.click={@creature = other}
          >
            "{Int(other) + 1}"
          </button>
        }
      </nav>
    </header>
    <main>
      <div class="tank">
        <Stage
          key={@creature}
          anatomy={@creature.anatomy()}
          pose={Playback(@creature.anatomy().heart()).pose()}
        />
      </div>
    </main>
  </div>
}
