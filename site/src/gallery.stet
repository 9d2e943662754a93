// The row of portraits that leads to each creature, and shows the awards won there.
import icons { Icon }
import ./bodies { Body }
import ./creatures { Creature }
import ./editing
import ./layout
import ./logbook { Award }
import ./saves
import ./session

pub view Gallery() {
  <nav class="gallery" aria-label="Creatures">
    for creature in Creature.all { <Portrait creature={creature}/> }
  </nav>
}

view Portrait(creature: Creature) {
  <button
    class="plain portrait"
    aria-label={creature.title}
    aria-description="{saves.logbook.award_count(creature)} of 3 hearts"
    aria-current={creature == session.creature}
    data-tip={creature.title}
    on.click={if creature != session.creature { editing.visit(creature) }}
  >
    <svg class="likeness" viewBox="0 0 {layout.width} {layout.height}">
      <Body
        creature={creature}
        mood={if saves.logbook.has(creature, :fed) { :awake } else { :asleep }}
      />
    </svg>
    <span class="portrait-awards">
      for award in Award.all {
        <Icon name={icons.heart} class="award" class.won={saves.logbook.has(creature, award)}/>
      }
    </span>
  </button>
}
