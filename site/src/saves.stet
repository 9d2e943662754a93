// What the browser keeps, which all of its tabs share.
import storage
import ./creatures { Creature }
import ./heart { Heart }
import ./logbook { Logbook }
import ./moves { Move }
import ./notebook { Notebook }
import ./salvage

// How often something else, such as another tab, has changed the logbook.
pub var outside_logbook_changes = 0

live logbook_slot = storage.slot(
  "logbook",
  Logbook {},
  from_text: salvage.read_logbook,
  on.outside_change: @outside_logbook_changes += 1,
)

live notebook_slot = storage.slot("notebook", Notebook {}, from_text: salvage.read_notebook)

pub live logbook = @logbook_slot.value
pub live notebook = @notebook_slot.value

// Each of these changes the newest text that's saved, so it can't undo another tab's work.
pub fn keep_sequence(creature: Creature, sequence: [Move]) {
  @notebook_slot.change(it => it.keep(creature, sequence))
}

pub fn record_awards(creature: Creature, start: Heart, sequence: [Move]) {
  @logbook_slot.change(it => it.record(creature, start, sequence))
}
