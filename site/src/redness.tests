import ./creatures { Creature }
import ./heart { Heart }
import ./moves
import ./samples { spell, steady_rhythm }

// The heart with every bead blue and every organ as hungry as it can be.
fn palest(heart: Heart) -> Heart {
  var chambers = heart.chambers, tubes = heart.tubes
  for edit chamber in chambers {
    for edit bead in chamber.beads { bead.color = :blue }
  }

  for edit tube in tubes {
    tube.meals = 0
    for edit bead in tube.beads { bead.color = :blue }
  }

  Heart.of(chambers, tubes) else panic("colors don't make a heart unsound")
}

// The palest heart for each way that play can fill the chambers and leave the latch.
fn every_filling(start: Heart) -> List<Heart> {
  var found: List<Heart> = [palest(start)], seen = Set.of([moves.pattern(found[0])]), done = 0
  while done < found.size {
    for move in moves.choices(start) {
      next = palest(moves.after(found[done], [move]))
      if seen.add(moves.pattern(next)) { found.push(next) }
    }

    done += 1
  }

  found
}

// Any heart that a player can reach is as rich as one of these, so `red_never_hurts` covers it.
test "however a creature's chambers have been filled, it can be fed, even with no red bead" {
  set_time_limit(120s)
  creature = each(Creature.all)
  start = creature.anatomy().heart()
  rhythm = spell(start, steady_rhythm(creature))
  snaps = moves.choices(start).filter(move => move is :snap(_))
  way_out = rhythm.repeat(6) + snaps + rhythm.repeat(6)
  for heart in every_filling(start) { expect moves.after(heart, way_out).is_fed() }
}
