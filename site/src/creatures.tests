import ./heart { Heart }
import ./moves
import ./solver

test "par is the fewest moves, and a steady rhythm can be that short" {
  creature = each(Creature.all)
  start = creature.anatomy().heart()
  solution = solver.solve(start) else panic("{creature.name} can't be fed")
  expect solution.size == creature.par
  expect moves.starved_by(start, solution) == []
}

fn sorted_ids(heart: Heart) -> List<Int> {
  beads =
    heart.chambers.flat_map(chamber => chamber.beads) + heart.tubes.flat_map(tube => tube.beads)
  beads.map(bead => bead.id).sorted()
}

test "whatever is played, each bead is in just one place" (creature: Creature, picks: List<u8>) {
  start = creature.anatomy().heart()
  choices = moves.choices(start)
  ids = sorted_ids(moves.after(start, picks.map(pick => choices[Int(pick) % choices.size])))
  expect ids == List.filled_by(sorted_ids(start).size, id => id)
}

test "every gill and organ sits on a bead of the color that it makes" {
  for tube in each(Creature.all).anatomy().heart().tubes {
    if tube.tissue is :gill(slot) { expect tube.beads[slot].color == :red }
    if tube.tissue is :organ(slot, _) { expect tube.beads[slot].color == :blue }
  }
}

expect Creature.mudpip.next() == some(:gulper)
expect Creature.octopus.next() is none

test "no creature has more than one latch" {
  expect each(Creature.all).anatomy().heart().tubes.count(tube => tube.has_latch) <= 1
}
