import ./heart { Heart }
import ./moves
import ./samples { pick_moves, spell, steady_rhythm }
import ./solver

test "par is the fewest moves, and the solver's answer goes on feeding every organ on repeat" {
  creature = each(Creature.all)
  start = creature.anatomy().heart()
  solution = solver.solve(start) else panic("{creature.name} can't be fed")
  expect solution.size == creature.par
  warmed_up = moves.after(start, List.filled(20, solution).flat_map(round => round))
  later = moves.after(warmed_up, List.filled(4, solution).flat_map(round => round))
  for index, tube in later.tubes {
    if tube.tissue is :organ(..) { expect tube.meals > warmed_up.tubes[index].meals }
  }
}

test "every creature has a steady rhythm" {
  creature = each(Creature.all)
  var heart = creature.anatomy().heart()
  rhythm = spell(heart, steady_rhythm(creature))
  expect moves.first_lapse(heart, rhythm) is none

  // This doesn't rely on patterns, as `first_lapse` does.
  for _ in 0..30 {
    heart = moves.after(heart, rhythm)
    expect heart.is_fed()
    heart.digest()
  }
}

fn sorted_ids(heart: Heart) -> List<Int> {
  beads =
    heart.chambers.flat_map(chamber => chamber.beads) + heart.tubes.flat_map(tube => tube.beads)
  beads.map(bead => bead.id).sorted()
}

test "whatever is played, each bead is in just one place" (creature: Creature, picks: List<u8>) {
  start = creature.anatomy().heart()
  ids = sorted_ids(moves.after(start, pick_moves(start, picks)))
  expect ids == List.filled_by(sorted_ids(start).size, id => id)
}

test "every gill and organ sits on a bead of the color that it makes" {
  for tube in each(Creature.all).anatomy().heart().tubes {
    if tube.tissue is :gill(slot) { expect tube.beads[slot].color == :red }
    if tube.tissue is :organ(slot, _) { expect tube.beads[slot].color == :blue }
  }
}

expect Creature.mudpip.next() == some(:gulper)
expect Creature.octopus.next() is none

test "no creature has more than one latch" {
  expect each(Creature.all).anatomy().heart().tubes.count(tube => tube.has_latch) <= 1
}
