import ./creatures { Creature }
import ./samples { brief_rhythm, pick_moves, spell, twin_organs }
import ./words

test "no creature can be played into a dead end" (creature: Creature, picks: List<u8>) {
  start = creature.anatomy().heart()
  heart = moves.after(start, pick_moves(start, picks))
  expect heart.is_fed() or hint(heart) is :next(..)
}

test "a hint says so if an organ can't be reached" {
  sample = twin_organs(2)
  var tubes = sample.tubes
  tubes[0].has_latch = false
  advice = hint(Heart.of(sample.chambers, tubes) else panic("sound"))
  expect words.hint(advice, 4) == "Nothing will feed it from here. Undo, or restart."
}

test "any sequence that feeds but isn't steady has a move to blame, going by its meters" (
  creature: Creature,
  picks: List<u8>,
) {
  start = creature.anatomy().heart()
  sequence = spell(start, brief_rhythm(creature)) + pick_moves(start, picks)
  lapse = moves.first_lapse(start, sequence) else return
  found = shortfall(start, sequence, lapse)
  :organ(_, need) = start.tubes[lapse.tubes[0]].tissue else panic("only an organ goes short")
  rises = [lapse.round - 1, lapse.round].map(round => {
    opening = moves.start_of_round(start, sequence, round)
    meters = [found.place.done - 1, found.place.done].map(
      done => min(moves.after(opening, sequence[..done]).tubes[lapse.tubes[0]].meals, need)
    )
    meters[1] - meters[0]
  })

  expect rises == [found.gave, found.gives] and found.gives < found.gave
}
