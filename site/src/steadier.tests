import ./creatures { Creature }
import ./samples { pick_moves, spell }
import ./solver
import ./words

fn spelled(way: [Move]) -> Text { way.map(move => words.symbol(move)).join("") }

fn fewest(creature: Creature, letters: Str, most_moves: Size) -> Text? {
  start = creature.anatomy().heart()
  spelled(try solve(start, spell(start, letters), most_moves))
}

expect fewest(:mudpip, "ABAB", 8) == some("")
expect fewest(:gulper, "BABAC", 8) == some("BA")
expect fewest(:crab, "DCADBLA", 8) == some("L")
expect fewest(:whale, "BDLBABCDC", 8) == some("BABADCDL")
expect fewest(:octopus, "CADCLACBEC", 8) == some("BECBECBD")
expect fewest(:octopus, "CADCLACBEC", 7) is none
expect fewest(:octopus, "LCABDCACBEC", 8) is none
expect fewest(:octopus, "LCABDCACBEC", 9)?.size == 9

// Lists every way, shortest first and then in the order of the alphabet, and plays each in full.
fn slowly(start: Heart, rhythm: [Move], most_moves: Size) -> List<Move>? {
  offered = moves.choices(start).sorted_by(move => words.symbol(move))
  var ways: List<List<Move>> = [[]]
  for _ in 0..=most_moves {
    var longer = List<List<Move>>()
    for way in ways {
      if moves.first_lapse(start, rhythm + way) is none { return way }
      heart = moves.after(start, rhythm + way)
      for move in offered {
        if moves.after(heart, [move]) != heart { longer.push(way + [move]) }
      }
    }

    ways = longer
  }

  none
}

type Picks = List<u8> where it.size <= 6

test "the search agrees with trying every way, ties and all" (
  creature: Creature,
  before: Picks,
  after: Picks,
) {
  set_time_limit(120s)
  start = creature.anatomy().heart()
  opening = pick_moves(start, before)
  feeding = solver.solve(moves.after(start, opening)) else panic("no creature has a dead end")
  rhythm = opening + feeding + pick_moves(start, after)
  expect solve(start, rhythm, 4) == slowly(start, rhythm, 4)
}
