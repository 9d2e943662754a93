import ./creatures { Creature }
import ./samples { spell, twin_organs }

expect choices(twin_organs(2)) == [:squeeze(0), :squeeze(1), :snap(0)]
expect are_offered(twin_organs(2), [:squeeze(1), :snap(0)])
expect not are_offered(twin_organs(2), [:squeeze(1), :snap(1)])

test "a rhythm that always takes one route leaves the other organ short" {
  expect first_lapse(twin_organs(2), [:squeeze(0), :squeeze(1)]) == Lapse { round: 1, tubes: [1] }
  expect first_lapse(twin_organs(2), []) == Lapse { round: 1, tubes: [0, 1] }
}

test "a rhythm that feeds both organs once, but doesn't refill its chamber, lapses in round 2" {
  rhythm: List<Move> = [:squeeze(0), :squeeze(1), :snap(0), :squeeze(0)]
  expect first_lapse(twin_organs(2), rhythm) == Lapse { round: 2, tubes: [1] }
}

test "a rhythm that feeds both organs in either order is steady" {
  rhythm: List<Move> = [:squeeze(0), :squeeze(1), :snap(0), :squeeze(0), :squeeze(1)]
  expect first_lapse(twin_organs(2), rhythm) is none
}

test "a rhythm can feed two rounds and lapse in the third" {
  gulper = Creature.gulper.anatomy().heart()
  expect first_lapse(gulper, spell(gulper, "ABABAC")) == Lapse { round: 3, tubes: [2] }
}

test "meals from before a rhythm began don't count toward it" {
  fed = after(twin_organs(2), [:squeeze(0), :squeeze(1), :snap(0), :squeeze(0)])
  expect fed.is_fed() and first_lapse(fed, []) == Lapse { round: 1, tubes: [0, 1] }
}

expect strengths(twin_organs(2), [:squeeze(0), :squeeze(0), :snap(0), :squeeze(1)]) == [2, 0, 0, 2]
