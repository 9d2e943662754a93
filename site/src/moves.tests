import ./samples { twin_organs }

expect choices(twin_organs(2)) == [:squeeze(0), :squeeze(1), :snap(0)]

test "a rhythm that always takes one route leaves the other organ short" {
  expect first_lapse(twin_organs(2), [:squeeze(0), :squeeze(1)]) == Lapse { round: 1, tubes: [1] }
  expect first_lapse(twin_organs(2), []) == Lapse { round: 1, tubes: [0, 1] }
}

test "a rhythm that feeds both organs once, but doesn't refill its chamber, lapses in round 2" {
  rhythm: List<Move> = [:squeeze(0), :squeeze(1), :snap(0), :squeeze(0)]
  expect first_lapse(twin_organs(2), rhythm) == Lapse { round: 2, tubes: [1] }
}

test "a rhythm that feeds both organs in either order is steady" {
  rhythm: List<Move> = [:squeeze(0), :squeeze(1), :snap(0), :squeeze(0), :squeeze(1)]
  expect first_lapse(twin_organs(2), rhythm) is none
}

expect strengths(twin_organs(2), [:squeeze(0), :squeeze(0), :snap(0), :squeeze(1)]) == [2, 0, 0, 2]
