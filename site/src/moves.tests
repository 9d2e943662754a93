import ./samples { twin_organs }

expect choices(twin_organs(2)) == [:squeeze(0), :squeeze(1), :snap(0)]

test "a rhythm that never refills its chamber starves everything" {
  expect starved_by(twin_organs(2), [:squeeze(0)]) == [0, 1]
  expect starved_by(twin_organs(2), []) == [0, 1]
}

test "a rhythm that always takes one route starves the other" {
  expect starved_by(twin_organs(2), [:squeeze(0), :squeeze(1)]) == [1]
}

test "a rhythm that feeds each organ on every other pass starves neither" {
  expect starved_by(twin_organs(2), [:squeeze(0), :squeeze(1), :snap(0)]) == []
}

expect strengths(twin_organs(2), [:squeeze(0), :squeeze(0), :snap(0), :squeeze(1)]) == [2, 0, 0, 2]
