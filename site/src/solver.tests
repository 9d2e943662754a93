import ./samples { twin_organs }

expect solve(twin_organs(0)) == some([])
expect solve(twin_organs(2)) == some([:squeeze(0), :squeeze(1), :snap(0), :squeeze(0)])

test "an organ that wants one bead more costs a whole extra trip" {
  expect solve(twin_organs(3))?.size == 8
}

test "there's no answer if an organ can't be reached" {
  sample = twin_organs(2)
  var tubes = sample.tubes
  tubes[0].has_latch = false
  expect solve(Heart.of(sample.chambers, tubes) else panic("sound")) is none
}
