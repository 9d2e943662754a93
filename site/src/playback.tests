import ./creatures { Creature }
import ./cursor { Place }
import ./samples { pick_move, twin_organs }

test "a squeeze is shown a bead at a time" {
  var playback = Playback(twin_organs(2))
  playback.add(:squeeze(0), Place { round: 1, done: 1 })
  playback.advance(0.2)
  expect playback.pose().route == some(0)
  expect (playback.pose().fill(0).to_fixed(2), playback.pose().fill(1).to_fixed(2))
    == ("1.69", "0.31")
  playback.advance(0.7)
  expect playback.pose().route is none and playback.pressed() is none
  expect playback.pose().fill(1) == 2.0 and not playback.is_idle()
  playback.advance(0.2)
  expect playback.is_idle()
}

test "however moves and frames interleave, the drawing ends where the game is" (
  creature: Creature,
  steps: List<(u8, u8)>,
) {
  var heart = creature.anatomy().heart(), playback = Playback(heart)
  for (pick, pause) in steps {
    move = pick_move(heart, pick)
    moves.play(edit heart, move)
    playback.add(move, Place { round: 1, done: 1 })
    playback.advance(F64(pause) / 200.0)
  }

  while not playback.is_idle() { playback.advance(0.5) }
  expect playback.pose().heart() == heart
}

test "a later round's first beat empties the meters, once the beat before it has been shown" {
  var playback = Playback(twin_organs(2))
  playback.add(:squeeze(0), Place { round: 1, done: 1 })
  playback.add(:squeeze(1), Place { round: 2, done: 1 })
  playback.advance(0.45)
  expect playback.pose().heart().tubes[0].meals == 2
  playback.advance(0.1)
  expect playback.pose().heart().tubes[0].meals == 0 and playback.pressed() == some(:squeeze(1))
}
