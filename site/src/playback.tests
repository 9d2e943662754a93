import ./creatures { Creature }
import ./samples { pick_move, spell, twin_organs }

test "a squeeze is shown a bead at a time" {
  var playback = Playback(twin_organs(2))
  playback.add(Cursor(twin_organs(2), [:squeeze(0)], 1))
  playback.advance(0.2)
  expect playback.pose().route == some(0)
  expect (playback.pose().fill(0).to_fixed(2), playback.pose().fill(1).to_fixed(2))
    == ("1.69", "0.31")
  playback.advance(0.7)
  expect playback.pose().route is none and playback.pressed() is none
  expect playback.pose().fill(1) == 2.0 and not playback.is_idle()
  playback.advance(0.2)
  expect playback.is_idle()
}

test "however moves and frames interleave, the drawing ends where the game is" (
  creature: Creature,
  steps: List<(u8, u8)>,
) {
  start = creature.anatomy().heart()
  var heart = copy start, playback = Playback(start), made = List<Move>()
  for (pick, pause) in steps {
    move = pick_move(heart, pick)
    moves.play(edit heart, move)
    made.push(move)
    playback.add(Cursor(start, made, made.size))
    playback.advance(F64(pause) / 200.0)
  }

  while not playback.is_idle() { playback.advance(0.5) }
  expect playback.pose().heart() == heart
}

test "a later round's first beat empties the meters, once the beat before it has been shown" {
  start = Creature.mudpip.anatomy().heart()
  var cursor = Cursor(start, spell(start, "ABAB"), 3), playback = Playback(cursor.heart)
  for _ in 0..2 {
    cursor.forward()
    playback.add(cursor)
  }

  playback.advance(0.45)
  expect playback.pose().heart().tubes[1].meals == 8
  expect playback.current_beat()?.place == Place { round: 1, done: 4 }
  playback.advance(0.1)
  expect playback.pose().heart().tubes[1].meals == 0 and playback.pressed() == some(:squeeze(0))
  expect playback.current_beat()?.place == Place { round: 2, done: 1 }
}
