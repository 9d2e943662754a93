import ./creatures { Creature }
import ./cursor { Cursor }
import ./moves { Move }
import ./playback { Playback }
import ./samples { pick_move, pick_moves, spell, steady_rhythm }
import ./watcher { Watcher }

test "beads never overlap or leave the drawing" (creature: Creature, picks: List<u8>) {
  anatomy = creature.anatomy()
  heart = moves.after(anatomy.heart(), pick_moves(anatomy.heart(), picks))
  points = resting_spots(anatomy, heart).map(spot => spot.point)
  for index, point in points {
    expect 0.0 < point.x < width and 0.0 < point.y < height
    expect points[..index].all(other => other.distance_to(point) >= 2.0 * bead_radius)
  }
}

test "every tube looks full, with no gap as wide as a bead" {
  anatomy = each(Creature.all).anatomy()
  for index in 0..anatomy.tubes.size { expect track(anatomy, index).spacing < 3.0 * bead_radius }
}

test "while a bead is pumped, those in its tube slide along it, and those in other tubes stay put" {
  anatomy = Creature.mudpip.anatomy()
  before = anatomy.heart()
  var after = anatomy.heart()
  route = after.pump(0)
  halfway = spots(anatomy, Pose { before, after, share: 0.5, route })
  (upper, lower) = (track(anatomy, 0), track(anatomy, 1))
  between = upper.arc.point(upper.slot_distance(2) + upper.spacing / 2.0)
  expect halfway[before.tubes[0].beads[2].id].point.distance_to(between) < 1.0
  expect halfway[before.tubes[1].beads[2].id].point == lower.slot(2)
}

// Shows what's left of a playback, a small share of a beat at a time.
fn watch_to_end(edit watcher: Watcher, anatomy: Anatomy, edit playback: Playback) {
  while not playback.is_idle() {
    watcher.see(spots(anatomy, playback.pose()))
    playback.advance(0.02 / F64(playback.beats.size))
  }

  watcher.see(spots(anatomy, playback.pose()))
}

test "in every tube of every creature, beads are drawn going forward and in order" {
  creature = each(Creature.all)
  anatomy = creature.anatomy()
  rhythm = spell(anatomy.heart(), steady_rhythm(creature))
  var playback = Playback(anatomy.heart()), watcher = Watcher(anatomy)
  for done in 1..=rhythm.size { playback.add(Cursor(anatomy.heart(), rhythm, done)) }
  watch_to_end(edit watcher, anatomy, edit playback)
  expect watcher.entries == moves.strengths(anatomy.heart(), rhythm).sum()
}

type Presses = List<(u8, u8)> where it.size <= 12

test "beads are drawn going forward and in order, however moves and frames interleave" (
  creature: Creature,
  presses: Presses,
) {
  anatomy = creature.anatomy()
  var playback = Playback(anatomy.heart()), watcher = Watcher(anatomy), made = List<Move>()
  for (pick, frames) in presses {
    made.push(pick_move(anatomy.heart(), pick))
    playback.add(Cursor(anatomy.heart(), made, made.size))
    for _ in 0..frames % 32 {
      watcher.see(spots(anatomy, playback.pose()))
      playback.advance(0.04 / F64(max(playback.beats.size, 1)))
    }
  }

  watch_to_end(edit watcher, anatomy, edit playback)
  expect watcher.entries == moves.strengths(anatomy.heart(), made).sum()
}
