import ./creatures { Creature }
import ./moves

test "beads never overlap or leave the drawing" (creature: Creature, picks: List<u8>) {
  anatomy = creature.anatomy()
  choices = moves.choices(anatomy.heart())
  heart = moves.after(anatomy.heart(), picks.map(pick => choices[Int(pick) % choices.size]))
  points = resting_spots(anatomy, heart).map(spot => spot.point)
  for index, point in points {
    expect 0.0 < point.x < width and 0.0 < point.y < height
    expect points[..index].all(other => other.distance_to(point) >= 2.0 * bead_radius)
  }
}

test "every tube looks full, with no gap as wide as a bead" {
  anatomy = each(Creature.all).anatomy()
  for index in 0..anatomy.tubes.size { expect track(anatomy, index).spacing < 3.0 * bead_radius }
}

test "while a bead is pumped, those in its tube slide along it, and those in other tubes stay put" {
  anatomy = Creature.mudpip.anatomy()
  before = anatomy.heart()
  var after = anatomy.heart()
  route = after.pump(0)
  halfway = spots(anatomy, Pose { before, after, share: 0.5, route })
  (upper, lower) = (track(anatomy, 0), track(anatomy, 1))
  between = upper.arc.point(upper.slot_distance(2) + upper.spacing / 2.0)
  expect halfway[before.tubes[0].beads[2].id].point.distance_to(between) < 1.0
  expect halfway[before.tubes[1].beads[2].id].point == lower.slot(2)
}
