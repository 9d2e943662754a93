import ./creatures { Creature }
import ./moves

test "beads never overlap or leave the drawing" (creature: Creature, picks: List<u8>) {
  anatomy = creature.anatomy()
  choices = moves.choices(anatomy.heart())
  heart = moves.after(anatomy.heart(), picks.map(pick => choices[Int(pick) % choices.size]))
  points = spots(anatomy, heart).map(spot => spot.point)
  for index, point in points {
    expect 0.0 < point.x < width and 0.0 < point.y < height
    expect points[..index].all(other => other.distance_to(point) >= 2.0 * bead_radius)
  }
}

test "every tube looks full, with no gap as wide as a bead" {
  anatomy = each(Creature.all).anatomy()
  for index in 0..anatomy.tubes.size { expect track(anatomy, index).spacing < 3.0 * bead_radius }
}
