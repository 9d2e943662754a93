// Where each part of a creature's circulation goes on the drawing.
import ./anatomy { Anatomy, ChamberPlan }
import ./geometry { Arc, Point }
import ./heart { Heart }
import ./playback { Pose }
import ./tube { Color, Tube }

pub const width = 900.0
pub const height = 640.0
pub const bead_radius = 11.0
pub const badge_radius = 17.0

// The stretch at the start of a tube that's kept clear for its valve.
const valve_length = 22.0

// A latch has a stretch of its own before that, so that its bolt doesn't hide the valve.
const latch_length = 15.0

// A chamber swells with each bead. While one is on its way in or out, `fill` has a fraction.
pub fn wall_radius(fill: F64) -> F64 { 35.0 + 4.2 * fill }

pub fn full_radius(chamber: ChamberPlan) -> F64 { wall_radius(F64(chamber.capacity)) }

// Beads sit in a ring, clockwise from the top, where the next one to leave is.
pub fn socket(chamber: ChamberPlan, index: Int, fill: F64) -> Point {
  chamber.center.toward(360.0 * F64(index) / F64(chamber.capacity) - 90.0, 22.0 + 3.0 * fill)
}

// A forecast's badge is just beyond the furthest that its chamber can swell.
pub fn badge(chamber: ChamberPlan) -> Point {
  chamber.center.toward(chamber.badge_angle, full_radius(chamber) + badge_radius + 1.0)
}

// A tube runs from the center of one chamber to the center of another. Its beads are spread along
// the part that neither chamber can swell over, from `start` onward.
pub data Track { arc: Arc, start: F64, spacing: F64 }

pub fn track(anatomy: Anatomy, index: Int) -> Track {
  tube = anatomy.tubes[index]
  (from, to) = (anatomy.chambers[tube.from], anatomy.chambers[tube.to])
  arc = Arc { from: from.center, to: to.center, turn: tube.turn }
  start = full_radius(from) + valve_length + if tube.latch == :missing { 0.0 } else { latch_length }
  Track { arc, start, spacing: (arc.length() - full_radius(to) - start) / F64(tube.blood.size) }
}

pub fn Track.valve_distance(self) -> F64 { @start - valve_length / 2.0 }

pub fn Track.slot_distance(self, slot: Int) -> F64 { @start + (F64(slot) + 0.5) * @spacing }

pub fn Track.slot(self, slot: Int) -> Point { @arc.point(@slot_distance(slot)) }

// A point beside the valve. A positive offset is on the outside of the tube's bend.
pub fn Track.beside_valve(self, offset: F64) -> Point {
  outward = @arc.heading(@valve_distance()) + if @arc.turn > 0.0 { -90.0 } else { 90.0 }
  @arc.point(@valve_distance() + 12.0).toward(outward, offset)
}

// An SVG transform for a shape that's drawn at the origin, with the blood flowing to the right.
pub fn Track.placement(self, distance: F64) -> Text {
  "translate({@arc.point(distance).svg()}) rotate({@arc.heading(distance).to_fixed(1)})"
}

pub data Spot { key id: Int, point: Point, color: Color }

// Where every bead is at one instant, in the order of their ids.
pub fn spots(anatomy: Anatomy, pose: Pose) -> List<Spot> {
  var found = resting_spots(anatomy, pose.before)
  route = pose.route else return found
  targets = resting_spots(anatomy, pose.after)
  for edit spot in found {
    target = targets[spot.id]
    doorway = doorway_for(
      spot.id,
      track(anatomy, route).arc,
      pose.before.tubes[route],
      pose.after.tubes[route],
    )
    spot.point = if doorway is some(door) {
      spot.point.blend(door, pose.share).blend(door.blend(target.point, pose.share), pose.share)
    } else {
      spot.point.blend(target.point, pose.share)
    }

    if pose.has_arrived() { spot.color = target.color }
  }

  found
}

// A bead that's entering or leaving a tube swings toward the tube's end, so as not to cross a wall.
fn doorway_for(id: Int, arc: Arc, before: Tube, after: Tube) -> Point? {
  if after.beads.first()?.id == id { return arc.point(10.0) }
  if before.beads.last()?.id == id { return arc.point(arc.length() - 10.0) }
  none
}

fn resting_spots(anatomy: Anatomy, heart: Heart) -> List<Spot> {
  var found = List<Spot>()
  for index, chamber in heart.chambers {
    for position, bead in chamber.beads {
      point = socket(anatomy.chambers[index], position, F64(chamber.beads.size))
      found.push(Spot { id: bead.id, point, color: bead.color })
    }
  }

  for index, tube in heart.tubes {
    path = track(anatomy, index)
    for slot, bead in tube.beads {
      found.push(Spot { id: bead.id, point: path.slot(slot), color: bead.color })
    }
  }

  found.sorted_by(spot => spot.id)
}
