// How a creature's circulation is written down, and how that becomes a heart to play with.
import ./geometry { Point }
import ./heart { Chamber, Heart }
import ./tube { Bead, Color, Tissue, Tube }

// Blood is written as a letter for each bead, r for red and b for blue. A forecast's badge goes
// beside the chamber at `badge_angle`, in degrees clockwise from the right.
pub data ChamberPlan { center: Point, capacity: Size, blood: Text, badge_angle: F64 }

pub data TubePlan {
  from: Size,
  to: Size,
  // How far the tube bends clockwise, in degrees.
  turn: F64,
  blood: Text,
  lining: Lining = :bare,
  latch: Latch = :missing,
}

pub type Lining = bare | gill(slot: Int) | organ(OrganPlan)
pub type Latch = missing | open | shut

// An organ is drawn at `center`, on a stalk that bends by `turn` on its way from the tube.
pub data OrganPlan { kind: Organ, slot: Int, need: Int, center: Point, turn: F64 = 20.0 }

pub table Organ | label: Str {
  belly         | "Belly"
  lantern       | "Lantern"
  sun_wing      | "Sun wing"
  moon_wing     | "Moon wing"
  sting         | "Sting"
  glow          | "Glow"
  brain         | "Brain"
  snipper       | "Snipper"
  crusher       | "Crusher"
  foot          | "Foot"
  ear           | "Ear"
  song          | "Song"
  spout         | "Spout"
  ink_sac       | "Ink sac"
  egg           | "Egg"
}

pub data Anatomy { chambers: List<ChamberPlan>, tubes: List<TubePlan> }

// The heart as it is before any move. Its beads are numbered from 0.
pub fn Anatomy.heart(self) -> Heart {
  var next_id = 0, chambers = List<Chamber>(), tubes = List<Tube>()
  for plan in @chambers {
    chambers.push(Chamber { capacity: plan.capacity, beads: beads_of(plan.blood, edit next_id) })
  }

  for plan in @tubes {
    tubes.push(Tube {
      from: plan.from,
      to: plan.to,
      beads: beads_of(plan.blood, edit next_id),
      tissue: plan.lining.tissue(),
      has_latch: plan.latch != :missing,
      is_latched: plan.latch == :shut,
    })
  }

  Heart.of(chambers, tubes) else panic("a creature's heart has to be sound")
}

fn beads_of(blood: Str, edit next_id: Int) -> List<Bead> {
  var beads = List<Bead>()
  for letter in blood.bytes {
    color = match letter {
      'r' => Color.red
      'b' => Color.blue
      else => panic("blood is written with r and b")
    }

    beads.push(Bead { id: next_id, color })
    next_id += 1
  }

  beads
}

fn Lining.tissue(self) -> Tissue {
  match self {
    :bare => :bare
    :gill(slot) => :gill(slot)
    :organ(organ) => :organ(organ.slot, organ.need)
  }
}
