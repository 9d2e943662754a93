// Follows beads from one frame to the next as a player would, going only by where they're drawn.
import math { pi }
import ./anatomy { Anatomy }
import ./geometry { Arc, Point }
import ./layout { Spot, Track }
import ./tube { Color }

// `along` is the distance from the start of the tube's arc.
type Position = chamber(Size) | tube(index: Size, along: F64)

// Positions are written to a tenth of a unit.
const rounding = 0.2

pub type Watcher {
  anatomy: Anatomy,
  tracks: List<Track>,
  spots: List<Spot> = [],
  positions: List<Position> = [],
  // How many beads have been seen to go into a tube.
  pub readonly entries: Int = 0,
}

pub fn Watcher.new(take anatomy: Anatomy) -> Watcher {
  tracks = List.filled_by(anatomy.tubes.size, index => layout.track(anatomy, index))
  Watcher { anatomy, tracks }
}

// Frames have to come often enough that no bead crosses a whole tube between two of them.
pub fn Watcher.see(edit self, take spots: List<Spot>) {
  positions = spots.map(spot => @position_of(spot.point))
  expect @spots.is_empty() or spots.size == @spots.size
  for id, was in @positions {
    @expect_forward(was, positions[id])
    if spots[id].color != @spots[id].color { @expect_recolored(spots[id]) }
    if was is :chamber(_) and positions[id] is :tube(..) { @entries += 1 }
    for other in 0..id {
      if lead(was, @positions[other]) is some(had)
          and lead(positions[id], positions[other]) is some(has) {
        expect (had > 0.0) == (has > 0.0)
      }
    }
  }

  for id, position in positions {
    for other in 0..id {
      if lead(position, positions[other]) is some(gap) { expect gap.abs() >= layout.bead_radius }
    }
  }

  @spots = spots
  @positions = positions
}

fn Watcher.expect_forward(self, was: Position, now: Position) {
  match (was, now) {
    (:chamber(from), :chamber(to)) => expect to == from
    (:chamber(from), :tube(index, _)) => expect @anatomy.tubes[index].from == from
    (:tube(index, _), :chamber(to)) => expect @anatomy.tubes[index].to == to
    (:tube(from, had), :tube(to, has)) => expect to == from and has >= had - rounding
  }
}

// A bead turns red only at a gill, and blue only at an organ.
fn Watcher.expect_recolored(self, spot: Spot) {
  :tube(index, along) = @position_of(spot.point) else panic("a bead changed color in a chamber")
  (slot, color) = match @anatomy.tubes[index].lining {
    :gill(slot) => (slot, Color.red)
    :organ(organ) => (organ.slot, Color.blue)
    :bare => panic("a bead changed color in a bare tube")
  }

  expect spot.color == color
  expect (along - @tracks[index].slot_distance(slot)).abs() < @tracks[index].spacing
}

// How far one bead is ahead of another, if they're in the same tube.
fn lead(one: Position, other: Position) -> F64? {
  if one is :tube(index, along)
      and other is :tube(other_index, other_along)
      and index == other_index {
    return along - other_along
  }

  none
}

fn Watcher.position_of(self, point: Point) -> Position {
  for index, chamber in @anatomy.chambers {
    if point.distance_to(chamber.center) <= layout.full_radius(chamber) { return :chamber(index) }
  }

  for index, track in @tracks {
    along = distance_along(track.arc, point) else continue
    if track.arc.point(along).distance_to(point) < layout.bead_radius { return :tube(index, along) }
  }

  panic("a bead at {point.svg()} is in no chamber or tube")
}

// How far along an arc a point on it is, going by the chord from its start.
fn distance_along(arc: Arc, point: Point) -> F64? {
  chord = arc.from.distance_to(point)
  if chord > arc.from.distance_to(arc.to) { return none }
  radius = arc.length() / (arc.turn.abs() * pi / 180.0)
  2.0 * radius * (chord / radius / 2.0).asin()
}
