// The drawing runs a little behind the game. A move is made at once, and then shown as a beat.
import ./heart { Heart }
import ./moves { Move }

// The share of a beat in which beads move. In the rest of it, the chamber relaxes.
const flow_share = 0.8

// `hearts` has the heart before the move and then after each bead, and `routes` has the tube that
// each of those beads takes. `number` is the move's place in the player's sequence.
pub data Beat { move: Move, number: Int, hearts: List<Heart>, routes: List<Size> }

pub fn Beat.new(take before: Heart, move: Move, number: Int) -> Beat {
  var heart = before, hearts: List<Heart> = [copy before], routes = List<Size>()
  match move {
    :squeeze(chamber) => while heart.pump(chamber) is some(tube) {
      hearts.push(heart)
      routes.push(tube)
    }
    :snap(tube) => {
      heart.snap(tube)
      hearts = [heart]
    }
  }

  Beat { move, number, hearts, routes }
}

fn Beat.outcome(self) -> read Heart { @hearts[@hearts.size - 1] }

// One instant of the drawing: `share` of the way from one heart to the next, as a bead goes down
// `route`.
pub data Pose { before: Heart, after: Heart, share: F64 = 0.0, route: Size? = none }

// Colors and counts can't be part way, so they change when the beads have nearly arrived.
pub fn Pose.has_arrived(self) -> Bool { @share >= 0.6 }

pub fn Pose.heart(self) -> read Heart {
  if @has_arrived() { @after } else { @before }
}

pub fn Pose.fill(self, chamber: Size) -> F64 {
  (had, has) = (@before.chambers[chamber].beads.size, @after.chambers[chamber].beads.size)
  F64(had) + F64(has - had) * @share
}

pub type Playback {
  // The heart as it was after the last beat that finished.
  pub readonly settled: Heart,
  pub readonly beats: List<Beat> = [],
  // How far the first of the beats has got, from 0 to 1.
  progress: F64 = 0.0,
}

pub fn Playback.new(take heart: Heart) -> Playback { Playback { settled: heart } }

pub fn Playback.is_idle(self) -> Bool { @beats.is_empty() }

pub fn Playback.add(edit self, move: Move, number: Int) {
  before = if @beats.last() is some(beat) { beat.outcome() } else { @settled }
  @beats.push(Beat(before, move, number))
}

// Moves on by a share of a beat. It goes faster while beats are waiting, to keep up with the
// player.
pub fn Playback.advance(edit self, share: F64) {
  if @is_idle() { return }
  @progress += share * F64(@beats.size)
  if @progress < 1.0 { return }
  @settled = @beats.remove(0).outcome()
  @progress = 0.0
}

pub fn Playback.pose(self) -> Pose {
  beat = @beats.first() else return Pose { before: @settled, after: @settled }
  flowed = ease(min(@progress / flow_share, 1.0)) * F64(beat.routes.size)
  bead = flowed.floor().to_int_clamped(0, beat.routes.size)
  if bead == beat.routes.size {
    return Pose { before: beat.outcome(), after: beat.outcome() }
  }

  Pose {
    before: beat.hearts[bead],
    after: beat.hearts[bead + 1],
    share: flowed - F64(bead),
    route: beat.routes[bead],
  }
}

// The move that's being pressed home just now.
pub fn Playback.pressed(self) -> Move? {
  if @progress < flow_share { @beats.first()?.move } else { none }
}

fn ease(share: F64) -> F64 { share * share * (3.0 - 2.0 * share) }
