// The drawing runs a little behind the game. A move is made at once, and then shown as a beat.
import ./cursor { Cursor, Place }
import ./heart { Heart }
import ./moves { Move }
import ./rules { Model }

// The share of a beat in which beads move. In the rest of it, the chamber relaxes.
const flow_share = 0.8

// `hearts` has the heart before the move and then after each bead, and `routes` has the tube that
// each of those beads takes. `place` is where in the rhythm the beat ends.
pub type Beat {
  move: Move,
  pub readonly place: Place,
  // This is the cursor's own, which may have gone on to a later round before the beat is drawn.
  pub readonly follows_lapse: Bool,
  hearts: List<Heart>,
  pub readonly routes: List<Size>,
}
  claim @hearts.size == @routes.size + 1
  claim every bead, route in @routes {
    @move is :squeeze(chamber) and is_step(@hearts[bead], @hearts[bead + 1], chamber, route)
  }

// The one heart leads to the other as a bead leaves the chamber by the route that the rules give.
spec fn is_step(before: Heart, after: Heart, chamber: Int, route: Int) -> Bool {
  before.model().route(chamber) == some(route)
    and after.model() == before.model().pumped(chamber, route)
}

// The beat takes up from this heart, and ends where the rules say that its move does. A snap moves
// no bead, so it's shown at once. A later round begins with every organ hungry.
spec fn Beat.follows(self, last: Model) -> Bool {
  before = if @place.round > 1 and @place.done == 1 { last.digested() } else { last }
  @outcome().model() == before.played(@move) and (@move is :snap(_) or @hearts[0].model() == before)
}

spec fn Beat.ends_at(self, cursor: Cursor) -> Bool {
  @place == cursor.place
    and cursor.rhythm.get(@place.done - 1) == some(@move)
    and @follows_lapse == cursor.follows_lapse
}

fn Beat.new(take before: Heart, cursor: Cursor) -> Beat {
  require cursor.place.done >= 1
  claim result.follows((old before).model()) and result.ends_at(cursor)
  claim terminates

  (move, place) = (cursor.rhythm[cursor.place.done - 1], cursor.place)
  var heart = before
  if place.opens_round() { heart.digest() }
  spec first = heart.model()
  var hearts: List<Heart> = [copy heart], routes = List<Size>()
  match move {
    :squeeze(chamber) => while heart.pump(chamber) is some(tube) {
      invariant hearts.size == routes.size + 1 and hearts[routes.size] == heart
      invariant hearts[0].model() == first
        and heart.model().squeezed(chamber) == first.squeezed(chamber)
      decreases heart.chambers[chamber].beads.size

      hearts.push(heart)
      routes.push(tube)
    }
    :snap(tube) => {
      heart.snap(tube)
      hearts = [heart]
    }
  }

  Beat { move, place, follows_lapse: cursor.follows_lapse, hearts, routes }
}

fn Beat.outcome(self) -> read Heart {
  claim result == @hearts[@routes.size]

  @hearts[@hearts.size - 1]
}

// One instant of the drawing: `share` of the way from one heart to the next, as a bead goes down
// `route`.
pub data Pose { before: Heart, after: Heart, share: F64 = 0.0, route: Size? = none }

// Colors and counts can't be part way, so they change when the beads have nearly arrived.
pub fn Pose.has_arrived(self) -> Bool { @share >= 0.6 }

pub fn Pose.heart(self) -> read Heart {
  if @has_arrived() { @after } else { @before }
}

pub fn Pose.fill(self, chamber: Size) -> F64 {
  (had, has) = (@before.chambers[chamber].beads.size, @after.chambers[chamber].beads.size)
  F64(had) + F64(has - had) * @share
}

pub type Playback {
  // The heart as it was after the last beat that finished.
  pub readonly settled: Heart,
  pub readonly beats: List<Beat> = [],
  // How far the current beat has got, from 0 to 1.
  progress: F64 = 0.0,
}
  // The drawing never jumps, since each beat takes up where the one before it ends.
  claim every at, beat in @beats {
    beat.follows(if at == 0 { @settled.model() } else { @beats[at - 1].outcome().model() })
  }

pub fn Playback.new(take heart: Heart) -> Playback {
  claim result.is_idle() and result.destination() == heart

  Playback { settled: heart }
}

// The heart that will be on the screen once every beat has been shown.
pub fn Playback.destination(self) -> read Heart {
  if @beats.last() is some(beat) { beat.outcome() } else { @settled }
}

pub fn Playback.is_idle(self) -> Bool { @beats.is_empty() }

// The beat that's being drawn. Any others are waiting behind it.
pub fn Playback.current_beat(self) -> read Beat? { @beats.first() }

// Adds the beat that ends at the cursor.
pub fn Playback.add(edit self, cursor: Cursor) {
  require cursor.place.done >= 1
  spec last = (old self).destination().model()
  spec place = cursor.place
  spec move = cursor.rhythm[place.done - 1]
  claim @destination().model()
    == (if place.round > 1 and place.done == 1 { last.digested() } else { last }).played(move)
  claim @beats.last() is some(beat) and beat.ends_at(cursor) and @beats == old @beats + [beat]

  // What's on the screen already isn't disturbed.
  claim @settled == old @settled and identical(@progress, old @progress)

  @beats.push(Beat(@destination(), cursor))
}

// Moves on by a share of a beat. It goes faster while beats are waiting, to keep up with the
// player.
pub fn Playback.advance(edit self, share: F64) {
  claim @destination() == (old self).destination()

  // Beats finish in order, and none is left out.
  claim (@beats == old @beats and @settled == old @settled)
    or ((old @beats).first() is some(shown)
      and @beats == (old @beats)[1..]
      and @settled == shown.outcome())

  if @is_idle() { return }
  @progress += share * F64(@beats.size)
  if @progress < 1.0 { return }
  @settled = @beats.remove(0).outcome()
  @progress = 0.0
}

pub fn Playback.pose(self) -> Pose {
  // Either one bead of the first beat is being pumped by the rules, or nothing is moving.
  claim if result.route is some(route) {
    @beats.first() is some(beat)
      and beat.move is :squeeze(chamber)
      and beat.hearts.has(result.before)
      and is_step(result.before, result.after, chamber, route)
  } else {
    result.after == result.before
      and result.before == if @beats.first() is some(beat) { beat.outcome() } else { @settled }
  }

  beat = @current_beat() else return Pose { before: @settled, after: @settled }
  flowed = ease(min(@progress / flow_share, 1.0)) * F64(beat.routes.size)
  bead = flowed.floor().to_int_clamped(0, beat.routes.size)
  if bead == beat.routes.size {
    return Pose { before: beat.outcome(), after: beat.outcome() }
  }

  Pose {
    before: beat.hearts[bead],
    after: beat.hearts[bead + 1],
    share: flowed - F64(bead),
    route: beat.routes[bead],
  }
}

// The move that's being pressed home just now.
pub fn Playback.pressed(self) -> Move? {
  if @progress < flow_share { @current_beat()?.move } else { none }
}

fn ease(share: F64) -> F64 { share * share * (3.0 - 2.0 * share) }
