// What follows from the rules, over any sequence of moves. These say what would spoil the game, and
// not how it's played, so they'd catch a mistake that was made in both the rules and the code.
import ./heart { Heart }
import ./moves { Move }
import ./rules { Model, Pipe, Sequence }
import ./tube { Bead }

// No bead is ever lost or copied, even in a way that would keep the total.
pub proof fn every_bead_is_kept(heart: Model, moves: [Move], id: Int) {
  claim copies(heart.after(moves), id) == copies(heart, id)

  if moves.last() is some(last) {
    earlier = moves[..moves.size - 1]
    every_bead_is_kept(heart, earlier, id)
    if last is :squeeze(chamber) { squeeze_keeps_bead(heart.after(earlier), chamber, id) }
  }
}

spec fn copies(heart: Model, id: Int) -> Int {
  heart.chambers.sum(chamber => copies_in(chamber.beads, id))
    + heart.tubes.sum(tube => copies_in(tube.beads, id))
}

spec fn copies_in(beads: [Bead], id: Int) -> Int { ids(beads).count_of(id) }

spec fn ids(beads: [Bead]) -> [Int] { beads.map(bead => bead.id) }

proof fn squeeze_keeps_bead(heart: Model, chamber: Int, id: Int) {
  claim copies(heart.squeezed(chamber), id) == copies(heart, id)
  decreases heart.waiting(chamber)

  if heart.route(chamber) is some(index) {
    pump_keeps_bead(heart, chamber, index, id)
    squeeze_keeps_bead(heart.pumped(chamber, index), chamber, id)
  }
}

proof fn pump_keeps_bead(heart: Model, chamber: Int, index: Int, id: Int) {
  require heart.is_open(chamber, index)
  claim copies(heart.pumped(chamber, index), id) == copies(heart, id)

  tube = heart.tubes[index]
  (source, sink) = (heart.chambers[chamber].beads, heart.chambers[tube.to].beads)
  arriving = ([source[0]] + tube.beads)[tube.beads.size]
  take_first(source, id)
  add_last(sink, arriving, id)
  push_keeps_bead(tube, source[0], id)
}

proof fn push_keeps_bead(tube: Pipe, bead: Bead, id: Int) {
  spec leaving = ([bead] + tube.beads)[tube.beads.size]
  claim copies_in(tube.pushed(bead).beads, id) + Int(leaving.id == id)
    == copies_in(tube.beads, id) + Int(bead.id == id)

  prove ids(tube.pushed(bead).beads) + [leaving.id] == [bead.id] + ids(tube.beads)
  count_of_concat(ids(tube.pushed(bead).beads), [leaving.id], id)
}

proof fn take_first(beads: [Bead], id: Int) {
  require beads.size > 0
  claim copies_in(beads, id) == copies_in(beads[1..], id) + Int(beads[0].id == id)
}

proof fn add_last(beads: [Bead], bead: Bead, id: Int) {
  claim copies_in(beads + [bead], id) == copies_in(beads, id) + Int(bead.id == id)
}

// No move rebuilds the creature: no valve turns round, and no tube or chamber changes its size.
pub proof fn plumbing_is_kept(heart: Model, moves: [Move]) {
  claim has_same_plumbing(heart, heart.after(moves))

  if moves.last() is some(last) {
    earlier = moves[..moves.size - 1]
    plumbing_is_kept(heart, earlier)
    if last is :squeeze(chamber) { squeeze_keeps_plumbing(heart.after(earlier), chamber) }
  }
}

pub spec fn has_same_plumbing(a: Model, b: Model) -> Bool {
  a.chambers.size == b.chambers.size
    and a.tubes.size == b.tubes.size
    and (every i in 0..a.chambers.size { a.chambers[i].capacity == b.chambers[i].capacity })
    and (every i in 0..a.tubes.size { is_same_tube(a.tubes[i], b.tubes[i]) })
}

spec fn is_same_tube(a: Pipe, b: Pipe) -> Bool {
  a.from == b.from
    and a.to == b.to
    and a.beads.size == b.beads.size
    and a.tissue == b.tissue
    and a.has_latch == b.has_latch
}

proof fn squeeze_keeps_plumbing(heart: Model, chamber: Int) {
  claim has_same_plumbing(heart, heart.squeezed(chamber))
  decreases heart.waiting(chamber)

  if heart.route(chamber) is some(index) {
    squeeze_keeps_plumbing(heart.pumped(chamber, index), chamber)
  }
}

// The marks never mislead. They're drawn from the heart that the player started with, and of two
// open routes with the same room, the one that's taken has the lower mark.
pub proof fn lowest_mark_wins(start: Heart, now: Model, chamber: Int, taken: Size, other: Size) {
  require has_same_plumbing(start.model(), now)
  require now.route(chamber) == some(Int(taken)), other != taken, now.is_open(chamber, other)
  require now.room(now.tubes[other].to) == now.room(now.tubes[taken].to)
  claim start.tie_rank(taken) is some(mark)
    and start.tie_rank(other) is some(other_mark)
    and mark < other_mark

  prove start.tubes[..other]
    == start.tubes[..taken] + [start.tubes[taken]] + start.tubes[taken + 1..other]
}

// The first move of a shortest way brings the creature just one move nearer to being fed.
pub proof fn shortest_way_goes_on(heart: Model, moves: [Move]) {
  require heart.after(moves).is_fed(), heart.needs(moves.size)
  claim if moves.first() is some(move) { heart.played(move).needs(moves.size - 1) }

  if moves.first() is some(move) {
    play_first(heart, move, moves[1..])

    // A shorter way from there would make a shorter way from here.
    prove every way: Sequence {
      heart.played(move).is_fed_by(way) == heart.is_fed_by(Sequence { moves: [move] + way.moves })
    } by {
      play_first(heart, move, way.moves)  // Both sides play the same moves.
    }
  }
}

proof fn play_first(heart: Model, move: Move, rest: [Move]) {
  claim heart.after([move] + rest) == heart.played(move).after(rest)

  if rest.size > 0 { play_first(heart, move, rest[..rest.size - 1]) }
}

pub proof fn play_in_two_parts(heart: Model, first: [Move], rest: [Move]) {
  claim heart.after(first + rest) == heart.after(first).after(rest)

  if rest.size > 0 { play_in_two_parts(heart, first, rest[..rest.size - 1]) }
}

// The first of the fewest moves that steady a rhythm brings it just one move nearer.
pub proof fn fewest_moves_go_on(heart: Model, rhythm: [Move], moves: [Move]) {
  require moves.size > 0, heart.is_steadied_by(rhythm, Sequence { moves })
  require heart.lapses_within(rhythm, moves.size - 1)
  claim heart.steadies_in(rhythm + [moves[0]], moves.size - 1)

  add_first(heart, rhythm, moves[0], moves[1..])

  // A shorter way from there would make a shorter way from here.
  prove every way: Sequence {
    heart.is_steadied_by(rhythm + [moves[0]], way)
      == heart.is_steadied_by(rhythm, Sequence { moves: [moves[0]] + way.moves })
  } by {
    add_first(heart, rhythm, moves[0], way.moves)
  }
}

proof fn add_first(heart: Model, rhythm: [Move], move: Move, rest: [Move]) {
  spec end = heart.end_of_round(rhythm, 1)
  claim heart.is_steadied_by(rhythm, Sequence { moves: [move] + rest })
    == (end.offers(move)
      and not end.refuses(move)
      and heart.is_steadied_by(rhythm + [move], Sequence { moves: rest }))

  take_first_move(end, move, rest)
}

proof fn take_first_move(heart: Model, move: Move, rest: [Move]) {
  claim heart.takes([move] + rest)
    == (heart.offers(move) and not heart.refuses(move) and heart.played(move).takes(rest))

  plumbing_is_kept(heart, [move])
  prove every at in 0..rest.size {
    heart.after(([move] + rest)[..at + 1]) == heart.played(move).after(rest[..at])
  }
}
