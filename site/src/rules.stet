// The rules of the game, written to be read and never run. The claims in the other files say that
// the code does just what's here. So this file must not share their helpers, or a slip in one would
// change both sides of a claim.
import ./moves { Move }
import ./tube { Bead, Tissue }

// These mirror Chamber, Tube and Heart, but their numbers and lists have no limit.
pub spec data Pool { capacity: Int, beads: [Bead] }

pub spec data Pipe {
  from: Int,
  to: Int,
  beads: [Bead],
  tissue: Tissue,
  has_latch: Bool,
  is_latched: Bool,
  meals: Int,
}

pub spec data Model { chambers: [Pool], tubes: [Pipe] }

// A bead as it is once it has moved into a slot. It turns red in a gill and blue in an organ.
pub spec fn Pipe.moved_into(self, slot: Int, bead: Bead) -> Bead {
  match @tissue {
    :gill(at) if at == slot => Bead { ..bead, color: :red }
    :organ(at, _) if at == slot => Bead { ..bead, color: :blue }
    else => bead
  }
}

// A tube after a bead has come in. Each bead moves on a slot, and a red one feeds an organ that it
// moves into.
pub spec fn Pipe.pushed(self, bead: Bead) -> Pipe {
  line = [bead] + @beads
  is_meal = @tissue is :organ(slot, _) and 0 <= slot < @beads.size and line[slot].color == :red
  Pipe {
    ..self,
    beads: range_list(0, @beads.size).map(slot => @moved_into(slot, line[slot])),
    meals: @meals + if is_meal { 1 } else { 0 },
  }
}

pub spec fn Pipe.hunger(self) -> Int {
  if @tissue is :organ(_, need) and @meals < need { need - @meals } else { 0 }
}

pub spec fn Model.has_chamber(self, chamber: Int) -> Bool { 0 <= chamber < @chambers.size }

pub spec fn Model.room(self, chamber: Int) -> Int {
  if @has_chamber(chamber) {
    @chambers[chamber].capacity - @chambers[chamber].beads.size
  } else {
    0
  }
}

// A bead is waiting in the chamber, and could leave by this tube.
pub spec fn Model.is_open(self, chamber: Int, index: Int) -> Bool {
  @has_chamber(chamber)
    and @chambers[chamber].beads.size > 0
    and 0 <= index < @tubes.size
    and @tubes[index].from == chamber
    and @tubes[index].to != chamber
    and not @tubes[index].is_latched
    and @room(@tubes[index].to) > 0
}

// At a fork, flow takes the open route with the most room at its end, and the earliest in a tie.
pub spec fn Model.wins(self, chamber: Int, index: Int) -> Bool {
  @is_open(chamber, index) and every other in 0..@tubes.size {
    lead = @room(@tubes[index].to) - @room(@tubes[other].to)
    if @is_open(chamber, other) { lead > 0 or (lead == 0 and index <= other) }
  }
}

pub spec fn Model.route(self, chamber: Int) -> Int? {
  claim if result is some(index) { @wins(chamber, index) }
  claim every index in 0..@tubes.size {
    if @wins(chamber, index) { result == some(index) }
  }

  range_list(0, @tubes.size).first_where(index => @wins(chamber, index))
}

// The chamber's first bead goes into the tube, and the tube's last joins the back of the far
// chamber.
pub spec fn Model.pumped(self, chamber: Int, index: Int) -> Model {
  require @is_open(chamber, index)

  tube = @tubes[index]
  (source, sink) = (@chambers[chamber], @chambers[tube.to])
  line = [source.beads[0]] + tube.beads
  Model {
    chambers: @chambers
      .with_item_at(chamber, Pool { ..source, beads: source.beads[1..] })
      .with_item_at(tube.to, Pool { ..sink, beads: sink.beads + [line[tube.beads.size]] }),
    tubes: @tubes.with_item_at(index, tube.pushed(source.beads[0])),
  }
}

pub spec fn Model.waiting(self, chamber: Int) -> Int {
  if @has_chamber(chamber) { @chambers[chamber].beads.size } else { 0 }
}

// A squeeze pumps one bead after another, for as long as there's a route.
pub spec fn Model.squeezed(self, chamber: Int) -> Model {
  decreases @waiting(chamber)

  index = @route(chamber) else return self
  @pumped(chamber, index).squeezed(chamber)
}

// The tube that each of those beads takes.
pub spec fn Model.routes(self, chamber: Int) -> [Int] {
  claim every index in result { 0 <= index < @tubes.size }
  decreases @waiting(chamber)

  index = @route(chamber) else return []
  [index] + @pumped(chamber, index).routes(chamber)
}

pub spec fn Model.offers(self, move: Move) -> Bool {
  match move {
    :squeeze(chamber) => @has_chamber(chamber)
    :snap(index) => index < @tubes.size and @tubes[index].has_latch
  }
}

// A squeeze is refused if it would move nothing.
pub spec fn Model.refuses(self, move: Move) -> Bool {
  move is :squeeze(chamber) and @route(chamber) is none
}

// A move that isn't offered does nothing.
pub spec fn Model.played(self, move: Move) -> Model {
  match move {
    :squeeze(chamber) => @squeezed(chamber)
    :snap(index) if @offers(move) => Model {
      ..self,
      tubes: @tubes.with_item_at(index, Pipe {
        ..@tubes[index],
        is_latched: not @tubes[index].is_latched,
      }),
    }
    :snap(_) => self
  }
}

pub spec fn Model.after(self, moves: [Move]) -> Model {
  last = moves.last() else return self
  @after(moves[..moves.size - 1]).played(last)
}

// How many beads a move pushes out of its chamber.
pub spec fn Model.strength(self, move: Move) -> Int {
  if move is :squeeze(chamber) { @routes(chamber).size } else { 0 }
}

pub spec fn Model.is_fed(self) -> Bool {
  every tube in @tubes { tube.hunger() == 0 }
}

pub spec fn Model.hungry_tubes(self) -> [Int] {
  range_list(0, @tubes.size).filter(index => @tubes[index].hunger() > 0)
}

pub spec fn Model.digested(self) -> Model {
  Model { ..self, tubes: @tubes.map(tube => Pipe { ..tube, meals: 0 }) }
}

// Each round of a rhythm, counted from 1, begins where the last one ended, with every organ hungry.
pub spec fn Model.start_of_round(self, rhythm: [Move], round: Int) -> Model {
  if round <= 1 { return @digested() }
  @start_of_round(rhythm, round - 1).after(rhythm).digested()
}

pub spec fn Model.end_of_round(self, rhythm: [Move], round: Int) -> Model {
  @start_of_round(rhythm, round).after(rhythm)
}

// An organ's meter shows its meals, up to the number that it needs.
pub spec fn Model.meter(self, index: Int) -> Int {
  tube = @tubes.get(index) else return 0
  if tube.tissue is :organ(_, need) { min(tube.meals, need) } else { 0 }
}

// How far a rhythm's move, counted from 1, raises a meter in one of its rounds.
pub spec fn Model.rise(self, rhythm: [Move], round: Int, number: Int, index: Int) -> Int {
  require 1 <= number <= rhythm.size

  before = @start_of_round(rhythm, round).after(rhythm[..number - 1])
  before.played(rhythm[number - 1]).meter(index) - before.meter(index)
}

pub spec fn Model.feeds_before(self, rhythm: [Move], round: Int) -> Bool {
  every earlier in 1..round { @end_of_round(rhythm, earlier).is_fed() }
}

pub spec fn Model.feeds_for_ever(self, rhythm: [Move]) -> Bool {
  every round: Int {
    if round >= 1 { @end_of_round(rhythm, round).is_fed() }
  }
}

// A claim about every one of these covers sequences of any length.
pub spec data Sequence { moves: [Move] }

pub spec fn Model.is_fed_by(self, way: Sequence) -> Bool { @after(way.moves).is_fed() }

pub spec fn Model.can_be_fed(self) -> Bool {
  any way: Sequence { @is_fed_by(way) }
}

// Some sequence of this many moves feeds every organ, and no shorter one does.
pub spec fn Model.needs(self, count: Int) -> Bool {
  (any way: Sequence { way.moves.size == count and @is_fed_by(way) })
    and (every way: Sequence {
      if way.moves.size < count { not @is_fed_by(way) }
    })
}

// A player could make each of these moves in turn.
pub spec fn Model.takes(self, moves: [Move]) -> Bool {
  every at in 0..moves.size {
    @offers(moves[at]) and not @after(moves[..at]).refuses(moves[at])
  }
}

// These moves can be added at the end of round 1, and make the rhythm steady.
pub spec fn Model.is_steadied_by(self, rhythm: [Move], way: Sequence) -> Bool {
  @end_of_round(rhythm, 1).takes(way.moves) and @feeds_for_ever(rhythm + way.moves)
}

// Adding this many moves, or fewer, can't steady the rhythm.
pub spec fn Model.lapses_within(self, rhythm: [Move], count: Int) -> Bool {
  every way: Sequence {
    if way.moves.size <= count { not @is_steadied_by(rhythm, way) }
  }
}

// Adding this many moves can steady the rhythm, and adding fewer can't.
pub spec fn Model.steadies_in(self, rhythm: [Move], count: Int) -> Bool {
  (any way: Sequence { way.moves.size == count and @is_steadied_by(rhythm, way) })
    and @lapses_within(rhythm, count - 1)
}
