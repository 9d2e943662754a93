// What the page tells the player about moves that haven't been made yet, or that go wrong.
import ./cursor { Place }
import ./heart { Heart }
import ./moves { Lapse, Move }
import ./promises
import ./solver
import ./steadier

// How many moves a hint for Steady looks ahead.
pub const steady_reach = 8

// `beads` would go down a tube, and as many would come out into the chamber `to`.
pub data Flow { tube: Size, to: Size, beads: Int }

// Where a squeeze would send beads, in the tie order.
pub fn forecast(take heart: Heart, chamber: Size) -> List<Flow> {
  spec taken = (old heart).model().routes(chamber)
  claim every flow in result {
    flow.tube < heart.tubes.size
      and flow.to == heart.tubes[flow.tube].to
      and flow.beads == taken.count(route => route == flow.tube)
      and flow.beads > 0
  }

  // No tube that a bead would take is left out, and none is listed twice.
  claim every route in taken { result.any(flow => flow.tube == route) }
  claim every at in 1..result.size { result[at - 1].tube < result[at].tube }

  var trial = heart, flows = List<Flow>()
  routes = trial.squeeze(chamber)
  for index, tube in trial.tubes {
    invariant every route in taken { route >= index or flows.any(flow => flow.tube == route) }

    beads = routes.count(route => route == index)
    if beads > 0 { flows.push(Flow { tube: index, to: tube.to, beads }) }
  }

  flows
}

// The first move of a shortest way to feed the creature from here, and how many moves that way
// takes. `steadying` is the same for the fewest moves that would steady its rhythm.
pub type Hint =
  | next(move: Move, remaining: Int)
  | dead_end
  | steadying(move: Move, remaining: Int)
  | out_of_reach

pub fn hint(heart: Heart) -> Hint {
  spec now = heart.model()
  claim result is :next(..) | :dead_end
  claim (result is :dead_end) == not now.can_be_fed()
  claim if result is :next(move, remaining) {
    now.needs(remaining) and now.played(move).needs(remaining - 1)
  }

  solution = solver.solve(heart) else return :dead_end
  proof promises.shortest_way_goes_on(now, solution)
  :next(solution.first() else panic("a creature that's fed needs no hint"), solution.size)
}

pub fn steady_hint(start: Heart, rhythm: [Move]) -> Hint {
  spec first = start.model()
  claim result is :steadying(..) | :out_of_reach
  claim (result is :out_of_reach) == first.lapses_within(rhythm, 8)
  claim if result is :steadying(_, remaining) {
    1 <= remaining <= 8 and first.steadies_in(rhythm, remaining)
  }

  // A player who follows it isn't refused, and is then a move nearer.
  claim if result is :steadying(move, remaining) {
    first.end_of_round(rhythm, 1).takes([move])
      and first.steadies_in(rhythm + [move], remaining - 1)
  }

  way = steadier.solve(start, rhythm, steady_reach) else return :out_of_reach
  move = way.first() else panic("a rhythm that's steady needs no hint")
  proof promises.fewest_moves_go_on(first, rhythm, way)
  :steadying(move, way.size)
}

// The move just before `place` raises the meter of a tube's organ by `gives`, where a round earlier
// it raised it by `gave`.
pub data Shortfall { place: Place, move: Move, tube: Size, gave: Int, gives: Int }

// The first move of a lapse's round that does less for its first organ than it did a round earlier.
pub fn shortfall(start: Heart, rhythm: [Move], lapse: Lapse) -> Shortfall {
  require lapse.round > 1, not lapse.tubes.is_empty()
  spec first = start.model()
  claim result.place.round == lapse.round and result.tube == lapse.tubes[0]
  claim 1 <= result.place.done <= rhythm.size and result.move == rhythm[result.place.done - 1]
  claim result.gave == first.rise(rhythm, lapse.round - 1, result.place.done, result.tube)
  claim result.gives == first.rise(rhythm, lapse.round, result.place.done, result.tube)
  claim result.gives < result.gave
  claim every number in 1..result.place.done {
    first.rise(rhythm, lapse.round, number, result.tube)
      >= first.rise(rhythm, lapse.round - 1, number, result.tube)
  }

  tube = lapse.tubes[0]
  var earlier = moves.start_of_round(start, rhythm, lapse.round - 1)
  var later = moves.start_of_round(start, rhythm, lapse.round)
  for done, move in rhythm {
    invariant earlier.model() == first.start_of_round(rhythm, lapse.round - 1).after(rhythm[..done])
    invariant later.model() == first.start_of_round(rhythm, lapse.round).after(rhythm[..done])

    (gave, gives) = (raise_meter(edit earlier, move, tube), raise_meter(edit later, move, tube))
    if gives < gave {
      return Shortfall {
        place: Place { round: lapse.round, done: done + 1 },
        move,
        tube,
        gave,
        gives,
      }
    }
  }

  panic("a meter that ends lower than it did was raised less by some move")
}

// Plays a move, and returns how far that raised the meter of a tube's organ.
fn raise_meter(edit heart: Heart, move: Move, tube: Size) -> Int {
  claim heart.model() == (old heart).model().played(move)
  claim result == heart.model().meter(tube) - (old heart).model().meter(tube)

  hunger = heart.tubes[tube].hunger()
  moves.play(edit heart, move)
  hunger - heart.tubes[tube].hunger()
}
