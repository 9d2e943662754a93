// What the page tells the player about moves that haven't been made yet.
import ./heart { Heart }
import ./moves { Move }
import ./promises
import ./solver

// `beads` would go down a tube, and as many would come out into the chamber `to`.
pub data Flow { tube: Size, to: Size, beads: Int }

// Where a squeeze would send beads, in the tie order.
pub fn forecast(take heart: Heart, chamber: Size) -> List<Flow> {
  spec taken = (old heart).model().routes(chamber)
  claim every flow in result {
    flow.tube < heart.tubes.size
      and flow.to == heart.tubes[flow.tube].to
      and flow.beads == taken.count(route => route == flow.tube)
      and flow.beads > 0
  }

  // No tube that a bead would take is left out, and none is listed twice.
  claim every route in taken { result.any(flow => flow.tube == route) }
  claim every at in 1..result.size { result[at - 1].tube < result[at].tube }

  var trial = heart, flows = List<Flow>()
  routes = trial.squeeze(chamber)
  for index, tube in trial.tubes {
    invariant every route in taken { route >= index or flows.any(flow => flow.tube == route) }

    beads = routes.count(route => route == index)
    if beads > 0 { flows.push(Flow { tube: index, to: tube.to, beads }) }
  }

  flows
}

// The first move of a shortest way to feed the creature from here, and how many moves that way
// takes.
pub type Hint = next(move: Move, remaining: Int) | dead_end

pub fn hint(heart: Heart) -> Hint {
  spec now = heart.model()
  claim (result is :dead_end) == not now.can_be_fed()
  claim if result is :next(move, remaining) {
    now.needs(remaining) and now.played(move).needs(remaining - 1)
  }

  solution = solver.solve(heart) else return :dead_end
  proof promises.shortest_way_goes_on(now, solution)
  :next(solution.first() else panic("a creature that's fed needs no hint"), solution.size)
}
