// Why a search for a dead end need only try hearts whose beads are all blue. Colors never steer a
// bead, and a red bead in place of a blue one never costs an organ a meal.
import ./moves { Move }
import ./promises { has_same_plumbing }
import ./rules { Model, Pipe }
import ./tube { Bead }

// The same creature, with its chambers as full and the same latches shut. Wherever `pale` has a red
// bead, so does `rich`, and none of its organs is hungrier.
pub spec fn is_as_rich(rich: Model, pale: Model) -> Bool {
  has_same_plumbing(rich, pale)
    and (every i in 0..rich.chambers.size {
      are_as_red(rich.chambers[i].beads, pale.chambers[i].beads)
    })
    and (every i in 0..rich.tubes.size { tube_is_as_rich(rich.tubes[i], pale.tubes[i]) })
}

spec fn tube_is_as_rich(rich: Pipe, pale: Pipe) -> Bool {
  are_as_red(rich.beads, pale.beads)
    and rich.is_latched == pale.is_latched
    and rich.hunger() <= pale.hunger()
}

spec fn are_as_red(rich: [Bead], pale: [Bead]) -> Bool {
  rich.size == pale.size
    and every i in 0..rich.size { rich[i].color == :red or pale[i].color == :blue }
}

pub proof fn red_never_hurts(rich: Model, pale: Model, moves: [Move]) {
  require is_as_rich(rich, pale)
  claim is_as_rich(rich.after(moves), pale.after(moves))
  claim if pale.after(moves).is_fed() { rich.after(moves).is_fed() }

  if moves.last() is some(last) {
    earlier = moves[..moves.size - 1]
    red_never_hurts(rich, pale, earlier)
    move_keeps_rich(rich.after(earlier), pale.after(earlier), last)
  }
}

proof fn move_keeps_rich(rich: Model, pale: Model, move: Move) {
  require is_as_rich(rich, pale)
  claim is_as_rich(rich.played(move), pale.played(move))

  if move is :squeeze(chamber) { squeeze_keeps_rich(rich, pale, chamber) }
}

proof fn squeeze_keeps_rich(rich: Model, pale: Model, chamber: Int) {
  require is_as_rich(rich, pale)
  claim is_as_rich(rich.squeezed(chamber), pale.squeezed(chamber))
  decreases rich.waiting(chamber)

  colors_steer_nothing(rich, pale, chamber)
  if rich.route(chamber) is some(index) {
    squeeze_keeps_rich(rich.pumped(chamber, index), pale.pumped(chamber, index), chamber)
  }
}

proof fn colors_steer_nothing(rich: Model, pale: Model, chamber: Int) {
  require is_as_rich(rich, pale)
  claim rich.route(chamber) == pale.route(chamber)
}
