// Finds the shortest way to feed a creature, for hints and to check each creature's par.
import ./heart { Heart }
import ./moves { Move }
import ./rules { Model, Sequence }

part search

data Attempt { heart: Heart, moves: List<Move> }

// Searches breadth first, so no shorter sequence feeds every organ. It's none if no sequence does.
pub fn solve(start: Heart) -> List<Move>? {
  spec first = start.model()
  claim (result is none) == not first.can_be_fed()
  claim if result is some(way) { first.after(way).is_fed() and first.needs(way.size) }

  prove first.is_fed_by(Sequence { moves: [] }) == first.is_fed()
  if start.is_fed() { return [] }

  choices = moves.choices(start)
  var seen = Set.of([moves.twin_key(start)]), queue = Deque<Attempt>()
  queue.push_back(Attempt { heart: start, moves: [] })
  spec var so_far = Search { start: first, choices, paths: [[]], done: 0, tried: 0 }
  proof begin_search(first, choices)
  while queue.pop_front() is some(attempt) {
    invariant so_far.is_sound()
      and so_far.start == first
      and so_far.choices == choices
      and so_far.tried == 0
    invariant has_seen(so_far, seen.keys()) and has_queued(so_far, queue.items(), so_far.done)

    for tried, move in choices {
      invariant so_far.is_sound()
        and so_far.start == first
        and so_far.choices == choices
        and so_far.tried == tried
      invariant 0 <= so_far.done < so_far.paths.size and so_far.paths[so_far.done] == attempt.moves
      invariant has_seen(so_far, seen.keys()) and has_queued(so_far, queue.items(), so_far.done + 1)

      heart = moves.after(attempt.heart, [move])
      prove heart.model() == first.after(so_far.next_path())
      if heart.is_fed() {
        proof nothing_passed_feeds(so_far)
        return attempt.moves + [move]
      }

      if seen.add(moves.twin_key(heart)) {
        queue.push_back(Attempt { heart, moves: attempt.moves + [move] })
        proof keep_path(so_far)
        spec so_far = Search { ..so_far, paths: so_far.paths + [so_far.next_path()] }
      } else {
        proof seen_has_twin(so_far, seen.keys())
      }

      spec so_far = Search { ..so_far, tried: so_far.tried + 1 }
    }

    spec so_far = Search { ..so_far, done: so_far.done + 1, tried: 0 }
  }

  proof nothing_passed_feeds(so_far)
  none
}
