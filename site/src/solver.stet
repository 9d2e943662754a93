// Finds the shortest way to feed a creature, for hints and to check each creature's par.
import ./heart { Heart }
import ./moves { Move }

data Attempt { heart: Heart, moves: List<Move> }

// Searches breadth first, so no shorter sequence feeds every organ. It's none if no sequence does.
pub fn solve(start: Heart) -> List<Move>? {
  if start.is_fed() { return [] }

  choices = moves.choices(start)
  var seen = Set.of([progress(start)]), queue = Deque<Attempt>()
  queue.push_back(Attempt { heart: start, moves: [] })
  while queue.pop_front() is some(attempt) {
    for move in choices {
      heart = moves.after(attempt.heart, [move])
      if heart.is_fed() { return attempt.moves + [move] }
      if seen.add(progress(heart)) {
        queue.push_back(Attempt { heart, moves: attempt.moves + [move] })
      }
    }
  }

  none
}

fn progress(heart: Heart) -> Text {
  moves.pattern(heart) + heart.tubes.map(tube => "{tube.hunger()}").join(",")
}
