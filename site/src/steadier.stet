// Finds the fewest moves that would steady a rhythm if they were added to its end.
import ./atlas { Atlas }
import ./heart { Heart }
import ./moves { Move }

type Search {
  rhythm: List<Move>,
  choices: List<Move>,
  atlas: Atlas,
  // Where the rhythm leads in a round that begins on each of these hearts.
  rounds: Map<Size, Size> = Map(),
}

pub fn solve(start: Heart, rhythm: [Move], most_moves: Size) -> List<Move>? {
  var search = Search { rhythm, choices: moves.choices(start), atlas: Atlas(start) }
  end = search.play_rhythm(0)
  for count in 0..=most_moves {
    if search.extend([], end, count) is some(way) { return way }
  }

  none
}

fn Search.extend(edit self, added: [Move], end: Size, more: Size) -> List<Move>? {
  if more == 0 {
    return if @is_steady(added, end) { added } else { none }
  }

  for move in copy @choices {
    if moves.is_refused(@atlas.hearts[end], move) { continue }
    next = @atlas.played(end, move)
    if @extend(added + [move], next, more - 1) is some(way) { return way }
  }

  none
}

fn Search.is_steady(edit self, added: [Move], first_end: Size) -> Bool {
  var end = first_end, seen = List<Size>()
  while not seen.has(end) {
    if not @atlas.hearts[end].is_fed() { return false }
    seen.push(end)
    end = @atlas.after(@play_rhythm(end), added)
  }

  true
}

fn Search.play_rhythm(edit self, from: Size) -> Size {
  if @rounds.get(from) is some(known) { return known }
  opening = @atlas.digested(from)
  to = @atlas.after(opening, @rhythm)
  @rounds[from] = to
  to
}
