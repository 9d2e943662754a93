// Numbers the hearts that a search meets, and remembers where each move leads from them. Twins
// share a number, so thousands of rhythms can be tried for the price of a few moves each.
import ./heart { Heart }
import ./likeness { are_twins }
import ./moves { Move }
import ./promises { has_same_plumbing }
import ./rules { Model }
import ./solver

pub type Atlas {
  pub readonly hearts: List<Heart>,
  numbers: Map<Text, Size> = Map(),
  roads: Map<(Size, Move), Size> = Map(),
}

// The start is number 0.
pub fn Atlas.new(take start: Heart) -> Atlas { Atlas { hearts: [start] } }

pub fn Atlas.number_of(edit self, take heart: Heart) -> Size {
  text = solver.progress(heart)
  if @numbers.get(text) is some(known) { return known }
  @numbers[text] = @hearts.size
  @hearts.push(heart)
  @hearts.size - 1
}

pub fn Atlas.played(edit self, from: Size, move: Move) -> Size {
  if @roads.get((from, move)) is some(known) { return known }
  to = @number_of(moves.after(@hearts[from], [move]))
  @roads[(from, move)] = to
  to
}

pub fn Atlas.after(edit self, from: Size, way: [Move]) -> Size {
  var at = from
  for move in way { at = @played(at, move) }
  at
}

pub fn Atlas.digested(edit self, from: Size) -> Size {
  var heart = @hearts[from]
  heart.digest()
  @number_of(heart)
}
