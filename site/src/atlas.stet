// Numbers the hearts that a search meets, and remembers where each move leads from them. Twins
// share a number, so thousands of rhythms can be tried for the price of a few new moves each.
import ./heart { Heart }
import ./likeness { are_twins, spelled_with_hunger }
import ./moves { Move }
import ./promises { has_same_plumbing }
import ./rules { Model }

pub type Atlas {
  pub readonly hearts: List<Heart>,
  numbers: Map<Text, Size> = Map(),
  roads: Map<(Size, Move), Size> = Map(),
}
  claim @hearts.size > 0
  claim every heart in @hearts { has_same_plumbing(@hearts[0].model(), heart.model()) }
  claim every text, number in @numbers {
    number < @hearts.size and text == spelled_with_hunger(@hearts[number].model())
  }
  claim every road, to in @roads {
    road.0 < @hearts.size
      and to < @hearts.size
      and are_twins(@hearts[to].model(), @hearts[road.0].model().played(road.1))
  }

// The heart with this number is that one's twin.
pub spec fn Atlas.shows(self, number: Int, heart: Model) -> Bool {
  0 <= number < @hearts.size and are_twins(@hearts[number].model(), heart)
}

// Every number still means what it did.
pub spec fn Atlas.extends(self, earlier: Atlas) -> Bool {
  earlier.hearts.size <= @hearts.size
    and every number in 0..earlier.hearts.size { @hearts[number] == earlier.hearts[number] }
}

// The start is number 0.
pub fn Atlas.new(take start: Heart) -> Atlas {
  claim result.hearts == [old start]

  Atlas { hearts: [start] }
}

fn Atlas.number_of(edit self, take heart: Heart) -> Size {
  proved require has_same_plumbing(@hearts[0].model(), heart.model())
  claim @extends(old self) and @shows(result, (old heart).model())

  text = moves.twin_key(heart)
  if @numbers.get(text) is some(known) {
    proof likeness.one_key_makes_twins(@hearts[known].model(), heart.model())
    return known
  }

  @numbers[text] = @hearts.size
  @hearts.push(heart)
  @hearts.size - 1
}

pub fn Atlas.played(edit self, from: Size, move: Move) -> Size {
  require from < @hearts.size
  claim @extends(old self) and @shows(result, @hearts[from].model().played(move))

  if @roads.get((from, move)) is some(known) { return known }
  proof promises.plumbing_is_kept(@hearts[from].model(), [move])
  to = @number_of(moves.after(@hearts[from], [move]))
  @roads[(from, move)] = to
  to
}

pub fn Atlas.after(edit self, from: Size, way: [Move]) -> Size {
  require from < @hearts.size
  spec first = (old @hearts)[from].model()
  claim @extends(old self) and @shows(result, first.after(way))

  var at = from
  for done, move in way {
    invariant @extends(old self) and @shows(at, first.after(way[..done]))

    proof likeness.move_keeps_twins(@hearts[at].model(), first.after(way[..done]), move)
    at = @played(at, move)
  }

  at
}

pub fn Atlas.digested(edit self, from: Size) -> Size {
  require from < @hearts.size
  claim @extends(old self) and @shows(result, @hearts[from].model().digested())

  var heart = @hearts[from]
  heart.digest()
  @number_of(heart)
}
