// Finds the fewest moves that would steady a rhythm if they were added to its end.
import ./atlas { Atlas }
import ./heart { Heart }
import ./likeness { are_twins }
import ./moves { Move }
import ./promises
import ./rules { Model, Sequence }

// What the search for one rhythm has worked out so far.
type Steadier {
  rhythm: List<Move>,
  choices: List<Move>,
  atlas: Atlas,
  // Where the rhythm leads in a round that follows each of these hearts. With this, a long rhythm
  // takes little more time than a short one.
  rounds: Map<Size, Size> = Map(),
}
  claim every move: Move { @choices.has(move) == @atlas.hearts[0].model().offers(move) }
  claim every from, to in @rounds {
    from < @atlas.hearts.size
      and @atlas.shows(to, @atlas.hearts[from].model().digested().after(@rhythm))
  }

spec fn Steadier.start(self) -> Model { @atlas.hearts[0].model() }

spec fn Steadier.extends(self, earlier: Steadier) -> Bool {
  @rhythm == earlier.rhythm and @choices == earlier.choices and @atlas.extends(earlier.atlas)
}

// Of the shortest ways, it gives the first in the order of `moves.choices`. It's none if there's no
// way of `most_moves` or fewer.
pub fn solve(start: Heart, rhythm: [Move], most_moves: Size) -> List<Move>? {
  spec first = start.model()
  claim if result is some(way) {
    way.size <= most_moves
      and first.is_steadied_by(rhythm, Sequence { moves: way })
      and first.lapses_within(rhythm, way.size - 1)
  } else {
    first.lapses_within(rhythm, most_moves)
  }

  var steadier = Steadier { rhythm, choices: moves.choices(start), atlas: Atlas(start) }
  end = steadier.play_rhythm(0)
  for count in 0..=most_moves {
    invariant steadier.start() == first and steadier.rhythm == rhythm
    invariant first.lapses_within(rhythm, count - 1)

    if steadier.extend([], end, count) is some(way) { return way }
  }

  none
}

// Tries every way that begins with `added` and has `more` moves after that. `end` is where `added`
// leaves round 1.
fn Steadier.extend(edit self, added: [Move], end: Size, more: Size) -> List<Move>? {
  spec first = (old self).start()
  spec rhythm = old @rhythm
  spec fed = first.end_of_round(rhythm, 1)
  proved require @atlas.shows(end, @start().end_of_round(@rhythm, 1).after(added))
  proved require @start().end_of_round(@rhythm, 1).takes(added)
  claim @extends(old self)
  claim if result is some(way) {
    way.size == added.size + more and first.is_steadied_by(rhythm, Sequence { moves: way })
  } else {
    every way: Sequence {
      if goes_on(way, added, more) { not first.is_steadied_by(rhythm, way) }
    }
  }

  if more == 0 {
    return if @is_steady(added, end) { added } else { none }
  }

  proof promises.plumbing_is_kept(first.digested(), rhythm)
  choices = copy @choices
  for tried, move in choices {
    invariant every way: Sequence {
      if goes_on(way, added, more) and choices[..tried].has(way.moves[added.size]) {
        not first.is_steadied_by(rhythm, way)
      }
    }

    proof likeness.twins_refuse_alike(@atlas.hearts[end].model(), fed.after(added), move)
    if moves.is_refused(@atlas.hearts[end], move) { continue }
    proof likeness.move_keeps_twins(@atlas.hearts[end].model(), fed.after(added), move)
    next = @atlas.played(end, move)
    if @extend(added + [move], next, more - 1) is some(way) { return way }
  }

  none
}

spec fn goes_on(way: Sequence, added: [Move], more: Size) -> Bool {
  way.moves.size == added.size + more and way.moves[..added.size] == added
}

// Once a round ends on a heart that an earlier one did, nothing new can happen.
fn Steadier.is_steady(edit self, added: [Move], first_end: Size) -> Bool {
  spec first = (old self).start()
  spec whole = old @rhythm + added
  proved require @atlas.shows(first_end, @start().end_of_round(@rhythm, 1).after(added))
  claim @extends(old self) and result == first.feeds_for_ever(whole)

  var end = first_end, seen = List<Size>()
  while not seen.has(end) {
    invariant @extends(old self) and first.feeds_before(whole, seen.size + 1)
    invariant @atlas.shows(end, first.end_of_round(whole, seen.size + 1))
    invariant every at, number in seen { @atlas.shows(number, first.end_of_round(whole, at + 1)) }

    if not @atlas.hearts[end].is_fed() { return false }
    seen.push(end)
    spec last = @atlas.hearts[end].model()
    middle = @play_rhythm(end)
    proof likeness.next_round_keeps_twins(
      last,
      first.end_of_round(whole, seen.size),
      @atlas.hearts[middle].model(),
      @rhythm,
      added,
    )
    end = @atlas.after(middle, added)
  }

  proof if seen.find_where(number => number == end) is some(at) {
    likeness.old_ending_feeds_for_ever(first, whole, at + 1, seen.size + 1)
  }

  true
}

fn Steadier.play_rhythm(edit self, from: Size) -> Size {
  require from < @atlas.hearts.size
  claim @extends(old self)
  claim @atlas.shows(result, @atlas.hearts[from].model().digested().after(@rhythm))

  if @rounds.get(from) is some(known) { return known }
  opening = @atlas.digested(from)
  proof likeness.twins_stay_twins(
    @atlas.hearts[opening].model(),
    @atlas.hearts[from].model().digested(),
    @rhythm,
  )
  to = @atlas.after(opening, @rhythm)
  prove @atlas.shows(to, @atlas.hearts[from].model().digested().after(@rhythm))
  @rounds[from] = to
  to
}
