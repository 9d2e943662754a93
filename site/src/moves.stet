// What a player can do to a heart, and what comes of doing it over and over.
import json { Json }
import ./heart { Heart }
import ./likeness
import ./tube { Bead }

pub type Move = squeeze(chamber: Size) | snap(tube: Size)
pub Move is Json

// Every move that the heart offers, whether or not it would do anything just now.
pub fn choices(heart: Heart) -> List<Move> {
  claim every move: Move { result.has(move) == heart.model().offers(move) }

  var moves = List.filled_by(heart.chambers.size, index => Move.squeeze(index))
  for index, tube in heart.tubes {
    if tube.has_latch { moves.push(:snap(index)) }
  }

  moves
}

// A saved sequence may be from another version of the page, whose creatures were different.
pub fn are_offered(heart: Heart, sequence: [Move]) -> Bool {
  claim result == every move in sequence { heart.model().offers(move) }

  offered = choices(heart)
  sequence.all(move => offered.has(move))
}

// The player can't add a squeeze that would move nothing.
pub fn is_refused(heart: Heart, move: Move) -> Bool {
  claim result == heart.model().refuses(move)

  move is :squeeze(chamber)
    and (heart.chambers[chamber].beads.is_empty() or heart.route(chamber) is none)
}

// Returns the number of beads that left a chamber.
pub fn play(edit heart: Heart, move: Move) -> ignorable Int {
  claim heart.bead_count() == old heart.bead_count()
  claim heart.model() == (old heart).model().played(move)
  claim result == (old heart).model().strength(move)

  match move {
    :squeeze(chamber) => heart.squeeze(chamber).size
    :snap(tube) => {
      heart.snap(tube)
      0
    }
  }
}

pub fn after(take start: Heart, moves: [Move]) -> Heart {
  claim result.bead_count() == start.bead_count()
  claim result.model() == start.model().after(moves)

  var heart = start
  for move in moves { play(edit heart, move) }
  heart
}

// How many beads each move of a sequence pushes out of its chamber.
pub fn strengths(take start: Heart, moves: [Move]) -> List<Int> {
  claim result.size == moves.size
  claim every at, move in moves {
    result[at] == start.model().after(moves[..at]).strength(move)
  }

  spec first = start.model()
  var heart = start, counts = List<Int>()
  for done, move in moves {
    invariant counts.size == done and heart.model() == first.after(moves[..done])

    counts.push(play(edit heart, move))
  }

  counts
}

// Two hearts of one creature that have the same pattern answer every move in the same way.
// likeness.stet proves that.
pub fn pattern(heart: Heart) -> Text {
  claim result == likeness.spelled(heart.model())

  var text = ""
  for chamber in heart.chambers { text.add("{colors(chamber.beads)} ") }
  for tube in heart.tubes {
    text.add("{colors(tube.beads)}{if tube.is_latched { "|" } else { " " }}")
  }

  text
}

// Two hearts of one creature that have the same key are twins: they have the same pattern, and
// their organs are equally hungry. So a search need only try one of them.
pub fn twin_key(heart: Heart) -> Text {
  claim result == likeness.spelled_with_hunger(heart.model())

  pattern(heart) + heart.tubes.map(tube => "{tube.hunger()}").join(",")
}

fn colors(beads: [Bead]) -> Text {
  claim result == likeness.letters(beads)

  var text = ""
  for bead in beads {
    text.add(if bead.color == :red { "r" } else { "b" })
  }

  text
}

// The heart as a round of a rhythm begins, with every organ hungry. It plays all the rounds before.
pub fn start_of_round(take start: Heart, rhythm: [Move], round: Int) -> Heart {
  spec first = (old start).model()
  claim result.model() == first.start_of_round(rhythm, round)

  var heart = start
  heart.digest()
  for _ in 1..round {
    heart = after(heart, rhythm)
    heart.digest()
  }

  heart
}

// A round of a rhythm, counted from 1, and the tubes whose organs get less than they need in it.
pub data Lapse { round: Int, tubes: List<Size> }

// The first time that a rhythm, beating for ever, leaves an organ short. A steady one never does.
// A heart has only so many patterns, and once a round begins on an old one, nothing new can happen.
pub fn first_lapse(take start: Heart, rhythm: [Move]) -> Lapse? {
  spec first = (old start).model()
  claim (result is none) == first.feeds_for_ever(rhythm)
  claim if result is some(lapse) {
    end = first.end_of_round(rhythm, lapse.round)
    lapse.round >= 1
      and first.feeds_before(rhythm, lapse.round)
      and not end.is_fed()
      and lapse.tubes.map(index => Int(index)) == end.hungry_tubes()
  }

  var heart = start, seen = Set<Text>()
  heart.digest()
  while seen.add(pattern(heart)) {
    invariant heart.model() == first.start_of_round(rhythm, seen.size + 1)

    // Each round so far has fed every organ, and `seen` has the pattern that it began on.
    invariant first.feeds_before(rhythm, seen.size + 1)
    invariant every at, text in seen.keys() {
      text == likeness.spelled(first.start_of_round(rhythm, at + 1))
    }

    heart = after(heart, rhythm)
    if not heart.is_fed() {
      return Lapse { round: seen.size, tubes: hungry_tubes(heart) }
    }

    heart.digest()
  }

  proof if seen.keys().find_where(text => text == likeness.spelled(heart.model())) is some(at) {
    likeness.old_pattern_feeds_for_ever(first, rhythm, at + 1, seen.size + 1)
  }

  none
}

pub fn hungry_tubes(heart: Heart) -> List<Size> {
  claim result.map(index => Int(index)) == heart.model().hungry_tubes()

  var hungry = List<Size>()
  for index, tube in heart.tubes {
    if tube.hunger() > 0 { hungry.push(index) }
  }

  hungry
}
