// What a player can do to a heart, and what comes of doing it over and over.
import ./heart { Heart }
import ./tube { Bead }

pub type Move = squeeze(chamber: Size) | snap(tube: Size)

// Every move that the heart offers, whether or not it would do anything just now.
pub fn choices(heart: Heart) -> List<Move> {
  var moves = List.filled_by(heart.chambers.size, index => Move.squeeze(index))
  for index, tube in heart.tubes {
    if tube.has_latch { moves.push(:snap(index)) }
  }

  moves
}

// Returns the number of beads that left a chamber.
pub fn play(edit heart: Heart, move: Move) -> ignorable Int {
  claim heart.bead_count() == old heart.bead_count()

  match move {
    :squeeze(chamber) => heart.squeeze(chamber).size
    :snap(tube) => {
      heart.snap(tube)
      0
    }
  }
}

pub fn after(take start: Heart, moves: [Move]) -> Heart {
  claim result.bead_count() == start.bead_count()

  var heart = start
  for move in moves { play(edit heart, move) }
  heart
}

// How many beads each move of a sequence pushes out of its chamber.
pub fn strengths(take start: Heart, moves: [Move]) -> List<Int> {
  var heart = start, counts = List<Int>()
  for move in moves { counts.push(play(edit heart, move)) }
  counts
}

// Two hearts of one creature that have the same pattern answer every move in the same way.
pub fn pattern(heart: Heart) -> Text {
  var text = ""
  for chamber in heart.chambers { text.add("{colors(chamber.beads)} ") }
  for tube in heart.tubes {
    text.add("{colors(tube.beads)}{if tube.is_latched { "|" } else { " " }}")
  }

  text
}

fn colors(beads: [Bead]) -> Text {
  var text = ""
  for bead in beads {
    text.add(if bead.color == :red { "r" } else { "b" })
  }

  text
}

// The tubes whose organs would sooner or later get their last meal, if a rhythm beat for ever.
// A heart has only so many patterns, so it comes back to one, and from then on goes round and
// round.
pub fn starved_by(start: Heart, rhythm: [Move]) -> List<Size> {
  var heart = start, seen = Map<Text, Heart>()
  while not seen.has(pattern(heart)) {
    seen[pattern(heart)] = heart
    heart = after(heart, rhythm)
  }

  earlier = seen.get(pattern(heart)) else panic("the loop ends on a pattern that it has seen")
  var starved = List<Size>()
  for index, tube in heart.tubes {
    if tube.tissue is :organ(..) and tube.meals == earlier.tubes[index].meals {
      starved.push(index)
    }
  }

  starved
}
