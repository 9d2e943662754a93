// Why a search may skip a heart whose pattern it has seen. Hearts with one pattern look alike, and
// hearts that look alike stay that way, and are fed together, whatever is played.
import ./moves { Move }
import ./promises { has_same_plumbing }
import ./rules { Model, Pipe, Pool }
import ./tube { Bead, Color }

// The same creature, with the same color in each place and the same latches shut. Which bead is
// which doesn't matter.
pub spec fn look_alike(a: Model, b: Model) -> Bool {
  has_same_plumbing(a, b)
    and (every i in 0..a.chambers.size {
      have_same_colors(a.chambers[i].beads, b.chambers[i].beads)
    })
    and (every i in 0..a.tubes.size { tubes_look_alike(a.tubes[i], b.tubes[i]) })
}

spec fn tubes_look_alike(a: Pipe, b: Pipe) -> Bool {
  have_same_colors(a.beads, b.beads) and a.is_latched == b.is_latched
}

spec fn have_same_colors(a: [Bead], b: [Bead]) -> Bool {
  a.size == b.size and every i in 0..a.size { a[i].color == b[i].color }
}

// They look alike, and each organ is as hungry in one as in the other.
pub spec fn are_twins(a: Model, b: Model) -> Bool {
  look_alike(a, b) and every i in 0..a.tubes.size { a.tubes[i].hunger() == b.tubes[i].hunger() }
}

pub proof fn twins_stay_twins(a: Model, b: Model, moves: [Move]) {
  require are_twins(a, b)
  claim are_twins(a.after(moves), b.after(moves))

  if moves.last() is some(last) {
    earlier = moves[..moves.size - 1]
    twins_stay_twins(a, b, earlier)
    move_keeps_twins(a.after(earlier), b.after(earlier), last)
  }
}

pub proof fn move_keeps_twins(a: Model, b: Model, move: Move) {
  require are_twins(a, b)
  claim are_twins(a.played(move), b.played(move))

  if move is :squeeze(chamber) { squeeze_keeps_twins(a, b, chamber) }
}

proof fn squeeze_keeps_twins(a: Model, b: Model, chamber: Int) {
  require are_twins(a, b)
  claim are_twins(a.squeezed(chamber), b.squeezed(chamber))
  decreases a.waiting(chamber)

  twins_take_one_route(a, b, chamber)
  if a.route(chamber) is some(index) {
    pump_keeps_twins(a, b, chamber, index)
    squeeze_keeps_twins(a.pumped(chamber, index), b.pumped(chamber, index), chamber)
  }
}

proof fn twins_take_one_route(a: Model, b: Model, chamber: Int) {
  require are_twins(a, b)
  claim a.route(chamber) == b.route(chamber)
}

pub proof fn twins_refuse_alike(a: Model, b: Model, move: Move) {
  require are_twins(a, b)
  claim a.refuses(move) == b.refuses(move)

  if move is :squeeze(chamber) { twins_take_one_route(a, b, chamber) }
}

proof fn pump_keeps_twins(a: Model, b: Model, chamber: Int, index: Int) {
  require are_twins(a, b), a.is_open(chamber, index), b.is_open(chamber, index)
  claim are_twins(a.pumped(chamber, index), b.pumped(chamber, index))
}

// Once a round begins on an earlier round's pattern, the rounds between them repeat for ever.
pub proof fn old_pattern_feeds_for_ever(heart: Model, rhythm: [Move], earlier: Int, round: Int) {
  require 1 <= earlier < round, heart.feeds_before(rhythm, round)
  require spelled(heart.start_of_round(rhythm, earlier))
    == spelled(heart.start_of_round(rhythm, round))
  claim heart.feeds_for_ever(rhythm)

  rounds_keep_plumbing(heart, rhythm, earlier)
  rounds_keep_plumbing(heart, rhythm, round)  // Patterns only compare hearts of one creature.
  one_pattern_looks_alike(
    heart.start_of_round(rhythm, earlier),
    heart.start_of_round(rhythm, round),
  )
  prove every later: Int {
    if later >= 1 { heart.end_of_round(rhythm, later).is_fed() }
  } by {
    cycle_feeds(heart, rhythm, earlier, round, later)
  }
}

// The same holds once a round ends on a twin of an earlier round's ending.
pub proof fn old_ending_feeds_for_ever(heart: Model, rhythm: [Move], earlier: Int, round: Int) {
  require 1 <= earlier < round, heart.feeds_before(rhythm, round)
  require are_twins(heart.end_of_round(rhythm, earlier), heart.end_of_round(rhythm, round))
  claim heart.feeds_for_ever(rhythm)

  prove every later: Int {
    if later >= 1 { heart.end_of_round(rhythm, later).is_fed() }
  } by {
    cycle_feeds(heart, rhythm, earlier + 1, round + 1, later)
  }
}

// A round can be played in two parts, from a twin of the last one's end, and by way of another.
pub proof fn next_round_keeps_twins(
  a: Model,
  b: Model,
  middle: Model,
  first: [Move],
  rest: [Move],
) {
  require are_twins(a, b), are_twins(middle, a.digested().after(first))
  claim are_twins(middle.after(rest), b.digested().after(first + rest))

  twins_stay_twins(a.digested(), b.digested(), first)
  twins_stay_twins(middle, b.digested().after(first), rest)
}

proof fn rounds_keep_plumbing(heart: Model, rhythm: [Move], round: Int) {
  claim has_same_plumbing(heart, heart.start_of_round(rhythm, round))

  if round > 1 {
    rounds_keep_plumbing(heart, rhythm, round - 1)
    promises.plumbing_is_kept(heart.start_of_round(rhythm, round - 1), rhythm)
  }
}

proof fn cycle_feeds(heart: Model, rhythm: [Move], from: Int, to: Int, round: Int) {
  require 1 <= from < to, heart.feeds_before(rhythm, to)
  require look_alike(heart.start_of_round(rhythm, from), heart.start_of_round(rhythm, to))
  claim if round >= 1 { heart.end_of_round(rhythm, round).is_fed() }
  decreases max(round, 0)

  if round >= to {
    rounds_repeat(heart, rhythm, from, to, round - to)
    cycle_feeds(heart, rhythm, from, to, from + round - to)
  }
}

proof fn rounds_repeat(heart: Model, rhythm: [Move], from: Int, to: Int, gone: Int) {
  require 1 <= from < to, gone >= 0
  require look_alike(heart.start_of_round(rhythm, from), heart.start_of_round(rhythm, to))
  claim are_twins(heart.end_of_round(rhythm, from + gone), heart.end_of_round(rhythm, to + gone))

  if gone > 0 { rounds_repeat(heart, rhythm, from, to, gone - 1) }
  twins_stay_twins(
    heart.start_of_round(rhythm, from + gone),
    heart.start_of_round(rhythm, to + gone),
    rhythm,
  )
}

// The text that `moves.pattern` writes.
pub spec fn spelled(heart: Model) -> [u8] {
  heart.chambers.flat_map(chamber => chamber_word(chamber))
    + heart.tubes.flat_map(tube => tube_word(tube))
}

pub spec fn chamber_word(chamber: Pool) -> [u8] { letters(chamber.beads) + [' '] }

pub spec fn tube_word(tube: Pipe) -> [u8] {
  letters(tube.beads) + [if tube.is_latched { '|' } else { ' ' }]
}

pub spec fn letters(beads: [Bead]) -> [u8] {
  beads.map(bead => if bead.color == :red { u8('r') } else { u8('b') })
}

// The text that `moves.twin_key` writes.
pub spec fn spelled_with_hunger(heart: Model) -> [u8] { spelled(heart) + hungers(heart.tubes) }

spec fn hungers(tubes: [Pipe]) -> [u8] {
  tubes.map(tube => signed_decimal(tube.hunger())).join(",")
}

pub proof fn one_pattern_looks_alike(a: Model, b: Model) {
  require has_same_plumbing(a, b), spelled(a) == spelled(b)
  claim look_alike(a, b)

  pattern_reads_back(a, b, [], [])
}

pub proof fn one_key_makes_twins(a: Model, b: Model) {
  require has_same_plumbing(a, b), spelled_with_hunger(a) == spelled_with_hunger(b)
  claim are_twins(a, b)

  pattern_reads_back(a, b, hungers(a.tubes), hungers(b.tubes))
  hungers_read_back(a.tubes, b.tubes)
}

proof fn pattern_reads_back(a: Model, b: Model, a_rest: [u8], b_rest: [u8]) {
  require has_same_plumbing(a, b), spelled(a) + a_rest == spelled(b) + b_rest
  claim look_alike(a, b) and a_rest == b_rest

  chambers_read_back(
    a.chambers,
    b.chambers,
    a.tubes.flat_map(tube => tube_word(tube)) + a_rest,
    b.tubes.flat_map(tube => tube_word(tube)) + b_rest,
  )
  tubes_read_back(a.tubes, b.tubes, a_rest, b_rest)
}

proof fn hungers_read_back(a: [Pipe], b: [Pipe]) {
  require a.size == b.size, hungers(a) == hungers(b)
  claim every i in 0..a.size { a[i].hunger() == b[i].hunger() }

  if a.size > 0 {
    (a_word, b_word) = (signed_decimal(a[0].hunger()), signed_decimal(b[0].hunger()))
    if a.size > 1 {
      first_hunger(a)
      first_hunger(b)  // Each text is a number, a comma and the rest.
      joined_parts_match(a_word, hungers(a[1..]), ',', b_word, hungers(b[1..]))
      hungers_read_back(a[1..], b[1..])
    }
  }
}

proof fn first_hunger(tubes: [Pipe]) {
  require tubes.size > 1
  claim hungers(tubes) == signed_decimal(tubes[0].hunger()) + [','] + hungers(tubes[1..])
}

proof fn chambers_read_back(a: [Pool], b: [Pool], a_rest: [u8], b_rest: [u8]) {
  require a.size == b.size
  require a.flat_map(chamber => chamber_word(chamber)) + a_rest
    == b.flat_map(chamber => chamber_word(chamber)) + b_rest
  claim a_rest == b_rest and every i in 0..a.size { have_same_colors(a[i].beads, b[i].beads) }

  if a.size > 0 {
    word_reads_back(
      a[0].beads,
      b[0].beads,
      ' ',
      ' ',
      a[1..].flat_map(chamber => chamber_word(chamber)) + a_rest,
      b[1..].flat_map(chamber => chamber_word(chamber)) + b_rest,
    )
    chambers_read_back(a[1..], b[1..], a_rest, b_rest)
  }
}

proof fn tubes_read_back(a: [Pipe], b: [Pipe], a_rest: [u8], b_rest: [u8]) {
  require a.size == b.size
  require a.flat_map(tube => tube_word(tube)) + a_rest
    == b.flat_map(tube => tube_word(tube)) + b_rest
  claim a_rest == b_rest and every i in 0..a.size { tubes_look_alike(a[i], b[i]) }

  if a.size > 0 {
    word_reads_back(
      a[0].beads,
      b[0].beads,
      if a[0].is_latched { '|' } else { ' ' },
      if b[0].is_latched { '|' } else { ' ' },
      a[1..].flat_map(tube => tube_word(tube)) + a_rest,
      b[1..].flat_map(tube => tube_word(tube)) + b_rest,
    )
    tubes_read_back(a[1..], b[1..], a_rest, b_rest)
  }
}

// A word ends at the first byte that isn't a color's letter, so there's one way to read it.
proof fn word_reads_back(a: [Bead], b: [Bead], a_end: u8, b_end: u8, a_rest: [u8], b_rest: [u8]) {
  require a_end is ' ' | '|', b_end is ' ' | '|'
  require letters(a) + [a_end] + a_rest == letters(b) + [b_end] + b_rest
  claim have_same_colors(a, b) and a_end == b_end and a_rest == b_rest
}
