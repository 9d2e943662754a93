// Small hearts whose answers can be worked out by hand, and sequences to play.
import ./creatures { Creature }
import ./heart { Chamber, Heart }
import ./moves { Move }
import ./tube { Bead, Tissue, Tube }
import ./words

fn red_beads(first_id: Int, count: Size) -> List<Bead> {
  List.filled_by(count, i => Bead { id: first_id + i, color: :red })
}

// Chamber 0 has two red beads, and forks through two organs that need `need` each to chamber 1.
// Both routes end in the same place, so the first always wins unless it's latched. A gill leads
// back.
pub fn twin_organs(need: Int) -> Heart {
  organ = Tissue.organ(0, need)
  chambers = [Chamber { capacity: 2, beads: red_beads(0, 2) }, Chamber { capacity: 2, beads: [] }]
  tubes = [
    Tube { from: 0, to: 1, beads: [Bead { id: 2, color: :blue }], tissue: organ, has_latch: true },
    Tube { from: 0, to: 1, beads: [Bead { id: 3, color: :blue }], tissue: organ },
    Tube { from: 1, to: 0, beads: red_beads(4, 1), tissue: :gill(0) },
  ]
  Heart.of(chambers, tubes) else panic("the sample is sound")
}

// The moves that a player would make by typing these letters.
pub fn spell(heart: Heart, letters: Str) -> List<Move> {
  letters.bytes.map(letter => {
    moves.choices(heart).first_where(move => words.symbol(move)[0] == letter)
      else panic("no such move")
  })
}

// Turns a generated number into one of the moves that the heart offers.
pub fn pick_move(heart: Heart, pick: u8) -> Move {
  choices = moves.choices(heart)
  choices[Int(pick) % choices.size]
}

pub fn pick_moves(heart: Heart, picks: [u8]) -> List<Move> {
  picks.map(pick => pick_move(heart, pick))
}

pub table brief_rhythm(creature: Creature) -> Str {
  :mudpip  => "ABAB"
  :gulper  => "BABAC"
  :mothray => "CACBA"
  :jelly   => "CDABADA"
  :crab    => "DCADBLA"
  :whelk   => "BADBACBD"
  :whale   => "BDLBABCDC"
  :octopus => "CADCLACBEC"
}

pub table steady_rhythm(creature: Creature) -> Str {
  :mudpip  => "ABAB"
  :gulper  => "BABABCA"
  :mothray => "BACACA"
  :jelly   => "CDABADAD"
  :crab    => "DCADBLAL"
  :whelk   => "ABACDBABDC"
  :whale   => "DLBABABACDCL"
  :octopus => "CACDLACBDCEBCEBL"
}
