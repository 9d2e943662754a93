// How the page names and explains things.
import ./advice { Flow, Hint, Shortfall }
import ./anatomy { Anatomy }
import ./cursor { Place }
import ./heart { Chamber, Heart }
import ./logbook { Award }
import ./moves { Lapse, Move }

pub fn letter(chamber: Size) -> Text { "{Char(u8(65 + chamber))}" }

// No creature has more than one latch, so L is enough to name it.
pub fn symbol(move: Move) -> Text {
  if move is :squeeze(chamber) { letter(chamber) } else { "L" }
}

pub fn contents(chamber: Chamber) -> Text {
  held = chamber.beads.map(bead => "{bead.color.name}").join(", ")
  "Holds {if held.is_empty() { "nothing" } else { held }}. Room for {chamber.room()}."
}

pub fn place(at: Place) -> Text {
  "Round {at.round}, {if at.done == 0 { "at the start" } else { "after move {at.done}" }}"
}

// Why squeezing a chamber would move nothing.
pub fn obstacle(heart: Heart, chamber: Size) -> Text {
  if heart.chambers[chamber].beads.is_empty() { return "{letter(chamber)} is empty." }
  exits = heart.tubes.filter(tube => tube.from == chamber)
  reasons = exits.map(tube => if tube.is_latched {
    "the way to {letter(tube.to)} is latched"
  } else {
    "{letter(tube.to)} is full"
  })

  "No valve out of {letter(chamber)} will open, because {listed(reasons)}."
}

pub fn forecast(flows: [Flow]) -> Text {
  "This would send {listed(flows.map(flow => "{flow.beads.with_noun("bead", "beads")} to {letter(flow.to)}"))}."
}

// `moves_to_spare` is what's left of par.
pub fn hint(given: Hint, moves_to_spare: Int) -> Text {
  match given {
    :next(move, remaining) => {
      ending = if remaining > moves_to_spare { ", so undo to make par" } else { "" }
      "{order(move)} The shortest way from here takes {remaining.with_noun("move", "moves")}{ending}."
    }
    :dead_end => "Nothing will feed it from here. Undo, or restart."
    :steadying(move, remaining) =>
      "{order(move)} {remaining.with_noun("more move", "more moves")} will steady it."
    :out_of_reach =>
      "Adding up to {advice.steady_reach} moves won't steady it. Try changing an earlier one."
  }
}

fn order(move: Move) -> Text {
  if move is :squeeze(chamber) { "Squeeze {letter(chamber)}." } else { "Snap the latch." }
}

pub fn hunger(anatomy: Anatomy, heart: Heart) -> Text {
  "Still hungry: {organ_names(anatomy, moves.hungry_tubes(heart))}."
}

pub fn goal(award: Award, par: Int) -> Text {
  match award {
    :fed => "Feed every organ."
    :brief => "Do it in {par} moves."
    :steady => "Find a rhythm that feeds every organ on every round."
  }
}

// What to say of a sequence that has fed the creature.
pub fn verdict(anatomy: Anatomy, move_count: Int, par: Int, first_lapse: Lapse?) -> Text {
  score = if move_count <= par { "the fewest possible" } else { "{move_count - par} over par" }
  opening = "Fed in {move_count} moves, {score}."
  lapse = first_lapse else return "{opening} This rhythm is steady, and could beat for ever."
  organs = organ_names(anatomy, lapse.tubes)
  "{opening} Round {lapse.round} of this rhythm leaves {organs} short, but more moves may steady it."
}

// No caption is longer than a verdict that names every organ. `start` has them all hungry.
pub fn longest_caption(anatomy: Anatomy, start: Heart, par: Int) -> Text {
  verdict(anatomy, par, par, Lapse { round: 2, tubes: moves.hungry_tubes(start) })
}

pub fn shortfall(anatomy: Anatomy, found: Shortfall) -> Text {
  (round, organ) = (found.place.round, organ_name(anatomy, found.tube))
  opening = "Move {found.place.done}, {symbol(found.move)}, gave {organ}"
  "{opening} {found.gave} in round {round - 1}, but {found.gives} in round {round}."
}

fn organ_names(anatomy: Anatomy, tubes: [Size]) -> Text {
  listed(tubes.map(tube => organ_name(anatomy, tube)))
}

fn organ_name(anatomy: Anatomy, tube: Size) -> Text {
  :organ(organ) = anatomy.tubes[tube].lining else panic("only an organ can be hungry")
  "the {organ.kind.label.lower_ascii()}"
}

fn listed(items: [Text]) -> Text {
  last = items.last() else panic("a sentence needs something to list")
  if items.size == 1 { last } else { "{items[..items.size - 1].join(", ")} and {last}" }
}

expect listed(["a"]) == "a"
expect listed(["a", "b", "c"]) == "a, b and c"
