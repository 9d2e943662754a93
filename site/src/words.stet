// How the page names and explains things.
import ./heart { Chamber, Heart }
import ./moves { Move }

pub fn letter(chamber: Size) -> Text { "{Char(u8(65 + chamber))}" }

// No creature has more than one latch, so L is enough to name it.
pub fn symbol(move: Move) -> Text {
  if move is :squeeze(chamber) { letter(chamber) } else { "L" }
}

pub fn contents(chamber: Chamber) -> Text {
  held = chamber.beads.map(bead => "{bead.color.name}").join(", ")
  "Holds {if held.is_empty() { "nothing" } else { held }}. Room for {chamber.room()}."
}

// Why squeezing a chamber would move nothing.
pub fn obstacle(heart: Heart, chamber: Size) -> Text {
  if heart.chambers[chamber].beads.is_empty() { return "{letter(chamber)} is empty." }
  exits = heart.tubes.filter(tube => tube.from == chamber)
  reasons = exits.map(tube => if tube.is_latched {
    "the way to {letter(tube.to)} is latched"
  } else {
    "{letter(tube.to)} is full"
  })

  "No valve out of {letter(chamber)} will open, because {listed(reasons)}."
}

pub fn listed(items: [Text]) -> Text {
  last = items.last() else return ""
  if items.size == 1 { last } else { "{items[..items.size - 1].join(", ")} and {last}" }
}

expect listed(["a"]) == "a"
expect listed(["a", "b", "c"]) == "a, b and c"
