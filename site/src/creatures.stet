// The creatures, in the order that they're met. Par is the fewest moves that feed every organ.
import ./anatomy { Anatomy }
import ./circulations

pub table Creature | title: Str         | latin: Str              | par: Int {
  mudpip           | "Common Mudpip"    | "Pippus limosus"        | 4
  gulper           | "Lantern Gulper"   | "Vorax lucernae"        | 5
  mothray          | "Velvet Mothray"   | "Tinearaia mollis"      | 5
  jelly            | "Parlor Jelly"     | "Medusa domestica"      | 7
  crab             | "Latchback Crab"   | "Cancer pessulatus"     | 7
  whelk            | "Leaky Whelk"      | "Buccinum rimosum"      | 8
  whale            | "Pocket Leviathan" | "Cetus sacculi"         | 9
  octopus          | "Grand Octarch"    | "Polypus quinquecordis" | 10
}

pub fn Creature.anatomy(self) -> Anatomy {
  match self {
    :mudpip => circulations.mudpip
    :gulper => circulations.gulper
    :mothray => circulations.mothray
    :jelly => circulations.jelly
    :crab => circulations.crab
    :whelk => circulations.whelk
    :whale => circulations.whale
    :octopus => circulations.octopus
  }
}

pub fn Creature.next(self) -> Creature? { Creature.all.get(Int(self) + 1) }

// What the player has to notice about this creature.
pub table lesson(creature: Creature) -> Str {
  :mudpip  => "Squeeze a chamber to push its beads on. They turn red in the gills, and each red bead that reaches the belly feeds it."
  :gulper  => "A valve opens only if there's room at the far end of its tube. Chamber B holds just two beads, so it keeps getting in the way."
  :mothray => "Chamber A forks. Each bead takes the route with the most room at its end, so empty a chamber to draw the blood toward it."
  :jelly   => "When routes have equal room, the valve marked 1 wins, and then 2. This jelly thinks that its brain should come first."
  :crab    => "The brass latch holds a valve shut. Snapping it open or shut takes a move, and when you do it makes all the difference."
  :whelk   => "Red beads leak across the shell and mix with blue in D. They leave a chamber in the order that they came, from the notch at the top."
  :whale   => "Two loops share one small chamber. Decide which loop goes first, and where the spent blood will wait meanwhile."
  :octopus => "Five chambers, two gills, three organs and one latch. Nobody has ever seen it awake."
}
