// A tube is always full, so each bead that's pushed in at its valve pushes one out at its far end.
import ./rules { Pipe }

pub type Color = red | blue

// A bead keeps its id for life, which is how the claims and the drawing follow it.
pub data Bead { id: Int, color: Color }

// What a tube runs through. `slot` counts beads from the valve, and `need` is in red beads.
pub type Tissue = bare | gill(slot: Int) | organ(slot: Int, need: Int)

pub data Tube {
  from: Size,
  to: Size,
  // The first bead is the one just past the valve.
  beads: List<Bead>,
  tissue: Tissue = :bare,
  // A latch lets the player hold the valve shut.
  has_latch: Bool = false,
  is_latched: Bool = false,
  // How many beads have come in through the valve.
  passed: Int = 0,
  // How many red beads the tube's organ has been fed.
  meals: Int = 0,
}

pub spec fn Tube.model(self) -> Pipe {
  Pipe {
    from: @from,
    to: @to,
    beads: @beads,
    tissue: @tissue,
    has_latch: @has_latch,
    is_latched: @is_latched,
    meals: @meals,
  }
}

// The color that a bead has once it has moved into a slot.
pub fn Tissue.tint(self, slot: Int, color: Color) -> Color {
  claim if self is :gill(at) and at == slot { result == :red }
  claim if self is :organ(at, _) and at == slot { result == :blue }
  claim result == color
    or (self is :gill(at) and at == slot)
    or (self is :organ(at, _) and at == slot)

  match self {
    :gill(at) if at == slot => :red
    :organ(at, _) if at == slot => :blue
    else => color
  }
}

// Pushes a bead in through the valve, and returns the one that leaves by the far end.
pub fn Tube.push(edit self, bead: Bead) -> Bead {
  spec line = [bead] + old @beads

  // Every bead moves along by exactly one slot, so none overtakes and none goes backward.
  claim @beads.size == old @beads.size and result == line[@beads.size]
  claim every slot in 0..@beads.size { @beads[slot].id == line[slot].id }

  // Only a gill or an organ changes a color, and an organ is fed just when it turns a red bead
  // blue.
  claim every slot in 0..@beads.size { @beads[slot].color == @tissue.tint(slot, line[slot].color) }
  spec is_meal =
    (old @tissue) is :organ(slot, _) and 0 <= slot < line.size - 1 and line[slot].color == :red
  claim @meals == old @meals + if is_meal { 1 } else { 0 }
  claim self == Tube { ..old self, beads: @beads, meals: @meals, passed: old @passed + 1 }
  claim @model() == (old self).model().pushed(bead)

  @beads.insert(0, bead)
  leaving = @beads.remove(@beads.size - 1)
  @passed += 1
  if @tissue is :gill(slot) | :organ(slot, _) and 0 <= slot < @beads.size {
    arriving = @beads[slot].color
    if @tissue is :organ(..) and arriving == :red { @meals += 1 }
    @beads[slot].color = @tissue.tint(slot, arriving)
  }

  leaving
}

// How many more red beads the tube's organ wants. A tube with no organ wants none.
pub fn Tube.hunger(self) -> Int {
  if @tissue is :organ(_, need) { max(need - @meals, 0) } else { 0 }
}
