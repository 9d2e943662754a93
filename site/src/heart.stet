// A heart is chambers joined by tubes. Only this file can move a bead from one to another.
import ./rules { Model, Pool }
import ./tube { Bead, Tube }

// Beads leave a chamber in the order that they came in, so the first is the next to go.
pub data Chamber { capacity: Size, beads: List<Bead> }

pub fn Chamber.room(self) -> Int { @capacity - @beads.size }

pub type Heart {
  pub readonly chambers: List<Chamber>,
  // The order of the tubes is also the order in which they win a tie at a fork.
  pub readonly tubes: List<Tube>,
}
  // No chamber holds more than it can, and every tube joins two different chambers.
  claim every chamber in @chambers { chamber.beads.size <= chamber.capacity }
  claim every tube in @tubes {
    tube.from < @chambers.size and tube.to < @chambers.size and tube.from != tube.to
  }

fn is_sound(chambers: [Chamber], tubes: [Tube]) -> Bool {
  chambers.all(chamber => chamber.beads.size <= chamber.capacity)
    and tubes.all(tube => tube.from < chambers.size and tube.to < chambers.size)
    and tubes.all(tube => tube.from != tube.to)
}

pub fn Heart.of(take chambers: List<Chamber>, take tubes: List<Tube>) -> Heart? {
  claim if result is some(heart) { heart.chambers == old chambers and heart.tubes == old tubes }

  if not is_sound(chambers, tubes) { return none }
  Heart { chambers, tubes }
}

// The heart as the rules see it.
pub spec fn Heart.model(self) -> Model {
  Model {
    chambers: @chambers.map(chamber => Pool { capacity: chamber.capacity, beads: chamber.beads }),
    tubes: @tubes.map(tube => tube.model()),
  }
}

pub spec fn Heart.bead_count(self) -> Int {
  @chambers.sum(chamber => chamber.beads.size) + @tubes.sum(tube => tube.beads.size)
}

// A bead can leave a chamber by a tube that starts there, isn't latched, and has room at its end.
spec fn Heart.is_open(self, chamber: Int, tube: Tube) -> Bool {
  tube.from == chamber and not tube.is_latched and @room_after(tube) > 0
}

spec fn Heart.room_after(self, tube: Tube) -> Int {
  @chambers[tube.to].capacity - @chambers[tube.to].beads.size
}

// The tube that the next bead out of a chamber would take.
pub fn Heart.route(self, chamber: Int) -> Size? {
  claim (result is none) == not @tubes.any(tube => @is_open(chamber, tube))
  claim if result is some(chosen) { chosen < @tubes.size and @is_open(chamber, @tubes[chosen]) }

  // No open route has more room, and one with as much comes later in the tie order.
  claim if result is some(chosen) {
    every index in 0..@tubes.size {
      lead = @room_after(@tubes[chosen]) - @room_after(@tubes[index])
      if @is_open(chamber, @tubes[index]) { lead > 0 or (lead == 0 and chosen <= index) }
    }
  }

  var best: Size? = none, most_room = 0
  for index, tube in @tubes {
    invariant if best is some(chosen) {
      chosen < index
        and @is_open(chamber, @tubes[chosen])
        and most_room == @room_after(@tubes[chosen])
    } else {
      most_room == 0
    }

    room = @chambers[tube.to].room()
    if tube.from == chamber and not tube.is_latched and room > most_room {
      best = index
      most_room = room
    }
  }

  best
}

// Pushes one bead out of a chamber, and returns the tube that it took, if any would open.
pub fn Heart.pump(edit self, chamber: Size) -> Size? {
  require chamber < @chambers.size
  claim result
    == if (old @chambers)[chamber].beads.is_empty() { none } else { (old self).route(chamber) }
  claim if result is some(index) { has_pumped(old self, self, index) } else { self == old self }
  claim @bead_count() == old @bead_count()

  // Colors and meals are as the rules say too.
  spec before = (old self).model()
  claim before.route(chamber) == if result is some(index) { some(Int(index)) } else { none }
  claim if result is some(index) { @model() == before.pumped(chamber, index) }

  if @chambers[chamber].beads.is_empty() { return none }
  index = try @route(chamber)
  leaving = @chambers[chamber].beads.remove(0)
  arriving = @tubes[index].push(leaving)
  @chambers[@tubes[index].to].beads.push(arriving)
  index
}

// One bead has gone forward through a tube's valve, one has come out at the far end, and nothing
// else has moved.
spec fn has_pumped(before: Heart, after: Heart, index: Int) -> Bool {
  tube = before.tubes[index]
  source = before.chambers[tube.from].beads
  line = [source[0]] + tube.beads
  after.chambers.size == before.chambers.size
    and after.tubes.size == before.tubes.size
    and after.chambers[tube.from].beads == source[1..]
    and after.chambers[tube.to].beads == before.chambers[tube.to].beads + [line[tube.beads.size]]
    and after.tubes[index].beads.size == tube.beads.size
    and (every slot in 0..tube.beads.size { after.tubes[index].beads[slot].id == line[slot].id })
    and (every i in 0..before.tubes.size { i == index or after.tubes[i] == before.tubes[i] })
    and (every i in 0..before.chambers.size {
      i == tube.from or i == tube.to or after.chambers[i] == before.chambers[i]
    })
}

// Pumps a chamber until it's empty or no valve will open. Returns the tube that each bead took.
pub fn Heart.squeeze(edit self, chamber: Size) -> List<Size> {
  require chamber < @chambers.size
  claim terminates
  claim @bead_count() == old @bead_count()
  claim has_flowed_from(old self, self, chamber)
  claim @chambers[chamber].beads.is_empty() or @route(chamber) is none
  claim result.size == (old @chambers)[chamber].beads.size - @chambers[chamber].beads.size

  // Every bead goes by the fork rule, and the routes that are returned are the ones that it took.
  spec before = (old self).model()
  claim @model() == before.squeezed(chamber)
  claim result.map(index => Int(index)) == before.routes(chamber)

  var taken = List<Size>()
  while @pump(chamber) is some(index) {
    invariant @model().squeezed(chamber) == before.squeezed(chamber)
    invariant taken.map(index => Int(index)) + @model().routes(chamber) == before.routes(chamber)

    taken.push(index)
  }

  taken
}

// Nothing has gone backward. No other chamber has lost a bead, no tube has stirred unless it leads
// out of this chamber and is unlatched, and those that have stirred have kept their order.
spec fn has_flowed_from(before: Heart, after: Heart, chamber: Int) -> Bool {
  after.chambers.size == before.chambers.size
    and after.tubes.size == before.tubes.size
    and (every i in 0..before.chambers.size {
      (had, has) = (before.chambers[i].beads, after.chambers[i].beads)
      i == chamber or (had.size <= has.size and has[..had.size] == had)
    })
    and (every i in 0..before.tubes.size {
      tube = before.tubes[i]
      if tube.from == chamber and not tube.is_latched {
        has_shifted(tube, after.tubes[i])
      } else {
        after.tubes[i] == tube
      }
    })
}

// Each bead that's still in the tube is further on by the number that have come in behind it.
spec fn has_shifted(before: Tube, after: Tube) -> Bool {
  shift = after.passed - before.passed
  shift >= 0
    and after.beads.size == before.beads.size
    and after == Tube { ..before, beads: after.beads, passed: after.passed, meals: after.meals }
    and (every slot in shift..after.beads.size {
      after.beads[slot].id == before.beads[slot - shift].id
    })
}

// Shuts a latch that's open, or opens one that's shut. A tube that has no latch stays as it is.
pub fn Heart.snap(edit self, index: Size) {
  require index < @tubes.size
  spec tube = (old @tubes)[index]
  claim @chambers == old @chambers and @tubes.size == old @tubes.size
  claim @tubes[index] == Tube { ..tube, is_latched: tube.is_latched != tube.has_latch }
  claim every i in 0..@tubes.size { i == index or @tubes[i] == (old @tubes)[i] }
  claim @bead_count() == old @bead_count()

  if @tubes[index].has_latch { @tubes[index].is_latched = not @tubes[index].is_latched }
}

// Makes every organ hungry again, as it is at the start of each round of a rhythm.
pub fn Heart.digest(edit self) {
  claim @chambers == old @chambers and @tubes.size == old @tubes.size
  claim every i in 0..@tubes.size { @tubes[i] == Tube { ..(old @tubes)[i], meals: 0 } }
  claim @model() == (old self).model().digested()
  claim @bead_count() == old @bead_count()

  for edit tube in @tubes { tube.meals = 0 }
}

pub fn Heart.is_fed(self) -> Bool {
  claim result == every tube in @tubes {
    if tube.tissue is :organ(_, need) { tube.meals >= need }
  }

  claim result == @model().is_fed()

  @tubes.all(tube => tube.hunger() == 0)
}

// A tube's place in the tie order of its fork, from 1. It's none if the tube is the only way out.
pub fn Heart.tie_rank(self, index: Size) -> Int? {
  require index < @tubes.size
  spec exits = @tubes.count(tube => tube.from == @tubes[index].from)
  claim (result is none)
    == every other, tube in @tubes { other == index or tube.from != @tubes[index].from }
  claim if result is some(rank) { 1 <= rank <= exits }

  source = @tubes[index].from
  if @tubes.count(tube => tube.from == source) == 1 { return none }
  @tubes[..index].count(tube => tube.from == source) + 1
}
