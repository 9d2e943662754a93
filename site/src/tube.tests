fn blue_tube(tissue: Tissue) -> Tube {
  Tube { from: 0, to: 1, beads: List.filled_by(3, id => Bead { id, color: :blue }), tissue }
}

fn colors(tube: Tube) -> List<Color> { tube.beads.map(bead => bead.color) }

test "a bead that's pushed in shifts the whole tube along" {
  var tube = blue_tube(:bare)
  expect tube.push(Bead { id: 9, color: :red }) == Bead { id: 2, color: :blue }
  expect tube.beads.map(bead => bead.id) == [9, 0, 1]
  expect colors(tube) == [:red, :blue, :blue]
}

test "a bead turns red as it moves into the gill" {
  var tube = blue_tube(:gill(1))
  _ = tube.push(Bead { id: 9, color: :blue })
  expect colors(tube) == [:blue, :red, :blue]
  expect tube.meals == 0
}

test "a red bead feeds an organ when it gets there, and a blue one doesn't" {
  var tube = blue_tube(:organ(1, 2))
  _ = tube.push(Bead { id: 8, color: :red })
  expect tube.hunger() == 2
  _ = tube.push(Bead { id: 9, color: :blue })
  expect colors(tube) == [:blue, :blue, :blue]
  expect tube.hunger() == 1
  _ = tube.push(Bead { id: 10, color: :blue })
  expect tube.hunger() == 1
}

test "an organ that has had enough still takes red beads" {
  var tube = blue_tube(:organ(0, 1))
  for id in 7..10 { _ = tube.push(Bead { id, color: :red }) }
  expect colors(tube) == [:blue, :blue, :blue]
  expect (tube.meals, tube.hunger()) == (3, 0)
}
