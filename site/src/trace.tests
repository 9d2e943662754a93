// What the trace shows of the sequence.
import test_tabs { becomes_true, css }
import ./creatures { Creature }
import ./player { open_creature, rhythm, shows_round, spikes, squeeze, type_keys }
import ./samples { brief_rhythm, spell }

with test_tabs

test "the trace lists the moves, and each spike is as tall as the beads that moved" {
  tab = open_creature("Latchback Crab")
  expect tab.texts(css(".count > *")) == ["0 moves", "Par 7"] and tab.count(css(".trace li")) == 7
  squeeze(tab, "AA")
  tab.click("Open the latch")
  squeeze(tab, "D")
  expect rhythm(tab) == "ALD" and tab.texts(css(".count > *")) == ["3 moves", "Par 7"]

  // A had two beads to give, and then had room for four.
  expect tab.attribute(css(".made:nth-child(1) path"), "d") == spike(:squeeze(0), 2)
  expect tab.attribute(css(".made:nth-child(3) path"), "d") == spike(:squeeze(3), 4)
  expect spike(:squeeze(0), 2).contains("L 29 20") and spike(:squeeze(3), 4).contains("L 29 10")
}

test "on a phone, par is in sight between the count of moves and a later round's place" {
  set_time_limit(120s)
  tab = open_creature("Grand Octarch")
  type_keys(tab, "CADCLACBEC" + "S" + ">".repeat(10))
  expect tab.texts(css(".count > *, .place")) == ["10 moves", "Par 10", "Round 2, after move 10"]
  for width in [320, 360, 390] {
    tab.resize(width, 740)
    [count, par, named] = tab.bounding_boxes(css(".count > *, .place")) else panic("three parts")
    expect count.x + count.width < par.x and par.x + par.width < named.x
  }
}

test "the spikes are those of the round that's being shown, and an empty beat is flat" {
  tab = open_creature("Latchback Crab")
  type_keys(tab, "DCADBLA")
  expect spikes(tab) == "2 2 4 4 3 snap 4"
  expect becomes_true(10s, () => shows_round(tab, 2))
  expect spikes(tab) == "4 4 4 4 4 snap flat"
  expect becomes_true(10s, () => shows_round(tab, 3))
  expect spikes(tab) == "flat 1 1 1 flat snap 4" and rhythm(tab) == "DCADBLA"
  tab.click("Stop")
  expect spikes(tab) == "2 2 4 4 3 snap 4"
}

test "on every creature, each round's spikes are the beads that its moves push" {
  set_time_limit(120s)
  creature = each(Creature.all)
  var heart = creature.anatomy().heart()
  sequence = spell(heart, brief_rhythm(creature))
  tab = open_creature(creature.title)
  type_keys(tab, brief_rhythm(creature))
  for round in 1..=3 {
    if round > 1 { expect becomes_true(15s, () => shows_round(tab, round)) }
    var shapes = List<Text>()
    for move in sequence {
      beads = moves.play(edit heart, move)
      shapes.push(if move is :snap(_) { "snap" } else if beads == 0 { "flat" } else { "{beads}" })
    }

    expect spikes(tab) == shapes.join(" ")
  }
}
