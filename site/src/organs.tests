// An organ's glow and its creature's face, as the style sheets show them.
import test_tabs { BrowserTab, becomes_true, css, wait }
import ./creatures { Creature }
import ./layout
import ./player { open_creature, shows_round, sounding, tallies, tube_selector, type_keys }
import ./samples { brief_rhythm }

with test_tabs

// Each organ's name, with a selector for its drawing.
fn organs_of(creature: Creature) -> List<(Text, Text)> {
  anatomy = creature.anatomy()
  var found = List<(Text, Text)>()
  for index, tube in anatomy.tubes {
    :organ(organ) = tube.lining else continue
    found.push((organ.kind.name, "{tube_selector(layout.track(anatomy, index))} .organ"))
  }

  found
}

fn glowing(tab: BrowserTab, creature: Creature) -> List<Text> {
  organs_of(creature).filter(((_, drawn)) => tab.is_visible(css("{drawn} .halo"))).map(it => it.0)
}

fn sated(tab: BrowserTab, creature: Creature) -> List<Text> {
  organs_of(creature)
    .filter(((_, drawn)) => tab.count(css("{drawn} .meter:not(.filled)")) == 0)
    .map(it => it.0)
}

fn grins(tab: BrowserTab) -> Bool { tab.is_visible(css(".stage .grin")) }

fn is_faint(tab: BrowserTab) -> Bool {
  tab.is_visible(css(".stage .faint .swirl")) and not grins(tab)
}

fn await_last_beat(tab: BrowserTab, round: Int) {
  expect becomes_true(15s, () => shows_round(tab, round))
  expect becomes_true(15s, () => tab.count(css(".sounding:last-child")) == 1)
}

fn await_rest(tab: BrowserTab) { expect becomes_true(1s, () => sounding(tab) == "") }

test "the Octarch's starved brain doesn't glow, and it loses its grin" {
  tab = open_creature("Grand Octarch")
  type_keys(tab, "CADCLACBEC")
  await_last_beat(tab, 2)
  await_rest(tab)
  expect tallies(tab)[0] == "0 of 3" and not glowing(tab, :octopus).has("brain")
  expect is_faint(tab) and tab.is_visible("Stop") and tab.is_visible("Next creature")
}

test "only the organ that a round fed glows, and Stop brings back both glows and the grin" {
  tab = open_creature("Latchback Crab")
  type_keys(tab, "DCADBLA")
  await_last_beat(tab, 2)
  await_rest(tab)
  expect tallies(tab) == ["4 of 4", "0 of 4"] and glowing(tab, :crab) == ["crusher"]
  expect is_faint(tab)
  tab.click("Stop")
  expect glowing(tab, :crab) == ["crusher", "snipper"] and grins(tab) and not is_faint(tab)
}

test "a creature is faint from the end of a short round to the end of a full one" {
  set_time_limit(120s)
  tab = open_creature("Latchback Crab")
  type_keys(tab, "ADBLADCA")
  await_last_beat(tab, 2)
  expect grins(tab)
  await_rest(tab)
  expect tallies(tab) == ["1 of 4", "0 of 4"] and glowing(tab, :crab) == []
  always(() => is_faint(tab), () => await_last_beat(tab, 3))
  await_rest(tab)
  expect tallies(tab) == ["4 of 4", "4 of 4"]
  always(() => grins(tab) and not is_faint(tab), () => await_last_beat(tab, 4))
  await_rest(tab)
  expect is_faint(tab)
}

test "a steady rhythm never turns its creature faint" {
  tab = open_creature("Common Mudpip")
  type_keys(tab, "ABAB")
  expect becomes_true(5s, () => grins(tab))
  always(() => grins(tab) and not is_faint(tab), () => await_last_beat(tab, 4))
}

test "on every creature, the glows follow the meters, and the face the last round to end" {
  set_time_limit(120s)
  creature = each(Creature.all)
  tab = open_creature(creature.title)
  type_keys(tab, brief_rhythm(creature))
  var is_ending = false, was_short = false
  while not shows_round(tab, 4) {
    full = sated(tab, creature)
    expect glowing(tab, creature) == full
    if sounding(tab) != "" {
      is_ending = tab.count(css(".sounding:last-child")) == 1
    } else if is_ending {
      was_short = full.size < organs_of(creature).size
    }

    expect is_faint(tab) == was_short and tab.is_visible(css(".stage .swirl")) == was_short
    wait(300ms)
  }
}
