import test_tabs { becomes_true, css, open_tab, role }
import ./creatures { Creature }
import ./player {
  awards, caption, open_creature, rhythm, sounding, squeeze, tallies, title, total_awards,
}

with test_tabs

test "a win is kept after a reload, which opens the first creature that's still hungry" {
  tab = open_creature("Common Mudpip")
  expect awards(tab) == []
  squeeze(tab, "ABAB")
  expect awards(tab) == ["Fed", "Brief", "Steady"]
  tab.reload()
  expect title(tab) == "Lantern Gulper" and awards(tab) == []
  expect tab.attribute("Common Mudpip", "aria-description") == "3 of 3 hearts"
  expect total_awards(tab) == 3 and tab.count(css(".gallery .awake")) == 1
}

test "a long way round isn't brief, until a shorter one is found" {
  tab = open_creature("Lantern Gulper")
  squeeze(tab, "CBABCABC")
  expect caption(tab)
    == "Fed in 8 moves, 3 over par. Round 2 of this rhythm leaves the lantern short, but more moves may steady it."
  expect awards(tab) == ["Fed"]
  tab.click("Restart")
  squeeze(tab, "BABAC")
  expect awards(tab) == ["Fed", "Brief"]
}

test "a rhythm that lapses can be steadied by stopping it and adding a move" {
  tab = open_creature("Parlor Jelly")
  squeeze(tab, "CDABADA")
  expect awards(tab) == ["Fed", "Brief"]
  tab.click("Stop")
  squeeze(tab, "D")
  expect caption(tab)
    == "Fed in 8 moves, 1 over par. This rhythm is steady, and could beat for ever."
  expect awards(tab) == ["Fed", "Brief", "Steady"]
}

test "a rhythm that only lapses in its third round isn't steady" {
  tab = open_creature("Lantern Gulper")
  squeeze(tab, "ABABAC")
  expect caption(tab)
    == "Fed in 6 moves, 1 over par. Round 3 of this rhythm leaves the lantern short, but more moves may steady it."
  expect awards(tab) == ["Fed"]
}

test "two tabs that each win keep both wins" {
  first = open_creature("Common Mudpip")
  second = open_creature("Lantern Gulper")
  squeeze(first, "ABA")
  squeeze(second, "BABAC")
  squeeze(first, "B")
  expect total_awards(first) == 5 and total_awards(second) == 5
}

test "a logbook that can't be read is treated as empty" {
  tab = open_tab("/")
  tab.store(:local, "logbook", "not a logbook")
  tab.reload()
  expect title(tab) == "Common Mudpip" and awards(tab) == []
}

test "pressing the portrait of the creature in play keeps its moves" {
  tab = open_creature("Common Mudpip")
  squeeze(tab, "A")
  tab.click("Common Mudpip")
  expect rhythm(tab) == "A"
}

test "the last creature leads back to one that was skipped" {
  tab = open_creature("Grand Octarch")
  squeeze(tab, "CADCLACBEC")
  tab.click("Next creature")
  expect title(tab) == "Common Mudpip" and rhythm(tab) == ""
}

test "feeding every creature in turn reaches the end" {
  set_time_limit(120s)
  tab = open_creature("Common Mudpip")
  for solution in ["ABAB", "BABAC", "CACBA", "CDABADA", "DCADBLA", "BADBACBD", "BDLBABCDC"] {
    squeeze(tab, solution)
    tab.click("Next creature")
  }

  squeeze(tab, "CADCLACBEC")
  expect tab.is_visible("You've woken them all.") and not tab.is_visible("Next creature")

  // Each was fed in par, and only the first rhythm was steady.
  expect total_awards(tab) == 17
  tab.reload()
  expect title(tab) == "Common Mudpip" and total_awards(tab) == 17
}

test "an unfinished sequence is still there after a reload" {
  tab = open_creature("Common Mudpip")
  squeeze(tab, "ABA")
  tab.reload()
  expect rhythm(tab) == "ABA" and tallies(tab) == ["4 of 5"]
  squeeze(tab, "B")
  expect awards(tab) == ["Fed", "Brief", "Steady"]
}

test "a rhythm can be beaten again after a visit to the next creature" {
  tab = open_creature("Lantern Gulper")
  squeeze(tab, "BABAC")
  tab.click("Next creature")
  tab.click("Lantern Gulper")
  expect rhythm(tab) == "BABAC"
  tab.click("Beat")
  expect becomes_true(2s, () => sounding(tab) == "B")
}

type Key = a | b | c | l | z | r | s
type Step = press(Key) | visit(Creature) | reload
type Steps = List<Step> where it.size <= 12

test "wherever the player goes, each creature has the moves that it was left with" (steps: Steps) {
  set_time_limit(120s)
  tab = open_creature("Latchback Crab")
  var left = Map<Text, Text>()
  for step in [Step.press(:a), Step.press(:l)] + steps + [Step.visit(:crab)] {
    match step {
      :press(key) => tab.press(key.name)
      :visit(creature) => tab.click(role(:button, creature.title))
      :reload => tab.reload()
    }

    if step is :press(_) { left[title(tab)] = rhythm(tab) }
    expect rhythm(tab) == (left.get(title(tab)) else "")
  }
}
