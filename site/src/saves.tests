// What the browser keeps, on the page. Damage to it is in salvage.tests.
import test_tabs { becomes_true, css, open_tab, role, wait }
import ./logbook { Award }
import ./player {
  award_button, awards, bests, contents, open_creature, place, pressable_awards, rhythm, sounding,
  squeeze, tallies, title, total_awards, type_keys,
}
import ./saved_text { save_entry, save_trace }

with test_tabs

// What outlasts a visit or a reload.

test "a win is saved as exactly this text" {
  tab = open_creature("Latchback Crab")
  type_keys(tab, "DCADBLA")
  made = `[{"squeeze":3},{"squeeze":2},{"squeeze":0},{"squeeze":3},{"squeeze":1},{"snap":1},{"squeeze":0}]`
  left = `{"sequences":{"crab":S}}`
  won = `{"entries":{"crab":{"fewest_moves":7,"was_steady":false,"sequences":{"fed":S,"brief":S}}}}`
  expect tab.stored(:local, "notebook") == left.replace("S", made)
  expect tab.stored(:local, "logbook") == won.replace("S", made)
}

test "what this version saves can be read back" {
  tab = open_tab("/")
  tab.store(:local, "logbook", `{"entries":{"mudpip":{"fewest_moves":4,"was_steady":true}}}`)
  tab.store(:local, "notebook", `{"sequences":{"crab":[{"squeeze":0},{"snap":1}]}}`)
  tab.reload()
  tab.click("Latchback Crab")
  expect rhythm(tab) == "AL" and total_awards(tab) == 3
}

test "the records of a creature that this version doesn't have win nothing, and are kept" {
  tab = open_creature("Common Mudpip")
  tab.store(:local, "logbook", `{"entries":{"kraken":{"fewest_moves":3,"was_steady":true}}}`)
  tab.store(:local, "notebook", `{"sequences":{"kraken":[{"squeeze":0}]}}`)
  tab.reload()
  expect title(tab) == "Common Mudpip" and total_awards(tab) == 0
  type_keys(tab, "ABAB")
  expect total_awards(tab) == 3
  (some(won), some(left)) =
    (tab.stored(:local, "logbook"), tab.stored(:local, "notebook")) else panic("nothing is saved")
  expect won.contains(`"kraken":{"fewest_moves":3,"was_steady":true`)
  expect left.contains(`"kraken":[{"squeeze":0}]`)
}

test "a win is kept after a reload, which opens the first creature that's still hungry" {
  tab = open_creature("Common Mudpip")
  expect awards(tab) == []
  squeeze(tab, "ABAB")
  expect awards(tab) == ["Fed", "Brief", "Steady"]
  tab.reload()
  expect title(tab) == "Lantern Gulper" and awards(tab) == []
  expect tab.attribute("Common Mudpip", "aria-description") == "3 of 3 hearts"
  expect total_awards(tab) == 3 and tab.count(css(".gallery .awake")) == 1
}

test "an unfinished sequence is still there after a reload" {
  tab = open_creature("Common Mudpip")
  squeeze(tab, "ABA")
  tab.reload()
  expect rhythm(tab) == "ABA" and tallies(tab) == ["4 of 5"]
  squeeze(tab, "B")
  expect awards(tab) == ["Fed", "Brief", "Steady"]
}

test "a rhythm can be beaten again after a visit to the next creature" {
  tab = open_creature("Lantern Gulper")
  squeeze(tab, "BABAC")
  tab.click("Next creature")
  tab.click("Lantern Gulper")
  expect rhythm(tab) == "BABAC"
  tab.click("Beat")
  expect becomes_true(2s, () => sounding(tab) == "B")
}

type Key = a | b | c | l | z | r | s
type Step = press(Key) | visit(Creature) | reload
type Steps = List<Step> where it.size <= 12

test "wherever the player goes, each creature has the moves that it was left with" (steps: Steps) {
  set_time_limit(120s)
  tab = open_creature("Latchback Crab")
  var left = Map<Text, Text>()
  for step in [Step.press(:a), Step.press(:l)] + steps + [Step.visit(:crab)] {
    match step {
      :press(key) => tab.press(key.name)
      :visit(creature) => tab.click(role(:button, creature.title))
      :reload => tab.reload()
    }

    if step is :press(_) { left[title(tab)] = rhythm(tab) }
    expect rhythm(tab) == (left.get(title(tab)) else "")
  }
}

test "a heart that was won before sequences were kept has none, until it's earned again" {
  tab = open_creature("Common Mudpip")
  save_entry(tab, :crab, 7, was_steady: true)
  save_trace(tab, :crab, "")
  tab.reload()
  tab.click("Latchback Crab")
  expect awards(tab) == ["Fed", "Brief", "Steady"] and bests(tab) == "- - -"
  expect pressable_awards(tab) == []
  type_keys(tab, "ADCADBLA")
  expect awards(tab) == ["Fed", "Brief", "Steady"] and bests(tab) == "8 - -"
  expect pressable_awards(tab) == ["Fed"]
}

test "a saved sequence doesn't win its heart, and isn't offered unless that heart is won" {
  tab = open_creature("Common Mudpip")
  save_entry(tab, :crab, 8, bests: [(:brief, "DCADBLA")])
  tab.reload()
  tab.click("Latchback Crab")
  expect rhythm(tab) == "" and awards(tab) == ["Fed"]
  expect bests(tab) == "- - -" and pressable_awards(tab) == []
}

test "a saved sequence that doesn't earn its heart is none, and doesn't keep out a longer one" {
  (award, letters, at_first) = each(
    (Award.fed, "DCADBLA", "7 - -"),
    (Award.fed, "", "- - -"),
    (Award.fed, "DCADBL", "- - -"),
    (Award.fed, "DCADBLE", "- - -"),
    (Award.brief, "DCADBL", "- - -"),
    (Award.brief, "DCADBLAL", "- - -"),
    (Award.steady, "DCADBLA", "- - -"),
  )
  tab = open_creature("Common Mudpip")
  save_entry(tab, :crab, 7, was_steady: true, bests: [(award, letters)])
  save_trace(tab, :crab, "")
  tab.reload()
  tab.click("Latchback Crab")
  expect awards(tab) == ["Fed", "Brief", "Steady"] and bests(tab) == at_first
  type_keys(tab, "DCADBLAL")
  expect bests(tab) == "7 7 8"
}

// What a sequence wins when it comes onto the trace from storage.

test "a visit gives hearts that have no sequence the one on the trace, and Restart can't lose it" {
  tab = open_creature("Common Mudpip")
  save_entry(tab, :octopus, 10, was_steady: true)
  save_trace(tab, :octopus, "CADCLACBECBECBECBD")
  tab.reload()
  tab.click("Grand Octarch")
  expect awards(tab) == ["Fed", "Brief", "Steady"] and bests(tab) == "18 - 18"
  expect pressable_awards(tab) == ["Fed", "Steady"]
  wait(3s)
  expect place(tab) == "Round 1, after move 18" and tab.is_visible("Beat")
  tab.click("Restart")
  tab.reload()
  tab.click("Grand Octarch")
  tab.click(award_button("Steady"))
  expect rhythm(tab) == "CADCLACBECBECBECBD"
}

test "only the whole of an opened sequence counts, and opening it isn't an edit" {
  tab = open_creature("Common Mudpip")
  save_trace(tab, :crab, "DCADBLAL")
  tab.click("Latchback Crab")
  expect awards(tab) == ["Fed", "Steady"] and bests(tab) == "8 - 8"
  type_keys(tab, "Z")
  expect rhythm(tab) == "DCADBLA" and bests(tab) == "7 7 8"
}

test "an opened sequence doesn't take the place of a best that's as short" {
  tab = open_creature("Velvet Mothray")
  type_keys(tab, "CACABA" + "R" + "BACACA")
  tab.reload()
  tab.click("Velvet Mothray")
  expect rhythm(tab) == "BACACA"
  tab.click(award_button("Steady"))
  expect rhythm(tab) == "CACABA"
}

test "the sequence that a reload opens wins its hearts, and the page stays on that creature" {
  tab = open_creature("Common Mudpip")
  tab.click("Lantern Gulper")
  save_trace(tab, :mudpip, "ABAB")
  tab.reload()
  expect title(tab) == "Common Mudpip" and bests(tab) == "4 4 4"
  expect tab.is_visible("Beat")
  tab.reload()
  expect title(tab) == "Lantern Gulper" and total_awards(tab) == 3
}

test "a sequence that another tab puts on the trace wins its hearts" {
  tab = open_creature("Latchback Crab")
  save_trace(tab, :crab, "DCADBLAL")
  wait(3s)
  expect bests(tab) == "8 - 8" and place(tab) == "Round 1, after move 8" and tab.is_visible("Beat")
}

test "hearts that go from storage are won again by the sequence that's still on the trace" {
  tab = open_creature("Latchback Crab")
  type_keys(tab, "DCADBLAL" + "S")

  // An open page ignores text that it can't read, and goes on with the awards that it had.
  (text, shown) = each((none, "8 - 8"), (`{"entries":{}}`, "8 - 8"), ("not a logbook", "7 7 8"))
  tab.store(:local, "logbook", text)
  expect bests(tab) == shown
}

// Two tabs.

test "two tabs on one creature take turns, and neither loses the other's moves" {
  (first, second) = (open_creature("Lantern Gulper"), open_creature("Lantern Gulper"))
  first.press("b")
  second.press("a")
  first.press("b")
  wait(2s)
  expect rhythm(first) == "BAB" and rhythm(second) == "BAB"
  expect contents(first, "C") == contents(second, "C")
}

test "another tab stops a rhythm only by changing that creature's moves" {
  first = open_creature("Common Mudpip")
  squeeze(first, "ABAB")
  second = open_creature("Lantern Gulper")
  squeeze(second, "BA")
  expect first.is_visible("Stop")
  second.click("Common Mudpip")
  second.click("Undo")
  wait(3s)
  expect rhythm(first) == "ABA" and not first.is_visible("Stop")
  second.click("Lantern Gulper")
  expect rhythm(second) == "BA"
}

test "a tab that missed another's save doesn't erase it" {
  tab = open_creature("Lantern Gulper")
  save_trace(tab, :crab, "L", is_heard: false)
  squeeze(tab, "B")
  expect rhythm(tab) == "B"
  tab.click("Latchback Crab")
  expect rhythm(tab) == "L"
}

test "two tabs that each win keep both wins" {
  first = open_creature("Common Mudpip")
  second = open_creature("Lantern Gulper")
  squeeze(first, "ABA")
  squeeze(second, "BABAC")
  squeeze(first, "B")
  expect total_awards(first) == 5 and total_awards(second) == 5
}

test "two tabs that each win keep both creatures' sequences" {
  (first, second) = (open_creature("Common Mudpip"), open_creature("Lantern Gulper"))
  type_keys(first, "ABA")
  type_keys(second, "BABAC")
  type_keys(first, "B")
  tab = each(first, second)
  tab.reload()
  tab.click("Common Mudpip")
  expect bests(tab) == "4 4 4"
  tab.click("Lantern Gulper")
  expect bests(tab) == "5 5 -"
}

test "a tab that missed another's shorter sequence doesn't save a longer one over it" {
  tab = open_creature("Latchback Crab")
  save_entry(tab, :crab, 7, bests: [(:fed, "DCADBLA")], is_heard: false)
  type_keys(tab, "ADCADBLA")
  expect bests(tab) == "7 - -"
}

// Storage that is full.

test "when nothing can be saved, the page says so and the game goes on" {
  tab = open_creature("Common Mudpip")
  tab.set_storage_full(true)
  squeeze(tab, "ABA")
  expect tab.is_visible("Your changes couldn't be saved on this device.")
  tab.click("Lantern Gulper")
  tab.click("Common Mudpip")
  squeeze(tab, "B")
  expect rhythm(tab) == "ABAB" and total_awards(tab) == 3
}

test "a win that full storage kept from being saved is won again by opening its sequence" {
  tab = open_creature("Latchback Crab")
  tab.set_storage_full(true)
  type_keys(tab, "DCADBLAL")
  tab.set_storage_full(false)
  tab.click("Lantern Gulper")
  type_keys(tab, "B")
  tab.reload()
  tab.click("Latchback Crab")
  expect rhythm(tab) == "DCADBLAL" and bests(tab) == "8 - 8"
}

test "opening a sequence that wins nothing new saves nothing, so full storage doesn't matter" {
  tab = open_creature("Latchback Crab")
  type_keys(tab, "DCADBLAL")
  tab.click("Lantern Gulper")
  tab.set_storage_full(true)
  tab.click("Latchback Crab")
  expect bests(tab) == "7 7 8"
    and not tab.is_visible("Your changes couldn't be saved on this device.")
  type_keys(tab, "L")
  expect tab.is_visible("Your changes couldn't be saved on this device.")
}

test "a visit saves the hearts that full storage had kept from being saved" {
  tab = open_creature("Latchback Crab")
  tab.set_storage_full(true)
  type_keys(tab, "DCADBLAL")
  tab.set_storage_full(false)
  tab.click("Lantern Gulper")
  tab.click("Latchback Crab")
  tab.click("Restart")
  tab.reload()
  tab.click("Latchback Crab")
  expect rhythm(tab) == "" and bests(tab) == "7 7 8"
}
