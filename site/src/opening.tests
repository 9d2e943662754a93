// What a sequence wins when it comes onto the trace from storage.
import test_tabs { wait }
import ./player {
  awards, bests, heart_button, open_creature, place, pressable_hearts, rhythm, title, total_awards,
  type_keys,
}
import ./saved_text { save_entry, save_trace }

with test_tabs

test "a visit gives hearts that have no sequence the one on the trace, and Restart can't lose it" {
  tab = open_creature("Common Mudpip")
  save_entry(tab, :octopus, 10, was_steady: true)
  save_trace(tab, :octopus, "CADCLACBECBECBECBD")
  tab.reload()
  tab.click("Grand Octarch")
  expect awards(tab) == ["Fed", "Brief", "Steady"] and bests(tab) == "18 - 18"
  expect pressable_hearts(tab) == ["Fed", "Steady"]
  wait(3s)
  expect place(tab) == "Round 1, after move 18" and tab.is_visible("Beat")
  tab.click("Restart")
  tab.reload()
  tab.click("Grand Octarch")
  tab.click(heart_button("Steady"))
  expect rhythm(tab) == "CADCLACBECBECBECBD"
}

test "only the whole of an opened sequence counts, and opening it isn't an edit" {
  tab = open_creature("Common Mudpip")
  save_trace(tab, :crab, "DCADBLAL")
  tab.click("Latchback Crab")
  expect awards(tab) == ["Fed", "Steady"] and bests(tab) == "8 - 8"
  type_keys(tab, "Z")
  expect rhythm(tab) == "DCADBLA" and bests(tab) == "7 7 8"
}

test "an opened sequence doesn't take the place of a best that's as short" {
  tab = open_creature("Velvet Mothray")
  type_keys(tab, "CACABA" + "R" + "BACACA")
  tab.reload()
  tab.click("Velvet Mothray")
  expect rhythm(tab) == "BACACA"
  tab.click(heart_button("Steady"))
  expect rhythm(tab) == "CACABA"
}

test "a win that full storage kept from being saved is won again by opening its sequence" {
  tab = open_creature("Latchback Crab")
  tab.set_storage_full(true)
  type_keys(tab, "DCADBLAL")
  tab.set_storage_full(false)
  tab.click("Lantern Gulper")
  type_keys(tab, "B")
  tab.reload()
  tab.click("Latchback Crab")
  expect rhythm(tab) == "DCADBLAL" and bests(tab) == "8 - 8"
}

test "the sequence that a reload opens wins its hearts, and the page stays on that creature" {
  tab = open_creature("Common Mudpip")
  tab.click("Lantern Gulper")
  save_trace(tab, :mudpip, "ABAB")
  tab.reload()
  expect title(tab) == "Common Mudpip" and bests(tab) == "4 4 4"
  expect tab.is_visible("Beat")
  tab.reload()
  expect title(tab) == "Lantern Gulper" and total_awards(tab) == 3
}

test "a sequence that another tab puts on the trace wins its hearts" {
  tab = open_creature("Latchback Crab")
  save_trace(tab, :crab, "DCADBLAL")
  wait(3s)
  expect bests(tab) == "8 - 8" and place(tab) == "Round 1, after move 8" and tab.is_visible("Beat")
}

test "hearts that go from storage are won again by the sequence that's still on the trace" {
  tab = open_creature("Latchback Crab")
  type_keys(tab, "DCADBLAL" + "S")

  // An open page ignores text that it can't read, and goes on with the hearts that it had.
  (text, shown) = each((none, "8 - 8"), (`{"entries":{}}`, "8 - 8"), ("not a logbook", "7 7 8"))
  tab.store(:local, "logbook", text)
  expect bests(tab) == shown
}

test "opening a sequence that wins nothing new saves nothing, so full storage doesn't matter" {
  tab = open_creature("Latchback Crab")
  type_keys(tab, "DCADBLAL")
  tab.click("Lantern Gulper")
  tab.set_storage_full(true)
  tab.click("Latchback Crab")
  expect bests(tab) == "7 7 8"
    and not tab.is_visible("Your changes couldn't be saved on this device.")
  type_keys(tab, "L")
  expect tab.is_visible("Your changes couldn't be saved on this device.")
}

test "a visit saves the hearts that full storage had kept from being saved" {
  tab = open_creature("Latchback Crab")
  tab.set_storage_full(true)
  type_keys(tab, "DCADBLAL")
  tab.set_storage_full(false)
  tab.click("Lantern Gulper")
  tab.click("Latchback Crab")
  tab.click("Restart")
  tab.reload()
  tab.click("Latchback Crab")
  expect rhythm(tab) == "" and bests(tab) == "7 7 8"
}
