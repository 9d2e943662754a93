import test_tabs { becomes_true, css, open_blank_tab, wait }
import ./player {
  awards, bests, caption, heart_button, open_creature, place, pressable_hearts, rhythm, shows_round,
  tallies, type_keys,
}
import ./saved_text { save_entry, save_trace }

with test_tabs

test "each heart shows the length of the shortest sequence that has earned it" {
  tab = open_creature("Latchback Crab")
  expect bests(tab) == "- - -"
  type_keys(tab, "DCADBLAL")
  expect tab.texts(css(".best")) == ["Best: 7 moves", "Best: 7 moves", "Best: 8 moves"]
  tab.click("Lantern Gulper")
  expect bests(tab) == "- - -"
}

test "pressing a heart puts its sequence on the trace, and the rhythm doesn't start" {
  tab = open_creature("Latchback Crab")
  expect pressable_hearts(tab) == []
  type_keys(tab, "DCADBLAL")
  tab.click(heart_button("Brief"))
  expect rhythm(tab) == "DCADBLA" and tallies(tab) == ["4 of 4", "4 of 4"]
  expect caption(tab)
    == "Fed in 7 moves, the fewest possible. Round 2 of this rhythm leaves the snipper short, but more moves may steady it."
  tab.click(heart_button("Steady"))
  wait(10s)
  expect rhythm(tab) == "DCADBLAL" and place(tab) == "Round 1, after move 8"
  expect tab.is_visible("Beat")
}

test "a shorter sequence takes a heart's place, one that's as short doesn't, and both outlast a reload" {
  tab = open_creature("Velvet Mothray")
  type_keys(tab, "CACBABA")
  expect bests(tab) == "5 5 7"
  type_keys(tab, "R" + "CACABA")
  expect bests(tab) == "5 5 6"
  type_keys(tab, "R" + "BACACA" + "S")
  expect caption(tab).ends_with("This rhythm is steady, and could beat for ever.")
  type_keys(tab, "R")
  tab.reload()
  tab.click("Velvet Mothray")
  tab.click(heart_button("Steady"))
  expect rhythm(tab) == "CACABA"
  tab.reload()
  tab.click("Velvet Mothray")
  expect rhythm(tab) == "CACABA"
}

test "pressing a heart in round 2 stops the rhythm, and its sequence can be given a hint" {
  tab = open_creature("Lantern Gulper")
  type_keys(tab, "BABACBA")
  expect becomes_true(15s, () => shows_round(tab, 2))
  expect tab.texts(css(".count > *")) == ["7 moves", "Par 5"]
  tab.click(heart_button("Fed"))
  wait(3s)
  expect rhythm(tab) == "BABAC" and place(tab) == "Round 1, after move 5" and tab.is_visible("Beat")
  type_keys(tab, "H")
  expect becomes_true(10s, () => caption(tab) == "Squeeze B. 2 more moves will steady it.")
  type_keys(tab, "Z")
  expect rhythm(tab) == "BABACBA" and place(tab) == "Round 1, after move 7"
}

test "Undo takes back a press, however often it's made, and then the edits and the Restart before" {
  tab = open_creature("Lantern Gulper")
  type_keys(tab, "BABAC" + "R" + "CB<")
  tab.double_click(heart_button("Fed"))
  expect rhythm(tab) == "BABAC"
  type_keys(tab, "Z")
  expect rhythm(tab) == "CB" and place(tab) == "Round 1, after move 1"
  type_keys(tab, "ZZ")
  expect rhythm(tab) == ""
  type_keys(tab, "Z")
  expect rhythm(tab) == "BABAC"
}

test "a press takes away a hint, and reaches another tab that's on the same creature" {
  (first, second) = (open_creature("Lantern Gulper"), open_creature("Lantern Gulper"))
  type_keys(first, "BABAC" + "RH")
  expect first.count(css(".hinted")) == 1
  first.click(heart_button("Brief"))
  expect first.count(css(".hinted")) == 0
  wait(1s)
  expect rhythm(second) == "BABAC" and bests(second) == "5 5 -"
}

test "Tab stops at just the hearts that have a sequence, and Enter or Space presses one" {
  tab = open_creature("Lantern Gulper")
  type_keys(tab, "BABAC" + "RB")
  tab.focus("Delete")
  tab.press("tab")
  expect tab.is_focused(heart_button("Fed"))
  tab.press("tab")
  tab.press(each("enter", "space"))
  expect rhythm(tab) == "BABAC" and tab.is_focused(heart_button("Brief"))
  tab.press("tab")
  expect tab.is_focused("Beat")
}

test "on a phone, a heart can be tapped, and stays under the finger" {
  set_time_limit(120s)
  tab = open_blank_tab()
  tab.add_touch_screen()
  tab.resize(360, 1200)
  tab.visit("/")
  type_keys(tab, "ABAB" + "R")

  // The rows are measured, since a button shrinks for a moment when it's pressed.
  before = tab.bounding_boxes(css(".awards li"))
  tab.tap(heart_button("Steady"))
  expect rhythm(tab) == "ABAB" and tab.bounding_boxes(css(".awards li")) == before
}

test "a sequence that's made by an edit counts, and undoing the edit doesn't take it away" {
  tab = open_creature("Latchback Crab")
  type_keys(tab, "ADCADBLA")
  expect bests(tab) == "8 - -" and pressable_hearts(tab) == ["Fed"]
  type_keys(tab, "^>-")
  expect rhythm(tab) == "DCADBLA" and bests(tab) == "7 7 -"
  type_keys(tab, "Z")
  expect rhythm(tab) == "ADCADBLA" and bests(tab) == "7 7 -"
}

test "two tabs that each win keep both creatures' sequences" {
  (first, second) = (open_creature("Common Mudpip"), open_creature("Lantern Gulper"))
  type_keys(first, "ABA")
  type_keys(second, "BABAC")
  type_keys(first, "B")
  tab = each(first, second)
  tab.reload()
  tab.click("Common Mudpip")
  expect bests(tab) == "4 4 4"
  tab.click("Lantern Gulper")
  expect bests(tab) == "5 5 -"
}

test "a heart that was won before sequences were kept has none, until it's earned again" {
  tab = open_creature("Common Mudpip")
  save_entry(tab, :crab, 7, was_steady: true)
  save_trace(tab, :crab, "")
  tab.reload()
  tab.click("Latchback Crab")
  expect awards(tab) == ["Fed", "Brief", "Steady"] and bests(tab) == "- - -"
  expect pressable_hearts(tab) == []
  type_keys(tab, "ADCADBLA")
  expect awards(tab) == ["Fed", "Brief", "Steady"] and bests(tab) == "8 - -"
  expect pressable_hearts(tab) == ["Fed"]
}

test "a saved sequence that doesn't earn its heart is none, and doesn't keep out a longer one" {
  (award, letters, at_first) = each(
    (Award.fed, "DCADBLA", "7 - -"),
    (Award.fed, "", "- - -"),
    (Award.fed, "DCADBL", "- - -"),
    (Award.fed, "DCADBLE", "- - -"),
    (Award.brief, "DCADBL", "- - -"),
    (Award.brief, "DCADBLAL", "- - -"),
    (Award.steady, "DCADBLA", "- - -"),
  )
  tab = open_creature("Common Mudpip")
  save_entry(tab, :crab, 7, was_steady: true, bests: [(award, letters)])
  save_trace(tab, :crab, "")
  tab.reload()
  tab.click("Latchback Crab")
  expect awards(tab) == ["Fed", "Brief", "Steady"] and bests(tab) == at_first
  type_keys(tab, "DCADBLAL")
  expect bests(tab) == "7 7 8"
}

test "a tab that missed another's shorter sequence doesn't save a longer one over it" {
  tab = open_creature("Latchback Crab")
  save_entry(tab, :crab, 7, bests: [(:fed, "DCADBLA")], is_heard: false)
  type_keys(tab, "ADCADBLA")
  expect bests(tab) == "7 - -"
}
