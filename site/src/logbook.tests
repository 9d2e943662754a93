// Winning awards and pressing them, on the page. How they're saved is in saves.tests.
import test_tabs { becomes_true, css, open_blank_tab, wait }
import ./player {
  award_button, awards, bests, caption, open_creature, place, pressable_awards, rhythm, shows_round,
  squeeze, tallies, type_keys,
}

with test_tabs

test "a long way round isn't brief, until a shorter one is found" {
  tab = open_creature("Lantern Gulper")
  squeeze(tab, "CBABCABC")
  expect caption(tab)
    == "Fed in 8 moves, 3 over par. Round 2 of this rhythm leaves the lantern short, but more moves may steady it."
  expect awards(tab) == ["Fed"]
  tab.click("Restart")
  squeeze(tab, "BABAC")
  expect awards(tab) == ["Fed", "Brief"]
}

test "a rhythm that lapses can be steadied by stopping it and adding a move" {
  tab = open_creature("Parlor Jelly")
  squeeze(tab, "CDABADA")
  expect awards(tab) == ["Fed", "Brief"]
  tab.click("Stop")
  squeeze(tab, "D")
  expect caption(tab)
    == "Fed in 8 moves, 1 over par. This rhythm is steady, and could beat for ever."
  expect awards(tab) == ["Fed", "Brief", "Steady"]
}

test "a rhythm that only lapses in its third round isn't steady" {
  tab = open_creature("Lantern Gulper")
  squeeze(tab, "ABABAC")
  expect caption(tab)
    == "Fed in 6 moves, 1 over par. Round 3 of this rhythm leaves the lantern short, but more moves may steady it."
  expect awards(tab) == ["Fed"]
}

test "each heart shows the length of the shortest sequence that has earned it" {
  tab = open_creature("Latchback Crab")
  expect bests(tab) == "- - -"
  type_keys(tab, "DCADBLAL")
  expect tab.texts(css(".best")) == ["Best: 7 moves", "Best: 7 moves", "Best: 8 moves"]
  tab.click("Lantern Gulper")
  expect bests(tab) == "- - -"
}

test "pressing a heart puts its sequence on the trace, and the rhythm doesn't start" {
  tab = open_creature("Latchback Crab")
  expect pressable_awards(tab) == []
  type_keys(tab, "DCADBLAL")
  tab.click(award_button("Brief"))
  expect rhythm(tab) == "DCADBLA" and tallies(tab) == ["4 of 4", "4 of 4"]
  expect caption(tab)
    == "Fed in 7 moves, the fewest possible. Round 2 of this rhythm leaves the snipper short, but more moves may steady it."
  tab.click(award_button("Steady"))
  wait(10s)
  expect rhythm(tab) == "DCADBLAL" and place(tab) == "Round 1, after move 8"
  expect tab.is_visible("Beat")
}

test "a shorter sequence takes a heart's place, one that's as short doesn't, and both outlast a reload" {
  tab = open_creature("Velvet Mothray")
  type_keys(tab, "CACBABA")
  expect bests(tab) == "5 5 7"
  type_keys(tab, "R" + "CACABA")
  expect bests(tab) == "5 5 6"
  type_keys(tab, "R" + "BACACA" + "S")
  expect caption(tab).ends_with("This rhythm is steady, and could beat for ever.")
  type_keys(tab, "R")
  tab.reload()
  tab.click("Velvet Mothray")
  tab.click(award_button("Steady"))
  expect rhythm(tab) == "CACABA"
  tab.reload()
  tab.click("Velvet Mothray")
  expect rhythm(tab) == "CACABA"
}

test "pressing a heart in round 2 stops the rhythm, and its sequence can be given a hint" {
  tab = open_creature("Lantern Gulper")
  type_keys(tab, "BABACBA")
  expect becomes_true(15s, () => shows_round(tab, 2))
  expect tab.texts(css(".count > *")) == ["7 moves", "Par 5"]
  tab.click(award_button("Fed"))
  wait(3s)
  expect rhythm(tab) == "BABAC" and place(tab) == "Round 1, after move 5" and tab.is_visible("Beat")
  type_keys(tab, "H")
  expect becomes_true(10s, () => caption(tab) == "Squeeze B. 2 more moves will steady it.")
  type_keys(tab, "Z")
  expect rhythm(tab) == "BABACBA" and place(tab) == "Round 1, after move 7"
}

test "Undo takes back a press, however often it's made, and then the edits and the Restart before" {
  tab = open_creature("Lantern Gulper")
  type_keys(tab, "BABAC" + "R" + "CB<")
  tab.double_click(award_button("Fed"))
  expect rhythm(tab) == "BABAC"
  type_keys(tab, "Z")
  expect rhythm(tab) == "CB" and place(tab) == "Round 1, after move 1"
  type_keys(tab, "ZZ")
  expect rhythm(tab) == ""
  type_keys(tab, "Z")
  expect rhythm(tab) == "BABAC"
}

test "a press takes away a hint, and reaches another tab that's on the same creature" {
  (first, second) = (open_creature("Lantern Gulper"), open_creature("Lantern Gulper"))
  type_keys(first, "BABAC" + "RH")
  expect first.count(css(".hinted")) == 1
  first.click(award_button("Brief"))
  expect first.count(css(".hinted")) == 0
  wait(1s)
  expect rhythm(second) == "BABAC" and bests(second) == "5 5 -"
}

test "Tab stops at just the hearts that have a sequence, and Enter or Space presses one" {
  tab = open_creature("Lantern Gulper")
  type_keys(tab, "BABAC" + "RB")
  tab.focus("Delete")
  tab.press("tab")
  expect tab.is_focused(award_button("Fed"))
  tab.press("tab")
  tab.press(each("enter", "space"))
  expect rhythm(tab) == "BABAC" and tab.is_focused(award_button("Brief"))
  tab.press("tab")
  expect tab.is_focused("Beat")
}

test "on a phone, a heart can be tapped, and stays under the finger" {
  set_time_limit(120s)
  tab = open_blank_tab()
  tab.add_touch_screen()
  tab.resize(360, 1200)
  tab.visit("/")
  type_keys(tab, "ABAB" + "R")

  // The rows are measured, since a button shrinks for a moment when it's pressed.
  before = tab.bounding_boxes(css(".awards li"))
  tab.tap(award_button("Steady"))
  expect rhythm(tab) == "ABAB" and tab.bounding_boxes(css(".awards li")) == before
}

test "a sequence that's made by an edit counts, and undoing the edit doesn't take it away" {
  tab = open_creature("Latchback Crab")
  type_keys(tab, "ADCADBLA")
  expect bests(tab) == "8 - -" and pressable_awards(tab) == ["Fed"]
  type_keys(tab, "^>-")
  expect rhythm(tab) == "DCADBLA" and bests(tab) == "7 7 -"
  type_keys(tab, "Z")
  expect rhythm(tab) == "ADCADBLA" and bests(tab) == "7 7 -"
}
