// Changing the sequence at the cursor, on the page.
import test_tabs { becomes_true, css, wait }
import ./player {
  awards, caption, open_creature, place, press_spike, rhythm, shows_round, sounding, spikes,
  tallies, type_keys,
}

with test_tabs

test "a move that's put into the Mothray's rhythm steadies it, and Undo takes it out" {
  tab = open_creature("Velvet Mothray")
  type_keys(tab, "CACBA" + "<<A")
  expect rhythm(tab) == "CACABA" and place(tab) == "Round 1, after move 4"
  expect awards(tab) == ["Fed", "Brief", "Steady"]
  wait(3s)
  expect caption(tab)
    == "Fed in 6 moves, 1 over par. This rhythm is steady, and could beat for ever."
  expect tab.is_visible("Beat") and place(tab) == "Round 1, after move 4"
  expect tab.is_disabled("Hint") and tab.is_disabled("Show why")
  type_keys(tab, "Z")
  expect rhythm(tab) == "CACBA" and place(tab) == "Round 1, after move 3"
  expect awards(tab) == ["Fed", "Brief", "Steady"]
  type_keys(tab, "C")
  expect caption(tab) == "C is empty." and rhythm(tab) == "CACBA"
}

test "a deletion leaves later moves as flat beats, and a reload keeps it but forgets the edit" {
  tab = open_creature("Velvet Mothray")
  type_keys(tab, "CACBA" + "S")
  press_spike(tab, 2)
  tab.click("Delete")
  expect rhythm(tab) == "CCBA" and tab.texts(css(".count b")) == ["4 moves"]
  expect spikes(tab) == "2 flat flat 5" and place(tab) == "Round 1, after move 1"
  type_keys(tab, "$")
  expect tallies(tab) == ["3 of 5", "2 of 5"]
  screen = tab.screen()
  type_keys(tab, ">")
  expect tab.screen() == screen and sounding(tab) == ""
  tab.reload()
  tab.click("Velvet Mothray")
  expect rhythm(tab) == "CCBA" and place(tab) == "Round 1, after move 4"
  type_keys(tab, "Z")
  expect rhythm(tab) == "CCB"
}

test "deleting a wasted first move wins Brief, and Restart forgets that edit" {
  tab = open_creature("Latchback Crab")
  type_keys(tab, "ADCADBLA")
  expect awards(tab) == ["Fed"]
  type_keys(tab, "^>-")
  expect rhythm(tab) == "DCADBLA" and awards(tab) == ["Fed", "Brief"]
  type_keys(tab, "<-")
  expect rhythm(tab) == "DCADBLA" and place(tab) == "Round 1, at the start"
  type_keys(tab, "RZ")
  expect rhythm(tab) == "DCADBLA" and place(tab) == "Round 1, after move 7"
  type_keys(tab, "Z")
  expect rhythm(tab) == "DCADBL"
}

test "feeding the creature by an earlier move, or by Undo, wins but doesn't start the rhythm" {
  tab = open_creature("Common Mudpip")
  type_keys(tab, each("ABA<<-" + "$B^A", "ABAB-Z"))
  wait(3s)
  expect rhythm(tab) == "ABAB" and awards(tab) == ["Fed", "Brief", "Steady"]
  expect tab.is_visible("Beat") and sounding(tab) == ""
}

test "in a later round, a move or Delete only leads back to round 1" {
  tab = open_creature("Lantern Gulper")
  type_keys(tab, "BABAC")
  is_paused = each(true, false)
  if is_paused { type_keys(tab, ">>") } else { expect becomes_true(10s, () => shows_round(tab, 2)) }
  type_keys(tab, each("B", "-"))
  expect rhythm(tab) == "BABAC" and tab.is_visible("Beat")
  expect place(tab) == "Round 1, after move {if is_paused { 2 } else { 5 }}"
}

test "Undo puts the cursor where it was before the edit, wherever it has gone since" {
  tab = open_creature("Lantern Gulper")
  type_keys(tab, "BABAC" + "<<-" + "^C" + "$>>")
  expect rhythm(tab) == "CBAAC"
  type_keys(tab, "Z")
  expect rhythm(tab) == "BAAC" and place(tab) == "Round 1, at the start"
  type_keys(tab, "Z")
  expect rhythm(tab) == "BABAC" and place(tab) == "Round 1, after move 3"
  type_keys(tab, ">>>>" + "Z")
  expect rhythm(tab) == "BABA" and place(tab) == "Round 1, after move 4"
}

test "another tab's edit puts the cursor at the end, but its steps and other games leave it be" {
  (first, second) = (open_creature("Lantern Gulper"), open_creature("Lantern Gulper"))
  type_keys(first, "BABAC" + ">>")
  type_keys(second, "^>")
  type_keys(open_creature("Common Mudpip"), "ABAB")
  expect place(first) == "Round 2, after move 2" and place(second) == "Round 1, after move 1"
  type_keys(second, "-")
  expect rhythm(first) == "ABAC" and place(first) == "Round 1, after move 4"
  expect place(second) == "Round 1, at the start"
}
