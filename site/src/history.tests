import test_tabs { wait }
import ./player { awards, caption, hold, open_creature, rhythm, sounding, tallies, type_keys }
import ./saved_text { save_trace }

with test_tabs

test "Undo brings back a restarted sequence, saves it, and then takes off its moves" {
  tab = open_creature("Parlor Jelly")
  type_keys(tab, "CDABAD" + "RRZ")
  expect rhythm(tab) == "CDABAD" and tallies(tab) == ["5 of 5", "1 of 5", "4 of 4"]
  expect rhythm(open_creature("Parlor Jelly")) == "CDABAD"
  type_keys(tab, "Z")
  expect rhythm(tab) == "CDABA"
  tab.reload()
  tab.click("Parlor Jelly")
  expect rhythm(tab) == "CDABA"
}

test "a held Z undoes new moves, but only a fresh press brings back the restarted sequence" {
  tab = open_creature("Parlor Jelly")
  type_keys(tab, "CDABAD" + "RCD")
  hold(tab, "z", 5)
  expect rhythm(tab) == "" and tab.is_enabled("Undo")
  tab.press("z")
  expect rhythm(tab) == "CDABAD"
}

test "only the last restarted sequence comes back, and only once" {
  tab = open_creature("Parlor Jelly")
  type_keys(tab, "CDABAD" + "RDCRZ")
  expect rhythm(tab) == "DC"
  type_keys(tab, "ZZZ")
  expect rhythm(tab) == "" and tab.is_disabled("Undo")
}

test "a rhythm comes back stopped, and no heart is lost on the way" {
  tab = open_creature("Common Mudpip")
  type_keys(tab, "ABAB")
  wait(4s)
  tab.click("Restart")
  expect awards(tab) == ["Fed", "Brief", "Steady"]
  tab.click("Undo")
  wait(2s)
  expect rhythm(tab) == "ABAB" and tab.is_visible("Beat") and sounding(tab) == ""
  type_keys(tab, "ZZZZ")
  expect rhythm(tab) == "" and awards(tab) == ["Fed", "Brief", "Steady"]
}

test "restarting an empty sequence does nothing, even to a hint" {
  tab = open_creature("Lantern Gulper")
  type_keys(tab, "HR")
  expect caption(tab).starts_with("Squeeze B.") and tab.is_disabled("Undo")
}

type Interruption = visit | reload | other_tab

test "a visit, a reload or another tab's moves end the offer of a restarted sequence" {
  tab = open_creature("Parlor Jelly")
  type_keys(tab, "CDABAD" + "R")
  expect tab.is_enabled("Undo")
  match each(Interruption.all) {
    :visit => {
      tab.click("Latchback Crab")
      expect tab.is_disabled("Undo")
    }
    :reload => tab.reload()
    :other_tab => type_keys(open_creature("Parlor Jelly"), "CZ")
  }

  tab.click("Parlor Jelly")
  expect rhythm(tab) == "" and tab.is_disabled("Undo")
  type_keys(tab, "Z")
  expect rhythm(tab) == ""
}

test "the offer outlasts another tab that only watches, or plays another creature" {
  (first, second) = (open_creature("Parlor Jelly"), open_creature("Parlor Jelly"))
  type_keys(first, "CDABAD" + "R")
  expect rhythm(second) == "" and second.is_disabled("Undo")
  second.click("Latchback Crab")
  type_keys(second, "DCR")
  type_keys(first, "Z")
  type_keys(second, "Z")
  expect rhythm(first) == "CDABAD" and rhythm(second) == "DC"
}

test "Undo takes back deletions before it brings back a restarted sequence" {
  tab = open_creature("Parlor Jelly")
  type_keys(tab, "CDABAD" + "RDC--")
  expect rhythm(tab) == ""

  // With nothing to drop, Restart doesn't forget the edits.
  type_keys(tab, "R")
  for sequence in ["D", "DC", "D", "", "CDABAD", "CDABA"] {
    tab.click("Undo")
    expect rhythm(tab) == sequence
  }
}

test "a Restart, a visit, a reload or another tab's moves forget the edits" {
  tab = open_creature("Parlor Jelly")
  type_keys(tab, "CDAB-")
  match each([none] + Interruption.all.map(it => some(it))) {
    none => type_keys(tab, "RZ")
    some(:visit) => tab.click("Latchback Crab")
    some(:reload) => tab.reload()
    some(:other_tab) => type_keys(open_creature("Parlor Jelly"), "BZ")
  }

  tab.click("Parlor Jelly")
  expect rhythm(tab) == "CDA"
  type_keys(tab, "Z")
  expect rhythm(tab) == "CD"
}

test "a sequence that Undo leaves wins the hearts that it earns" {
  tab = open_creature("Common Mudpip")
  save_trace(tab, :mudpip, "ABABA")
  expect rhythm(tab) == "ABABA" and awards(tab) == ["Fed", "Steady"]
  type_keys(tab, "Z")
  expect awards(tab) == ["Fed", "Brief", "Steady"] and tab.is_visible("Beat")
}
