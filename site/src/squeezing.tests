// Squeezing chambers and snapping latches, on the page.
import test_tabs { css }
import ./player { caption, contents, open_creature, squeeze, tallies }

with test_tabs

test "squeezing drives beads through the gills and into the belly" {
  tab = open_creature("Common Mudpip")
  squeeze(tab, "A")
  expect contents(tab, "A") == "Holds nothing. Room for 4."
  expect contents(tab, "B") == "Holds red, red, red, red. Room for 0."
  expect tallies(tab) == ["0 of 5"]
  squeeze(tab, "B")
  expect tallies(tab) == ["4 of 5"] and tab.count(css(".meter.filled")) == 4
  expect tab.count(css(".pips .filled")) == 4 and tab.count(css(".organ.fed")) == 0
  expect (tab.count(css(".bead.red")), tab.count(css(".bead.blue"))) == (7, 15)
}

test "a squeeze that moves nothing says why, and isn't a move" {
  tab = open_creature("Lantern Gulper")
  squeeze(tab, "AA")
  expect caption(tab) == "No valve out of A will open, because B is full."
  tab.click("Undo")
  expect tab.is_disabled("Undo") and contents(tab, "B") == "Holds red. Room for 1."
  squeeze(tab, "BB")
  expect caption(tab) == "B is empty."
  squeeze(tab, "A")
  expect caption(tab) == "Still hungry: the lantern."
}

test "a fork sends each bead to the most room, and breaks a tie as it's marked" {
  tab = open_creature("Velvet Mothray")

  // B has room for 4 and C for 2. Two beads go to B, and then B wins the tie for the third.
  squeeze(tab, "A")
  expect contents(tab, "B").ends_with("Room for 1.") and contents(tab, "C").ends_with("Room for 2.")
  expect tallies(tab) == ["3 of 5", "0 of 5"]
}

test "an organ lights up at its last bead, while the others are still hungry" {
  tab = open_creature("Velvet Mothray")
  squeeze(tab, "CAC")
  expect tab.count(css(".organ.fed")) == 0

  // C is now empty and B has room for one, so all three of A's beads go by the moon wing.
  squeeze(tab, "A")
  expect tallies(tab) == ["3 of 5", "5 of 5"] and tab.count(css(".organ.fed")) == 1
}

test "a latch keeps its route shut until it's opened" {
  tab = open_creature("Latchback Crab")
  squeeze(tab, "ADA")
  expect caption(tab)
    == "No valve out of A will open, because C is full and the way to B is latched."
  tab.press_in("Open the latch", "enter")
  squeeze(tab, "A")
  expect tallies(tab) == ["2 of 4", "2 of 4"] and tab.is_visible("Shut the latch")
}
