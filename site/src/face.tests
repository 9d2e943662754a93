// The creature's face, on the page.
import test_tabs
import ./player { face, open_creature, squeeze }

with test_tabs

test "a creature stirs at its first meal, and wakes when every organ is fed" {
  tab = open_creature("Common Mudpip")
  squeeze(tab, "A")
  expect face(tab) == "asleep"
  squeeze(tab, "BA")
  expect face(tab) == "stirring"
  squeeze(tab, "B")
  expect face(tab) == "awake"
}
