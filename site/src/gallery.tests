// Going from one creature to another.
import test_tabs
import ./player { open_creature, rhythm, squeeze, title, total_awards }

with test_tabs

test "pressing the portrait of the creature in play keeps its moves" {
  tab = open_creature("Common Mudpip")
  squeeze(tab, "A")
  tab.click("Common Mudpip")
  expect rhythm(tab) == "A"
}

test "the last creature leads back to one that was skipped" {
  tab = open_creature("Grand Octarch")
  squeeze(tab, "CADCLACBEC")
  tab.click("Next creature")
  expect title(tab) == "Common Mudpip" and rhythm(tab) == ""
}

test "feeding every creature in turn reaches the end" {
  set_time_limit(120s)
  tab = open_creature("Common Mudpip")
  for solution in ["ABAB", "BABAC", "CACBA", "CDABADA", "DCADBLA", "BADBACBD", "BDLBABCDC"] {
    squeeze(tab, solution)
    tab.click("Next creature")
  }

  squeeze(tab, "CADCLACBEC")
  expect tab.is_visible("You've woken them all.") and not tab.is_visible("Next creature")

  // Each was fed in par, and only the first rhythm was steady.
  expect total_awards(tab) == 17
  tab.reload()
  expect title(tab) == "Common Mudpip" and total_awards(tab) == 17
}
