// What's left of a saved game when part of it can't be read.
import test_tabs { BrowserTab }
import ./player { awards, bests, heart_button, open_creature, rhythm, total_awards, type_keys }

with test_tabs

fn damage(tab: BrowserTab, key: Str, sound: Str, damaged: Str) {
  saved = tab.stored(:local, key) else panic("nothing is saved")
  expect saved.contains(sound)
  tab.store(:local, key, saved.replace(sound, damaged))
}

fn win_mudpip_and_crab() -> BrowserTab {
  tab = open_creature("Common Mudpip")
  type_keys(tab, "ABAB")
  tab.click("Latchback Crab")
  type_keys(tab, "DCADBLAL" + "R")
  tab
}

test "a damaged move in a heart's sequence costs just that sequence, until it's earned again" {
  tab = win_mudpip_and_crab()
  damage(tab, "logbook", `"fed":[{"squeeze":3}`, `"fed":[{"squeeze":-3}`)
  if each(true, false) { tab.reload() }
  tab.click("Latchback Crab")
  expect total_awards(tab) == 6 and bests(tab) == "- 7 8"
  tab.click("Lantern Gulper")
  type_keys(tab, "BABAC")
  tab.reload()
  tab.click("Latchback Crab")
  expect total_awards(tab) == 8 and bests(tab) == "- 7 8"
  tab.click(heart_button("Brief"))
  expect bests(tab) == "7 7 8"
}

test "a damaged move on one creature's trace leaves the others', after later saves too" {
  tab = open_creature("Common Mudpip")
  type_keys(tab, "ABA")
  tab.click("Latchback Crab")
  type_keys(tab, "DCA")
  damage(tab, "notebook", `"crab":[{"squeeze":3}`, `"crab":[{"squeeze":-3}`)
  tab.reload()
  expect rhythm(tab) == "ABA"
  tab.click("Latchback Crab")
  expect rhythm(tab) == ""
  tab.click("Lantern Gulper")
  type_keys(tab, "B")
  tab.reload()
  expect rhythm(tab) == "ABA"
}

test "other damage to the Crab's hearts doesn't cost the Mudpip's, after later saves too" {
  tab = win_mudpip_and_crab()
  tab.click("Common Mudpip")
  tab.click("Restart")
  damage(tab, "logbook", `"fewest_moves":7`, `"fewest_moves":"seven"`)
  tab.reload()
  type_keys(tab, "BABAC")
  tab.reload()
  tab.click("Common Mudpip")
  expect awards(tab) == ["Fed", "Brief", "Steady"] and bests(tab) == "4 4 4"
  expect total_awards(tab) == 5
}
