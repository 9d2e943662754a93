import test_tabs { open_tab, wait }
import ./player { caption, contents, open_creature, rhythm, squeeze, total_awards }
import ./saved_text { save_trace }

with test_tabs

test "what this version saves can be read back" {
  tab = open_tab("/")
  tab.store(:local, "logbook", `{"entries":{"mudpip":{"fewest_moves":4,"was_steady":true}}}`)
  tab.store(:local, "notebook", `{"sequences":{"crab":[{"squeeze":0},{"snap":1}]}}`)
  tab.reload()
  tab.click("Latchback Crab")
  expect rhythm(tab) == "AL" and total_awards(tab) == 3
}

test "saved moves that can't be read or played leave that game at its start" {
  tab = open_tab("/")
  made = each(`{"squeeze":2}`, `{"squeeze":-1}`, `{"snap":0}`, `{"snap":9}`, `"A"`)
  tab.store(:local, "notebook", `{"sequences":{"mudpip":[{"squeeze":0},` + made + "]}}")
  tab.reload()
  expect rhythm(tab) == "" and caption(tab) == "Press a chamber to squeeze it."
}

test "two tabs on one creature take turns, and neither loses the other's moves" {
  (first, second) = (open_creature("Lantern Gulper"), open_creature("Lantern Gulper"))
  first.press("b")
  second.press("a")
  first.press("b")
  wait(2s)
  expect rhythm(first) == "BAB" and rhythm(second) == "BAB"
  expect contents(first, "C") == contents(second, "C")
}

test "another tab stops a rhythm only by changing that creature's moves" {
  first = open_creature("Common Mudpip")
  squeeze(first, "ABAB")
  second = open_creature("Lantern Gulper")
  squeeze(second, "BA")
  expect first.is_visible("Stop")
  second.click("Common Mudpip")
  second.click("Undo")
  wait(3s)
  expect rhythm(first) == "ABA" and not first.is_visible("Stop")
  second.click("Lantern Gulper")
  expect rhythm(second) == "BA"
}

test "a tab that missed another's save doesn't erase it" {
  tab = open_creature("Lantern Gulper")
  save_trace(tab, :crab, "L", is_heard: false)
  squeeze(tab, "B")
  expect rhythm(tab) == "B"
  tab.click("Latchback Crab")
  expect rhythm(tab) == "L"
}

test "when nothing can be saved, the page says so and the game goes on" {
  tab = open_creature("Common Mudpip")
  tab.set_storage_full(true)
  squeeze(tab, "ABA")
  expect tab.is_visible("Your changes couldn't be saved on this device.")
  tab.click("Lantern Gulper")
  tab.click("Common Mudpip")
  squeeze(tab, "B")
  expect rhythm(tab) == "ABAB" and total_awards(tab) == 3
}
