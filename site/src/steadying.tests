// Hints for Steady, on the page.
import test_tabs { BrowserTab, becomes_true, css, wait }
import ./player { awards, caption, open_creature, place, rhythm, shows_round, type_keys }

with test_tabs

const looking = "Looking for a way to steady it…"

fn ask(tab: BrowserTab) -> Text {
  type_keys(tab, "H")
  expect becomes_true(5s, () => caption(tab) != looking)
  caption(tab)
}

test "Hint stops a beating rhythm, and following it steadies the Gulper" {
  tab = open_creature("Lantern Gulper")
  type_keys(tab, "BABAC")
  expect becomes_true(10s, () => shows_round(tab, 2))
  expect ask(tab) == "Squeeze B. 2 more moves will steady it."
  expect tab.is_visible("Beat") and place(tab) == "Round 1, after move 5"
  type_keys(tab, "B")
  expect tab.count(css(".hinted")) == 0
  expect ask(tab) == "Squeeze A. 1 more move will steady it."
  type_keys(tab, "A")
  expect awards(tab) == ["Fed", "Brief", "Steady"] and tab.is_disabled("Hint")
}

test "a hint for Steady is for the end of round 1, and takes the cursor there" {
  tab = open_creature("Latchback Crab")
  type_keys(tab, "DCADBLA" + each("^", "W", ""))
  expect ask(tab) == "Snap the latch. 1 more move will steady it."
  wait(3s)
  expect place(tab) == "Round 1, after move 7" and tab.count(css(".latch.hinted")) == 1
}

test "following the hints counts down from eight, and wins Steady" {
  set_time_limit(240s)
  (title, typed, added) =
    each(("Grand Octarch", "CADCLACBEC", "BECBECBD"), ("Pocket Leviathan", "BDLBABCDC", "BABADCDL"))
  tab = open_creature(title)
  type_keys(tab, typed)
  expect ask(tab) == "Squeeze B. 8 more moves will steady it."
  for left in reverse 1..=8 {
    expect ask(tab).contains(". {left} more move") and not awards(tab).has("Steady")
    tab.click(css(".hinted"))
  }

  expect rhythm(tab) == typed + added and awards(tab).has("Steady")
}

test "a hint says so if eight more moves aren't enough" {
  set_time_limit(120s)
  tab = open_creature("Grand Octarch")
  type_keys(tab, "LCABDCACBEC")
  expect ask(tab) == "Adding up to 8 moves won't steady it. Try changing an earlier one."
  expect tab.count(css(".hinted")) == 0
}

test "no hint for Steady appears after an Undo that follows it at once" {
  set_time_limit(120s)
  tab = open_creature("Grand Octarch")
  type_keys(tab, "LCABDCACBEC" + "H")
  expect caption(tab) == looking
  type_keys(tab, "Z")
  always(() => caption(tab).starts_with("Still hungry"), () => wait(6s))
}

test "whatever moves the cursor or changes the game calls off the search, or takes its hint away" {
  set_time_limit(120s)
  tab = open_creature("Lantern Gulper")
  other = open_creature("Lantern Gulper")
  type_keys(tab, "BABAC" + "H")
  wait(each(0ms, 100ms))
  match each("<", ">", "^", "W", "S", "B", "-", "R", "visit", "other tab") {
    "visit" => tab.click("Common Mudpip")
    "other tab" => type_keys(other, "B")
    key => type_keys(tab, key)
  }

  always(() => tab.count(css(".hinted")) == 0 and caption(tab) != looking, () => wait(300ms))
}
