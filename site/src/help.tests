// How to play.
import test_tabs { css }
import ./player { open_creature, rhythm }

with test_tabs

test "keys don't reach the heart while the rules are open" {
  tab = open_creature("Common Mudpip")
  tab.click("How to play")
  tab.press("a")
  expect tab.is_visible("At a fork,") and rhythm(tab) == ""
  tab.press("escape")
  tab.press("a")
  expect not tab.is_visible("At a fork,") and rhythm(tab) == "A"
}

test "the rules explain the cursor, edits and hints, and list their keys" {
  tab = open_creature("Common Mudpip")
  tab.click("How to play")
  for topic in ["Step through the rhythm", "Edit at the cursor.", "If a rhythm isn't steady,"] {
    expect tab.is_visible(topic)
  }

  for label in ["Back a beat", "Forward a beat", "End of round 1", "Delete", "Show why"] {
    expect tab.has_text(css(".shortcuts"), label)
  }
}

test "the rules say that a heart can be pressed" {
  tab = open_creature("Common Mudpip")
  tab.click("How to play")
  expect tab.is_visible("Press a heart")
}
