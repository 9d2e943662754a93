import test_tabs { css }
import ./player { hold, open_creature, place, rhythm, squeeze, type_keys }

with test_tabs

test "the keys squeeze, snap, undo, hint and restart" {
  tab = open_creature("Latchback Crab")
  type_keys(tab, "DCELSAZ")
  expect rhythm(tab) == "DCL"
  tab.press("h")
  expect tab.count(css(".hinted")) == 1
  tab.press("r")
  expect rhythm(tab) == "" and tab.is_visible("Open the latch")
}

test "S stops and starts a rhythm, and a hint isn't offered once it's steady" {
  tab = open_creature("Common Mudpip")
  squeeze(tab, "ABAB")
  tab.press("s")
  tab.press("h")
  expect tab.is_visible("Beat") and tab.count(css(".hinted")) == 0
  tab.press("s")
  expect tab.is_visible("Stop")
}

test "holding a key on the latch snaps it once" {
  tab = open_creature("Latchback Crab")
  tab.focus("Open the latch")
  hold(tab, each("l", "enter", "space"), 5)
  expect rhythm(tab) == "L"
}

test "holding the key that feeds the creature doesn't stop its rhythm" {
  tab = open_creature("Lantern Gulper")
  squeeze(tab, "BABA")
  hold(tab, "c", 20)
  expect tab.is_visible("Stop")
}

// Two players have a crab that's hungry or has just been fed. One taps a key, and one holds it.
fn expect_hold_is_tap(target: Str, key: Str) {
  tapped = open_creature("Latchback Crab", browser: "tapped")
  held = open_creature("Latchback Crab", browser: "held")
  typed = each("DC", "DCADBLA")
  for tab in [tapped, held] {
    type_keys(tab, typed)
    tab.focus(target)
  }

  tapped.press(key)
  hold(held, key, 1)
  expect held.screen() == tapped.screen()
}

test "holding any letter but Z does what tapping it does" {
  set_time_limit(120s)
  expect_hold_is_tap("Sound", each("abcdefghijklmnopqrstuvwxy".chars.map(letter => "{letter}")))
}

test "holding Enter or Space on any part of the drawing does what tapping it does" {
  set_time_limit(120s)
  part = each(css(".latch"), "Squeeze A", "Squeeze B", "Squeeze C", "Squeeze D")
  expect_hold_is_tap(part, each("enter", "space"))
}

test "holding an arrow or Backspace acts once" {
  tab = open_creature("Latchback Crab")
  type_keys(tab, "DCADB" + "<<")
  (key, letters, done) = each(("left", "DCADB", 2), ("right", "DCADB", 4), ("backspace", "DCDB", 2))
  hold(tab, key, 3)
  expect rhythm(tab) == letters and place(tab) == "Round 1, after move {done}"
}

test "holding Z goes on undoing" {
  tab = open_creature("Latchback Crab")
  squeeze(tab, "DCAD")
  hold(tab, "z", 2)
  expect rhythm(tab) == "D"
}

test acts_as {
  "ф", "KeyA"         => "a"
  "Я", "KeyZ"         => "z"
  "ı", "KeyI"         => "i"
  "لا", "KeyB"        => "b"
  "a", "KeyQ"         => "a"
  "Q", "KeyA"         => "Q"
  "ö", "Semicolon"    => "ö"
  "é", "Digit2"       => "é"
  "ф", ""             => "ф"
  "'", "KeyW"         => "'"
  "€", "KeyE"         => "€"
  "٣", "KeyC"         => "٣"
  "Dead", "KeyE"      => "Dead"
  "Backspace", "KeyA" => "Backspace"
  "", "KeyA"          => ""
}
