import test_tabs { BrowserTab, wait }
import ./player { open_creature, rhythm, squeeze }

with test_tabs

// Keeps a key down while the keyboard repeats it, ten times a second.
fn hold(tab: BrowserTab, key: Str, repeats: Int) {
  tab.key_down(key)
  for _ in 0..repeats {
    wait(100ms)
    tab.key_repeat(key)
  }

  tab.key_up(key)
}

test "holding a key on the latch snaps it once" {
  tab = open_creature("Latchback Crab")
  tab.focus("Open the latch")
  hold(tab, each("l", "enter", "space"), 5)
  expect rhythm(tab) == "L"
}

test "holding the key that feeds the creature doesn't stop its rhythm" {
  tab = open_creature("Lantern Gulper")
  squeeze(tab, "BABA")
  hold(tab, "c", 20)
  expect tab.is_visible("Stop")
}
