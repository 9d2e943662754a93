// How a rhythm starts, beats and stops, on the page.
import test_tabs { BrowserTab, becomes_true, css, wait }
import ./player {
  awards, caption, contents, face, open_creature, rhythm, shows_round, sounding, squeeze, tallies,
  type_keys,
}

with test_tabs

test "once the creature is fed, the sequence beats over and over, in order" {
  tab = open_creature("Lantern Gulper")
  squeeze(tab, "BABAC")
  expect caption(tab)
    == "Fed in 5 moves, the fewest possible. Round 2 of this rhythm leaves the lantern short, but more moves may steady it."
  wait(400ms)
  var heard = ""
  while heard.size < 11 {
    if not heard.ends_with(sounding(tab)) { heard.add(sounding(tab)) }
    wait(200ms)
  }

  expect heard == "BABACBABACB" and rhythm(tab) == "BABAC"
}

test "a squeeze that moves nothing in a later round still takes its beat" {
  tab = open_creature("Latchback Crab")
  squeeze(tab, "DCADBLA")

  // Round 2 shuts the latch that round 1 opened, and by then C is full, so A can't empty.
  expect becomes_true(10s, () => sounding(tab) == "L")
  held = contents(tab, "A")
  expect becomes_true(1s, () => sounding(tab) == "A")
  wait(400ms)
  expect sounding(tab) == "A" and contents(tab, "A") == held
  expect tab.texts(css(".count > *")) == ["7 moves", "Par 7"] and shows_round(tab, 2)
}

test "stopping goes back to the end of the sequence, which can then be added to" {
  tab = open_creature("Common Mudpip")
  for letter in ["A", "B", "A", "B"] { tab.click("Squeeze {letter}") }
  wait(5s)
  tab.click("Stop")
  wait(5s)
  expect rhythm(tab) == "ABAB" and contents(tab, "A") == "Holds blue, blue, blue, blue. Room for 0."
  expect sounding(tab) == ""
  squeeze(tab, "A")
  expect rhythm(tab) == "ABABA" and tab.count(css(".extra")) == 1
  tab.click("Beat")
  wait(900ms)
  expect sounding(tab).size == 1
}

test "undoing the winning move stops the rhythm, and leaves the creature hungry" {
  tab = open_creature("Common Mudpip")
  squeeze(tab, "ABAB")
  tab.click("Undo")
  wait(3s)
  expect tallies(tab) == ["4 of 5"] and sounding(tab) == ""
  expect not tab.is_visible("Stop") and not tab.is_visible("Beat")
}

test "the meters start again with each round, and show the lapse that the caption foretells" {
  tab = open_creature("Lantern Gulper")
  squeeze(tab, "BABAC")
  expect tallies(tab) == ["5 of 5"]
  expect becomes_true(10s, () => sounding(tab) == "C")
  expect becomes_true(10s, () => sounding(tab) == "")

  // C starts round 2 empty, and B brings it only two beads in each of its two squeezes.
  expect tallies(tab) == ["4 of 5"] and face(tab) == "faint"
  expect tab.texts(css(".count > *")) == ["5 moves", "Par 5"] and shows_round(tab, 2)
}

test "pressing a chamber while the rhythm repeats stops it, without making a move" {
  tab = open_creature("Common Mudpip")
  squeeze(tab, "ABAB")
  wait(1s)
  squeeze(tab, "B")
  expect tab.is_visible("Beat") and rhythm(tab) == "ABAB"
}

test "starting the rhythm takes away the word that a chamber is empty" {
  tab = open_creature("Common Mudpip")
  squeeze(tab, "ABAB")
  tab.click("Stop")
  squeeze(tab, "B")
  expect caption(tab) == "B is empty."
  tab.click("Beat")
  expect becomes_true(2s, () => contents(tab, "B").ends_with("Room for 0."))
  expect caption(tab)
    == "Fed in 4 moves, the fewest possible. This rhythm is steady, and could beat for ever."
}

// Waits for round 2, and lists the letters that it beats. No letter may follow itself.
fn second_round(tab: BrowserTab) -> Text {
  expect becomes_true(10s, () => shows_round(tab, 2))
  var heard = ""
  while shows_round(tab, 2) {
    if not heard.ends_with(sounding(tab)) { heard.add(sounding(tab)) }
    wait(200ms)
  }

  heard
}

test "a steady rhythm that feeds the creature early can be typed straight through" {
  tab = open_creature("Lantern Gulper")
  type_keys(tab, "BABACBA")
  expect rhythm(tab) == "BABACBA" and awards(tab) == ["Fed", "Brief", "Steady"]
  verdict = "Fed in 7 moves, 2 over par. This rhythm is steady, and could beat for ever."
  expect becomes_true(5s, () => caption(tab) == verdict)
  expect second_round(tab) == "BABACBA"
}

test "a refusal just after the win lasts until round 2, when a press only stops the rhythm" {
  tab = open_creature("Lantern Gulper")
  type_keys(tab, "BABACC")
  expect rhythm(tab) == "BABAC" and caption(tab) == "C is empty."
  expect becomes_true(10s, () => shows_round(tab, 2))
  expect caption(tab).starts_with("Fed in 5 moves") and tab.count(css(".refused")) == 0
  type_keys(tab, "B")
  expect rhythm(tab) == "BABAC" and tab.is_visible("Beat")
}

test "a move in the rest after Beat is added, and is shown in full before round 2" {
  tab = open_creature("Latchback Crab")
  type_keys(tab, "DCADBLA" + "S")
  tab.click("Beat")
  wait(400ms)
  tab.click(css(".latch"))
  wait(700ms)
  expect sounding(tab) == "L" and shows_round(tab, 1)
  expect second_round(tab) == "DCADBLAL" and awards(tab) == ["Fed", "Brief", "Steady"]
}

test "until round 2, the same presses give the same sequence at any pace" {
  set_time_limit(120s)
  tab = open_creature("Lantern Gulper")
  pause = each(0ms, 100ms, 300ms, 600ms, 900ms, 1200ms)

  // The second C of "CC" is refused. It shows no beat, so it doesn't hold round 2 back.
  (typed, made) = each(("B A B A C B A B C A", "BABACBABCA"), ("B A B A CC B A", "BABACBA"))
  for letters in typed.words() {
    wait(pause)
    type_keys(tab, letters)
  }

  expect rhythm(tab) == made and second_round(tab) == made
}
