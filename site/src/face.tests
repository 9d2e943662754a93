// The creature's face, on the page.
import test_tabs { becomes_true, wait }
import ./player { face, open_creature, place, sounding, squeeze, tallies, type_keys }

with test_tabs

test "a creature stirs at its first meal, and wakes when every organ is fed" {
  tab = open_creature("Common Mudpip")
  squeeze(tab, "A")
  expect face(tab) == "asleep"
  squeeze(tab, "BA")
  expect face(tab) == "stirring"
  squeeze(tab, "B")
  expect face(tab) == "awake"
}

test "however quickly Forward is pressed, the creature faints as the drawing ends the short round" {
  tab = open_creature("Lantern Gulper")
  type_keys(tab, "BABAC" + "$" + ">>>>>>")
  expect place(tab) == "Round 3, after move 1" and face(tab) == "awake"

  // The spikes are round 3's, so none lights up until the drawing has got there.
  always(
    () => face(tab) == if sounding(tab) == "" { "awake" } else { "faint" },
    () => expect becomes_true(5s, () => sounding(tab) == "B"),
  )
  always(() => face(tab) == "faint", () => wait(2s))
  type_keys(tab, "$")
  expect face(tab) == "awake"
}

test "a creature doesn't wake before its meal is drawn, even if the cursor has gone on to round 2" {
  tab = open_creature("Common Mudpip")
  type_keys(tab, "ABAB" + "^" + ">>>>>")
  expect place(tab) == "Round 2, after move 1" and face(tab) == "asleep"
  always(
    () => face(tab) != "awake" or tallies(tab) == ["5 of 5"],
    () => expect becomes_true(5s, () => tallies(tab) == ["5 of 5"]),
  )
  expect face(tab) == "awake"
}

// Rounds 2 and 4 of this rhythm fall short, and round 3 doesn't. The claims in drawing.stet follow
// the face from frame to frame.
test "at any pace, Forward shows each change of face, in order" {
  set_time_limit(120s)
  tab = open_creature("Latchback Crab")
  type_keys(tab, "ADBLADCA" + "$")
  pause = each(0ms, 100ms, 400ms)
  var seen: List<Text> = [face(tab)]
  for step in 0..80 {
    if step < 25 { type_keys(tab, ">") }
    if seen.last() != face(tab) { seen.push(face(tab)) }
    wait(if step < 25 { pause } else { 100ms })
  }

  expect place(tab) == "Round 5, after move 1" and seen == ["awake", "faint", "awake", "faint"]
}

test "Back after quick Forwards shows its place at once, face and all" {
  tab = open_creature("Lantern Gulper")
  type_keys(tab, "BABAC" + "$" + ">>>>>>" + "<")
  expect place(tab) == "Round 2, after move 5" and tallies(tab) == ["4 of 5"]
  expect face(tab) == "faint" and sounding(tab) == ""
}
