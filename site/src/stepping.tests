// Moving the cursor, on the page.
import test_tabs { BrowserTab, becomes_true, css, open_blank_tab, wait }
import ./player {
  awards, caption, contents, face, open_creature, place, press_spike, rhythm, shows_round, sounding,
  spikes, tallies, type_keys,
}

with test_tabs

test "Back jumps, Forward plays its beat, and the face is that of the cursor's place" {
  tab = open_creature("Common Mudpip")
  expect place(tab) == "Round 1, at the start"
  type_keys(tab, "ABAB")
  expect place(tab) == "Round 1, after move 4"
  type_keys(tab, "<")
  expect place(tab) == "Round 1, after move 3" and sounding(tab) == "" and face(tab) == "stirring"
  type_keys(tab, "^")
  expect place(tab) == "Round 1, at the start" and face(tab) == "asleep"
  type_keys(tab, ">")
  wait(400ms)
  expect sounding(tab) == "A" and tab.count(css(".valve.open")) == 1
  wait(3s)
  expect place(tab) == "Round 1, after move 1" and contents(tab, "A").starts_with("Holds nothing")
  type_keys(tab, "$")
  expect place(tab) == "Round 1, after move 4" and sounding(tab) == "" and face(tab) == "awake"
}

test "Forward goes on from round to round, Back retraces it, and neither changes the game" {
  set_time_limit(120s)
  tab = open_creature("Latchback Crab")
  type_keys(tab, "DCADBLA" + "S")
  saved = (tab.stored(:local, "notebook"), tab.stored(:local, "logbook"))
  var screens = List<Text>()
  for _ in 0..15 {
    screens.push(tab.screen() + face(tab) + spikes(tab) + contents(tab, "A"))
    type_keys(tab, ">")
    wait(900ms)
  }

  expect place(tab) == "Round 4, after move 1"
  for screen in reverse screens {
    type_keys(tab, "<")
    expect tab.screen() + face(tab) + spikes(tab) + contents(tab, "A") == screen
  }

  expect (tab.stored(:local, "notebook"), tab.stored(:local, "logbook")) == saved
  expect rhythm(tab) == "DCADBLA" and awards(tab) == ["Fed", "Brief"]
}

test "each way of moving the cursor pauses a rhythm, counting from the last beat that ended" {
  set_time_limit(120s)
  tab = open_creature("Lantern Gulper")
  type_keys(tab, "BABAC")
  (beat, named, key, reached) = each(
    (3, "Round 2, after move 2", "<", "Round 2, after move 1"),
    (3, "Round 2, after move 2", ">", "Round 2, after move 3"),
    (3, "Round 2, after move 2", ">>", "Round 2, after move 4"),
    (3, "Round 2, after move 2", "^", "Round 1, at the start"),
    (3, "Round 2, after move 2", "$", "Round 1, after move 5"),
    (2, "Round 2, after move 1", "<", "Round 1, after move 5"),
    (1, "Round 2, at the start", "<", "Round 1, after move 4"),
    (1, "Round 2, at the start", ">", "Round 2, after move 1"),
  )
  expect becomes_true(10s, () => shows_round(tab, 2))
  expect becomes_true(3s, () => tab.count(css(".sounding:nth-child({beat})")) == 1)
  wait(200ms)
  expect place(tab) == named
  type_keys(tab, key)
  expect place(tab) == reached
  wait(2s)
  expect place(tab) == reached and sounding(tab) == "" and tab.is_visible("Beat")
}

test "a step in the rest between two rounds counts from the end of the first" {
  tab = open_creature("Lantern Gulper")
  type_keys(tab, "BABAC")
  expect becomes_true(10s, () => face(tab) == "faint")
  (key, reached, mood) =
    each(("<", "Round 2, after move 4", "awake"), (">", "Round 3, after move 1", "faint"))
  type_keys(tab, key)
  wait(2s)
  expect place(tab) == reached and face(tab) == mood
}

test "Beat starts from round 1's end, wherever the cursor is" {
  tab = open_creature("Lantern Gulper")
  type_keys(tab, "BABAC" + each("<<", ">>") + "S")
  expect place(tab) == "Round 1, after move 5" and tallies(tab) == ["5 of 5"]
  expect becomes_true(1s, () => shows_round(tab, 2) and sounding(tab) == "B")
}

test "the forecast is that of the cursor's place in round 1, and a later round has none" {
  tab = open_creature("Common Mudpip")
  type_keys(tab, "ABAB" + "<")
  tab.hover("Squeeze B")
  expect caption(tab) == "This would send 4 beads to A."
  type_keys(tab, "<")
  expect tab.count(css(".forecast")) == 0
  type_keys(tab, "$>")
  wait(1s)
  expect contents(tab, "B").ends_with("Room for 0.") and tab.count(css(".forecast")) == 0
}

test "the caption speaks of the whole sequence, wherever the cursor is" {
  tab = open_creature("Velvet Mothray")
  (letters, said) = each(("CACA", "Still hungry: the sun wing."), ("CACBA", "Fed in 5 moves"))
  type_keys(tab, letters + "^")
  always(
    () => caption(tab).starts_with(said),
    () => {
      type_keys(tab, ">>>>>")
      wait(3s)
    },
  )
}

test "a hint or a refusal goes when the cursor moves, and Hint goes to the end" {
  tab = open_creature("Lantern Gulper")
  type_keys(tab, "BA" + "<B")
  expect caption(tab) == "B is empty."
  type_keys(tab, ">")
  expect caption(tab) == "Still hungry: the lantern."
  type_keys(tab, "^H")
  expect place(tab) == "Round 1, after move 2"
  expect caption(tab) == "Squeeze B. The shortest way from here takes 3 moves."
  type_keys(tab, "<")
  expect tab.count(css(".hinted")) == 0
}

test "the Crab can be stepped from a spike in round 1 into round 2, and back" {
  tab = open_creature("Latchback Crab")
  type_keys(tab, "DCADBLA")
  expect becomes_true(10s, () => tab.is_visible("Stop"))
  tab.click("Stop")
  always(
    () => rhythm(tab) == "DCADBLA",
    () => {
      press_spike(tab, 3)
      expect place(tab) == "Round 1, after move 3" and tallies(tab) == ["4 of 4", "0 of 4"]
      expect contents(tab, "A") == "Holds nothing. Room for 4."
      expect contents(tab, "C").ends_with("Room for 0.")
      type_keys(tab, "<")
      expect contents(tab, "A") == "Holds red, red, red, red. Room for 0."
      expect contents(tab, "C") == "Holds nothing. Room for 4." and tallies(tab)[0] == "0 of 4"
      type_keys(tab, ">>>>>>")
      expect place(tab) == "Round 2, after move 1"
      wait(3s)
      expect contents(tab, "D") == "Holds nothing. Room for 5."
      expect tallies(tab) == ["0 of 4", "0 of 4"] and spikes(tab) == "4 4 4 4 4 snap flat"
      type_keys(tab, "<")
      expect place(tab) == "Round 1, after move 7" and tallies(tab) == ["4 of 4", "4 of 4"]
    },
  )
}

test "a spike leads to its move in the round that's beating, and pauses it" {
  tab = open_creature("Latchback Crab")
  type_keys(tab, "DCADBLA")
  expect becomes_true(10s, () => shows_round(tab, 2))
  press_spike(tab, 7)
  wait(2s)
  expect place(tab) == "Round 2, after move 7" and tallies(tab) == ["4 of 4", "0 of 4"]
  expect face(tab) == "faint" and tab.is_visible("Beat")
}

test "on a phone, each step has a button that a finger can hit" {
  set_time_limit(120s)
  tab = open_blank_tab()
  tab.add_touch_screen()
  tab.resize(320, 640)
  tab.visit("/")
  for button in tab.bounding_boxes(css(".tools button")) {
    expect button.width >= 44.0 and button.height >= 44.0
  }

  type_keys(tab, "ABA")
  for (target, done) in [("Back", 2), ("Move 1, A", 1), ("Forward", 2), ("End", 3), ("Delete", 2)] {
    tab.tap(target)
    expect place(tab) == "Round 1, after move {done}"
  }

  expect rhythm(tab) == "AB" and tab.is_disabled("Forward")
  tab.tap("Home")
  expect place(tab) == "Round 1, at the start" and tab.is_enabled("Forward")
  expect tab.is_disabled("Back") and tab.is_disabled("Delete")

  // The button that had the focus is now disabled, and the keys still work.
  type_keys(tab, ">")
  expect place(tab) == "Round 1, after move 1"
}

// The cursor is inside the trace's frame, on the line after this many moves.
fn expect_cursor_in_sight(tab: BrowserTab, done: Int) {
  wait(100ms)
  (frame, cursor) = (tab.bounding_box(css(".trace ol")), tab.bounding_box(css(".cursor")))
  expect frame.x <= cursor.x and cursor.x + cursor.width <= frame.x + frame.width
  spike = tab.bounding_box(css(".trace li:nth-child({max(done, 1)})"))
  edge = if done == 0 { spike.x } else { spike.x + spike.width }
  expect (cursor.x + cursor.width / 2.0 - edge).abs() < 1.0
}

test "on a long trace the cursor stays in sight, and the page doesn't scroll to it" {
  set_time_limit(120s)
  tab = open_creature("Latchback Crab")
  tab.resize(1280, 720)
  expect_cursor_in_sight(tab, 0)
  type_keys(tab, "L".repeat(40))
  expect_cursor_in_sight(tab, 40)

  // The trace is below the bottom of this window.
  tab.resize(320, 500)
  button = tab.bounding_box("Back")
  for (keys, done) in [("", 40), ("^", 0), (">".repeat(15), 15), ("$", 40), ("<".repeat(12), 28)] {
    type_keys(tab, keys)
    expect_cursor_in_sight(tab, done)
    expect tab.bounding_box("Back") == button
  }

  tab.reload()
  tab.click("Latchback Crab")
  expect_cursor_in_sight(tab, 40)
}
