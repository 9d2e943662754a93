import test_tabs { BoundingBox, BrowserTab, css, open_blank_tab, open_tab, wait }
import ./creatures { Creature }
import ./layout
import ./player {
  caption, contents, face, open_creature, place_of, rhythm, squeeze, tallies, tube_selector,
  type_keys,
}

with test_tabs

test "the first creature is drawn with its beads, and the room that its chambers have" {
  tab = open_tab("/")
  expect tab.texts(css(".chamber text")) == ["A", "B"]
  expect (tab.count(css(".bead.red")), tab.count(css(".bead.blue"))) == (7, 15)
  expect tab.count(css(".socket")) == 4
  expect tab.count(css(".rank")) == 0
}

test "each fork's valves are marked with their tie order" {
  tab = open_tab("/")
  tab.click("Parlor Jelly")
  expect tab.texts(css(".rank")) == ["1", "2", "3", "1", "2"]
}

test "each mark is on its own tube, and is nearer to that tube's valve than to any other" {
  creature = each(Creature.all)
  (tab, anatomy) = (open_creature(creature.title), creature.anatomy())
  tracks = List.filled_by(anatomy.tubes.size, index => layout.track(anatomy, index))
  valves = tracks.map(track => track.arc.point(track.valve_distance()))
  for index, track in tracks {
    mark = css("{tube_selector(track)} .rank")
    rank = anatomy.heart().tie_rank(index) else {
      expect tab.count(mark) == 0
      continue
    }

    expect tab.texts(mark) == ["{rank}"]
    expect valves.min_by(valve => valve.distance_to(place_of(tab, mark))) == valves[index]
  }
}

test "squeezing drives beads through the gills and into the belly" {
  tab = open_creature("Common Mudpip")
  squeeze(tab, "A")
  expect contents(tab, "A") == "Holds nothing. Room for 4."
  expect contents(tab, "B") == "Holds red, red, red, red. Room for 0."
  expect tallies(tab) == ["0 of 5"]
  squeeze(tab, "B")
  expect tallies(tab) == ["4 of 5"] and tab.count(css(".meter.filled")) == 4
  expect tab.count(css(".pips .filled")) == 4 and tab.count(css(".organ.fed")) == 0
  expect (tab.count(css(".bead.red")), tab.count(css(".bead.blue"))) == (7, 15)
}

test "a squeeze that moves nothing says why, and isn't a move" {
  tab = open_creature("Lantern Gulper")
  squeeze(tab, "AA")
  expect caption(tab) == "No valve out of A will open, because B is full."
  tab.click("Undo")
  expect tab.is_disabled("Undo") and contents(tab, "B") == "Holds red. Room for 1."
  squeeze(tab, "BB")
  expect caption(tab) == "B is empty."
  squeeze(tab, "A")
  expect caption(tab) == "Still hungry: the lantern."
}

test "a fork sends each bead to the most room, and breaks a tie as it's marked" {
  tab = open_creature("Velvet Mothray")

  // B has room for 4 and C for 2. Two beads go to B, and then B wins the tie for the third.
  squeeze(tab, "A")
  expect contents(tab, "B").ends_with("Room for 1.") and contents(tab, "C").ends_with("Room for 2.")
  expect tallies(tab) == ["3 of 5", "0 of 5"]
}

test "an organ lights up at its last bead, while the others are still hungry" {
  tab = open_creature("Velvet Mothray")
  squeeze(tab, "CAC")
  expect tab.count(css(".organ.fed")) == 0

  // C is now empty and B has room for one, so all three of A's beads go by the moon wing.
  squeeze(tab, "A")
  expect tallies(tab) == ["3 of 5", "5 of 5"] and tab.count(css(".organ.fed")) == 1
}

test "a latch keeps its route shut until it's opened" {
  tab = open_creature("Latchback Crab")
  squeeze(tab, "ADA")
  expect caption(tab)
    == "No valve out of A will open, because C is full and the way to B is latched."
  tab.press_in("Open the latch", "enter")
  squeeze(tab, "A")
  expect tallies(tab) == ["2 of 4", "2 of 4"] and tab.is_visible("Shut the latch")
}

test "quick squeezes are all shown, and no bead is lost on the way" {
  tab = open_creature("Common Mudpip")
  always(
    () => tab.count(css(".bead")) == 22,
    () => {
      for letter in ["A", "B", "A"] { tab.click("Squeeze {letter}") }
      wait(3s)
    },
  )
  expect tallies(tab) == ["4 of 5"] and contents(tab, "A") == "Holds nothing. Room for 4."
}

test "undoing, restarting or leaving in the middle of a squeeze drops it" {
  tab = open_creature("Grand Octarch")
  tab.click("Squeeze D")
  wait(400ms)
  expect tab.count(css(".valve.open")) == 1
  way_out = each("Undo", "Restart", "Common Mudpip")
  tab.click(way_out)
  wait(2s)
  expect tab.count(css(".valve.open")) == 0 and rhythm(tab) == ""
  expect tab.is_disabled("Undo") == (way_out != "Restart")
  expect contents(tab, "A")
    == if way_out == "Common Mudpip" {
      "Holds blue, blue, blue, blue. Room for 0."
    } else {
      "Holds red, red. Room for 3."
    }
}

test "a creature stirs at its first meal, and wakes when every organ is fed" {
  tab = open_creature("Common Mudpip")
  squeeze(tab, "A")
  expect face(tab) == "asleep"
  squeeze(tab, "BA")
  expect face(tab) == "stirring"
  squeeze(tab, "B")
  expect face(tab) == "awake"
}

test "the keys squeeze, snap, undo, hint and restart" {
  tab = open_creature("Latchback Crab")
  type_keys(tab, "DCELSAZ")
  expect rhythm(tab) == "DCL"
  tab.press("h")
  expect tab.count(css(".hinted")) == 1
  tab.press("r")
  expect rhythm(tab) == "" and tab.is_visible("Open the latch")
}

test "S stops and starts a rhythm, and a hint isn't offered once it's steady" {
  tab = open_creature("Common Mudpip")
  squeeze(tab, "ABAB")
  tab.press("s")
  tab.press("h")
  expect tab.is_visible("Beat") and tab.count(css(".hinted")) == 0
  tab.press("s")
  expect tab.is_visible("Stop")
}

test "keys don't reach the heart while the rules are open" {
  tab = open_creature("Common Mudpip")
  tab.click("How to play")
  tab.press("a")
  expect tab.is_visible("At a fork,") and rhythm(tab) == ""
  tab.press("escape")
  tab.press("a")
  expect not tab.is_visible("At a fork,") and rhythm(tab) == "A"
}

test "the rules explain the cursor, edits and hints, and list their keys" {
  tab = open_creature("Common Mudpip")
  tab.click("How to play")
  for topic in ["Step through the rhythm", "Edit at the cursor.", "If a rhythm isn't steady,"] {
    expect tab.is_visible(topic)
  }

  for label in ["Back a beat", "Forward a beat", "End of round 1", "Delete", "Show why"] {
    expect tab.has_text(css(".shortcuts"), label)
  }
}

test "the rules say that a heart can be pressed" {
  tab = open_creature("Common Mudpip")
  tab.click("How to play")
  expect tab.is_visible("Press a heart")
}

test "pressing things at random breaks nothing" {
  set_time_limit(120s)
  tab = open_creature("Latchback Crab")
  tab.run_random_steps(40)
}

test "a creature can be fed with the sound on, and once it's off it stays off" {
  set_time_limit(120s)
  tab = open_tab("/")
  tab.set_frame_rate(10)
  squeeze(tab, "ABAB")
  expect tab.is_visible("Stop")
  expect tab.attribute("Sound", "aria-pressed") == "true"
  tab.click("Sound")
  tab.reload()
  expect tab.attribute("Sound", "aria-pressed") == "false"
}

test "the page fits a phone, where a chamber can be tapped" {
  set_time_limit(120s)
  tab = open_blank_tab()
  tab.add_touch_screen()
  tab.resize(360, 740)
  tab.visit("/")
  tab.click("Latchback Crab")
  tab.tap("Squeeze D")
  tab.tap("Open the latch")
  expect rhythm(tab) == "DL" and not tab.overflows_horizontally(css("html"))
}

test "a squeezed chamber shrinks, a far one swells, and each bead is drawn where it has got to" {
  tab = open_creature("Common Mudpip")
  squeeze(tab, "A")
  expect tab.attribute(css("[aria-label='Squeeze A'] .wall"), "r") == "35.0"
  expect tab.attribute(css("[aria-label='Squeeze B'] .wall"), "r") == "51.8"

  // B is centered at (590, 320), and its four beads sit in a ring of radius 34.
  for place in ["590.0 286.0", "624.0 320.0", "590.0 354.0", "556.0 320.0"] {
    expect tab.count(css(".bead.red[transform='translate({place})']")) == 1
  }
}

test "the latch is drawn shut or open, and only the valve that's in use opens" {
  tab = open_creature("Latchback Crab")
  expect tab.count(css(".latch.shut")) == 1
  squeeze(tab, "L")
  expect tab.count(css(".latch.shut")) == 0
  tab.click("Squeeze D")
  wait(400ms)
  expect tab.count(css(".valve.open")) == 1 and tab.count(css(".tube:has(.gill) .valve.open")) == 1
}

test "pointing at the top of a chamber shows its forecast, even in place of a long caption" {
  set_time_limit(120s)
  tab = open_creature("Parlor Jelly")
  tab.resize(1024, 768)
  type_keys(tab, "CDABADAS")
  tab.point_at(css(".stage"), 730.0, 390.0)
  expect caption(tab) == "This would send 4 beads to A."
}

test "on a small phone, the help button is all on the screen" {
  set_time_limit(120s)
  tab = open_creature("Common Mudpip")
  tab.resize(320, 640)
  button = tab.bounding_box("How to play")
  expect button.x + button.width <= 320.0
}

test "on a phone, Undo stays under the finger as the trace gets shorter" {
  set_time_limit(120s)
  tab = open_creature("Latchback Crab")
  tab.resize(360, 740)
  type_keys(tab, "DCLLLLLLLL")
  before = tab.bounding_box("Undo")
  tab.press("z")
  expect tab.bounding_box("Undo") == before
}

const windows = [
  (320, 640), (360, 740), (800, 1100), (901, 700), (1024, 768), (1280, 720), (1920, 1080),
]

// Where the chambers, the latch, the tools and the trace are, in each of those windows.
fn places_to_press(tab: BrowserTab) -> List<List<BoundingBox>> {
  var places = List<List<BoundingBox>>()
  for (width, height) in windows {
    tab.resize(width, height)
    places.push(tab.bounding_boxes(css(".limit, .reach, .tools:not(.encore) button, .trace")))
  }

  places
}

test "in any window, what can be pressed stays where it is for a whole game" {
  set_time_limit(120s)
  tab = open_creature("Grand Octarch")
  at_first = places_to_press(tab)

  // A refusal, a hint that misses par, a verdict, and a trace that has to scroll.
  for keys in ["CAA", "LLH", "ZZDCLACBECS", "L".repeat(24)] {
    type_keys(tab, keys)
    expect places_to_press(tab) == at_first
  }

  expect tab.is_visible("Beat")
}

test "in any window, no button, wording or part of the drawing is cut off at the side" {
  set_time_limit(120s)
  tab = open_creature("Grand Octarch")
  type_keys(tab, "CADCLACBECS")
  for (width, height) in windows {
    tab.resize(width, height)
    for box in tab.bounding_boxes(css(".page :is(button, h1, h2, p, li, .stage)")) {
      expect 0.0 <= box.x and box.x + box.width <= F64(width)
    }
  }
}
