// The page in windows of many sizes, as Chromium lays it out. test/fonts.mjs tries larger fonts.
import test_tabs { BoundingBox, BrowserTab, css, open_blank_tab }
import ./player { caption, open_creature, rhythm, type_keys }

with test_tabs

test "the page fits a phone, where a chamber can be tapped" {
  set_time_limit(120s)
  tab = open_blank_tab()
  tab.add_touch_screen()
  tab.resize(360, 740)
  tab.visit("/")
  tab.click("Latchback Crab")
  tab.tap("Squeeze D")
  tab.tap("Open the latch")
  expect rhythm(tab) == "DL" and not tab.overflows_horizontally(css("html"))
}

test "on a small phone, the help button is all on the screen" {
  set_time_limit(120s)
  tab = open_creature("Common Mudpip")
  tab.resize(320, 640)
  button = tab.bounding_box("How to play")
  expect button.x + button.width <= 320.0
}

test "on a phone, Undo stays under the finger as the trace gets shorter" {
  set_time_limit(120s)
  tab = open_creature("Latchback Crab")
  tab.resize(360, 740)
  type_keys(tab, "DCLLLLLLLL")
  before = tab.bounding_box("Undo")
  tab.press("z")
  expect tab.bounding_box("Undo") == before
}

test "pointing at the top of a chamber shows its forecast, even in place of a long caption" {
  set_time_limit(120s)
  tab = open_creature("Parlor Jelly")
  tab.resize(1024, 768)
  type_keys(tab, "CDABADAS")
  tab.point_at(css(".stage"), 730.0, 390.0)
  expect caption(tab) == "This would send 4 beads to A."
}

const windows = [
  (320, 640), (360, 740), (800, 1100), (901, 700), (1024, 768), (1280, 720), (1920, 1080),
]

// Where the chambers, the latch, the tools and the trace are, in each of those windows.
fn boxes_to_press(tab: BrowserTab) -> List<List<BoundingBox>> {
  var boxes = List<List<BoundingBox>>()
  for (width, height) in windows {
    tab.resize(width, height)
    boxes.push(tab.bounding_boxes(css(".limit, .reach, .tools button, .trace")))
  }

  boxes
}

test "in any window, what can be pressed stays where it is for a whole game" {
  set_time_limit(120s)
  tab = open_creature("Grand Octarch")
  at_first = boxes_to_press(tab)

  // A refusal, a hint that misses par, a verdict, and a trace that has to scroll.
  for keys in ["CAA", "LLH", "ZZDCLACBECS", "L".repeat(24)] {
    type_keys(tab, keys)
    expect boxes_to_press(tab) == at_first
  }

  expect tab.is_visible("Beat")
}

test "in any window, no button, wording or part of the drawing is cut off at the side" {
  set_time_limit(120s)
  tab = open_creature("Grand Octarch")
  type_keys(tab, "CADCLACBECS")
  for (width, height) in windows {
    tab.resize(width, height)
    for box in tab.bounding_boxes(css(".page :is(button, h1, h2, p, li, .stage)")) {
      expect 0.0 <= box.x and box.x + box.width <= F64(width)
    }
  }
}
