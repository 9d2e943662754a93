// What the page tests do and read, in a player's terms.
import test_tabs { BrowserTab, css, open_tab, wait }
import ./geometry { Point, at }
import ./layout { Track }

pub fn open_creature(name: Str, browser: Str = "tab") -> BrowserTab {
  tab = open_tab("/", browser: browser)
  tab.set_frame_rate(10)

  // The simulated browser has no sound, and a test that made any would move to Chromium.
  tab.store(:local, "is_muted", "true")
  tab.click(name)
  tab
}

// Squeezes the chambers with these letters, or snaps the latch for L, and waits for each to be
// shown.
pub fn squeeze(tab: BrowserTab, letters: Str) {
  for letter in letters.chars {
    if letter == 'L' { tab.click(css(".latch")) } else { tab.click("Squeeze {letter}") }
    wait(1200ms)
  }
}

// Types these letters with no pause between them. < and > are Left and Right, ^ and $ are Home and
// End, and - is Backspace.
pub fn type_keys(tab: BrowserTab, letters: Str) {
  for letter in letters.lower_ascii().chars {
    tab.press(match letter {
      '<' => "left"
      '>' => "right"
      '^' => "home"
      '$' => "end"
      '-' => "backspace"
      else => "{letter}"
    })
  }
}

// Keeps a key down while the keyboard repeats it, ten times a second.
pub fn hold(tab: BrowserTab, key: Str, repeats: Int) {
  tab.key_down(key)
  for _ in 0..repeats {
    wait(100ms)
    tab.key_repeat(key)
  }

  tab.key_up(key)
}

pub fn title(tab: BrowserTab) -> Text { tab.texts(css("h2")).join("") }

pub fn contents(tab: BrowserTab, letter: Str) -> Text {
  tab.attribute("Squeeze {letter}", "aria-description") else ""
}

pub fn tallies(tab: BrowserTab) -> List<Text> { tab.texts(css(".tally")) }

pub fn awards(tab: BrowserTab) -> List<Text> { tab.texts(css(".awards li.won b")) }

// This counts every creature's.
pub fn total_awards(tab: BrowserTab) -> Int { tab.count(css(".gallery .won")) }

// What Fed, Brief and Steady each show of their sequences, as in "7 7 -", where - is no length.
pub fn bests(tab: BrowserTab) -> Text {
  [1, 2, 3]
    .map(row => match tab.texts(css(".awards li:nth-child({row}) .best")) {
      [shown] => shown.replace("Best: ", "").replace(" moves", "")
      else => "-"
    })
    .join(" ")
}

pub fn award_button(label: Str) -> Text { css(".awards button", showing: label) }

pub fn pressable_awards(tab: BrowserTab) -> List<Text> {
  tab.texts(css(".awards button:not([disabled]) b"))
}

pub fn caption(tab: BrowserTab) -> Text { tab.texts(css(".caption")).join("") }

pub fn rhythm(tab: BrowserTab) -> Text { tab.texts(css(".trace .made")).join("") }

pub fn place(tab: BrowserTab) -> Text { tab.texts(css(".place")).join("") }

// The letter of the spike that's lit, if any.
pub fn sounding(tab: BrowserTab) -> Text { tab.texts(css(".sounding")).join("") }

pub fn face(tab: BrowserTab) -> Text {
  ["asleep", "stirring", "awake", "faint"]
    .filter(mood => tab.count(css(".stage .{mood}")) == 1)
    .join("")
}

pub fn press_spike(tab: BrowserTab, number: Int) {
  tab.click(css(".made:nth-child({number}) button"))
}

// The shape over each letter of the trace: "flat", "snap", or how many beads tall its spike is.
pub fn spikes(tab: BrowserTab) -> Text {
  List
    .filled_by(tab.count(css(".made")), at => {
      path = tab.attribute(css(".made:nth-child({at + 1}) path"), "d") else panic("no shape")
      if path == "M 0 32 H 60" { return "flat" }
      if path.contains("V") { return "snap" }
      peak = path.cut_text("L 29 ").1?.cut(' ').0.to_int() else panic("can't read {path}")
      "{F64(30 - peak) / 5.0}".replace(".0", "")
    })
    .join(" ")
}

pub fn shows_round(tab: BrowserTab, round: Int) -> Bool { place(tab).starts_with("Round {round},") }

// A selector for the group that draws a tube, with its valve, its mark and any gill or organ.
pub fn tube_selector(track: Track) -> Text {
  ".stage > .tube:has(.tube-bore[d='{track.arc.svg()}'])"
}

// Where something is on the drawing, going by its `transform`.
pub fn point_of(tab: BrowserTab, target: Str) -> Point {
  transform = tab.attribute(target, "transform") else panic("{target} has no transform")
  numbers = transform.replace("translate(", "").replace(")", "").words().list()
  [x, y, ..] = numbers.filter_map(number => number.to_float()) else panic("can't read {transform}")
  at(x, y)
}

// The angle in degrees that it's turned by.
pub fn heading_of(tab: BrowserTab, target: Str) -> F64 {
  transform = tab.attribute(target, "transform") else panic("{target} has no transform")
  turn = transform.cut_text("rotate(").1 else panic("{target} isn't turned")
  turn.cut(')').0.to_float() else panic("can't read {transform}")
}

// A round shape as the browser has laid it out, in the drawing's own units.
pub data Disc { center: Point, radius: F64 }

pub fn Disc.gap_to(self, other: Disc) -> F64 {
  @center.distance_to(other.center) - @radius - other.radius
}

// The radius is only right for a circle that isn't turned. A test that calls this needs Chromium.
pub fn discs(tab: BrowserTab, selector: Str) -> List<Disc> {
  stage = tab.bounding_box(css(".stage"))
  scale = min(stage.width / layout.width, stage.height / layout.height)
  middle = at(stage.x + stage.width / 2.0, stage.y + stage.height / 2.0)
  tab.bounding_boxes(css(selector)).map(box => {
    offset = at(box.x + box.width / 2.0, box.y + box.height / 2.0) - middle
    Disc {
      center: at(layout.width / 2.0, layout.height / 2.0) + offset * (1.0 / scale),
      radius: box.width / 2.0 / scale,
    }
  })
}
