// What the drawing shows of chambers, valves and beads, at rest and as they move.
import codec
import test_tabs { BrowserTab, css, open_tab, wait }
import ./anatomy { Anatomy }
import ./creatures { Creature }
import ./heart { Heart }
import ./layout { Spot }
import ./moves
import ./playback { Pose }
import ./player {
  caption, contents, heading_of, open_creature, point_of, rhythm, shows_round, squeeze, tallies,
  tube_selector, type_keys,
}
import ./samples { spell }
import ./tube { Color }
import ./watcher { Watcher }

with test_tabs

test "the first creature is drawn with its beads, and the room that its chambers have" {
  tab = open_tab("/")
  expect tab.texts(css(".chamber text")) == ["A", "B"]
  expect (tab.count(css(".bead.red")), tab.count(css(".bead.blue"))) == (7, 15)
  expect tab.count(css(".socket")) == 4
  expect tab.count(css(".rank")) == 0
}

test "each fork's valves are marked with their tie order" {
  tab = open_tab("/")
  tab.click("Parlor Jelly")
  expect tab.texts(css(".rank")) == ["1", "2", "3", "1", "2"]
}

test "each mark is on its own tube, and is nearer to that tube's valve than to any other" {
  creature = each(Creature.all)
  (tab, anatomy) = (open_creature(creature.title), creature.anatomy())
  tracks = List.filled_by(anatomy.tubes.size, index => layout.track(anatomy, index))
  valves = tracks.map(track => track.arc.point(track.valve_distance()))
  for index, track in tracks {
    mark = css("{tube_selector(track)} .rank")
    rank = anatomy.heart().tie_rank(index) else {
      expect tab.count(mark) == 0
      continue
    }

    expect tab.texts(mark) == ["{rank}"]
    expect valves.min_by(valve => valve.distance_to(point_of(tab, mark))) == valves[index]
  }
}

test "a squeezed chamber shrinks, a far one swells, and each bead is drawn where it has got to" {
  tab = open_creature("Common Mudpip")
  squeeze(tab, "A")
  expect tab.attribute(css("[aria-label='Squeeze A'] .wall"), "r") == "35.0"
  expect tab.attribute(css("[aria-label='Squeeze B'] .wall"), "r") == "51.8"

  // B is centered at (590, 320), and its four beads sit in a ring of radius 34.
  for point in ["590.0 286.0", "624.0 320.0", "590.0 354.0", "556.0 320.0"] {
    expect tab.count(css(".bead.red[transform='translate({point})']")) == 1
  }
}

test "the latch is drawn shut or open, and only the valve that's in use opens" {
  tab = open_creature("Latchback Crab")
  expect tab.count(css(".latch.shut")) == 1
  squeeze(tab, "L")
  expect tab.count(css(".latch.shut")) == 0
  tab.click("Squeeze D")
  wait(400ms)
  expect tab.count(css(".valve.open")) == 1 and tab.count(css(".tube:has(.gill) .valve.open")) == 1
}

test "quick squeezes are all shown, and no bead is lost on the way" {
  tab = open_creature("Common Mudpip")
  always(
    () => tab.count(css(".bead")) == 22,
    () => {
      for letter in ["A", "B", "A"] { tab.click("Squeeze {letter}") }
      wait(3s)
    },
  )
  expect tallies(tab) == ["4 of 5"] and contents(tab, "A") == "Holds nothing. Room for 4."
}

test "undoing, restarting or leaving in the middle of a squeeze drops it" {
  tab = open_creature("Grand Octarch")
  tab.click("Squeeze D")
  wait(400ms)
  expect tab.count(css(".valve.open")) == 1
  way_out = each("Undo", "Restart", "Common Mudpip")
  tab.click(way_out)
  wait(2s)
  expect tab.count(css(".valve.open")) == 0 and rhythm(tab) == ""
  expect tab.is_disabled("Undo") == (way_out != "Restart")
  expect contents(tab, "A")
    == if way_out == "Common Mudpip" {
      "Holds blue, blue, blue, blue. Room for 0."
    } else {
      "Holds red, red. Room for 3."
    }
}

// Beads are drawn in the order of their ids.
fn drawn_beads(tab: BrowserTab) -> List<Spot> {
  List.filled_by(tab.count(css(".bead")), id => {
    bead = css(".stage > .bead:nth-of-type({id + 1})")
    color = if tab.attribute(bead, "class") == "bead red" { Color.red } else { Color.blue }
    Spot { id, point: point_of(tab, bead), color }
  })
}

fn expect_at_rest(drawn: [Spot], anatomy: Anatomy, heart: Heart) {
  resting = layout.spots(anatomy, Pose { before: heart, after: heart })
  expect drawn.map(spot => (spot.point.svg(), spot.color))
    == resting.map(spot => (spot.point.svg(), spot.color))
}

// The color that a bead looks, going by the gradient that it's filled with and not by its class.
fn painted_color(tab: BrowserTab, id: Int) -> Color {
  style = tab.attribute(css(".stage > .bead:nth-of-type({id + 1})"), "style") else ""
  gradient = style.cut('#').1?.replace("\"", "").cut(')').0 else panic("can't read {style}")
  shades = List.filled_by(tab.count(css("#{gradient} stop")), at => {
    hex = tab.attribute(css("#{gradient} stop:nth-child({at + 1})"), "stop-color") else ""
    some([red, _, blue]) = codec.from_hex(hex.replace("#", "")) else panic("can't read {hex}")
    if red > blue { Color.red } else { Color.blue }
  })

  expect shades.all(shade => shade == shades[0])
  shades[0]
}

test "beads are painted red once they've passed the gills, and blue once they've fed an organ" {
  (letters, chamber, color) = each(("A", 1, Color.red), ("AB", 0, Color.blue))
  plan = Creature.mudpip.anatomy().chambers[chamber]
  tab = open_creature("Common Mudpip")
  squeeze(tab, letters)
  beads = drawn_beads(tab)
  inside = beads.filter(spot => spot.point.distance_to(plan.center) < layout.full_radius(plan))
  expect inside.map(spot => painted_color(tab, spot.id)) == [color, color, color, color]
  for spot in beads { expect painted_color(tab, spot.id) == spot.color }
}

test "each valve points at its tube's first bead, and each cuff and latch is where it acts" {
  creature = each(Creature.all)
  (tab, anatomy) = (open_creature(creature.title), creature.anatomy())
  beads = drawn_beads(tab)
  for index, tube in anatomy.heart().tubes {
    drawn = tube_selector(layout.track(anatomy, index))
    (valve, first) = (point_of(tab, css("{drawn} .valve")), beads[tube.beads[0].id].point)
    gap = valve.distance_to(first)
    expect gap < 3.0 * layout.bead_radius
    expect valve.toward(heading_of(tab, css("{drawn} .valve")), gap).distance_to(first) < 3.0
    if tube.has_latch {
      expect point_of(tab, css(".latch > g")).distance_to(valve) < 6.0
    }

    if tube.tissue is :gill(slot) | :organ(slot, _) {
      expect point_of(tab, css("{drawn} g:has(> .cuff)")) == beads[tube.beads[slot].id].point
    }
  }
}

test "on the page, beads go forward and in order through three rounds of a rhythm" {
  set_time_limit(240s)

  // The crab's rhythm leaves its latch the other way, so its rounds differ.
  (creature, letters) = each((Creature.gulper, "ABABAC"), (Creature.crab, "DCADBLA"))
  (tab, anatomy) = (open_creature(creature.title), creature.anatomy())
  (start, rhythm) = (anatomy.heart(), spell(anatomy.heart(), letters))
  tab.set_frame_rate(20)
  var watcher = Watcher(anatomy)
  for letter in letters.chars {
    type_keys(tab, "{letter}")

    // The next key comes before this move has been shown.
    for _ in 0..12 {
      watcher.see(drawn_beads(tab))
      wait(50ms)
    }
  }

  for round in 1..=3 {
    var last_frame = drawn_beads(tab)
    while not shows_round(tab, round + 1) {
      last_frame = drawn_beads(tab)
      watcher.see(last_frame)
      wait(50ms)
    }

    expect_at_rest(last_frame, anatomy, moves.start_of_round(start, rhythm, round + 1))
  }

  expect watcher.entries == moves.strengths(start, rhythm + rhythm + rhythm).sum()
}

test "quick Forwards play every beat into the next round, and Back draws its place at once" {
  set_time_limit(120s)
  anatomy = Creature.gulper.anatomy()
  (start, rhythm) = (anatomy.heart(), spell(anatomy.heart(), "BABAC"))
  tab = open_creature("Lantern Gulper")
  tab.set_frame_rate(50)
  type_keys(tab, "BABAC" + "<<")
  var watcher = Watcher(anatomy)
  watcher.see(drawn_beads(tab))
  type_keys(tab, ">>>")
  for _ in 0..60 {
    wait(20ms)
    watcher.see(drawn_beads(tab))
  }

  expect watcher.entries == moves.strengths(start, rhythm + rhythm)[3..6].sum()
  type_keys(tab, "<")
  expect_at_rest(drawn_beads(tab), anatomy, moves.after(start, rhythm))
}

test "undoing or stopping draws the beads where the sequence leaves them" {
  anatomy = Creature.gulper.anatomy()
  start = anatomy.heart()
  tab = open_creature("Lantern Gulper")
  squeeze(tab, "BABAC")
  wait(2s)
  expect shows_round(tab, 2)
  (button, letters) = each(("Stop", "BABAC"), ("Undo", "BABA"), ("Restart", ""))
  tab.click(button)
  wait(2s)
  expect_at_rest(drawn_beads(tab), anatomy, moves.after(start, spell(start, letters)))
}

test "stopping a rhythm and starting it at once begins again from the end of the sequence" {
  anatomy = Creature.gulper.anatomy()
  (start, rhythm) = (anatomy.heart(), spell(anatomy.heart(), "BABAC"))
  tab = open_creature("Lantern Gulper")
  squeeze(tab, "BABAC")
  wait(2s)
  expect shows_round(tab, 2)
  type_keys(tab, "SS")
  wait(400ms)
  expect_at_rest(drawn_beads(tab), anatomy, moves.after(start, rhythm))
  wait(400ms)
  expect shows_round(tab, 2) and tab.texts(css(".made:first-child.sounding")) == ["B"]
}

type Key = a | b | c | s | z | h
type Typing = List<(Key, u8)> where it.size <= 10

// The page's tested claims are checked after each of these keys, and on each frame between them.
test "whatever is typed while a rhythm beats, stopping it shows the sequence's own heart" (
  typing: Typing,
) {
  set_time_limit(120s)
  anatomy = Creature.gulper.anatomy()
  start = anatomy.heart()
  tab = open_creature("Lantern Gulper")
  type_keys(tab, "BABAC")
  for (key, pause) in typing {
    wait(10ms * Int(pause))
    tab.press(key.name)
  }

  wait(3s)
  if tab.is_visible("Stop") { tab.click("Stop") }
  expect_at_rest(drawn_beads(tab), anatomy, moves.after(start, spell(start, player.rhythm(tab))))
}

test "whatever is typed after a refusal, the caption stays true" (typing: Typing) {
  set_time_limit(120s)
  tab = open_creature("Lantern Gulper")
  type_keys(tab, "BABACSC")
  expect caption(tab) == "C is empty."
  for (key, pause) in typing {
    tab.press(key.name)
    wait(10ms * Int(pause))
  }
}
