import codec
import test_tabs { BrowserTab, css, wait }
import ./anatomy { Anatomy }
import ./creatures { Creature }
import ./heart { Heart }
import ./layout { Spot }
import ./moves
import ./playback { Pose }
import ./player {
  caption, heading_of, open_creature, place_of, shows_round, squeeze, tube_selector, type_keys,
}
import ./samples { spell }
import ./tube { Color }
import ./watcher { Watcher }

with test_tabs

// Beads are drawn in the order of their ids.
fn drawn_beads(tab: BrowserTab) -> List<Spot> {
  List.filled_by(tab.count(css(".bead")), id => {
    bead = css(".stage > .bead:nth-of-type({id + 1})")
    color = if tab.attribute(bead, "class") == "bead red" { Color.red } else { Color.blue }
    Spot { id, point: place_of(tab, bead), color }
  })
}

fn expect_at_rest(drawn: [Spot], anatomy: Anatomy, heart: Heart) {
  resting = layout.spots(anatomy, Pose { before: heart, after: heart })
  expect drawn.map(spot => (spot.point.svg(), spot.color))
    == resting.map(spot => (spot.point.svg(), spot.color))
}

// The color that a bead looks, going by the gradient that it's filled with and not by its class.
fn painted_color(tab: BrowserTab, id: Int) -> Color {
  style = tab.attribute(css(".stage > .bead:nth-of-type({id + 1})"), "style") else ""
  gradient = style.cut('#').1?.replace("\"", "").cut(')').0 else panic("can't read {style}")
  shades = List.filled_by(tab.count(css("#{gradient} stop")), at => {
    hex = tab.attribute(css("#{gradient} stop:nth-child({at + 1})"), "stop-color") else ""
    some([red, _, blue]) = codec.from_hex(hex.replace("#", "")) else panic("can't read {hex}")
    if red > blue { Color.red } else { Color.blue }
  })

  expect shades.all(shade => shade == shades[0])
  shades[0]
}

test "beads are painted red once they've passed the gills, and blue once they've fed an organ" {
  (letters, chamber, color) = each(("A", 1, Color.red), ("AB", 0, Color.blue))
  plan = Creature.mudpip.anatomy().chambers[chamber]
  tab = open_creature("Common Mudpip")
  squeeze(tab, letters)
  beads = drawn_beads(tab)
  inside = beads.filter(spot => spot.point.distance_to(plan.center) < layout.full_radius(plan))
  expect inside.map(spot => painted_color(tab, spot.id)) == [color, color, color, color]
  for spot in beads { expect painted_color(tab, spot.id) == spot.color }
}

test "each valve points at its tube's first bead, and each cuff and latch is where it acts" {
  creature = each(Creature.all)
  (tab, anatomy) = (open_creature(creature.title), creature.anatomy())
  beads = drawn_beads(tab)
  for index, tube in anatomy.heart().tubes {
    drawn = tube_selector(layout.track(anatomy, index))
    (valve, first) = (place_of(tab, css("{drawn} .valve")), beads[tube.beads[0].id].point)
    gap = valve.distance_to(first)
    expect gap < 3.0 * layout.bead_radius
    expect valve.toward(heading_of(tab, css("{drawn} .valve")), gap).distance_to(first) < 3.0
    if tube.has_latch {
      expect place_of(tab, css(".latch > g")).distance_to(valve) < 6.0
    }

    if tube.tissue is :gill(slot) | :organ(slot, _) {
      expect place_of(tab, css("{drawn} g:has(> .cuff)")) == beads[tube.beads[slot].id].point
    }
  }
}

test "on the page, beads go forward and in order through three rounds of a rhythm" {
  set_time_limit(240s)

  // The crab's rhythm leaves its latch the other way, so its rounds differ.
  (creature, letters) = each((Creature.gulper, "ABABAC"), (Creature.crab, "DCADBLA"))
  (tab, anatomy) = (open_creature(creature.title), creature.anatomy())
  (start, rhythm) = (anatomy.heart(), spell(anatomy.heart(), letters))
  tab.set_frame_rate(20)
  var watcher = Watcher(anatomy)
  for letter in letters.chars {
    type_keys(tab, "{letter}")

    // The next key comes before this move has been shown.
    for _ in 0..12 {
      watcher.see(drawn_beads(tab))
      wait(50ms)
    }
  }

  for round in 1..=3 {
    var last_frame = drawn_beads(tab)
    while not shows_round(tab, round + 1) {
      last_frame = drawn_beads(tab)
      watcher.see(last_frame)
      wait(50ms)
    }

    expect_at_rest(last_frame, anatomy, moves.start_of_round(start, rhythm, round + 1))
  }

  expect watcher.entries == moves.strengths(start, rhythm + rhythm + rhythm).sum()
}

test "quick Forwards play every beat into the next round, and Back draws its place at once" {
  set_time_limit(120s)
  anatomy = Creature.gulper.anatomy()
  (start, rhythm) = (anatomy.heart(), spell(anatomy.heart(), "BABAC"))
  tab = open_creature("Lantern Gulper")
  tab.set_frame_rate(50)
  type_keys(tab, "BABAC" + "<<")
  var watcher = Watcher(anatomy)
  watcher.see(drawn_beads(tab))
  type_keys(tab, ">>>")
  for _ in 0..60 {
    wait(20ms)
    watcher.see(drawn_beads(tab))
  }

  expect watcher.entries == moves.strengths(start, rhythm + rhythm)[3..6].sum()
  type_keys(tab, "<")
  expect_at_rest(drawn_beads(tab), anatomy, moves.after(start, rhythm))
}

test "undoing or stopping draws the beads where the sequence leaves them" {
  anatomy = Creature.gulper.anatomy()
  start = anatomy.heart()
  tab = open_creature("Lantern Gulper")
  squeeze(tab, "BABAC")
  wait(2s)
  expect shows_round(tab, 2)
  (button, letters) = each(("Stop", "BABAC"), ("Undo", "BABA"), ("Restart", ""))
  tab.click(button)
  wait(2s)
  expect_at_rest(drawn_beads(tab), anatomy, moves.after(start, spell(start, letters)))
}

test "stopping a rhythm and starting it at once begins again from the end of the sequence" {
  anatomy = Creature.gulper.anatomy()
  (start, rhythm) = (anatomy.heart(), spell(anatomy.heart(), "BABAC"))
  tab = open_creature("Lantern Gulper")
  squeeze(tab, "BABAC")
  wait(2s)
  expect shows_round(tab, 2)
  type_keys(tab, "SS")
  wait(400ms)
  expect_at_rest(drawn_beads(tab), anatomy, moves.after(start, rhythm))
  wait(400ms)
  expect shows_round(tab, 2) and tab.texts(css(".made:first-child.sounding")) == ["B"]
}

type Key = a | b | c | s | z | h
type Typing = List<(Key, u8)> where it.size <= 10

// The claims in session.stet are tested after each of these keys, and on each frame between them.
test "whatever is typed while a rhythm beats, stopping it shows the sequence's own heart" (
  typing: Typing,
) {
  set_time_limit(120s)
  anatomy = Creature.gulper.anatomy()
  start = anatomy.heart()
  tab = open_creature("Lantern Gulper")
  type_keys(tab, "BABAC")
  for (key, pause) in typing {
    wait(10ms * Int(pause))
    tab.press(key.name)
  }

  wait(3s)
  if tab.is_visible("Stop") { tab.click("Stop") }
  expect_at_rest(drawn_beads(tab), anatomy, moves.after(start, spell(start, player.rhythm(tab))))
}

test "whatever is typed after a refusal, the caption stays true" (typing: Typing) {
  set_time_limit(120s)
  tab = open_creature("Lantern Gulper")
  type_keys(tab, "BABACSC")
  expect caption(tab) == "C is empty."
  for (key, pause) in typing {
    tab.press(key.name)
    wait(10ms * Int(pause))
  }
}
