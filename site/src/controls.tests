// Where a latch is drawn, once the browser has applied the style sheets.
import test_tabs { BrowserTab, css, wait }
import ./creatures { Creature }
import ./geometry { at }
import ./layout { Track }
import ./player { Disc, discs, heading_of, open_creature, tube_selector }

with test_tabs

fn number_of(tab: BrowserTab, selector: Str, name: Str) -> F64 {
  tab.attribute(css(selector), name)?.to_float() else panic("{selector} has no {name}")
}

// The bolt's bar, as a row of discs from one end to the other.
fn bar(tab: BrowserTab) -> List<Disc> {
  middle = discs(tab, ".bolt rect")[0].center
  (width, length) = (number_of(tab, ".bolt rect", "width"), number_of(tab, ".bolt rect", "height"))
  across = heading_of(tab, css(".latch > g")) + 90.0
  List.filled_by(11, step => Disc {
    center: middle.toward(across, (length - width) * (F64(step) / 10.0 - 0.5)),
    radius: width / 2.0,
  })
}

fn bolt(tab: BrowserTab) -> List<Disc> {
  knob = Disc { ..discs(tab, ".bolt > circle")[0], radius: number_of(tab, ".bolt > circle", "r") }
  bar(tab) + [knob]
}

fn latched_track(creature: Creature) -> Track {
  anatomy = creature.anatomy()
  index = anatomy.tubes.find_where(tube => tube.latch != :missing) else panic("it has no latch")
  layout.track(anatomy, index)
}

// The root, the middle and the tip of each flap of the valve that has the latch.
fn flaps(tab: BrowserTab, creature: Creature) -> List<Disc> {
  valve = "{tube_selector(latched_track(creature))} .valve"
  (center, heading) = (discs(tab, valve)[0].center, heading_of(tab, css(valve)))
  [at(-7.0, -13.0), at(-1.5, -5.0), at(7.0, 0.0), at(-1.5, 5.0), at(-7.0, 13.0)].map(point => Disc {
    center: center.toward(heading, point.x).toward(heading + 90.0, point.y),
    radius: 2.0,
  })
}

fn are_apart(some_parts: [Disc], others: [Disc]) -> Bool {
  some_parts.all(part => others.all(other => part.gap_to(other) > 1.0))
}

test "the Crab's and the Octarch's shut latches leave the valve and its mark in plain sight" {
  set_time_limit(120s)
  creature = each(Creature.crab, Creature.octopus)
  tab = open_creature(creature.title)
  expect are_apart(bolt(tab), flaps(tab, creature))
  expect are_apart(bolt(tab), discs(tab, ".rank circle"))
}

const latched_creatures =
  Creature.all.filter(creature => creature.anatomy().tubes.any(tube => tube.latch != :missing))

test "shut or open, no latch touches its valve, or any mark, bead, chamber or organ" {
  set_time_limit(120s)
  creature = each(latched_creatures)
  tab = open_creature(creature.title)

  // Tie marks are at their largest on a phone.
  tab.resize(360, 740)
  for _ in 0..2 {
    expect are_apart(bolt(tab), flaps(tab, creature))
    expect are_apart(bolt(tab), discs(tab, ".rank circle, .bead, .limit, .bulb"))
    tab.press("l")
  }
}

// How far each part of the bolt's bar is from the middle of its tube, on one side or the other.
fn offsets(tab: BrowserTab, creature: Creature) -> List<F64> {
  track = latched_track(creature)
  valve = track.arc.point(track.valve_distance())
  sideways = at(0.0, 0.0).toward(track.arc.heading(track.valve_distance()) + 90.0, 1.0)
  bar(tab).map(part => {
    expect part.center.distance_to(valve) < 60.0
    (part.center.x - valve.x) * sideways.x + (part.center.y - valve.y) * sideways.y
  })
}

test "a bolt lies across its tube just when the latch holds the valve shut" {
  set_time_limit(120s)
  creature = each(latched_creatures)
  tab = open_creature(creature.title)

  // A tube is 32 wide, and the bar reaches 4 beyond its end parts.
  for is_shut in [true, false, true] {
    expect tab.is_visible("Open the latch") == is_shut
    parts = offsets(tab, creature)
    if is_shut {
      expect parts.any(offset => offset < -11.0) and parts.any(offset => offset > 11.0)
    } else {
      expect parts.all(offset => offset < -20.0) or parts.all(offset => offset > 20.0)
    }

    tab.press("l")
    wait(1200ms)
  }
}
