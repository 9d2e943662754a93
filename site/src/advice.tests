import test_tabs { css }
import ./creatures { Creature }
import ./player {
  awards, caption, contents, discs, face, open_creature, place, rhythm, squeeze, type_keys,
}
import ./samples { brief_rhythm, pick_moves, spell, steady_rhythm, twin_organs }
import ./words

test "no creature can be played into a dead end" (creature: Creature, picks: List<u8>) {
  start = creature.anatomy().heart()
  heart = moves.after(start, pick_moves(start, picks))
  expect heart.is_fed() or hint(heart) is :next(..)
}

test "a hint says so if an organ can't be reached" {
  sample = twin_organs(2)
  var tubes = sample.tubes
  tubes[0].has_latch = false
  advice = hint(Heart.of(sample.chambers, tubes) else panic("sound"))
  expect words.hint(advice, 4) == "Nothing will feed it from here. Undo, or restart."
}

test "pointing at a chamber shows where its beads would go" with test_tabs {
  tab = open_creature("Parlor Jelly")

  // D has room for 4, B for 2 and C for 1. D takes three beads, the last on a tie, and then B one.
  tab.hover("Squeeze A")
  expect caption(tab) == "This would send 3 beads to D and 1 bead to B."
  expect tab.texts(css(".forecast")) == ["+3", "+1"] and tab.count(css(".foreseen")) == 2
  tab.hover("Hint")
  expect tab.count(css(".forecast")) == 0 and caption(tab) == "Press a chamber to squeeze it."
}

test "the focus shows a forecast too, which doesn't outlast its creature" with test_tabs {
  tab = open_creature("Grand Octarch")
  tab.focus("Squeeze D")
  expect caption(tab) == "This would send 3 beads to A."
  tab.click("Common Mudpip")
  expect caption(tab) == "Press a chamber to squeeze it."
}

test "a forecast is dropped when the keyboard changes the creature under the pointer"
    with test_tabs {
  tab = open_creature("Grand Octarch")
  tab.hover("Squeeze D")
  tab.press_in("Common Mudpip", "enter")
  expect caption(tab) == "Press a chamber to squeeze it."
}

test "a forecast's badge is by the chamber that would get the beads" with test_tabs {
  set_time_limit(120s)
  tab = open_creature("Common Mudpip")
  tab.hover("Squeeze A")
  (badge, chamber) = (tab.bounding_box(css(".forecast")), tab.bounding_box("Squeeze B"))
  expect chamber.x < badge.x + badge.width / 2.0 < chamber.x + chamber.width
}

test "the Jelly's badges hide none of the beads or sockets that are being counted" with test_tabs {
  set_time_limit(120s)
  tab = open_creature("Parlor Jelly")
  tab.hover("Squeeze A")
  counted = discs(tab, ".bead, .socket")
  for badge in discs(tab, ".forecast circle") {
    expect counted.all(other => badge.gap_to(other) > 0.0)
  }
}

test "on every creature, each chamber's badge is beside it and clear of all that's read"
    with test_tabs {
  set_time_limit(120s)
  creature = each(Creature.all)
  var heart = creature.anatomy().heart(), badged = Set<Size>()
  tab = open_creature(creature.title)

  // Tie marks are at their largest on a phone.
  tab.resize(360, 740)
  limits = discs(tab, ".limit")
  for move in spell(heart, steady_rhythm(creature)) {
    if move is :squeeze(chamber) {
      tab.focus("Squeeze {words.letter(chamber)}")
      (flows, badges) = (forecast(heart, chamber), discs(tab, ".forecast circle"))
      expect badges.size == flows.size

      // A badge that's outside a chamber's limit is clear of it however it's filled.
      others = discs(tab, ".bead, .socket, .rank circle, .limit, .valve, .bulb, .bolt > circle")
      for at, badge in badges {
        expect badge.gap_to(limits[flows[at].to]) < 5.0
        expect (others + badges[..at]).all(other => badge.gap_to(other) > 0.0)
        badged.add(flows[at].to)
      }
    }

    // Restart and Undo skip the move's beat, and stop any rhythm, so that forecasts show again.
    type_keys(tab, "{words.symbol(move)}RZ")
    moves.play(edit heart, move)
  }

  expect badged.size == heart.chambers.size
}

test "following the hints feeds each creature in par" with test_tabs {
  creature = each(Creature.all)
  tab = open_creature(creature.title)
  for _ in 0..creature.par {
    tab.click("Hint")
    tab.click(css(".hinted"))
  }

  expect awards(tab).has("Brief") and rhythm(tab).size == creature.par
  expect tab.is_disabled("Hint") == awards(tab).has("Steady")
}

test "a hint names its move, and says when par is out of reach" with test_tabs {
  tab = open_creature("Lantern Gulper")
  tab.click("Hint")
  expect caption(tab) == "Squeeze B. The shortest way from here takes 5 moves."
  squeeze(tab, "A")
  expect caption(tab) == "Still hungry: the lantern." and tab.count(css(".hinted")) == 0
  tab.click("Hint")
  expect caption(tab) == "Squeeze B. The shortest way from here takes 5 moves, so undo to make par."
  tab.click("Undo")
  expect tab.count(css(".hinted")) == 0
}

test "Show why goes to the Crab's empty beat, and a move from there adds nothing" with test_tabs {
  tab = open_creature("Latchback Crab")
  type_keys(tab, "DCADBLA" + "W")
  expect place(tab) == "Round 2, after move 7" and face(tab) == "faint"
  expect caption(tab) == "Move 7, A, gave the snipper 4 in round 1, but 0 in round 2."
  type_keys(tab, "<")
  expect tab.is_visible("Open the latch") and face(tab) == "awake"
  expect contents(tab, "A") == "Holds red, red, red, red. Room for 0."
  expect caption(tab).starts_with("Fed in 7 moves")
  type_keys(tab, "D")
  expect place(tab) == "Round 1, after move 6" and rhythm(tab) == "DCADBLA"
}

test "Show why compares the first short round with the one before it" with test_tabs {
  tab = open_creature("Lantern Gulper")
  type_keys(tab, "ABABA" + "W")
  expect tab.is_disabled("Show why") and place(tab) == "Round 1, after move 5"
  type_keys(tab, "C")
  tab.click("Show why")
  expect caption(tab) == "Move 6, C, gave the lantern 5 in round 2, but 4 in round 3."
  expect place(tab) == "Round 3, after move 6" and tab.is_visible("Beat")
}

test "Show why speaks of the first organ that the verdict names" with test_tabs {
  tab = open_creature("Grand Octarch")
  type_keys(tab, "CADCLACBEC" + "S")
  expect caption(tab).contains("Round 2 of this rhythm leaves the brain, the egg and the ink sac")
  type_keys(tab, "W")
  expect caption(tab) == "Move 6, A, gave the brain 3 in round 1, but 0 in round 2."
}

test "any sequence that feeds but isn't steady has a move to blame, going by its meters" (
  creature: Creature,
  picks: List<u8>,
) {
  start = creature.anatomy().heart()
  sequence = spell(start, brief_rhythm(creature)) + pick_moves(start, picks)
  lapse = moves.first_lapse(start, sequence) else return
  found = shortfall(start, sequence, lapse)
  :organ(_, need) = start.tubes[lapse.tubes[0]].tissue else panic("only an organ goes short")
  rises = [lapse.round - 1, lapse.round].map(round => {
    opening = moves.start_of_round(start, sequence, round)
    meters = [found.place.done - 1, found.place.done].map(
      done => min(moves.after(opening, sequence[..done]).tubes[lapse.tubes[0]].meals, need)
    )
    meters[1] - meters[0]
  })

  expect rises == [found.gave, found.gives] and found.gives < found.gave
}
