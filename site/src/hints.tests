// Forecasts, Hint and Show why, on the page.
import test_tabs { BrowserTab, becomes_true, css, wait }
import ./advice
import ./creatures { Creature }
import ./moves
import ./player {
  awards, bests, caption, contents, discs, face, open_creature, place, rhythm, shows_round, squeeze,
  type_keys,
}
import ./samples { spell, steady_rhythm }
import ./words

with test_tabs

test "pointing at a chamber shows where its beads would go" {
  tab = open_creature("Parlor Jelly")

  // D has room for 4, B for 2 and C for 1. D takes three beads, the last on a tie, and then B one.
  tab.hover("Squeeze A")
  expect caption(tab) == "This would send 3 beads to D and 1 bead to B."
  expect tab.texts(css(".forecast")) == ["+3", "+1"] and tab.count(css(".foreseen")) == 2
  tab.hover("Hint")
  expect tab.count(css(".forecast")) == 0 and caption(tab) == "Press a chamber to squeeze it."
}

test "the focus shows a forecast too, which doesn't outlast its creature" {
  tab = open_creature("Grand Octarch")
  tab.focus("Squeeze D")
  expect caption(tab) == "This would send 3 beads to A."
  tab.click("Common Mudpip")
  expect caption(tab) == "Press a chamber to squeeze it."
}

test "a forecast is dropped when the keyboard changes the creature under the pointer" {
  tab = open_creature("Grand Octarch")
  tab.hover("Squeeze D")
  tab.press_in("Common Mudpip", "enter")
  expect caption(tab) == "Press a chamber to squeeze it."
}

test "a forecast's badge is by the chamber that would get the beads" {
  set_time_limit(120s)
  tab = open_creature("Common Mudpip")
  tab.hover("Squeeze A")
  (badge, chamber) = (tab.bounding_box(css(".forecast")), tab.bounding_box("Squeeze B"))
  expect chamber.x < badge.x + badge.width / 2.0 < chamber.x + chamber.width
}

test "the Jelly's badges hide none of the beads or sockets that are being counted" {
  set_time_limit(120s)
  tab = open_creature("Parlor Jelly")
  tab.hover("Squeeze A")
  counted = discs(tab, ".bead, .socket")
  for badge in discs(tab, ".forecast circle") {
    expect counted.all(other => badge.gap_to(other) > 0.0)
  }
}

test "on every creature, each chamber's badge is beside it and clear of all that's read" {
  set_time_limit(120s)
  creature = each(Creature.all)
  var heart = creature.anatomy().heart(), badged = Set<Size>()
  tab = open_creature(creature.title)

  // Tie marks are at their largest on a phone.
  tab.resize(360, 740)
  limits = discs(tab, ".limit")
  for move in spell(heart, steady_rhythm(creature)) {
    if move is :squeeze(chamber) {
      tab.focus("Squeeze {words.letter(chamber)}")
      (flows, badges) = (advice.forecast(heart, chamber), discs(tab, ".forecast circle"))
      expect badges.size == flows.size

      // A badge that's outside a chamber's limit is clear of it however it's filled.
      others = discs(tab, ".bead, .socket, .rank circle, .limit, .valve, .bulb, .bolt > circle")
      for at, badge in badges {
        expect badge.gap_to(limits[flows[at].to]) < 5.0
        expect (others + badges[..at]).all(other => badge.gap_to(other) > 0.0)
        badged.add(flows[at].to)
      }
    }

    // Restart and Undo skip the move's beat, and stop any rhythm, so that forecasts show again.
    type_keys(tab, "{words.symbol(move)}RZ")
    moves.play(edit heart, move)
  }

  expect badged.size == heart.chambers.size
}

test "following the hints feeds each creature in par" {
  creature = each(Creature.all)
  tab = open_creature(creature.title)
  for _ in 0..creature.par {
    tab.click("Hint")
    tab.click(css(".hinted"))
  }

  expect awards(tab).has("Brief") and rhythm(tab).size == creature.par
  expect tab.is_disabled("Hint") == awards(tab).has("Steady")
}

test "a hint names its move, and says when par is out of reach" {
  tab = open_creature("Lantern Gulper")
  tab.click("Hint")
  expect caption(tab) == "Squeeze B. The shortest way from here takes 5 moves."
  squeeze(tab, "A")
  expect caption(tab) == "Still hungry: the lantern." and tab.count(css(".hinted")) == 0
  tab.click("Hint")
  expect caption(tab) == "Squeeze B. The shortest way from here takes 5 moves, so undo to make par."
  tab.click("Undo")
  expect tab.count(css(".hinted")) == 0
}

test "Show why goes to the Crab's empty beat, and a move from there adds nothing" {
  tab = open_creature("Latchback Crab")
  type_keys(tab, "DCADBLA" + "W")
  expect place(tab) == "Round 2, after move 7" and face(tab) == "faint"
  expect caption(tab) == "Move 7, A, gave the snipper 4 in round 1, but 0 in round 2."
  type_keys(tab, "<")
  expect tab.is_visible("Open the latch") and face(tab) == "awake"
  expect contents(tab, "A") == "Holds red, red, red, red. Room for 0."
  expect caption(tab).starts_with("Fed in 7 moves")
  type_keys(tab, "D")
  expect place(tab) == "Round 1, after move 6" and rhythm(tab) == "DCADBLA"
}

test "Show why compares the first short round with the one before it" {
  tab = open_creature("Lantern Gulper")
  type_keys(tab, "ABABA" + "W")
  expect tab.is_disabled("Show why") and place(tab) == "Round 1, after move 5"
  type_keys(tab, "C")
  tab.click("Show why")
  expect caption(tab) == "Move 6, C, gave the lantern 5 in round 2, but 4 in round 3."
  expect place(tab) == "Round 3, after move 6" and tab.is_visible("Beat")
}

test "Show why speaks of the first organ that the verdict names" {
  tab = open_creature("Grand Octarch")
  type_keys(tab, "CADCLACBEC" + "S")
  expect caption(tab).contains("Round 2 of this rhythm leaves the brain, the egg and the ink sac")
  type_keys(tab, "W")
  expect caption(tab) == "Move 6, A, gave the brain 3 in round 1, but 0 in round 2."
}

test "Delete after Show why only leads back to round 1, where the verdict returns" {
  tab = open_creature("Pocket Leviathan")
  type_keys(tab, "BDLBABCDC" + "W")
  expect caption(tab) == "Move 1, B, gave the song 2 in round 1, but 0 in round 2."
  type_keys(tab, "-")
  expect rhythm(tab) == "BDLBABCDC" and place(tab) == "Round 1, after move 1"
  expect caption(tab)
    == "Fed in 9 moves, the fewest possible. Round 2 of this rhythm leaves the song and the spout short, but more moves may steady it."
}

// The rest are about hints for Steady.

const looking = "Looking for a way to steady it…"

fn ask(tab: BrowserTab) -> Text {
  type_keys(tab, "H")
  expect becomes_true(5s, () => caption(tab) != looking)
  caption(tab)
}

test "Hint stops a beating rhythm, and following it steadies the Gulper" {
  tab = open_creature("Lantern Gulper")
  type_keys(tab, "BABAC")
  expect becomes_true(10s, () => shows_round(tab, 2))
  expect ask(tab) == "Squeeze B. 2 more moves will steady it."
  expect tab.is_visible("Beat") and place(tab) == "Round 1, after move 5"
  type_keys(tab, "B")
  expect tab.count(css(".hinted")) == 0
  expect ask(tab) == "Squeeze A. 1 more move will steady it."
  type_keys(tab, "A")
  expect awards(tab) == ["Fed", "Brief", "Steady"] and tab.is_disabled("Hint")
}

test "a hint for Steady is for the end of round 1, and takes the cursor there" {
  tab = open_creature("Latchback Crab")
  type_keys(tab, "DCADBLA" + each("^", "W", ""))
  expect ask(tab) == "Snap the latch. 1 more move will steady it."
  wait(3s)
  expect place(tab) == "Round 1, after move 7" and tab.count(css(".latch.hinted")) == 1
}

test "following the hints counts down from eight, and wins Steady" {
  set_time_limit(240s)
  (title, typed, added) =
    each(("Grand Octarch", "CADCLACBEC", "BECBECBD"), ("Pocket Leviathan", "BDLBABCDC", "BABADCDL"))
  tab = open_creature(title)
  type_keys(tab, typed)
  expect ask(tab) == "Squeeze B. 8 more moves will steady it."
  for left in reverse 1..=8 {
    expect ask(tab).contains(". {left} more move") and not awards(tab).has("Steady")
    tab.click(css(".hinted"))
  }

  expect rhythm(tab) == typed + added and awards(tab).has("Steady")
}

test "a hint says so if eight more moves aren't enough" {
  set_time_limit(120s)
  tab = open_creature("Grand Octarch")
  type_keys(tab, "LCABDCACBEC")
  expect ask(tab) == "Adding up to 8 moves won't steady it. Try changing an earlier one."
  expect tab.count(css(".hinted")) == 0
}

test "no hint for Steady appears after an Undo that follows it at once" {
  set_time_limit(120s)
  tab = open_creature("Grand Octarch")
  type_keys(tab, "LCABDCACBEC" + "H")
  expect caption(tab) == looking
  type_keys(tab, "Z")
  always(() => caption(tab).starts_with("Still hungry"), () => wait(6s))
}

test "whatever moves the cursor or changes the game calls off the search, or takes its hint away" {
  set_time_limit(120s)
  tab = open_creature("Lantern Gulper")
  other = open_creature("Lantern Gulper")
  type_keys(tab, "BABAC" + "H")
  wait(each(0ms, 100ms))
  match each("<", ">", "^", "W", "S", "B", "-", "R", "visit", "other tab") {
    "visit" => tab.click("Common Mudpip")
    "other tab" => type_keys(other, "B")
    key => type_keys(tab, key)
  }

  always(() => tab.count(css(".hinted")) == 0 and caption(tab) != looking, () => wait(300ms))
}

test "Hint leads back from where Show why went, and following it steadies the Whelk" {
  tab = open_creature("Leaky Whelk")
  type_keys(tab, "BADBACBD" + "W")
  expect caption(tab) == "Move 1, B, gave the ear 2 in round 1, but 0 in round 2."
  expect place(tab) == "Round 2, after move 1" and face(tab) == "awake"
  expect ask(tab) == "Squeeze B. 3 more moves will steady it."
  expect place(tab) == "Round 1, after move 8"
  type_keys(tab, "BAC")
  expect bests(tab) == "8 8 11"
}
