// What's left of a saved game when part of it can't be read. The first tests damage a finished game
// anywhere in one creature's record.
import json
import test_tabs { BrowserTab, css, open_tab }
import ./creatures { Creature }
import ./logbook { Award, Logbook }
import ./notebook { Notebook }
import ./player {
  award_button, awards, bests, caption, open_creature, rhythm, title, total_awards, type_keys,
}
import ./samples { brief_rhythm, spell, steady_rhythm }

// Every award has been won, and every creature is left with its steady rhythm.
fn finished_game() -> (Logbook, Notebook) {
  var won = Logbook {}, left = Notebook {}
  for creature in Creature.all {
    start = creature.anatomy().heart()
    for letters in [brief_rhythm(creature), steady_rhythm(creature)] {
      won.record(creature, start, spell(start, letters))
      left.keep(creature, spell(start, letters))
    }
  }

  (won, left)
}

const finished = finished_game()

// The last three are JSON too, but no Sample is like them.
type Harm = removed | replaced(json.Sample) | repeated_name | too_deep | too_large

// Each pick goes one level further down, for as long as there is one.
type Picks = List<u8> where it.size <= 4
type Damage { picks: Picks, harm: Harm }

fn Damage.done_to(self, saved: Str, part: [Str]) -> Text {
  var tree = json.parse(saved).tree(), path: List<Text> = part.map(step => "{step}")
  for pick in @picks {
    steps = tree.edit_at(path.map(step => step[..]), found => steps_into(found))
      else panic("no such part")
    if steps.is_empty() { break }
    path.push(steps[Int(pick) % steps.size])
  }

  target = path.map(step => step[..])
  expect tree.put_at(target, :text("?"))
  written: Text = match @harm {
    :removed => {
      expect tree.remove_at(target) is not none
      return tree.json()
    }
    :replaced(sample) => sample.tree().json()
    :repeated_name => `{"snap":0,"snap":1}`
    :too_deep => "[".repeat(500) + "]".repeat(500)
    :too_large => "1e999"
  }

  tree.json().replace(`"?"`, written)
}

fn steps_into(tree: json.Tree) -> List<Text> {
  match tree {
    :list(items) => List.filled_by(items.size, index => "{index}")
    :object(fields) => fields.names
    else => []
  }
}

test "damage to a heart's sequence costs no heart, and no other sequence" (
  creature: Creature,
  award: Award,
  damage: Damage,
) {
  var won = finished.0
  saved = damage.done_to(json.encode(won), ["entries", creature.name, "sequences", award.name])
  var opened = read_logbook(saved) else panic("every award is lost")
  _ = won.entries[creature.name].sequences.swap_remove(award.name)
  _ = opened.entries[creature.name].sequences.swap_remove(award.name)
  expect opened == won
}

test "damage to a creature's hearts costs no other creature's" (
  creature: Creature,
  damage: Damage,
) {
  var won = finished.0
  saved = damage.done_to(json.encode(won), ["entries", creature.name])
  var opened = read_logbook(saved) else panic("every award is lost")
  _ = won.entries.swap_remove(creature.name)
  _ = opened.entries.swap_remove(creature.name)
  expect opened == won
}

test "damage to a creature's trace costs no other creature's" (creature: Creature, damage: Damage) {
  var left = finished.1
  saved = damage.done_to(json.encode(left), ["sequences", creature.name])
  var opened = read_notebook(saved) else panic("every trace is lost")
  _ = left.sequences.swap_remove(creature.name)
  _ = opened.sequences.swap_remove(creature.name)
  expect opened == left
}

test "text that can't be read at all is none" {
  saved = each("", "not a game", "[]", "null", `{"entries":`, `{"entries":3,"sequences":3}`)
  expect read_logbook(saved) is none and read_notebook(saved) is none
}

test "a sequence with a move that can't be read is dropped whole, and not cut short or closed up" {
  made = `[{"squeeze":0},` + each(`{"squeeze":-3}`, `{"pinch":1}`, "null") + `,{"squeeze":1}]`
  expect read_notebook(`{"sequences":{"crab":` + made + "}}") == Notebook {}
}

test "a creature that's saved twice costs no other creature, in text that's indented too" {
  (won, left) = finished
  (sound, twice) = (`"crab":`, `"crab":null,"crab":`)
  expect read_logbook(json.pretty(json.encode(won)).replace(sound, twice)) == won
  expect read_notebook(json.pretty(json.encode(left)).replace(sound, twice)) == left
}

// The rest follow damage on the page, and through later saves.

test "saved moves that can't be read or played leave that game at its start" with test_tabs {
  tab = open_tab("/")
  made = each(`{"squeeze":2}`, `{"squeeze":-1}`, `{"snap":0}`, `{"snap":9}`, `"A"`)
  tab.store(:local, "notebook", `{"sequences":{"mudpip":[{"squeeze":0},` + made + "]}}")
  tab.reload()
  expect rhythm(tab) == "" and caption(tab) == "Press a chamber to squeeze it."
}

test "a logbook that can't be read is treated as empty" with test_tabs {
  tab = open_tab("/")
  tab.store(:local, "logbook", "not a logbook")
  tab.reload()
  expect title(tab) == "Common Mudpip" and awards(tab) == []
}

fn damage_saved(tab: BrowserTab, key: Str, sound: Str, damaged: Str, is_heard: Bool = true) {
  saved = tab.stored(:local, key) else panic("nothing is saved")
  expect saved.contains(sound)
  tab.store(:local, key, saved.replace(sound, damaged), is_heard: is_heard)
}

fn win_mudpip_and_crab() -> BrowserTab {
  tab = open_creature("Common Mudpip")
  type_keys(tab, "ABAB")
  tab.click("Latchback Crab")
  type_keys(tab, "DCADBLAL" + "R")
  tab
}

test "a damaged move in a heart's sequence costs just that sequence, until it's earned again"
    with test_tabs {
  tab = win_mudpip_and_crab()
  damage_saved(tab, "logbook", `"fed":[{"squeeze":3}`, `"fed":[{"squeeze":-3}`)
  if each(true, false) { tab.reload() }
  tab.click("Latchback Crab")
  expect total_awards(tab) == 6 and bests(tab) == "- 7 8"
  tab.click("Lantern Gulper")
  type_keys(tab, "BABAC")
  tab.reload()
  tab.click("Latchback Crab")
  expect total_awards(tab) == 8 and bests(tab) == "- 7 8"
  tab.click(award_button("Brief"))
  expect bests(tab) == "7 7 8"
}

test "a damaged move on one creature's trace leaves the others', after later saves too"
    with test_tabs {
  tab = open_creature("Common Mudpip")
  type_keys(tab, "ABA")
  tab.click("Latchback Crab")
  type_keys(tab, "DCA")
  damage_saved(tab, "notebook", `"crab":[{"squeeze":3}`, `"crab":[{"squeeze":-3}`)
  tab.reload()
  expect rhythm(tab) == "ABA"
  tab.click("Latchback Crab")
  expect rhythm(tab) == ""
  tab.click("Lantern Gulper")
  type_keys(tab, "B")
  tab.reload()
  expect rhythm(tab) == "ABA"
}

test "other damage to the Crab's hearts doesn't cost the Mudpip's, after later saves too"
    with test_tabs {
  tab = win_mudpip_and_crab()
  tab.click("Common Mudpip")
  tab.click("Restart")
  damage_saved(tab, "logbook", `"fewest_moves":7`, `"fewest_moves":"seven"`)
  tab.reload()
  type_keys(tab, "BABAC")
  tab.reload()
  tab.click("Common Mudpip")
  expect awards(tab) == ["Fed", "Brief", "Steady"] and bests(tab) == "4 4 4"
  expect total_awards(tab) == 5
}

test "an entry that's lost to damage is won again by just the sequence on the trace"
    with test_tabs {
  tab = open_creature("Latchback Crab")
  type_keys(tab, "DCADBLAL")

  // A page that heard of the damage would win the awards again at once.
  damage_saved(tab, "logbook", `"fewest_moves":7`, `"fewest_moves":"seven"`, is_heard: false)
  tab.reload()
  expect title(tab) == "Common Mudpip" and total_awards(tab) == 0
  tab.click("Latchback Crab")
  expect rhythm(tab) == "DCADBLAL" and awards(tab) == ["Fed", "Steady"]
  expect tab.texts(css(".best")) == ["Best: 8 moves", "Best: 8 moves"]
}
