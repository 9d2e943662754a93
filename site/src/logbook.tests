import test_tabs { BrowserTab, css }
import ./player { awards, bests, open_creature, rhythm, type_keys }

with test_tabs

test "each heart shows the length of the shortest sequence that has earned it" {
  tab = open_creature("Latchback Crab")
  expect bests(tab) == "- - -"
  type_keys(tab, "DCADBLAL")
  expect tab.texts(css(".best")) == ["Best: 7 moves", "Best: 7 moves", "Best: 8 moves"]
  tab.click("Lantern Gulper")
  expect bests(tab) == "- - -"
}

test "a sequence that's made by an edit counts, and undoing the edit doesn't take it away" {
  tab = open_creature("Latchback Crab")
  type_keys(tab, "ADCADBLA")
  expect bests(tab) == "8 - -"
  type_keys(tab, "^>-")
  expect rhythm(tab) == "DCADBLA" and bests(tab) == "7 7 -"
  type_keys(tab, "Z")
  expect rhythm(tab) == "ADCADBLA" and bests(tab) == "7 7 -"
}

test "two tabs that each win keep both creatures' sequences" {
  (first, second) = (open_creature("Common Mudpip"), open_creature("Lantern Gulper"))
  type_keys(first, "ABA")
  type_keys(second, "BABAC")
  type_keys(first, "B")
  tab = each(first, second)
  tab.reload()
  tab.click("Common Mudpip")
  expect bests(tab) == "4 4 4"
  tab.click("Lantern Gulper")
  expect bests(tab) == "5 5 -"
}

// Opens the Crab with its entry in the logbook saved as these fields.
fn open_crab(fields: Str) -> BrowserTab {
  tab = open_creature("Common Mudpip")
  tab.store(:local, "logbook", `{"entries":{"crab":{` + fields + "}}}")
  tab.store(:local, "notebook", `{"sequences":{"crab":[]}}`)
  tab.reload()
  tab.click("Latchback Crab")
  tab
}

// The Crab's moves as they're saved.
fn saved(letters: Str) -> Text {
  made = letters.bytes.map(letter => {
    if letter == 'L' { `{"snap":1}` } else { "\{\"squeeze\":{letter - 'A'}}" }
  })

  "[{made.join(",")}]"
}

test "a heart that was won before sequences were kept has none, until it's earned again" {
  tab = open_crab(`"fewest_moves":7,"was_steady":true`)
  expect awards(tab) == ["Fed", "Brief", "Steady"] and bests(tab) == "- - -"
  type_keys(tab, "ADCADBLA")
  expect awards(tab) == ["Fed", "Brief", "Steady"] and bests(tab) == "8 - -"
}

test "a saved sequence that doesn't earn its heart is none, and doesn't keep out a longer one" {
  (award, letters, at_first) = each(
    ("fed", "DCADBLA", "7 - -"),
    ("fed", "", "- - -"),
    ("fed", "DCADBL", "- - -"),
    ("fed", "DCADBLE", "- - -"),
    ("brief", "DCADBL", "- - -"),
    ("brief", "DCADBLAL", "- - -"),
    ("steady", "DCADBLA", "- - -"),
  )
  tab = open_crab(
    `"fewest_moves":7,"was_steady":true,"sequences":{` + "\"{award}\":{saved(letters)}}"
  )
  expect awards(tab) == ["Fed", "Brief", "Steady"] and bests(tab) == at_first
  type_keys(tab, "DCADBLAL")
  expect bests(tab) == "7 7 8"
}

test "a tab that missed another's shorter sequence doesn't save a longer one over it" {
  tab = open_creature("Latchback Crab")
  entry = `{"fewest_moves":7,"was_steady":false,"sequences":{"fed":` + saved("DCADBLA") + "}}"
  tab.store(:local, "logbook", `{"entries":{"crab":` + entry + "}}", is_heard: false)
  type_keys(tab, "ADCADBLA")
  expect bests(tab) == "7 - -"
}
