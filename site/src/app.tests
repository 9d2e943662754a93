import test_tabs { css, open_tab }

with test_tabs

test "the first creature is drawn with its beads, and the room that its chambers have" {
  tab = open_tab("/")
  expect tab.texts(css(".chamber text")) == ["A", "B"]
  expect (tab.count(css(".bead.red")), tab.count(css(".bead.blue"))) == (7, 15)
  expect tab.count(css(".socket")) == 4
  expect tab.count(css(".rank")) == 0
}

test "each fork's valves are marked with their tie order" {
  tab = open_tab("/")
  tab.click("Parlor Jelly")
  expect tab.texts(css(".rank")) == ["1", "2", "3", "1", "2"]
}
