// Nothing here checks how it sounds.
import test_tabs { open_tab }
import ./player { squeeze }

with test_tabs

test "a creature can be fed with the sound on, and once it's off it stays off" {
  set_time_limit(120s)
  tab = open_tab("/")
  tab.set_frame_rate(10)
  squeeze(tab, "ABAB")
  expect tab.is_visible("Stop")
  expect tab.attribute("Sound", "aria-pressed") == "true"
  tab.click("Sound")
  tab.reload()
  expect tab.attribute("Sound", "aria-pressed") == "false"
}
