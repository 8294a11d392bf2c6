import test_tabs
import ./driver { clear_first_yard, visit }

with test_tabs

test "a yard can be cleared with the sound on, and once it's turned off it stays off" {
  set_time_limit(120s)
  tab = visit("/")
  tab.click("Turn the sound on")
  clear_first_yard(tab)
  tab.click("Play it again")
  tab.click("Turn the sound off")
  tab.reload()
  expect tab.is_visible("Turn the sound on")
}
