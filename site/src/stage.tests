import test_tabs { css, open_tab }
import ./driver { enter, place_of, pull, tallies, visit }

with test_tabs

test "on a phone the tracks run down the screen, and turning it keeps the game" {
  tab = visit("/")
  enter(tab, "A")
  tab.resize(360, 740)
  expect not tab.overflows_horizontally(css("html"))
  expect place_of(tab, "WORK") == "translate(-124.0 319.0)"
  expect place_of(tab, "SHOP") == "translate(-124.0 373.0)"
  pull(tab, "WORK")
  expect tallies(tab) == ["1/3", "1/2", "1/2"]
}
