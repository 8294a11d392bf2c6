import test_tabs { BrowserTab, css, wait }
import ./driver { moves_and_par, says, tallies, visit }

with test_tabs

fn press_all(tab: BrowserTab, presses: Str) {
  for name in presses.split(' ') { tab.press(name) }
}

test "the arrows clear the first yard" {
  tab = visit("/")
  press_all(tab, "down right left down down right left up up up right left")
  wait(8s)
  expect tab.is_visible("Yard cleared!") and moves_and_par(tab) == ["3", "3"]
}

test "in a siding the arrows move the cut, as far as the rules allow" {
  tab = visit("/")
  press_all(tab, "a down b up up up left")
  expect says(tab).starts_with("The engine has WORK, with 3 cars")
  tab.press("z")
  expect says(tab).starts_with("The engine has WORK + SHOP")
}

test "going to another siding with the last car ends the level, and goes no further" {
  tab = visit("/")
  press_all(tab, "b c a b right h down")
  wait(8s)
  expect tab.is_visible("3 moves. It can't be done in fewer.")
}

test "a key for a siding that isn't there does nothing" {
  tab = visit("/")
  tab.press("d")
  expect tab.is_disabled("Undo")
}

test "keys don't drive the engine from behind a dialog" {
  tab = visit("/")
  press_all(tab, "? b")
  expect tab.is_visible("Go to siding C")
  tab.press("escape")
  expect tab.is_disabled("Undo")
}

test "the handle that Pull out would use is marked" {
  tab = visit("/")
  press_all(tab, "a up")
  wait(2s)
  expect tab.count(css(".chosen")) == 1 and tab.count(css("[aria-label$=WORK] .chosen")) == 1
}

test "the keys are listed in a window of any size, and fit it" {
  (width, height) = each((640, 400), (320, 640), (760, 900), (1280, 800))
  tab = visit("/")
  tab.resize(width, height)
  tab.press("?")
  expect tab.is_visible("Go to siding C") and tab.is_visible("Previous siding, or a car fewer")
  expect not tab.overflows_horizontally(css("dialog"))
}
