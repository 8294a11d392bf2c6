// Each yard's game, as it's kept through reloads, tabs and visits to other yards.
import test_tabs { css }
import ./driver {
  choose, clear_first_yard, headings, moves_and_par, press_next_yard, says, shunt, store_game,
  tallies, unfinished_cards, visit, yard_name,
}
import ./game { Bookmark }
import ./helpers { trip }

with test_tabs

test "a game carries on at the next visit, and can still be undone" {
  tab = visit("/?yard=2")
  shunt(tab, "B", "TEA")
  later = visit("/")
  expect yard_name(later) == "Teatime Halt" and tallies(later) == ["2/2", "1/2", "0/1"]
  later.click("Undo")
  later.reload()
  expect tallies(later) == ["2/2", "2/2", "0/1"]
}

test "a yard keeps its game, and its Undo, while another is played" {
  tab = visit("/?yard=2")
  shunt(tab, "B", "TEA")
  choose(tab, "3. Harbor Sidings")
  shunt(tab, "C", "BOAT + HOUSE")
  tab.reload()
  tab.click("Yards")
  expect unfinished_cards(tab)
    == ["2. Teatime Halt: Unfinished · 1 move", "3. Harbor Sidings: Unfinished · 1 move"]
  expect headings(tab) == ["Specials"]
  tab.press("escape")
  choose(tab, "2. Teatime Halt")
  expect moves_and_par(tab) == ["1", "4"] and says(tab).starts_with("The engine has TEA,")
  tab.click("Undo")
  expect tallies(tab) == ["2/2", "2/2", "0/1"]
  choose(tab, "3. Harbor Sidings")
  expect moves_and_par(tab) == ["1", "6"]
}

test "tabs in different yards each keep their own game" {
  (one, other) = (visit("/?yard=1"), visit("/?yard=2"))
  shunt(one, "B", "FIRE")
  shunt(other, "B", "TEA")
  shunt(one, "C", "FIRE + HOUSE")
  one.reload()
  other.reload()
  expect moves_and_par(one) == ["2", "3"] and moves_and_par(other) == ["1", "4"]
}

test "a key that has nothing to undo, in a yard that a link opened, doesn't erase the saved game" {
  tab = visit("/?yard=2")
  shunt(tab, "B", "TEA")
  tab.visit("/?yard=3")
  tab.press("z")
  tab.visit("/?yard=2")
  expect moves_and_par(tab) == ["1", "4"]
}

test "choosing the saved game's yard from the list carries on with it, as its link does" {
  tab = visit("/?yard=2")
  shunt(tab, "B", "TEA")
  tab.visit("/?yard=3")
  choose(tab, "2. Teatime Halt")
  expect moves_and_par(tab) == ["1", "4"]
}

test "Undo in a tab that was left open takes back one move, and not all that another tab made" {
  older = visit("/")
  shunt(older, "B", "FIRE")
  newer = visit("/")
  shunt(newer, "C", "FIRE + HOUSE")
  newer.close()
  older.click("Undo")
  expect moves_and_par(visit("/")) == ["1", "3"]
}

test "a tab that comes to another's yard joins the game there" {
  (one, other) = (visit("/?yard=2"), visit("/?yard=1"))
  shunt(one, "B", "TEA")
  shunt(other, "B", "FIRE")
  choose(other, "2. Teatime Halt")
  expect moves_and_par(one) == ["1", "4"] and moves_and_par(other) == ["1", "4"]
}

test "a tab that slept through another's moves catches up when it wakes" {
  tab = visit("/")
  tab.hide()
  store_game(tab, Bookmark { moves: [trip(1, 1)] }, is_heard: false)
  tab.show()
  expect moves_and_par(tab) == ["1", "3"]
}

test "a cleared yard keeps its waybill through a reload, whatever is played elsewhere" {
  (one, other) = (visit("/?yard=1"), visit("/?yard=2"))
  clear_first_yard(one)
  shunt(other, "B", "TEA")
  one.reload()
  expect one.is_visible("Yard cleared!") and moves_and_par(one) == ["3", "3"]
}

test "the next visit shows the waybill, unless the cleared yard was left for another" {
  first = visit("/")
  clear_first_yard(first)
  first.close()
  tab = visit("/")
  press_next_yard(tab)
  tab.visit("/?yard=1")
  expect moves_and_par(tab) == ["0", "3"] and tab.count(css("dialog")) == 0
  tab.reload()
  expect moves_and_par(tab) == ["0", "3"]
}

test "tabs in one yard see it cleared together, and started afresh together" {
  (one, other) = (visit("/?yard=1"), visit("/?yard=1"))
  clear_first_yard(one)
  expect other.is_visible("Yard cleared!")
  one.press("escape")
  choose(one, "1. First Coupling")
  expect moves_and_par(other) == ["0", "3"] and other.count(css("dialog")) == 0
}

test "Next yard carries on with the game there" {
  tab = visit("/?yard=2")
  shunt(tab, "B", "TEA")
  choose(tab, "1. First Coupling")
  clear_first_yard(tab)
  press_next_yard(tab)
  expect yard_name(tab) == "Teatime Halt" and moves_and_par(tab) == ["1", "4"]
}

test "a full browser says so, and the tab holds its games until there's room" {
  tab = visit("/?yard=2")
  tab.set_storage_full(true)
  shunt(tab, "B", "TEA")
  expect tab.is_visible("This browser couldn't save your game, so a reload would lose it.")
  expect not tab.has_text(css("body"), "couldn't be saved on this device")
  tab.hide()
  tab.show()
  choose(tab, "1. First Coupling")
  choose(tab, "2. Teatime Halt")
  expect moves_and_par(tab) == ["1", "4"]
  tab.set_storage_full(false)
  shunt(tab, "A", "TEA + CUP")
  tab.reload()
  expect moves_and_par(tab) == ["2", "4"]
}
