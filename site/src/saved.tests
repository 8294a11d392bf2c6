import test_tabs { css, open_blank_tab, open_tab }
import ./driver {
  choose, clear_first_yard, moves_and_par, shows_sidings, shunt, tallies, yard_name, visit,
}
import ./helpers { yard_of }

with test_tabs

test "a game carries on at the next visit, and can still be undone" {
  tab = visit("/?yard=2")
  shunt(tab, "B", "TEA")
  later = visit("/")
  expect yard_name(later) == "Teatime Halt" and tallies(later) == ["2/2", "1/2", "0/1"]
  later.click("Undo")
  later.reload()
  expect tallies(later) == ["2/2", "2/2", "0/1"]
}

test "a key that has nothing to undo, in a yard that a link opened, doesn't erase the saved game" {
  tab = visit("/?yard=2")
  shunt(tab, "B", "TEA")
  tab.visit("/?yard=3")
  tab.press("z")
  tab.visit("/?yard=2")
  expect moves_and_par(tab) == ["1", "4"]
}

test "choosing the saved game's yard from the list carries on with it, as its link does" {
  tab = visit("/?yard=2")
  shunt(tab, "B", "TEA")
  tab.visit("/?yard=3")
  choose(tab, "2. Teatime Halt")
  expect moves_and_par(tab) == ["1", "4"]
}

test "Undo in a tab that was left open takes back one move, and not all that another tab made" {
  older = visit("/")
  shunt(older, "B", "FIRE")
  newer = visit("/")
  shunt(newer, "C", "FIRE + HOUSE")
  newer.close()
  older.click("Undo")
  expect moves_and_par(visit("/")) == ["1", "3"]
}

test "a link opens the same yard for anyone, without the moves of another yard" {
  shunt(visit("/"), "B", "FIRE")
  mine = visit("/?yard=medium-42")
  theirs = open_tab("/?yard=medium-42", browser: "friend")
  expect yard_name(mine) == "Medium yard no. 42" and mine.count(css(".car")) == 6
  expect mine.texts(css(".car")) == theirs.texts(css(".car")) and moves_and_par(mine)[0] == "0"
}

// The page runs as JavaScript, so it's held to a few of the layouts in jobs.tests too.
test "a link opens its known layout, whatever the visitor's time zone" {
  (code, layout) = each(
    ("small-7", "tail _ | gate _ | coat side way"),
    ("medium-42", "house work _ | yard mark book | boat _"),
    ("2027-01-08", "work paper | back day | light house _ | fly home _"),
  )
  tab = open_blank_tab()
  tab.set_time_zone(each("Pacific/Auckland", "America/Los_Angeles"))
  tab.visit("/?yard={code}")
  expect shows_sidings(tab, yard_of(layout))
}

test "a link to no yard says so, and opens the first" {
  tab = visit("/?yard=99")
  expect tab.is_visible("There's no such yard, so here is another.")
  expect yard_name(tab) == "First Coupling"
}

test "saved moves are only believed if they keep the rules" {
  (count, moves) = each((1, "1"), (3, "0"))
  tab = visit("/")
  tab.store(:local, "bookmark", `{"code": "1", "moves": [{"siding": 0, "count": ` + "{count}}]}")
  tab.reload()
  expect moves_and_par(tab) == [moves, "3"]
}

test "a saved trip that moves no car isn't counted" {
  tab = visit("/")
  tab.store(:local, "bookmark", `{"code": "1", "moves": [{"siding": 0, "count": 0}]}`)
  tab.reload()
  expect moves_and_par(tab) == ["0", "3"] and tab.is_disabled("Undo")
}

test "a yard can be cleared with the sound on, and once it's turned off it stays off" {
  set_time_limit(120s)
  tab = visit("/")
  tab.click("Turn the sound on")
  clear_first_yard(tab)
  tab.click("Play it again")
  tab.click("Turn the sound off")
  tab.reload()
  expect tab.is_visible("Turn the sound on")
}
