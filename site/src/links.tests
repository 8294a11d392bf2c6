// What a link opens in the page. jobs.tests holds many more links to their layouts.
import test_tabs { css, open_blank_tab, open_tab }
import ./driver { moves_and_par, shows_sidings, shunt, visit, yard_name }
import ./helpers { yard_of }

with test_tabs

test "a link opens the same yard for anyone, without the moves of another yard" {
  shunt(visit("/"), "B", "FIRE")
  mine = visit("/?yard=medium-42")
  theirs = open_tab("/?yard=medium-42", browser: "friend")
  expect yard_name(mine) == "Medium yard no. 42" and mine.count(css(".car")) == 6
  expect mine.texts(css(".car")) == theirs.texts(css(".car")) and moves_and_par(mine)[0] == "0"
}

// The page runs as JavaScript, so it's held to a few of the layouts in jobs.tests too.
test "a link opens its known layout, whatever the visitor's time zone" {
  (code, layout) = each(
    ("small-7", "tail _ | gate _ | coat side way"),
    ("medium-42", "house work _ | yard mark book | boat _"),
    ("2027-01-08", "work paper | back day | light house _ | fly home _"),
  )
  tab = open_blank_tab()
  tab.set_time_zone(each("Pacific/Auckland", "America/Los_Angeles"))
  tab.visit("/?yard={code}")
  expect shows_sidings(tab, yard_of(layout))
}

test "a link to no yard says so, and opens the first" {
  tab = visit("/?yard=99")
  expect tab.is_visible("There's no such yard, so here is another.")
  expect yard_name(tab) == "First Coupling"
}
