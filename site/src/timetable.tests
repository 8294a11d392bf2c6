import test_tabs { css, open_blank_tab, open_tab, wait }
import ./driver { choose, clear_first_yard, enter, moves_and_par, shunt, tallies, visit, yard_name }

with test_tabs

test "a ticket has its yard's size, its par and the best stars so far" {
  tab = visit("/")
  clear_first_yard(tab)
  tab.click("Play it again")
  tab.click("Hint")
  clear_first_yard(tab)
  tab.press("escape")
  tab.click("Yards")
  expect tab.texts(css(".ticket small"))[11] == "8 cars · par 20"
  expect tab.count(css(".ticket .earned")) == 3 and tab.count(css("[aria-current] .earned")) == 3
}

test "another yard can be chosen while the engine is moving" {
  tab = visit("/")
  tab.click("Push into siding C")
  choose(tab, "12. Land's End")
  expect tallies(tab) == ["2/2", "4/4", "0/1", "2/2"] and tab.is_visible("Push in")
}

test "choosing the yard that's being played doesn't lose its moves" {
  tab = visit("/")
  shunt(tab, "B", "FIRE")
  choose(tab, "1. First Coupling")
  expect moves_and_par(tab) == ["1", "3"] and tab.count(css("dialog")) == 0
}

test "choosing a yard whose saved game is finished starts it afresh" {
  tab = visit("/")
  clear_first_yard(tab)
  tab.visit("/?yard=3")
  choose(tab, "1. First Coupling")
  expect moves_and_par(tab) == ["0", "3"] and tab.count(css("dialog")) == 0
}

test "the specials are yards that a reload brings back" {
  (name, cars) = each(("Today's yard", 8), ("New small yard", 5))
  tab = visit("/")
  choose(tab, name)
  before = tab.texts(css(".car"))
  tab.reload()
  expect before.size == cars and tab.texts(css(".car")) == before
}

test "once a yard is chosen, the address leads a friend to it, even if it was already being played" {
  shunt(visit("/?yard=2"), "B", "TEA")
  mine = visit("/")
  choose(mine, each("2. Teatime Halt", "3. Harbor Sidings", "Today's yard", "New medium yard"))
  theirs = open_tab(mine.address(), browser: "friend")
  expect yard_name(theirs) == yard_name(mine)
  expect theirs.texts(css(".car")) == mine.texts(css(".car"))
}

// A test begins just after 09:00 UTC on 2027-03-01.
test "today's yard is named by the player's own date" {
  (zone, date) = each(("Europe/London", "2027-03-01"), ("Pacific/Honolulu", "2027-02-28"))
  tab = open_blank_tab()
  tab.set_time_zone(zone)
  tab.visit("/")
  choose(tab, "Today's yard")
  expect tab.address() == "/?yard={date}"
}
