import test_tabs { css, open_blank_tab, open_tab, wait }
import ./driver {
  choose, clear_first_yard, headings, moves_and_par, press_card, shunt, store_game, tallies,
  unfinished_cards, visit, yard_name,
}
import ./game { Bookmark }

with test_tabs

test "a card has its yard's size, its par and the best stars so far" {
  tab = visit("/")
  clear_first_yard(tab)
  tab.click("Play it again")
  tab.click("Hint")
  clear_first_yard(tab)
  tab.press("escape")
  tab.click("Yards")
  expect tab.texts(css(".yard-card small"))[11] == "8 cars · par 20"
  expect tab.count(css(".yard-card .earned")) == 3 and tab.count(css("[aria-current] .earned")) == 3
}

test "another yard can be chosen while the engine is moving" {
  tab = visit("/")
  tab.click("Push into siding C")
  choose(tab, "12. Land's End")
  expect tallies(tab) == ["2/2", "4/4", "0/1", "2/2"] and tab.is_visible("Push in")
}

test "choosing the yard that's being played doesn't lose its moves" {
  tab = visit("/")
  shunt(tab, "B", "FIRE")
  choose(tab, "1. First Coupling")
  expect moves_and_par(tab) == ["1", "3"] and tab.count(css("dialog")) == 0
}

test "choosing a yard whose saved game is finished starts it afresh" {
  tab = visit("/")
  clear_first_yard(tab)
  tab.visit("/?yard=3")
  choose(tab, "1. First Coupling")
  expect moves_and_par(tab) == ["0", "3"] and tab.count(css("dialog")) == 0
}

test "a hinted game that's left and then cleared earns two stars, and is no longer unfinished" {
  tab = visit("/")
  tab.click("Hint")
  shunt(tab, "B", "FIRE")
  choose(tab, "2. Teatime Halt")
  choose(tab, "1. First Coupling")
  shunt(tab, "C", "FIRE + HOUSE")
  shunt(tab, "A", "FIRE + HOUSE + WORK + SHOP")
  wait(4s)
  expect moves_and_par(tab) == ["3", "3"] and tab.count(css(".earned")) == 2
  tab.press("escape")
  tab.click("Yards")
  expect unfinished_cards(tab).is_empty()
  press_card(tab, "1. First Coupling")
  expect moves_and_par(tab) == ["0", "3"]
}

test "unfinished yards with no card of their own get one, the latest played first" {
  daily = "Daily yard, 2026-12-25: Unfinished · 1 move"
  tab = visit("/?yard=small-7")
  shunt(tab, "A", "TAIL")
  tab.visit("/?yard=2026-12-25")
  shunt(tab, "A", "WORK + HOUSE")
  tab.visit("/?yard=medium-42")
  shunt(tab, "C", "no cars")
  tab.click("Yards")
  expect headings(tab) == ["Specials", "Unfinished"]
  expect unfinished_cards(tab) == [daily, "Small yard no. 7: Unfinished · 1 move"]
  press_card(tab, "Small yard no. 7")
  expect tab.address() == "/?yard=small-7" and moves_and_par(tab) == ["1", "10"]
  tab.click("Restart")
  tab.click("Yards")
  expect unfinished_cards(tab) == [daily]
}

test "the cards follow another tab's play, and neither a choice nor a look reorders them" {
  (watcher, player) = (visit("/"), visit("/?yard=small-7"))
  player.click("Hint")
  watcher.click("Yards")
  player.visit("/?yard=medium-42")
  player.click("Hint")
  choose(player, "Small yard no. 7")
  shunt(player, "A", "no cars")
  medium = "Medium yard no. 42: Unfinished · 0 moves"
  expect unfinished_cards(watcher) == [medium, "Small yard no. 7: Unfinished · 0 moves"]
  shunt(player, "A", "TAIL")
  expect unfinished_cards(watcher) == ["Small yard no. 7: Unfinished · 1 move", medium]
}

test "today's unfinished game is on today's card, and tomorrow it gets one of its own" {
  tab = visit("/")
  choose(tab, "Today's yard")
  tab.click("Hint")
  tab.click("Yards")
  expect unfinished_cards(tab) == ["Today's yard: Unfinished · 0 moves"]
  tab.press("escape")
  wait(24h)
  tab.click("Yards")
  expect unfinished_cards(tab) == ["Daily yard, 2027-03-01: Unfinished · 0 moves"]
}

test "hundreds of unfinished games are all kept and listed" {
  set_time_limit(120s)
  tab = visit("/")
  for seed in 0..300 {
    store_game(tab, Bookmark { code: "large-{seed}", was_hinted: true })
  }

  shunt(tab, "B", "FIRE")
  tab.click("Yards")
  expect tab.count(css(".unfinished")) == 301
}

test "the specials are yards that a reload brings back" {
  (name, cars) = each(("Today's yard", 8), ("New small yard", 5))
  tab = visit("/")
  choose(tab, name)
  before = tab.texts(css(".car"))
  tab.reload()
  expect before.size == cars and tab.texts(css(".car")) == before
}

test "once a yard is chosen, the address leads a friend to it, even if it was already being played" {
  shunt(visit("/?yard=2"), "B", "TEA")
  mine = visit("/")
  choose(mine, each("2. Teatime Halt", "3. Harbor Sidings", "Today's yard", "New medium yard"))
  theirs = open_tab(mine.address(), browser: "friend")
  expect yard_name(theirs) == yard_name(mine)
  expect theirs.texts(css(".car")) == mine.texts(css(".car"))
}

// A test begins just after 09:00 UTC on 2027-03-01.
test "today's yard is named by the player's own date" {
  (zone, date) = each(("Europe/London", "2027-03-01"), ("Pacific/Honolulu", "2027-02-28"))
  tab = open_blank_tab()
  tab.set_time_zone(zone)
  tab.visit("/")
  choose(tab, "Today's yard")
  expect tab.address() == "/?yard={date}"
}
