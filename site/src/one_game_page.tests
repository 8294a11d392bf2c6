// What becomes of all that the one-game page saved.
import test_tabs { BrowserTab, css, open_blank_tab, open_tab }
import ./driver {
  choose, clear_first_yard, moves_and_par, play_moves, shunt, unfinished_cards, visit, yard_name,
}
import ./helpers { trip }
import ./levels
import ./solver

with test_tabs

// It saved these after three stars in yard 1, and a hint and TEA in yard 2.
const its_logbook = `{"stars":{"1":3},"delivered":["FIREHOUSE","HOUSEWORK","WORKSHOP"]}`
const its_bookmark = `{"code":"2","moves":[{"siding":1,"count":1}],"was_hinted":true}`

fn after_one_game_page() -> BrowserTab {
  tab = open_blank_tab()
  tab.store(:local, "logbook", its_logbook)
  tab.store(:local, "bookmark", its_bookmark)
  tab
}

test "the game, the stars and the compounds that the one-game page saved are all kept" {
  _ = after_one_game_page()
  tab = visit("/")
  expect yard_name(tab) == "Teatime Halt" and moves_and_par(tab) == ["1", "4"]
  choose(tab, "3. Harbor Sidings")
  shunt(tab, "C", "BOAT + HOUSE")
  tab.reload()
  choose(tab, "2. Teatime Halt")
  expect moves_and_par(tab) == ["1", "4"]
  puzzle = levels.numbered(2).puzzle
  after_tea = puzzle.start.after([trip(1, 1)]) else panic("refused")
  play_moves(tab, after_tea, solver.solve(after_tea) else panic("it's jammed"))
  expect moves_and_par(tab) == ["4", "4"] and tab.count(css(".earned")) == 2
  kept = `{"stars":{"1":3,"2":2},"delivered":["FIREHOUSE","HOUSEWORK","WORKSHOP",`
  expect (tab.stored(:local, "logbook") else "").starts_with(kept)
}

test "the one-game page's game is kept if a link opens another yard first, and comes back once" {
  _ = after_one_game_page()
  tab = visit("/?yard=3")
  shunt(tab, "C", "BOAT + HOUSE")
  tab.visit("/")
  expect yard_name(tab) == "Harbor Sidings"
  choose(tab, "2. Teatime Halt")
  expect moves_and_par(tab) == ["1", "4"]
  tab.click("Restart")
  tab.reload()
  expect moves_and_par(tab) == ["0", "4"]
}

test "the one-game page's game isn't let go while there's no room to move it" {
  after_one_game_page().set_storage_full(true)
  tab = open_tab("/")
  expect moves_and_par(tab) == ["1", "4"] and tab.stored(:local, "bookmark") == its_bookmark
}

test "a tab that's still on the one-game page can't replace an unfinished game" {
  tab = visit("/?yard=2")
  shunt(tab, "B", "TEA")
  tab.store(:local, "bookmark", `{"code":"2","moves":[],"was_hinted":false}`)
  tab.reload()
  expect moves_and_par(tab) == ["1", "4"]
}

test "the one-game page's game takes the place of a cleared one" {
  tab = visit("/")
  clear_first_yard(tab)
  tab.store(:local, "bookmark", `{"code":"1","moves":[{"siding":1,"count":1}]}`)
  tab.reload()
  expect moves_and_par(tab) == ["1", "3"] and tab.stored(:local, "bookmark") is none
}

test "the one-game page's game is listed as unfinished unless it replays to a cleared yard" {
  (moves, is_listed) = each(
    (`[{"siding":1,"count":1}]`, true),
    (`[{"siding":0,"count":3}]`, true),
    (`[{"siding":1,"count":1},{"siding":2,"count":2},{"siding":0,"count":4}]`, false),
  )
  open_blank_tab().store(:local, "bookmark", `{"code":"1","moves":` + moves + "}")
  tab = visit("/?yard=2")
  tab.click("Yards")
  expect unfinished_cards(tab)
    == if is_listed { ["1. First Coupling: Unfinished · 1 move"] } else { [] }
}
