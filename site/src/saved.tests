import json
import test_tabs { BrowserTab, css, open_blank_tab, open_tab }
import ./driver {
  choose, clear_first_yard, moves_and_par, play_moves, press_next_yard, says, shows_sidings, shunt,
  store_game, tallies, unfinished_cards, visit, warns, yard_name,
}
import ./game { Bookmark }
import ./helpers { trip, yard_of }
import ./levels
import ./solver
import ./yard { Move }

with test_tabs

test "a game carries on at the next visit, and can still be undone" {
  tab = visit("/?yard=2")
  shunt(tab, "B", "TEA")
  later = visit("/")
  expect yard_name(later) == "Teatime Halt" and tallies(later) == ["2/2", "1/2", "0/1"]
  later.click("Undo")
  later.reload()
  expect tallies(later) == ["2/2", "2/2", "0/1"]
}

test "a yard keeps its game, and its Undo, while another is played" {
  tab = visit("/?yard=2")
  shunt(tab, "B", "TEA")
  choose(tab, "3. Harbor Sidings")
  shunt(tab, "C", "BOAT + HOUSE")
  tab.reload()
  tab.click("Yards")
  expect unfinished_cards(tab)
    == ["2. Teatime Halt: Unfinished · 1 move", "3. Harbor Sidings: Unfinished · 1 move"]
  expect tab.texts(css("dialog h3")) == ["Specials"]
  tab.press("escape")
  choose(tab, "2. Teatime Halt")
  expect moves_and_par(tab) == ["1", "4"] and says(tab).starts_with("The engine has TEA,")
  tab.click("Undo")
  expect tallies(tab) == ["2/2", "2/2", "0/1"]
  choose(tab, "3. Harbor Sidings")
  expect moves_and_par(tab) == ["1", "6"]
}

test "tabs in different yards each keep their own game" {
  (one, other) = (visit("/?yard=1"), visit("/?yard=2"))
  shunt(one, "B", "FIRE")
  shunt(other, "B", "TEA")
  shunt(one, "C", "FIRE + HOUSE")
  one.reload()
  other.reload()
  expect moves_and_par(one) == ["2", "3"] and moves_and_par(other) == ["1", "4"]
}

test "a key that has nothing to undo, in a yard that a link opened, doesn't erase the saved game" {
  tab = visit("/?yard=2")
  shunt(tab, "B", "TEA")
  tab.visit("/?yard=3")
  tab.press("z")
  tab.visit("/?yard=2")
  expect moves_and_par(tab) == ["1", "4"]
}

test "choosing the saved game's yard from the list carries on with it, as its link does" {
  tab = visit("/?yard=2")
  shunt(tab, "B", "TEA")
  tab.visit("/?yard=3")
  choose(tab, "2. Teatime Halt")
  expect moves_and_par(tab) == ["1", "4"]
}

test "Undo in a tab that was left open takes back one move, and not all that another tab made" {
  older = visit("/")
  shunt(older, "B", "FIRE")
  newer = visit("/")
  shunt(newer, "C", "FIRE + HOUSE")
  newer.close()
  older.click("Undo")
  expect moves_and_par(visit("/")) == ["1", "3"]
}

test "a tab that comes to another's yard joins the game there" {
  (one, other) = (visit("/?yard=2"), visit("/?yard=1"))
  shunt(one, "B", "TEA")
  shunt(other, "B", "FIRE")
  choose(other, "2. Teatime Halt")
  expect moves_and_par(one) == ["1", "4"] and moves_and_par(other) == ["1", "4"]
}

test "a tab that slept through another's moves catches up when it wakes" {
  tab = visit("/")
  tab.hide()
  store_game(tab, Bookmark { moves: [trip(1, 1)] }, is_heard: false)
  tab.show()
  expect moves_and_par(tab) == ["1", "3"]
}

test "a cleared yard keeps its waybill through a reload, whatever is played elsewhere" {
  (one, other) = (visit("/?yard=1"), visit("/?yard=2"))
  clear_first_yard(one)
  shunt(other, "B", "TEA")
  one.reload()
  expect one.is_visible("Yard cleared!") and moves_and_par(one) == ["3", "3"]
}

test "the next visit shows the waybill, unless the cleared yard was left for another" {
  first = visit("/")
  clear_first_yard(first)
  first.close()
  tab = visit("/")
  press_next_yard(tab)
  tab.visit("/?yard=1")
  expect moves_and_par(tab) == ["0", "3"] and tab.count(css("dialog")) == 0
  tab.reload()
  expect moves_and_par(tab) == ["0", "3"]
}

test "tabs in one yard see it cleared together, and started afresh together" {
  (one, other) = (visit("/?yard=1"), visit("/?yard=1"))
  clear_first_yard(one)
  expect other.is_visible("Yard cleared!")
  one.press("escape")
  choose(one, "1. First Coupling")
  expect moves_and_par(other) == ["0", "3"] and other.count(css("dialog")) == 0
}

test "Next yard carries on with the game there" {
  tab = visit("/?yard=2")
  shunt(tab, "B", "TEA")
  choose(tab, "1. First Coupling")
  clear_first_yard(tab)
  press_next_yard(tab)
  expect yard_name(tab) == "Teatime Halt" and moves_and_par(tab) == ["1", "4"]
}

test "a saved game that's refused affects only its own yard" {
  tab = visit("/?yard=2")
  shunt(tab, "B", "TEA")
  choose(tab, "1. First Coupling")
  shunt(tab, "B", "FIRE")
  good = tab.stored(:local, "game/1") else panic("it wasn't saved")
  (from, to, is_listed) =
    each((`"count":1`, `"count":3`, true), (`"code":"1"`, `"code":"2"`, true), ("]", "", false))
  tab.store(:local, "game/1", good.replace(from, to))
  tab.reload()
  expect moves_and_par(tab) == ["0", "3"]
  tab.click("Yards")
  (first, second) =
    ("1. First Coupling: Unfinished · 1 move", "2. Teatime Halt: Unfinished · 1 move")
  expect unfinished_cards(tab) == if is_listed { [first, second] } else { [second] }
  tab.press("escape")
  choose(tab, "2. Teatime Halt")
  expect moves_and_par(tab) == ["1", "4"]
}

// SEABOAT isn't listed, so it stands for a later compound.
const later_game = Bookmark { code: "9", moves: [trip(1, 1), trip(0, 3)] }

test "a game that needs a later compound stays saved until a move is made in its yard" {
  tab = visit("/?yard=2")
  store_game(tab, later_game)
  text = tab.stored(:local, "game/9")
  expect not warns(tab)
  choose(tab, "9. Pier Head")
  expect tab.stored(:local, "game/9") == text and moves_and_par(tab)[0] == "0" and warns(tab)
  shunt(tab, "C", "no cars")
  tab.reload()
  tab.visit("/?yard=9")
  expect tab.stored(:local, "game/9") == text and moves_and_par(tab)[0] == "0" and warns(tab)
  shunt(tab, "C", "WHEEL + HORSE")
  expect not warns(tab)
  tab.reload()
  expect moves_and_par(tab)[0] == "1" and not warns(tab)
}

test "a full browser says so, and the tab holds its games until there's room" {
  tab = visit("/?yard=2")
  tab.set_storage_full(true)
  shunt(tab, "B", "TEA")
  expect tab.is_visible("This browser couldn't save your game, so a reload would lose it.")
  expect not tab.has_text(css("body"), "couldn't be saved on this device")
  tab.hide()
  tab.show()
  choose(tab, "1. First Coupling")
  choose(tab, "2. Teatime Halt")
  expect moves_and_par(tab) == ["1", "4"]
  tab.set_storage_full(false)
  shunt(tab, "A", "TEA + CUP")
  tab.reload()
  expect moves_and_par(tab) == ["2", "4"]
}

// The page that kept one game saved these after three stars in yard 1, and a hint and TEA in
// yard 2.
const old_logbook = `{"stars":{"1":3},"delivered":["FIREHOUSE","HOUSEWORK","WORKSHOP"]}`
const old_bookmark = `{"code":"2","moves":[{"siding":1,"count":1}],"was_hinted":true}`

fn old_browser() -> BrowserTab {
  tab = open_blank_tab()
  tab.store(:local, "logbook", old_logbook)
  tab.store(:local, "bookmark", old_bookmark)
  tab
}

test "the game, the stars and the compounds that the earlier page saved are all kept" {
  _ = old_browser()
  tab = visit("/")
  expect yard_name(tab) == "Teatime Halt" and moves_and_par(tab) == ["1", "4"]
  choose(tab, "3. Harbor Sidings")
  shunt(tab, "C", "BOAT + HOUSE")
  tab.reload()
  choose(tab, "2. Teatime Halt")
  expect moves_and_par(tab) == ["1", "4"]
  puzzle = levels.numbered(2).puzzle
  after_tea = puzzle.start.after([trip(1, 1)]) else panic("refused")
  play_moves(tab, after_tea, solver.solve(after_tea) else panic("it's jammed"))
  expect moves_and_par(tab) == ["4", "4"] and tab.count(css(".earned")) == 2
  kept = `{"stars":{"1":3,"2":2},"delivered":["FIREHOUSE","HOUSEWORK","WORKSHOP",`
  expect (tab.stored(:local, "logbook") else "").starts_with(kept)
}

test "the earlier page's game is kept if a link opens another yard first, and only comes back once" {
  _ = old_browser()
  tab = visit("/?yard=3")
  shunt(tab, "C", "BOAT + HOUSE")
  tab.visit("/")
  expect yard_name(tab) == "Harbor Sidings"
  choose(tab, "2. Teatime Halt")
  expect moves_and_par(tab) == ["1", "4"]
  tab.click("Restart")
  tab.reload()
  expect moves_and_par(tab) == ["0", "4"]
}

test "the earlier page's game isn't let go while there's no room to move it" {
  old_browser().set_storage_full(true)
  tab = open_tab("/")
  expect moves_and_par(tab) == ["1", "4"] and tab.stored(:local, "bookmark") == old_bookmark
}

test "a tab that's still on the earlier page can't replace an unfinished game" {
  tab = visit("/?yard=2")
  shunt(tab, "B", "TEA")
  tab.store(:local, "bookmark", `{"code":"2","moves":[],"was_hinted":false}`)
  tab.reload()
  expect moves_and_par(tab) == ["1", "4"]
}

test "a link opens the same yard for anyone, without the moves of another yard" {
  shunt(visit("/"), "B", "FIRE")
  mine = visit("/?yard=medium-42")
  theirs = open_tab("/?yard=medium-42", browser: "friend")
  expect yard_name(mine) == "Medium yard no. 42" and mine.count(css(".car")) == 6
  expect mine.texts(css(".car")) == theirs.texts(css(".car")) and moves_and_par(mine)[0] == "0"
}

// The page runs as JavaScript, so it's held to a few of the layouts in jobs.tests too.
test "a link opens its known layout, whatever the visitor's time zone" {
  (code, layout) = each(
    ("small-7", "tail _ | gate _ | coat side way"),
    ("medium-42", "house work _ | yard mark book | boat _"),
    ("2027-01-08", "work paper | back day | light house _ | fly home _"),
  )
  tab = open_blank_tab()
  tab.set_time_zone(each("Pacific/Auckland", "America/Los_Angeles"))
  tab.visit("/?yard={code}")
  expect shows_sidings(tab, yard_of(layout))
}

test "a link to no yard says so, and opens the first" {
  tab = visit("/?yard=99")
  expect tab.is_visible("There's no such yard, so here is another.")
  expect yard_name(tab) == "First Coupling"
}

// Saves a game in yard 1, as this page does or as the earlier one did.
fn plant(tab: BrowserTab, moves: List<Move>, is_old: Bool) {
  if is_old {
    tab.store(:local, "bookmark", `{"code": "1", "moves": ` + json.encode(moves) + "}")
  } else {
    store_game(tab, Bookmark { moves })
  }
}

test "saved moves are only believed if they keep the rules" {
  (count, moves) = each((1, "1"), (3, "0"))
  tab = visit("/")
  plant(tab, [trip(0, count)], each(false, true))
  tab.reload()
  expect moves_and_par(tab) == [moves, "3"]
}

test "a saved trip that moves no car isn't counted" {
  tab = visit("/")
  plant(tab, [trip(0, 0)], each(false, true))
  tab.reload()
  expect moves_and_par(tab) == ["0", "3"] and tab.is_disabled("Undo")
}

test "a yard can be cleared with the sound on, and once it's turned off it stays off" {
  set_time_limit(120s)
  tab = visit("/")
  tab.click("Turn the sound on")
  clear_first_yard(tab)
  tab.click("Play it again")
  tab.click("Turn the sound off")
  tab.reload()
  expect tab.is_visible("Turn the sound on")
}
