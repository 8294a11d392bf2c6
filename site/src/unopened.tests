// Saved games that this page can't read or replay.
import json
import random
import test_tabs { BrowserTab }
import ./driver {
  choose, clear_first_yard, keep_yard, moves_and_par, open_builder, press_next_yard, shunt,
  store_game, unfinished_cards, visit, warns, yard_name,
}
import ./game { Bookmark }
import ./helpers { trip }
import ./yard { Move }

with test_tabs

// These are yard 2's. CUP + WALK doesn't couple, and one game has a field from a later version.
const unopenable: List<Text> = [
  `{"bookmark":{"code":"2","moves":[{"siding":0,"count":2}]},"is_unfinished":true,"turn":1}`,
  `{"bookmark":{"code":"2","moves":[{"siding":0,"count":2}]},"is_unfinished":false,"turn":1}`,
  `{"bookmark":{"code":"2","set_aside":{"moves":[{"siding":0,"count":2}],"was_hinted":false}},`
    + `"is_unfinished":false,"turn":1}`,
  `{"bookmark":{"code":"2","moves":[{"siding":1,"count":1}]},"is_unfinished":true,"turn":1,"lap":2}`,
  `{"bookmark":{"code":"3","moves":[{"siding":1,"count":1}]},"is_unfinished":true,"turn":1}`,
  `{"bookmark":{"code":"2","moves":[`,
]

// Everything that ends in yard 2 without playing there.
type Errand =
  | choose_again
  | choose_from_elsewhere
  | next_yard
  | follow_link
  | open_no_yard
  | follow_bad_link
  | reload
  | meet_one_game_pages_game
  | look
  | undo_push
  | restart_push
  | wake

fn run_errand(errand: Errand, tab: BrowserTab) {
  if errand is :open_no_yard | :follow_bad_link { choose(tab, "2. Teatime Halt") }
  match errand {
    :choose_again => choose(tab, "2. Teatime Halt")
    :choose_from_elsewhere => {
      choose(tab, "3. Harbor Sidings")
      expect not warns(tab)
      choose(tab, "2. Teatime Halt")
    }
    :next_yard => {
      choose(tab, "1. First Coupling")
      clear_first_yard(tab)
      press_next_yard(tab)
    }
    :follow_link => tab.visit("/?yard=2")
    :open_no_yard => tab.visit("/")
    :follow_bad_link => tab.visit("/?yard=99")
    :reload => tab.reload()
    :meet_one_game_pages_game => {
      tab.store(:local, "bookmark", `{"code":"2","moves":[{"siding":1,"count":1}]}`)
      tab.reload()
    }
    :look => shunt(tab, "B", "no cars")
    :undo_push => for key in ["b", "z", "z"] { tab.press(key) }
    :restart_push => for key in ["b", "shift+r"] { tab.press(key) }
    :wake => {
      tab.hide()
      tab.show()
    }
  }
}

test "whatever keeps a game from being replayed, it stays as it is until the yard is played" {
  set_time_limit(120s)
  kind = each(0..unopenable.size)
  tabs = [visit("/?yard=2"), visit("/?yard=2")]
  shunt(tabs[0], "B", "TEA")
  tabs[0].store(:local, "game/2", unopenable[kind])
  var errands = List.filled_by(Errand.all.size, i => Errand.all[i]), rng = random.new(kind)
  rng.shuffle(edit errands)
  for errand in errands {
    run_errand(errand, tabs[rng.below(2)])
    expect tabs[0].stored(:local, "game/2") == unopenable[kind]
    for tab in tabs {
      expect yard_name(tab) == "Teatime Halt" and moves_and_par(tab) == ["0", "4"] and warns(tab)
    }
  }

  if kind % 2 == 0 { shunt(tabs[0], "B", "TEA") } else { tabs[0].click("Hint") }
  for tab in tabs { expect tab.is_enabled("Restart") and not warns(tab) }
}

test "Play in the builder leaves a game that can't be replayed as it is, and warns" {
  code = "own-2.snow-2.ball"
  tab = visit("/")
  keep_yard(tab, code, "Pair")
  choose(tab, "2. Teatime Halt")
  store_game(tab, Bookmark { code, moves: [trip(1, 1), trip(0, 2)] })
  text = tab.stored(:local, "game/{code}")
  open_builder(tab)
  tab.click("Play")
  expect tab.stored(:local, "game/{code}") == text and yard_name(tab) == "Pair" and warns(tab)
}

test "the one-game page's game is moved to its yard, even if it can't be replayed" {
  moves = `"moves":[{"siding":0,"count":2}]`
  tab = visit("/")
  tab.store(:local, "bookmark", `{"code":"2",` + moves + "}")
  tab.reload()
  expect (tab.stored(:local, "game/2") else "").contains(moves) and warns(tab)
}

test "a tab warns for just as long as its yard's game can't be replayed, even if it slept" {
  is_heard = each(true, false)
  tab = visit("/?yard=2")
  for is_warned in [true, false] {
    text: Text? = if is_warned { unopenable[0] } else { none }
    tab.hide()
    tab.store(:local, "game/2", text, is_heard: is_heard)
    tab.show()
    expect warns(tab) == is_warned
  }
}

test "play in another yard doesn't disturb a look in one whose game can't be replayed" {
  (tab, other) = (visit("/?yard=2"), visit("/?yard=1"))
  tab.store(:local, "game/2", unopenable[0])
  tab.press("b")
  shunt(other, "B", "FIRE")
  expect tab.is_visible("Pull out") and warns(tab) and not warns(other)
}

test "a saved game that's refused affects only its own yard" {
  tab = visit("/?yard=2")
  shunt(tab, "B", "TEA")
  choose(tab, "1. First Coupling")
  shunt(tab, "B", "FIRE")
  good = tab.stored(:local, "game/1") else panic("it wasn't saved")
  (from, to, is_listed) =
    each((`"count":1`, `"count":3`, true), (`"code":"1"`, `"code":"2"`, true), ("]", "", false))
  tab.store(:local, "game/1", good.replace(from, to))
  tab.reload()
  expect moves_and_par(tab) == ["0", "3"]
  tab.click("Yards")
  (first, second) =
    ("1. First Coupling: Unfinished · 1 move", "2. Teatime Halt: Unfinished · 1 move")
  expect unfinished_cards(tab) == if is_listed { [first, second] } else { [second] }
  tab.press("escape")
  choose(tab, "2. Teatime Halt")
  expect moves_and_par(tab) == ["1", "4"]
}

// SEABOAT isn't listed, so it stands for a later compound.
const later_game = Bookmark { code: "9", moves: [trip(1, 1), trip(0, 3)] }

test "a game that needs a later compound stays saved until a move is made in its yard" {
  tab = visit("/?yard=2")
  store_game(tab, later_game)
  text = tab.stored(:local, "game/9")
  expect not warns(tab)
  choose(tab, "9. Pier Head")
  expect tab.stored(:local, "game/9") == text and moves_and_par(tab)[0] == "0" and warns(tab)
  shunt(tab, "C", "no cars")
  tab.reload()
  tab.visit("/?yard=9")
  expect tab.stored(:local, "game/9") == text and moves_and_par(tab)[0] == "0" and warns(tab)
  shunt(tab, "C", "WHEEL + HORSE")
  expect not warns(tab)
  tab.reload()
  expect moves_and_par(tab)[0] == "1" and not warns(tab)
}

// Saves a game in yard 1, as this page does or as the one-game page did.
fn plant(tab: BrowserTab, moves: List<Move>, is_one_game_page: Bool) {
  if is_one_game_page {
    tab.store(:local, "bookmark", `{"code": "1", "moves": ` + json.encode(moves) + "}")
  } else {
    store_game(tab, Bookmark { moves })
  }
}

test "saved moves are only believed if they keep the rules" {
  (count, moves) = each((1, "1"), (3, "0"))
  tab = visit("/")
  plant(tab, [trip(0, count)], each(false, true))
  tab.reload()
  expect moves_and_par(tab) == [moves, "3"]
}

test "a saved trip that moves no car isn't counted" {
  tab = visit("/")
  plant(tab, [trip(0, 0)], each(false, true))
  tab.reload()
  expect moves_and_par(tab) == ["0", "3"] and tab.is_disabled("Undo")
}
