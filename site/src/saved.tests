import json
import random
import test_tabs { BrowserTab, css, open_blank_tab, open_tab, wait }
import ./driver {
  choose, clear_first_yard, moves_and_par, says, shows_sidings, shunt, tallies, yard_name, visit,
}
import ./game { Bookmark }
import ./helpers { trip, yard_of }
import ./levels
import ./narration
import ./yard { Move, Yard }

with test_tabs

test "a game carries on at the next visit, and can still be undone" {
  tab = visit("/?yard=2")
  shunt(tab, "B", "TEA")
  later = visit("/")
  expect yard_name(later) == "Teatime Halt" and tallies(later) == ["2/2", "1/2", "0/1"]
  later.click("Undo")
  later.reload()
  expect tallies(later) == ["2/2", "2/2", "0/1"]
}

test "a yard keeps its game, and its Undo, while another is played" {
  tab = visit("/?yard=2")
  shunt(tab, "B", "TEA")
  choose(tab, "3. Harbor Sidings")
  shunt(tab, "C", "BOAT + HOUSE")
  tab.reload()
  choose(tab, "2. Teatime Halt")
  expect moves_and_par(tab) == ["1", "4"] and says(tab).starts_with("The engine has TEA,")
  tab.click("Undo")
  expect tallies(tab) == ["2/2", "2/2", "0/1"]
  choose(tab, "3. Harbor Sidings")
  expect moves_and_par(tab) == ["1", "6"]
}

test "tabs in different yards each keep their own game" {
  (one, other) = (visit("/?yard=1"), visit("/?yard=2"))
  shunt(one, "B", "FIRE")
  shunt(other, "B", "TEA")
  shunt(one, "C", "FIRE + HOUSE")
  one.reload()
  other.reload()
  expect moves_and_par(one) == ["2", "3"] and moves_and_par(other) == ["1", "4"]
}

test "a key that has nothing to undo, in a yard that a link opened, doesn't erase the saved game" {
  tab = visit("/?yard=2")
  shunt(tab, "B", "TEA")
  tab.visit("/?yard=3")
  tab.press("z")
  tab.visit("/?yard=2")
  expect moves_and_par(tab) == ["1", "4"]
}

test "choosing the saved game's yard from the list carries on with it, as its link does" {
  tab = visit("/?yard=2")
  shunt(tab, "B", "TEA")
  tab.visit("/?yard=3")
  choose(tab, "2. Teatime Halt")
  expect moves_and_par(tab) == ["1", "4"]
}

test "Undo in a tab that was left open takes back one move, and not all that another tab made" {
  older = visit("/")
  shunt(older, "B", "FIRE")
  newer = visit("/")
  shunt(newer, "C", "FIRE + HOUSE")
  newer.close()
  older.click("Undo")
  expect moves_and_par(visit("/")) == ["1", "3"]
}

test "a tab whose game is no longer the saved one keeps it, when another starts that yard afresh" {
  (one, other) = (visit("/?yard=2"), visit("/?yard=1"))
  shunt(one, "B", "TEA")
  shunt(other, "B", "FIRE")
  choose(other, "2. Teatime Halt")
  expect moves_and_par(one) == ["1", "4"] and moves_and_par(other) == ["0", "4"]
}

test "a tab that slept through another's moves catches up when it wakes" {
  tab = visit("/")
  tab.hide()
  tab.store(:local, "bookmark", json.encode(Bookmark { moves: [trip(1, 1)] }), is_heard: false)
  tab.show()
  expect moves_and_par(tab) == ["1", "3"]
}

type Errand = move | undo | hint | look | reload | away_and_back

fn last_yard_after(moves: [Move]) -> Yard {
  levels.numbered(12).puzzle.start.after(moves) else panic("refused")
}

// `wanted` is the game as the player thinks of it, whichever tab they're in.
fn run_errand(errand: Errand, tab: BrowserTab, edit wanted: Bookmark, edit rng: random.Rng) {
  now = last_yard_after(wanted.moves)
  match errand {
    :move => {
      trips = List.filled_by(4 * 8, i => trip(i / 8, i % 8))
      move = rng.choice(trips.filter(it => now.after([it]) is not none)) else panic("it's jammed")
      wanted.moves.push(move)
      shunt(
        tab,
        narration.letter(move.siding),
        narration.train_name(now.row(move.siding)[..move.count]),
      )
    }
    :undo => {
      _ = wanted.moves.pop()
      tab.press("z")
    }
    :hint => {
      wanted.was_hinted = true
      tab.press("h")
    }
    :look => shunt(tab, narration.letter(rng.below(4)), narration.train_name(now.train))
    :reload => tab.reload()
    :away_and_back => {
      tab.visit("/?yard=3")
      for key in ["z", "shift+r", "b left", "a z"][rng.below(4)].split(' ') { tab.press(key) }

      if rng.chance(0.5) { tab.visit("/?yard=12") } else { choose(tab, "12. Land's End") }
    }
  }
}

test "however a player wanders between two tabs and other yards, their game is just what they made" {
  set_time_limit(120s)
  tabs = [visit("/?yard=12"), visit("/?yard=12")]
  for tab in tabs { tab.set_frame_rate(4) }

  var wanted = Bookmark { code: "12" }, rng = random.new(each(0..3))
  run_errand(:move, tabs[0], edit wanted, edit rng)
  for _ in 0..20 {
    // A move comes up more often than the rest, so that there's something to lose.
    errand = if rng.chance(0.3) { Errand.move } else { Errand.all[rng.below(Errand.all.size)] }
    run_errand(errand, tabs[rng.below(2)], edit wanted, edit rng)
    wait(1s)
    expect tabs[0].stored(:local, "bookmark") == json.encode(wanted)
    for tab in tabs { expect shows_sidings(tab, last_yard_after(wanted.moves)) }
  }
}

test "a link opens the same yard for anyone, without the moves of another yard" {
  shunt(visit("/"), "B", "FIRE")
  mine = visit("/?yard=medium-42")
  theirs = open_tab("/?yard=medium-42", browser: "friend")
  expect yard_name(mine) == "Medium yard no. 42" and mine.count(css(".car")) == 6
  expect mine.texts(css(".car")) == theirs.texts(css(".car")) and moves_and_par(mine)[0] == "0"
}

// The page runs as JavaScript, so it's held to a few of the layouts in jobs.tests too.
test "a link opens its known layout, whatever the visitor's time zone" {
  (code, layout) = each(
    ("small-7", "tail _ | gate _ | coat side way"),
    ("medium-42", "house work _ | yard mark book | boat _"),
    ("2027-01-08", "work paper | back day | light house _ | fly home _"),
  )
  tab = open_blank_tab()
  tab.set_time_zone(each("Pacific/Auckland", "America/Los_Angeles"))
  tab.visit("/?yard={code}")
  expect shows_sidings(tab, yard_of(layout))
}

test "a link to no yard says so, and opens the first" {
  tab = visit("/?yard=99")
  expect tab.is_visible("There's no such yard, so here is another.")
  expect yard_name(tab) == "First Coupling"
}

test "saved moves are only believed if they keep the rules" {
  (count, moves) = each((1, "1"), (3, "0"))
  tab = visit("/")
  tab.store(:local, "bookmark", `{"code": "1", "moves": [{"siding": 0, "count": ` + "{count}}]}")
  tab.reload()
  expect moves_and_par(tab) == [moves, "3"]
}

test "a saved trip that moves no car isn't counted" {
  tab = visit("/")
  tab.store(:local, "bookmark", `{"code": "1", "moves": [{"siding": 0, "count": 0}]}`)
  tab.reload()
  expect moves_and_par(tab) == ["0", "3"] and tab.is_disabled("Undo")
}

test "a yard can be cleared with the sound on, and once it's turned off it stays off" {
  set_time_limit(120s)
  tab = visit("/")
  tab.click("Turn the sound on")
  clear_first_yard(tab)
  tab.click("Play it again")
  tab.click("Turn the sound off")
  tab.reload()
  expect tab.is_visible("Turn the sound on")
}
