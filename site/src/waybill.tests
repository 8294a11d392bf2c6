import random
import test_tabs { BrowserTab, css, wait }
import ./driver {
  clear_first_yard, drafted, enter, moves_and_par, open_builder, open_dialog, panels_and_builder,
  play_moves, press_card, press_next_yard, says, send_off, shunt, store_game, visit, yard_name,
}
import ./game { Bookmark }
import ./helpers { trip }
import ./jobs { Job }

with test_tabs

test "the waybill lists the train and its compounds, and leads to the next yard" {
  tab = visit("/")
  clear_first_yard(tab)
  expect tab.texts(css(".consist li")) == ["FIRE", "HOUSE", "WORK", "SHOP"]
  expect tab.is_visible("firehouse, housework, workshop")
  expect tab.is_visible("3 moves. It can't be done in fewer.") and tab.count(css(".earned")) == 3
  press_next_yard(tab)
  expect yard_name(tab) == "Teatime Halt" and moves_and_par(tab) == ["0", "4"]
  expect tab.address() == "/?yard=2"
}

test "with reduced motion, the Enter that clears a yard doesn't go on to press Next yard" {
  tab = visit("/")
  tab.set_reduced_motion(true)
  for letter in ["B", "C", "A"] { enter(tab, letter) }
  tab.press_in("Pull out with FIRE + HOUSE + WORK + SHOP", "enter")
  expect yard_name(tab) == "First Coupling" and tab.is_visible("Yard cleared!")
}

test "every way to make the last move ends at the waybill, even when that opens at once" {
  set_time_limit(120s)
  control = each("Pull out", "Pull out with FIRE + HOUSE + WORK + SHOP", "Push into siding B")
  tab = visit("/")
  tab.set_reduced_motion(true)
  for way in ["click", "double click", "enter", "space", "left"] {
    for letter in ["b", "c", "a"] { tab.press(letter) }

    match way {
      "click" => tab.click(control)
      "double click" => tab.double_click(control)
      key => tab.press_in(control, key)
    }

    wait(1s)
    expect yard_name(tab) == "First Coupling" and tab.is_visible("Yard cleared!")
    tab.click("Play it again")
  }
}

fn has_waybill(tab: BrowserTab) -> Bool { tab.count(css(".waybill")) == 1 }

test "the waybill waits for the builder, and takes none of its keys" {
  tab = visit("/")
  send_off(tab)
  open_builder(tab)
  tab.type("Add a car to siding A", "snow")
  wait(4s)
  tab.press("enter")
  expect yard_name(tab) == "First Coupling" and not has_waybill(tab)
  expect drafted(tab).starts_with("1 of 3 places: SNOW |")
  tab.click("Close")
  expect tab.texts(css(".slip small")) == ["First Coupling"]
    and tab.count(css(".slip .earned")) == 3
}

test "a waybill that was waiting for Yards never comes if another yard is chosen" {
  (one, other) = (visit("/?yard=1"), visit("/?yard=1"))
  one.click("Yards")
  clear_first_yard(other)
  expect not has_waybill(one) and one.count(css(".ticket[aria-current] .earned")) == 3
  press_card(one, "2. Teatime Halt")
  expect yard_name(one) == "Teatime Halt" and moves_and_par(one)[0] == "0" and not has_waybill(one)
}

test "the key that closes the builder doesn't go on to press Next yard, even if it's held" {
  key = each("enter", "space")
  tab = visit("/")
  send_off(tab)
  open_builder(tab)
  wait(4s)
  tab.focus("Close")
  tab.key_down(key)
  for _ in 0..3 { tab.key_repeat(key) }

  tab.key_up(key)
  expect yard_name(tab) == "First Coupling" and has_waybill(tab)
}

// What one tab should have open. `cover` is the name of a panel or the builder.
data Desk { cover: Text? = none, is_cleared: Bool = false, is_dismissed: Bool = false }

fn Desk.dialog(self) -> Text? {
  if @cover is none and @is_cleared and not @is_dismissed { "Yard cleared" } else { @cover }
}

test "whenever a yard is cleared, its waybill has the screen only if nothing else does, and once" {
  set_time_limit(120s)
  covers = panels_and_builder()
  seed = each(0..covers.size)
  (tab, other) = (visit("/?yard=1"), visit("/?yard=1"))
  for it in [tab, other] { it.set_frame_rate(2) }

  var desk = Desk { cover: covers[seed], is_cleared: true }, rng = random.new(seed)
  send_off(tab)
  open_dialog(tab, covers[seed])
  for _ in 0..30 {
    wait(4s)
    expect tab.count(css("dialog")) == if desk.dialog() is none { 0 } else { 1 }
    if desk.dialog() is some(name) { expect tab.name_of(css("dialog")) == name }
    if desk.dialog() == "Yard cleared" { expect tab.is_focused(css(".slip .primary")) }
    if rng.chance(0.3) {
      if desk.is_cleared { other.click("Play it again") } else { clear_first_yard(other) }
      desk = Desk { cover: desk.cover, is_cleared: not desk.is_cleared }
    } else if desk.dialog() is none {
      cover = covers[rng.below(covers.size)]
      open_dialog(tab, cover)
      desk.cover = cover
    } else if desk.cover.take() is not none {
      if rng.chance(0.5) { tab.press("escape") } else { tab.click("Close") }
    } else {
      tab.press("escape")
      desk.is_dismissed = true
    }
  }
}

fn tap_each(tab: BrowserTab, labels: [Str]) {
  for label in labels {
    tab.tap(label)
    wait(1s)
  }
}

test "a finger can close the waybill, and then reach the Word list and Undo" {
  set_time_limit(120s)
  tab = visit("/")
  tab.resize(390, 800)
  tap_each(tab, ["Push into siding B", "Push into siding C", "Push into siding A", "Pull out"])
  wait(4s)
  expect has_waybill(tab)
  tap_each(tab, ["Close", "Word list", "Close"])
  expect moves_and_par(tab)[0] == "3" and tab.count(css("dialog")) == 0
  tap_each(tab, ["Undo", "Yards"])
  expect moves_and_par(tab)[0] == "2" and says(tab).starts_with("The engine has FIRE + HOUSE,")
  expect tab.count(css(".ticket[aria-current] .earned")) == 3
  tap_each(tab, ["Close", "Push into siding A", "Pull out"])
  wait(4s)
  expect has_waybill(tab)
  tab.press("enter")
  expect yard_name(tab) == "Teatime Halt"
}

test "wasted moves cost stars" {
  (detours, stars, advice) = each(
    (1, 2, "5 moves. Clear it in 3 for the third star."),
    (2, 1, "7 moves. Clear it in 5 for a second star."),
  )
  tab = visit("/")
  for _ in 0..detours {
    shunt(tab, "B", "FIRE")
    shunt(tab, "B", "no cars")
  }

  clear_first_yard(tab)
  expect tab.is_visible(advice) and tab.count(css(".earned")) == stars
}

test "a hint costs the third star even after a reload, but not on a fresh attempt" {
  tab = visit("/")
  tab.click("Hint")
  tab.reload()
  clear_first_yard(tab)
  expect tab.count(css(".earned")) == 2
  tab.click("Play it again")
  clear_first_yard(tab)
  expect tab.count(css(".earned")) == 3
}

test "Restart forgets a hint that was taken before the first move" {
  tab = visit("/")
  tab.click("Hint")
  tab.click("Restart")
  clear_first_yard(tab)
  expect tab.count(css(".earned")) == 3
}

test "each kind of yard is scored by its own par, and recorded under its own code alone" {
  set_time_limit(120s)
  (address, detours, score, recorded) = each(
    ("02", 1, "6 of 4", `{"2":2}`),
    ("2", 2, "8 of 4", `{"2":1}`),
    ("small-7", 0, "10 of 10", `{"small-7":3}`),
    ("2027-01-08", 0, "13 of 13", `{"2027-01-08":3}`),
  )
  puzzle = Job.parse(address)?.level()?.puzzle else panic("there's no such yard")
  first = puzzle.solution[0]
  tab = visit("/?yard={address}")
  for _ in 0..detours {
    play_moves(tab, puzzle.start, [first, trip(first.siding, 0)])
  }

  expect tab.stored(:local, "logbook") is none
  play_moves(tab, puzzle.start, puzzle.solution)
  expect moves_and_par(tab).join(" of ") == score
  expect (tab.stored(:local, "logbook") else "").starts_with(`{"stars":` + recorded)
}

test "two tabs that play side by side each keep the other's stars" {
  second = Job.numbered(2).level()?.puzzle else panic("there's no such yard")
  (one, other) = (visit("/?yard=1"), visit("/?yard=2"))
  other.click("Hint")
  clear_first_yard(one)
  play_moves(other, second.start, second.solution)
  expect (one.stored(:local, "logbook") else "").starts_with(`{"stars":{"1":3,"2":2}`)
}

// Under the first list, these 13 moves were par.
test "a par that has fallen costs no star, no tick and no game" {
  moves = [
    (3, 1), (2, 2), (3, 0), (1, 1), (2, 0), (0, 1), (1, 0), (3, 2), (0, 0), (2, 2), (3, 3), (0, 6),
  ].map(((siding, count)) => trip(siding, count))
  tab = visit("/")
  tab.store(:local, "logbook", `{"stars":{"9":3},"delivered":["SNOWBALL"]}`)
  store_game(tab, Bookmark { code: "9", moves })
  tab.visit("/?yard=9")
  shunt(tab, "B", "SEA + HORSE + HAIR + PIN + WHEEL + HOUSE + BOAT")
  wait(4s)
  expect moves_and_par(tab) == ["13", "12"] and tab.count(css(".slip .earned")) == 2
  tab.press("escape")
  tab.click("Yards")
  expect tab.texts(css(".ticket[aria-current] small")) == ["7 cars · par 12"]
  expect tab.count(css(".ticket[aria-current] .earned")) == 3
  expect (tab.stored(:local, "logbook") else "").contains(`"SNOWBALL"`)
}
