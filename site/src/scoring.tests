// The stars that a game earns in the page. logbook.tests has the rule on its own.
import test_tabs { css, wait }
import ./driver { clear_first_yard, moves_and_par, play_moves, shunt, store_game, visit }
import ./game { Bookmark }
import ./helpers { trip }
import ./jobs { Job }

with test_tabs

test "wasted moves cost stars" {
  (detours, stars, advice) = each(
    (1, 2, "5 moves. Clear it in 3 for the third star."),
    (2, 1, "7 moves. Clear it in 5 for a second star."),
  )
  tab = visit("/")
  for _ in 0..detours {
    shunt(tab, "B", "FIRE")
    shunt(tab, "B", "no cars")
  }

  clear_first_yard(tab)
  expect tab.is_visible(advice) and tab.count(css(".earned")) == stars
}

test "a hint costs the third star even after a reload, but not on a fresh attempt" {
  tab = visit("/")
  tab.click("Hint")
  tab.reload()
  clear_first_yard(tab)
  expect tab.count(css(".earned")) == 2
  tab.click("Play it again")
  clear_first_yard(tab)
  expect tab.count(css(".earned")) == 3
}

test "Restart forgets a hint that was taken before the first move" {
  tab = visit("/")
  tab.click("Hint")
  tab.click("Restart")
  clear_first_yard(tab)
  expect tab.count(css(".earned")) == 3
}

test "each kind of yard is scored by its own par, and recorded under its own code alone" {
  set_time_limit(120s)
  (address, detours, score, recorded) = each(
    ("02", 1, "6 of 4", `{"2":2}`),
    ("2", 2, "8 of 4", `{"2":1}`),
    ("small-7", 0, "10 of 10", `{"small-7":3}`),
    ("2027-01-08", 0, "13 of 13", `{"2027-01-08":3}`),
  )
  puzzle = Job.parse(address)?.level()?.puzzle else panic("there's no such yard")
  first = puzzle.solution[0]
  tab = visit("/?yard={address}")
  for _ in 0..detours {
    play_moves(tab, puzzle.start, [first, trip(first.siding, 0)])
  }

  expect tab.stored(:local, "logbook") is none
  play_moves(tab, puzzle.start, puzzle.solution)
  expect moves_and_par(tab).join(" of ") == score
  expect (tab.stored(:local, "logbook") else "").starts_with(`{"stars":` + recorded)
}

// Under the first list, these 13 moves were par.
test "a par that has fallen costs no star, no tick and no game" {
  moves = [
    (3, 1), (2, 2), (3, 0), (1, 1), (2, 0), (0, 1), (1, 0), (3, 2), (0, 0), (2, 2), (3, 3), (0, 6),
  ].map(((siding, count)) => trip(siding, count))
  tab = visit("/")
  tab.store(:local, "logbook", `{"stars":{"9":3},"delivered":["SNOWBALL"]}`)
  store_game(tab, Bookmark { code: "9", moves })
  tab.visit("/?yard=9")
  shunt(tab, "B", "SEA + HORSE + HAIR + PIN + WHEEL + HOUSE + BOAT")
  wait(4s)
  expect moves_and_par(tab) == ["13", "12"] and tab.count(css(".slip .earned")) == 2
  tab.press("escape")
  tab.click("Yards")
  expect tab.texts(css(".yard-card[aria-current] small")) == ["7 cars · par 12"]
  expect tab.count(css(".yard-card[aria-current] .earned")) == 3
  expect (tab.stored(:local, "logbook") else "").contains(`"SNOWBALL"`)
}
