import test_tabs { css, wait }
import ./driver {
  clear_first_yard, enter, moves_and_par, place_of, pull, says, shunt, tallies, unfinished_cards,
  visit,
}

with test_tabs

test "the first yard is drawn with its cars, its places and its one coupling" {
  tab = visit("/")
  expect tab.texts(css(".car")) == ["FIRE", "HOUSE", "SHOP", "WORK"]
  expect place_of(tab, "SHOP") == "translate(556.0 -124.0)"
  expect tab.count(css(".place")) == 7
  expect tab.texts(css(".coupling")) == ["workshop"]
  expect tallies(tab) == ["2/3", "1/2", "1/2"] and moves_and_par(tab) == ["0", "3"]
}

test "going from siding to siding gathers what couples, until the train leaves" {
  tab = visit("/")
  enter(tab, "B")
  enter(tab, "C")
  expect says(tab).starts_with("FIREHOUSE! They couple.")
  enter(tab, "A")
  expect tab.texts(css(".coupling")) == ["firehouse", "housework", "workshop"]
  expect says(tab) == "HOUSEWORK! They couple. That's every car, so pull out!"
  tab.click("Pull out")
  expect says(tab) == "Every car is coupled, and the train is away!"
  expect tallies(tab) == ["0/3", "0/2", "0/2"] and moves_and_par(tab) == ["3", "3"]
}

test "a train that lacks a car doesn't leave" {
  tab = visit("/")
  shunt(tab, "B", "FIRE")
  shunt(tab, "A", "FIRE + WORK + SHOP")
  expect says(tab) == "The engine has FIRE + WORK + SHOP, with 1 car to go. Choose a siding."
  expect place_of(tab, "SHOP") == "translate(-86.0 0.0)"
}

test "cars in the wrong order can be pushed, but not pulled" {
  tab = visit("/")
  shunt(tab, "C", "HOUSE")
  shunt(tab, "B", "HOUSE + FIRE")
  expect says(tab) == "HOUSE + FIRE won't couple: FIREHOUSE is the other way round."
  pull(tab, "no cars")
  expect place_of(tab, "HOUSE") == "translate(452.0 0.0)"
  expect place_of(tab, "FIRE") == "translate(556.0 0.0)"
  expect tab.texts(css(".coupling")) == ["workshop"]
}

test "a car that's shoved on a look stays there, since it isn't coupled to the train that leaves" {
  tab = visit("/")
  shunt(tab, "C", "HOUSE")
  enter(tab, "B")
  expect place_of(tab, "FIRE") == "translate(556.0 0.0)"
  pull(tab, "HOUSE")
  wait(1s)
  expect place_of(tab, "FIRE") == "translate(556.0 0.0)" and moves_and_par(tab) == ["1", "3"]
}

test "the Undo of a move puts a shoved car back, and so does a reload" {
  (mouth, buffer) = ("translate(452.0 0.0)", "translate(556.0 0.0)")
  tab = visit("/")
  shunt(tab, "C", "HOUSE")
  shunt(tab, "B", "no cars")
  expect place_of(tab, "FIRE") == buffer
  tab.click("Undo")
  expect moves_and_par(tab) == ["1", "3"] and says(tab).starts_with("The engine has HOUSE,")
  expect place_of(tab, "FIRE") == mouth
  shunt(tab, "B", "HOUSE")
  expect place_of(tab, "FIRE") == buffer
  tab.reload()
  expect place_of(tab, "FIRE") == mouth and moves_and_par(tab) == ["1", "3"]
}

test "a siding won't keep more cars than its length, and handles show where it can be cut" {
  tab = visit("/")
  shunt(tab, "A", "WORK + SHOP")
  shunt(tab, "B", "no cars")
  expect says(tab) == "Siding B holds only 2 cars, and that would leave 3."
  expect tab.count(css(".handle")) == 2
  expect tab.count(css("[aria-label$=WORK] .handle, [aria-label$=SHOP] .handle")) == 2
  pull(tab, "WORK")
  expect tallies(tab) == ["0/3", "2/2", "1/2"] and tab.count(css(".coupling")) == 0
}

test "the status line says to pull out again from an empty siding, and from a full one" {
  tab = visit("/?yard=2")
  enter(tab, "C")
  expect says(tab) == "Siding C has nothing to couple to. Pull out again."
  pull(tab, "no cars")
  shunt(tab, "A", "CUP")
  enter(tab, "B")
  expect says(tab)
    == "CUP + TEA won't couple: TEACUP is the other way round. The siding is full, so pull out again."
}

test "the engine goes where the points lead, and they're locked while it's there" {
  tab = visit("/")
  tab.click("Switch the points between B and C")
  expect tab.texts(css("[aria-current] .letter")) == ["A"]
  tab.click("Switch the points between A and B")
  expect (tab.attribute(css(".route"), "d") else "").ends_with(" 400.0,124.0")
  expect tab.attribute(css("[aria-label$='A and B'] .arrow"), "style") == "rotate: 40deg;"
  tab.click("Push in")
  expect says(tab).starts_with("The engine couples to HOUSE.")
  tab.click("Switch the points between A and B")
  expect says(tab) == "The points are locked until the engine pulls out."
  expect tab.texts(css("[aria-current] .letter")) == ["C"]
}

test "Undo takes back a move, and Restart takes back all of them" {
  tab = visit("/")
  shunt(tab, "B", "FIRE")
  shunt(tab, "C", "FIRE + HOUSE")
  tab.click("Undo")
  expect tallies(tab) == ["2/3", "0/2", "1/2"] and moves_and_par(tab) == ["1", "3"]
  tab.click("Restart")
  expect tallies(tab) == ["2/3", "1/2", "1/2"] and tab.is_disabled("Restart")
}

const offer = "The yard has been restarted. Undo will bring your game back."

test "Undo after Restart brings back the game and its hint mark" {
  tab = visit("/")
  tab.click("Hint")
  shunt(tab, "B", "FIRE")
  shunt(tab, "C", "FIRE + HOUSE")
  tab.click("Restart")
  expect moves_and_par(tab) == ["0", "3"] and says(tab) == offer
  tab.click("Undo")
  expect moves_and_par(tab) == ["2", "3"] and says(tab).starts_with("The engine has FIRE + HOUSE,")
  tab.reload()
  expect moves_and_par(tab) == ["2", "3"] and says(tab).starts_with("The engine has FIRE + HOUSE,")
  shunt(tab, "A", "FIRE + HOUSE + WORK + SHOP")
  wait(4s)
  expect tab.is_visible("Yard cleared!") and tab.count(css(".earned")) == 2
}

test "a Restart can still be undone after a look, an Undo of a push, or a second Restart" {
  tab = visit("/")
  shunt(tab, "B", "FIRE")
  tab.click("Restart")
  for key in each("a up up left", "c z", "shift+r", "c shift+r").split(' ') { tab.press(key) }

  expect says(tab) == offer
  tab.click("Undo")
  expect moves_and_par(tab) == ["1", "3"] and says(tab).starts_with("The engine has FIRE,")
}

test "a Restart can't be undone after the next move, and the new game has no hint mark" {
  tab = visit("/")
  tab.click("Hint")
  shunt(tab, "B", "FIRE")
  tab.click("Restart")
  shunt(tab, "C", "HOUSE")
  tab.click("Undo")
  expect moves_and_par(tab) == ["0", "3"] and tab.is_disabled("Undo")
  clear_first_yard(tab)
  expect moves_and_par(tab) == ["3", "3"] and tab.count(css(".earned")) == 3
}

test "a Restart can't be undone after a hint, even one in another tab" {
  (one, other) = (visit("/"), visit("/"))
  shunt(one, "B", "FIRE")
  one.click("Restart")
  expect says(other) == offer
  other.click("Hint")
  expect one.is_disabled("Undo") and other.is_disabled("Undo") and says(one) != offer
}

test "Undo brings back the game that the latest Restart set aside, even if it's only a hint" {
  tab = visit("/?yard=2")
  shunt(tab, "B", "TEA")
  for label in ["Restart", "Hint", "Restart", "Undo"] { tab.click(label) }

  expect moves_and_par(tab) == ["0", "4"] and tab.is_disabled("Undo")
  tab.click("Yards")
  expect unfinished_cards(tab) == ["2. Teatime Halt: Unfinished · 0 moves"]
}

test "Restart in a cleared yard keeps its stars, and leaves no game to undo or to list" {
  tab = visit("/")
  clear_first_yard(tab)
  tab.click("Close")
  tab.click("Restart")
  expect moves_and_par(tab) == ["0", "3"] and tab.is_disabled("Undo")
  tab.click("Yards")
  expect tab.count(css(".yard-card[aria-current] .earned")) == 3
    and unfinished_cards(tab).is_empty()
}

test "a cleared game isn't offered back after Play it again" {
  tab = visit("/")
  clear_first_yard(tab)
  tab.click("Play it again")
  expect moves_and_par(tab) == ["0", "3"] and tab.is_disabled("Undo")
}

test "presses that come while the engine is moving all count, and the picture catches up" {
  tab = visit("/")
  tab.double_click("Push into siding B")
  tab.click("Push into siding C")
  expect moves_and_par(tab) == ["1", "3"] and tab.count(css(".handle")) == 0
  expect place_of(tab, "FIRE") == "translate(452.0 0.0)"
  wait(3s)
  expect place_of(tab, "FIRE") == "translate(452.0 124.0)" and tab.count(css(".handle")) == 3
}

test "Undo in the middle of a run leaves the cars where the game has them" {
  tab = visit("/")
  enter(tab, "B")
  tab.click("Pull out")
  wait(400ms)
  expect place_of(tab, "FIRE") != "translate(452.0 0.0)"
  tab.click("Undo")
  expect place_of(tab, "FIRE") == "translate(452.0 0.0)"
  wait(2s)
  expect place_of(tab, "FIRE") == "translate(452.0 0.0)"
}

test "a hint names the next move, and goes once a move is made" {
  tab = visit("/")
  tab.click("Hint")
  expect says(tab) == "Hint: push into siding B, and pull out with FIRE."
  expect tab.count(css("[aria-label$=B] .beacon")) == 1
  shunt(tab, "C", "HOUSE")
  expect says(tab).starts_with("The engine has HOUSE") and tab.count(css(".beacon")) == 0
}

test "after a hint in the wrong siding, the engine backs out without its cars" {
  tab = visit("/")
  enter(tab, "A")
  tab.click("Hint")
  expect says(tab) == "Hint: pull out with no cars, and go to siding B."
  enter(tab, "B")
  expect says(tab) == "Hint: pull out with FIRE." and moves_and_par(tab) == ["0", "3"]
}

test "pressing things at random never breaks the page" {
  set_time_limit(120s)
  visit(each("/", "/?yard=7", "/?yard=large-3")).run_random_steps(120)
}
