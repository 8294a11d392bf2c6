import test_tabs { BrowserTab, css, wait }
import ./driver {
  add_cars, drafted, guidance, moves_and_par, open_builder, shunt, tallies, verdict_of, visit,
}

with test_tabs

const no_way = "They'd couple, but can't be shunted into order here."

fn in_builder() -> BrowserTab {
  tab = visit("/")
  open_builder(tab)
  tab
}

// ROOM, BALL and SNOW are in A, which is 3 long, and B is 2 long.
fn with_snowball() -> BrowserTab {
  tab = in_builder()
  add_cars(tab, "A", "room ball snow")
  tab.click("Choose siding B")
  tab.click("Shorten B")
  tab
}

test "each edit gets its verdict, unasked" {
  tab = in_builder()
  expect drafted(tab) == "0 of 3 places:  | 0 of 3 places: "
  expect verdict_of(tab) == "There are too few cars."
    and tab.is_disabled(css("dialog button", text: "Undo"))
  add_cars(tab, "A", "room ball snow")
  expect verdict_of(tab) == "Par 6" and tab.has_text(css(".finding"), "won't tick compounds")
  expect tab.texts(css(".drawing .car")) == ["BALL", "ROOM", "SNOW"]
  tab.click("Choose siding B")
  tab.click("Shorten B")
  expect verdict_of(tab) == "Par 6"
  tab.click("Shorten B")
  expect verdict_of(tab) == no_way
  tab.click("Add a siding")
  tab.click("Shorten C")
  tab.click("Shorten C")
  expect verdict_of(tab) == "Par 7" and tab.has_text(css(".finding"), "will tick compounds")
  expect drafted(tab) == "3 of 3 places: ROOM, BALL, SNOW | 0 of 1 places:  | 0 of 1 places: "
}

test "a refused edit says why, changes nothing, and leaves nothing to undo" {
  tab = with_snowball()
  before = drafted(tab)
  tab.click("Remove B")
  expect guidance(tab) == "A yard needs at least 2 sidings."
  add_cars(tab, "B", "ball")
  expect guidance(tab) == "BALL is already in the yard, and a word can only be used once."
  add_cars(tab, "A", "fish")
  expect guidance(tab) == "Siding A is full with its 3 cars, so that would overfill it."
  tab.click("Remove A")
  expect guidance(tab) == "Siding A has cars in it. Move or remove them first."
  tab.click("Shorten A")
  expect guidance(tab) == "Siding A is full with its 3 cars, so that would overfill it."
  expect drafted(tab) == before
  undo(tab)
  expect drafted(tab) == "3 of 3 places: ROOM, BALL, SNOW | 0 of 3 places: "
}

fn undo(tab: BrowserTab) { tab.click(css("dialog button", text: "Undo")) }

test "the limits on sidings are each given as the reason" {
  tab = in_builder()
  for _ in 0..2 { tab.click("Lengthen A") }
  expect guidance(tab) == "A siding can be at most 4 long."
  for _ in 0..4 { tab.click("Shorten A") }
  expect guidance(tab) == "A siding has to be at least 1 long."
  for _ in 0..3 { tab.click("Add a siding") }
  expect guidance(tab) == "A yard can have at most 4 sidings."
  tab.click("Remove D")
  expect tab.texts(css(".drawing .tally")) == ["0/1", "0/3", "0/3"] and tab.is_visible("Remove C")
}

test "an edit can be undone, and the draft outlasts a reload" {
  tab = with_snowball()
  add_cars(tab, "B", "fish")
  expect verdict_of(tab) == "No order couples all of these cars."
  undo(tab)
  expect verdict_of(tab) == "Par 6"
  tab.reload()
  open_builder(tab)
  expect drafted(tab) == "3 of 3 places: ROOM, BALL, SNOW | 0 of 2 places: "
}

test "typing narrows the words, and those that couple come first with their compounds" {
  tab = with_snowball()
  tab.type("Add a car to siding B", "fi")
  expect tab.texts(css("[role=option] b")) == ["FIELD", "FIRE", "FISH"]
  tab.type("Add a car to siding B", "h")
  expect tab.texts(css("[role=option] b"))[..5] == ["HAIR", "HAND", "HEAD", "HOME", "HOUSE"]
  expect tab.texts(css(".makes")) == ["hairball", "handball", "headroom", "homeroom", "houseroom"]
  tab.click(css("[role=option] b", text: "HAND"))
  expect drafted(tab).ends_with("1 of 2 places: HAND") and tab.value("Add a car to siding B") == ""
  tab.type("Add a car to siding B", "man")
  expect tab.is_visible("No word in the list begins like that.")
}

test "tabs share the draft, and Undo in one never throws away what the other built" {
  (one, other) = (with_snowball(), in_builder())
  add_cars(other, "B", "fish")
  expect drafted(one) == drafted(other) and verdict_of(one) == "No order couples all of these cars."
  expect one.is_disabled(css("dialog button", text: "Undo"))
}

test "a draft that's damaged gives way to the first one" {
  tab = with_snowball()
  tab.store(:local, "draft", each("]", `{"code":"own-9-9"}`))
  tab.reload()
  open_builder(tab)
  expect drafted(tab) == "0 of 3 places:  | 0 of 3 places: "
}

test "a full browser can still build" {
  tab = in_builder()
  tab.set_storage_full(true)
  add_cars(tab, "A", "room ball snow")
  expect verdict_of(tab) == "Par 6"
}

test "no key reaches the game from the builder, even once the button in focus is disabled" {
  tab = visit("/")
  shunt(tab, "B", "FIRE")
  open_builder(tab)
  tab.click("Lengthen A")
  undo(tab)
  for key in ["z", "h", "c", "left", "shift+r"] { tab.press(key) }

  tab.click("Close")
  expect moves_and_par(tab) == ["1", "3"] and tallies(tab) == ["2/3", "0/2", "1/2"]
}

test "a car is moved by pressing it and then its new place, and the draft is kept" {
  tab = with_snowball()
  tab.click("Pick up SNOW")
  tab.click("Put SNOW in A, place 1")
  expect verdict_of(tab) == "Par 9"
  tab.click("Pick up ROOM")
  tab.click("Put ROOM in A, place 3")
  expect verdict_of(tab) == "Par 1"
  tab.reload()
  open_builder(tab)
  expect drafted(tab) == "3 of 3 places: SNOW, BALL, ROOM | 0 of 2 places: "
}

test "a car that's moved to another siding starts at its mouth, unless that's full" {
  tab = with_snowball()
  add_cars(tab, "B", "fish")
  tab.click("Pick up FISH")
  tab.click("Put FISH in A, place 2")
  expect guidance(tab) == "Siding A is full with its 3 cars, so that would overfill it."
  tab.click("Remove FISH")
  tab.click("Pick up BALL")
  tab.press_in(each("Put BALL in B, place 2", "Choose siding B"), "enter")
  expect drafted(tab) == "2 of 3 places: ROOM, SNOW | 1 of 2 places: BALL"
}

test "the keys move and remove a car, and Escape lets go of it before it closes the builder" {
  (width, inward, across) = each((1280, "right", "down"), (390, "down", "right"))
  tab = with_snowball()
  tab.resize(width, 800)
  tab.press_in("Pick up ROOM", "enter")
  for key in [inward, inward, inward] { tab.press(key) }

  expect drafted(tab) == "3 of 3 places: BALL, SNOW, ROOM | 0 of 2 places: "
  for key in [across, across, "escape"] { tab.press(key) }

  expect drafted(tab) == "2 of 3 places: BALL, SNOW | 1 of 2 places: ROOM"
  expect tab.is_focused("Pick up ROOM")
  for key in ["space", "delete"] { tab.press(key) }

  expect drafted(tab) == "2 of 3 places: BALL, SNOW | 0 of 2 places: "
  tab.press("escape")
  expect tab.count(css("dialog")) == 0
}

test "a car is let go if Undo or another tab takes it away" {
  (one, other) = (with_snowball(), in_builder())
  add_cars(one, "B", "fish")
  one.click("Pick up FISH")
  other.click("Pick up FISH")
  undo(one)
  expect one.is_visible("Remove B") and other.is_visible("Remove A")
}
