import test_tabs { BrowserTab, css, open_tab }
import ./driver {
  add_cars, can_undo_edit, drafted, guidance, headings, in_builder, moves_and_par, open_builder,
  says, shows_sidings, shunt, tallies, undo_edit, unfinished_cards, verdict_of, visit,
  with_snowball, yard_name,
}
import ./helpers { nine_cars, yard_of }

with test_tabs

const no_way = "They'd couple, but can't be shunted into order here."

// What was copied has to be a whole link, and this is the part after its host.
fn copied_address(tab: BrowserTab) -> Text {
  (_, some(rest)) = (tab.copied() else "").cut_text("://") else panic("that isn't a link")
  rest[(rest.find('/') else panic("it has no path"))..]
}

test "each edit gets its verdict, unasked" {
  tab = in_builder()
  expect drafted(tab) == "0 of 3 places:  | 0 of 3 places: "
  expect verdict_of(tab) == "There are too few cars." and not can_undo_edit(tab)
  add_cars(tab, "A", "room ball snow")
  expect verdict_of(tab) == "Par 6" and tab.has_text(css(".finding"), "won't tick compounds")
  expect tab.texts(css(".drawing .car")) == ["BALL", "ROOM", "SNOW"]
  tab.click("Choose siding B")
  tab.click("Shorten B")
  expect verdict_of(tab) == "Par 6"
  tab.click("Shorten B")
  expect verdict_of(tab) == no_way and tab.is_disabled("Copy link") and tab.is_disabled("Play")
  tab.click("Add a siding")
  tab.click("Shorten C")
  tab.click("Shorten C")
  expect verdict_of(tab) == "Par 7" and tab.has_text(css(".finding"), "will tick compounds")
  expect drafted(tab) == "3 of 3 places: ROOM, BALL, SNOW | 0 of 1 places:  | 0 of 1 places: "
  tab.click("Copy link")
  expect copied_address(tab) == "/?yard=own-3.room.ball.snow-1-1"
}

test "a refused edit says why, changes nothing, and leaves nothing to undo" {
  tab = with_snowball()
  before = drafted(tab)
  tab.click("Remove B")
  expect guidance(tab) == "A yard needs at least 2 sidings."
  add_cars(tab, "B", "ball")
  expect guidance(tab) == "BALL is already in the yard, and a word can only be used once."
  add_cars(tab, "A", "fish")
  expect guidance(tab) == "Siding A is full with its 3 cars, so that would overfill it."
  tab.click("Remove A")
  expect guidance(tab) == "Siding A has cars in it. Move or remove them first."
  tab.click("Shorten A")
  expect guidance(tab) == "Siding A is full with its 3 cars, so that would overfill it."
  expect drafted(tab) == before
  undo_edit(tab)
  expect drafted(tab) == "3 of 3 places: ROOM, BALL, SNOW | 0 of 3 places: "
}

test "the limits on sidings are each given as the reason" {
  tab = in_builder()
  for _ in 0..2 { tab.click("Lengthen A") }
  expect guidance(tab) == "A siding can be at most 4 long."
  for _ in 0..4 { tab.click("Shorten A") }
  expect guidance(tab) == "A siding has to be at least 1 long."
  for _ in 0..3 { tab.click("Add a siding") }
  expect guidance(tab) == "A yard can have at most 4 sidings."
  tab.click("Remove D")
  expect tab.texts(css(".drawing .tally")) == ["0/1", "0/3", "0/3"] and tab.is_visible("Remove C")
}

test "an edit can be undone, and the draft outlasts a reload" {
  tab = with_snowball()
  add_cars(tab, "B", "fish")
  expect verdict_of(tab) == "No order couples all of these cars."
  undo_edit(tab)
  expect verdict_of(tab) == "Par 6"
  tab.reload()
  open_builder(tab)
  expect drafted(tab) == "3 of 3 places: ROOM, BALL, SNOW | 0 of 2 places: "
}

test "typing narrows the words, and those that couple come first with their compounds" {
  tab = with_snowball()
  tab.type("Add a car to siding B", "fi")
  expect tab.texts(css("[role=option] b")) == ["FIELD", "FIRE", "FISH"]
  tab.type("Add a car to siding B", "h")
  expect tab.texts(css("[role=option] b"))[..5] == ["HAIR", "HAND", "HEAD", "HOME", "HOUSE"]
  expect tab.texts(css(".makes")) == ["hairball", "handball", "headroom", "homeroom", "houseroom"]
  tab.click(css("[role=option] b", text: "HAND"))
  expect drafted(tab).ends_with("1 of 2 places: HAND") and tab.value("Add a car to siding B") == ""
  tab.type("Add a car to siding B", "man")
  expect tab.is_visible("No word in the list begins like that.")
}

test "the later compounds couple in their own order, and in no other" {
  (cars, wanted) = each(
    ("back road", "Par 1"),
    ("head work", "Par 1"),
    ("stone fish", "Par 1"),
    ("stone fly", "Par 1"),
    ("stone wall", "Par 1"),
    ("stone work", "Par 1"),
    ("town home", "Par 1"),
    ("wheel horse", "Par 1"),
    ("wood shop", "Par 1"),
    ("home town", "Par 1"),
    ("shop wood", "Par 4"),
    ("stone house", "No order couples all of these cars."),
  )
  tab = in_builder()
  add_cars(tab, "A", cars)
  expect verdict_of(tab) == wanted
}

test "a later compound is shown beside its word on offer" {
  tab = in_builder()
  add_cars(tab, "A", "wall")
  tab.type("Add a car to siding A", "st")
  expect tab.texts(css("[role=option] b")) == ["STONE", "STAR", "STEP", "STORM"]
  expect tab.texts(css(".makes")) == ["stonewall"]
}

test "tabs share the draft, and Undo in one never throws away what the other built" {
  (one, other) = (with_snowball(), in_builder())
  add_cars(other, "B", "fish")
  expect drafted(one) == drafted(other) and verdict_of(one) == "No order couples all of these cars."
  expect not can_undo_edit(one)
}

test "a draft that's damaged gives way to the first one" {
  tab = with_snowball()
  tab.store(:local, "draft", each("]", `{"code":"own-9-9","name":""}`))
  tab.reload()
  open_builder(tab)
  expect drafted(tab) == "0 of 3 places:  | 0 of 3 places: "
}

test "a full browser can still build" {
  tab = in_builder()
  tab.set_storage_full(true)
  add_cars(tab, "A", "room ball snow")
  expect verdict_of(tab) == "Par 6"
}

test "no key reaches the game from the builder, even once the button in focus is disabled" {
  tab = visit("/")
  shunt(tab, "B", "FIRE")
  open_builder(tab)
  tab.click("Lengthen A")
  undo_edit(tab)
  for key in ["z", "h", "c", "left", "shift+r"] { tab.press(key) }

  tab.click("Close")
  expect moves_and_par(tab) == ["1", "3"] and tallies(tab) == ["2/3", "0/2", "1/2"]
}

test "a car is moved by pressing it and then its new place, and the draft is kept" {
  tab = with_snowball()
  tab.click("Pick up SNOW")
  tab.click("Put SNOW in A, place 1")
  expect verdict_of(tab) == "Par 9"
  tab.click("Pick up ROOM")
  tab.click("Put ROOM in A, place 3")
  expect verdict_of(tab) == "Par 1"
  tab.reload()
  open_builder(tab)
  expect drafted(tab) == "3 of 3 places: SNOW, BALL, ROOM | 0 of 2 places: "
}

test "a car that's moved to another siding starts at its mouth, unless that's full" {
  tab = with_snowball()
  add_cars(tab, "B", "fish")
  tab.click("Pick up FISH")
  tab.click("Put FISH in A, place 2")
  expect guidance(tab) == "Siding A is full with its 3 cars, so that would overfill it."
  tab.click("Remove FISH")
  tab.click("Pick up BALL")
  tab.press_in(each("Put BALL in B, place 2", "Choose siding B"), "enter")
  expect drafted(tab) == "2 of 3 places: ROOM, SNOW | 1 of 2 places: BALL"
}

test "the keys move and remove a car, and Escape lets go of it before it closes the builder" {
  (width, inward, across) = each((1280, "right", "down"), (390, "down", "right"))
  tab = with_snowball()
  tab.resize(width, 800)
  tab.press_in("Pick up ROOM", "enter")
  for key in [inward, inward, inward] { tab.press(key) }

  expect drafted(tab) == "3 of 3 places: BALL, SNOW, ROOM | 0 of 2 places: "
  for key in [across, across, "escape"] { tab.press(key) }

  expect drafted(tab) == "2 of 3 places: BALL, SNOW | 1 of 2 places: ROOM"
  expect tab.is_focused("Pick up ROOM")
  for key in ["space", "delete"] { tab.press(key) }

  expect drafted(tab) == "2 of 3 places: BALL, SNOW | 0 of 2 places: "
  tab.press("escape")
  expect tab.count(css("dialog")) == 0
}

test "a car in hand can be left where it is, or removed by Backspace and brought back by Undo" {
  tab = with_snowball()
  before = drafted(tab)
  tab.click("Pick up BALL")
  expect guidance(tab) == "Press the place where BALL should go, or move it with the arrow keys."
  tab.click("Leave it there")
  expect drafted(tab) == before
  tab.press_in("Pick up BALL", "enter")
  tab.press("backspace")
  expect drafted(tab) == "2 of 3 places: ROOM, SNOW | 0 of 2 places: "
  expect verdict_of(tab) == "No order couples all of these cars."
  expect tab.texts(css(".finding small")) == ["Try other words."]
  undo_edit(tab)
  expect drafted(tab) == before and verdict_of(tab) == "Par 6"
}

test "a car is let go if Undo or another tab takes it away" {
  (one, other) = (with_snowball(), in_builder())
  add_cars(one, "B", "fish")
  one.click("Pick up FISH")
  other.click("Pick up FISH")
  undo_edit(one)
  expect one.is_visible("Remove B") and other.is_visible("Remove B")
}

test "Copy this yard takes the starting layout, and building leaves the game as it was" {
  tab = visit("/?yard=12")
  shunt(tab, "A", "WIND")
  game = tab.stored(:local, "game/12")
  open_builder(tab)
  tab.click("Copy this yard")
  expect drafted(tab).starts_with("2 of 2 places: WIND, PIPE |") and verdict_of(tab) == "Par 20"
  tab.click("Choose siding C")
  tab.click("Lengthen C")
  expect verdict_of(tab) == "Par 15"
  tab.click("Remove C")
  expect verdict_of(tab) == no_way
  tab.click("Close")
  expect moves_and_par(tab) == ["1", "20"] and says(tab).starts_with("The engine has WIND,")
  expect tab.stored(:local, "game/12") == game and tab.address() == "/?yard=12"
}

test "a yard of nine cars refuses a tenth" {
  tab = visit("/?yard={nine_cars}")
  open_builder(tab)
  tab.click("Copy this yard")
  add_cars(tab, "B", "sun")
  expect guidance(tab) == "A yard can have at most 9 cars." and verdict_of(tab) == "Par 27"
}

test "a copied link gives a friend the same yard, and its name exactly as it was typed" {
  name = each("<b>Tea & cake</b> #1?", "100% a+b=c&yard=2 %20", "Ünï 🚂 \"quoted\" \\ ../")
  tab = in_builder()
  tab.click("Shorten A")
  add_cars(tab, "A", "ball snow")
  tab.click("Choose siding B")
  for _ in 0..2 { tab.click("Shorten B") }

  tab.type("Name", name)
  tab.click("Copy link")
  friend = open_tab(copied_address(tab), browser: "friend")
  friend.store(:local, "muted", "true")
  expect shows_sidings(friend, yard_of("ball snow | _")) and moves_and_par(friend) == ["0", "4"]
  expect yard_name(friend) == name
  shunt(friend, "A", "BALL")
  friend.click("Yards")
  expect headings(friend) == ["Specials", "Unfinished"]
  expect unfinished_cards(friend) == ["{name}: Unfinished · 1 move"]
}

test "a name has up to 30 characters, and outlasts an edit and a reload" {
  tab = in_builder()
  tab.type("Name", "🚂".repeat(30))
  tab.type("Name", "🚂".repeat(30) + "a")
  expect guidance(tab) == "A name can have at most 30 characters."
  expect tab.value("Name") == "🚂".repeat(30)
  tab.click("Lengthen A")
  tab.reload()
  open_builder(tab)
  expect tab.value("Name") == "🚂".repeat(30)
}

test "Undo takes back Copy this yard, and then all the typing of a name at once" {
  tab = with_snowball()
  for typed in ["S", "Sn", "Snow"] { tab.type("Name", typed) }

  tab.click("Copy this yard")
  expect tab.value("Name") == "" and verdict_of(tab) == "Par 3"
  undo_edit(tab)
  expect tab.value("Name") == "Snow" and verdict_of(tab) == "Par 6"
  undo_edit(tab)
  expect tab.value("Name") == "" and drafted(tab).ends_with("0 of 2 places: ")
}

test "How to play explains the builder" {
  tab = visit("/")
  tab.click("How to play")
  expect tab.is_visible("Build a yard of your own") and tab.has_text(css("dialog"), "at least 7.")
}

test "pressing things at random in the builder never breaks the page" {
  set_time_limit(120s)
  tab = visit(each("/?yard=2", "/?yard={nine_cars}"))
  open_builder(tab)
  tab.click("Copy this yard")
  tab.run_random_steps(40)
}
