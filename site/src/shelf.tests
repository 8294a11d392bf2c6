import test_tabs { BrowserTab, css, open_tab, wait }
import ./driver {
  choose, drafted, keep_yard, moves_and_par, open_builder, shunt, undo_edit, unfinished_cards,
  visit, with_snowball, yard_name,
}
import ./helpers { layout_of }

with test_tabs

fn play_as(tab: BrowserTab, name: Str) {
  tab.type("Name", name)
  tab.click("Play")
}

// Opens Yards, and gives each card under "Your yards" as its name and the line below.
fn own_cards(tab: BrowserTab) -> List<Text> {
  if tab.count(css(".panel")) == 0 { tab.click("Yards") }
  (names, details) = (tab.texts(css(".own strong")), tab.texts(css(".own small")))
  List.filled_by(names.size, i => "{names[i]}: {details[i]}")
}

fn headings(tab: BrowserTab) -> List<Text> { tab.texts(css("dialog h3")) }

test "Play keeps a card, Edit leaves it as it was, and Remove leaves its game" {
  tab = with_snowball()
  play_as(tab, "Snow day")
  shunt(tab, "A", "ROOM")
  expect own_cards(tab) == ["Snow day: 3 cars · par 6"]
    and headings(tab) == ["Specials", "Your yards"]
  expect unfinished_cards(tab) == ["Snow day: Unfinished · 1 move"]
  tab.visit("/?yard=OWN-3.ROOM.BALL.SNOW-2")
  expect yard_name(tab) == "Snow day" and moves_and_par(tab) == ["1", "6"]
  tab.click("Yards")
  tab.click("Edit Snow day")
  expect tab.value("Name") == "Snow day"
  tab.click("Choose siding B")
  tab.click("Lengthen B")
  play_as(tab, "Thaw")
  expect yard_name(tab) == "Thaw" and moves_and_par(tab) == ["0", "6"]
  expect own_cards(tab) == ["Thaw: 3 cars · par 6", "Snow day: 3 cars · par 6"]
  expect unfinished_cards(tab) == ["Snow day: Unfinished · 1 move"]
  tab.click("Remove Snow day")
  expect own_cards(tab) == ["Thaw: 3 cars · par 6"]
  expect headings(tab) == ["Specials", "Your yards", "Unfinished"]
  expect unfinished_cards(tab) == ["Snow day: Unfinished · 1 move"]
}

test "a layout that's played again has one card and one game, under its latest name" {
  (name, shown) = each(("Thaw", "Thaw"), (" ", "Own yard"))
  tab = with_snowball()
  play_as(tab, "Snow day")
  shunt(tab, "A", "ROOM")
  open_builder(tab)
  tab.click("Lengthen A")
  play_as(tab, "Longer")
  open_builder(tab)
  tab.click("Shorten A")
  play_as(tab, name)
  expect yard_name(tab) == shown and moves_and_par(tab) == ["1", "6"]
  expect own_cards(tab) == ["{shown}: 3 cars · par 6", "Longer: 3 cars · par 6"]
}

test "my own name comes before a link's, even once its card has gone" {
  tab = with_snowball()
  play_as(tab, "Snow day")
  if each(false, true) {
    tab.click("Yards")
    tab.click("Remove Snow day")
  }

  tab.visit("/?yard=own-3.room.ball.snow-2&name=Theirs")
  expect yard_name(tab) == "Snow day"
}

test "a card has its yard's stars, and they outlast it" {
  tab = visit("/?yard=own-2.snow.ball-1&name=Easy")
  shunt(tab, "A", "SNOW + BALL")
  wait(4s)
  tab.press("escape")
  for _ in 0..2 {
    open_builder(tab)
    tab.click("Copy this yard")
    tab.click("Play")
    expect own_cards(tab) == ["Easy: 2 cars · par 1"] and tab.count(css(".own .earned")) == 3
    tab.click("Remove Easy")
    expect own_cards(tab).is_empty()
    tab.press("escape")
    expect own_cards(tab).is_empty() and headings(tab) == ["Specials"]
    tab.press("escape")
  }
}

test "Edit replaces the draft, and Undo brings that back" {
  tab = with_snowball()
  play_as(tab, "Snow day")
  open_builder(tab)
  tab.click("Add a siding")
  tab.click("Close")
  tab.click("Yards")
  tab.click("Edit Snow day")
  expect drafted(tab) == "3 of 3 places: ROOM, BALL, SNOW | 0 of 2 places: "
  undo_edit(tab)
  expect drafted(tab).ends_with("0 of 2 places:  | 0 of 3 places: ")
}

test "two tabs each keep the other's cards, and a card opens its yard after a reload" {
  (one, other) = (with_snowball(), visit("/?yard=2"))
  open_builder(other)
  play_as(one, "Snow day")
  other.click("Copy this yard")
  play_as(other, "Tea")
  expect own_cards(one) == ["Tea: 4 cars · par 4", "Snow day: 3 cars · par 6"]
  other.reload()
  choose(other, "Snow day")
  expect other.address() == "/?yard=own-3.room.ball.snow-2&name=Snow%20day"
}

fn with_three_cards() -> BrowserTab {
  tab = visit("/")
  keep_yard(tab, "own-3.room.ball.snow-2", "Snow day")
  keep_yard(tab, "own-2.snow-2.ball", "Pair")
  keep_yard(tab, "own-2.fire-2.house", "Last")
  tab.click("Yards")
  tab
}

fn notes(tab: BrowserTab) -> List<Text> { tab.texts(css(".note b")) }

test "each removed card leaves a note with its own Undo, until Yards is closed" {
  tab = with_three_cards()
  tab.click("Remove Pair")
  expect own_cards(tab) == ["Last: 2 cars · par 2", "Snow day: 3 cars · par 6"]
  tab.click("Remove Snow day")
  expect notes(tab) == ["Pair", "Snow day"]
  tab.click("Undo removing Pair")
  expect notes(tab) == ["Snow day"]
  tab.click("Close")
  if each(false, true) { tab.reload() }
  expect own_cards(tab) == ["Last: 2 cars · par 2", "Pair: 2 cars · par 2"]
    and notes(tab).is_empty()
}

test "a note goes once another tab has played its yard again" {
  tab = with_three_cards()
  tab.click("Remove Snow day")
  expect notes(tab) == ["Snow day"]
  keep_yard(visit("/"), "own-3.room.ball.snow-2", "Thaw")
  expect notes(tab).is_empty()
  expect own_cards(tab) == ["Thaw: 3 cars · par 6", "Last: 2 cars · par 2", "Pair: 2 cars · par 2"]
}

test "neighbors that two tabs remove come back in their order, whichever is undone first" {
  one = with_three_cards()
  one.click("Remove Pair")
  other = visit("/")
  other.click("Yards")
  neighbor = each("Last", "Snow day")
  other.click("Remove {neighbor}")
  var undos = [(one, "Pair"), (other, neighbor)]
  if each(false, true) { undos.reverse() }
  for (tab, name) in undos { tab.click("Undo removing {name}") }

  expect one.texts(css(".own strong")) == ["Last", "Pair", "Snow day"]
}

test "a tab that slept while another played a yard and removed it can't bring it back" {
  tab = with_three_cards()
  tab.click("Remove Pair")
  other = open_tab("/", browser: "copy")
  for key in ["shelf", "ledger"] { other.store(:local, key, tab.stored(:local, key)) }

  keep_yard(other, "own-2.snow-2.ball", "Pair")
  other.click("Yards")
  other.click("Remove Pair")
  for key in ["shelf", "ledger"] {
    tab.store(:local, key, other.stored(:local, key), is_heard: false)
  }

  tab.click("Undo removing Pair")
  expect own_cards(tab) == ["Last: 2 cars · par 2", "Snow day: 3 cars · par 6"]
  expect notes(tab).is_empty()
}

// A tab that's still on an older page refuses to save a shelf that has a field it doesn't know.
test "the shelf is saved just as the page without Undo saved it" {
  tab = visit("/")
  keep_yard(tab, "own-2.snow-2.ball", "Pair")
  expect tab.stored(:local, "shelf")
    == `{"cards":[{"code":"own-2.snow-2.ball","par":2,"compound_count":1}],`
      + `"names":{"own-2.snow-2.ball":{"text":"Pair","is_own":true}}}`
}

// An older page doesn't count plays.
fn save_on_older_page(tab: BrowserTab, codes: [Str]) {
  var shelf = json.decode<Shelf>(tab.stored(:local, "shelf") else "")
  shelf.cards = codes.map(it => Card.of(layout_of("own-{it}"), 2))
  tab.store(:local, "shelf", json.encode(shelf))
}

test "Undo leaves what an older page has done, and goes once that has played the yard" {
  (last, pair, snow_day) = ("2.fire-2.house", "2.snow-2.ball", "3.room.ball.snow-2")
  tab = with_three_cards()
  tab.click("Remove Pair")
  save_on_older_page(tab, [snow_day, last])
  tab.click("Undo removing Pair")
  expect tab.texts(css(".own strong")) == ["Snow day", "Last", "Pair"]
  tab.click("Remove Last")
  save_on_older_page(tab, [last, snow_day, pair])
  save_on_older_page(tab, [snow_day, pair])
  expect tab.texts(css(".own strong")) == ["Snow day", "Pair"] and notes(tab).is_empty()
}

test "Undo works in a full browser, even for a card that it couldn't save" {
  tab = with_snowball()
  tab.set_storage_full(true)
  play_as(tab, "Snow day")
  tab.click("Yards")
  tab.click("Remove Snow day")
  expect own_cards(tab).is_empty()
  tab.click("Undo removing Snow day")
  expect own_cards(tab) == ["Snow day: 3 cars · par 6"]
}

test "Undo brings a card back with its stars and its game" {
  tab = visit("/")
  keep_yard(tab, "own-2.snow-2.ball", "Pair")
  shunt(tab, "A", "SNOW")
  shunt(tab, "B", "SNOW + BALL")
  wait(4s)
  tab.click("Play it again")
  shunt(tab, "A", "SNOW")
  tab.click("Yards")
  tab.click("Remove Pair")
  wait(1s)
  tab.click("Undo removing Pair")
  expect own_cards(tab) == ["Pair: 2 cars · par 2"] and tab.count(css(".own .earned")) == 3
  expect unfinished_cards(tab) == ["Pair: Unfinished · 1 move"]
  expect headings(tab) == ["Specials", "Your yards"]
}

test "keys don't reach the game once the card in focus is removed" {
  tab = with_snowball()
  play_as(tab, "Snow day")
  shunt(tab, "A", "ROOM")
  tab.click("Yards")
  tab.press_in("Remove Snow day", "enter")
  tab.press("z")
  expect moves_and_par(tab) == ["1", "6"]
  tab.press_in("Undo removing Snow day", "enter")
  tab.press("z")
  expect moves_and_par(tab) == ["1", "6"]
}

test "a card that's been tampered with can't open a yard that has no way" {
  tab = visit("/")
  cards = `[{"code":"own-3.room.ball.snow-1","par":3},{"code":"own-9","par":3}]`
  tab.store(:local, "shelf", `{"cards":` + cards + "}")
  choose(tab, "Own yard")
  expect tab.is_visible("No way was found to clear that yard. Please try another.")
  expect yard_name(tab) == "First Coupling"
}

// This is how the page saved them under the first list, when WHEEL + HORSE didn't couple.
const first_list_shelf = `{"cards":[{"code":"own-2.fly-2.house.play-3.wheel.horse","par":10},`
  + `{"code":"own-3.room.ball.snow-2","par":6},{"code":"own-2.town.home-1","par":4}],`
  + `"names":{"own-2.town.home-1":{"text":"Home","is_own":true}}}`

const todays_cards: List<Text> = [
  "Own yard: 5 cars · par 4",
  "Own yard: 3 cars · par 6",
  "Home: 2 cars · par 1",
]

test "a card from before the list grew shows today's par, even if the browser is full" {
  tab = visit("/")
  tab.store(:local, "shelf", first_list_shelf)
  tab.set_storage_full(each(false, true))
  tab.reload()
  expect own_cards(tab) == todays_cards
  tab.click(css(".own strong", text: "Home"))
  expect moves_and_par(tab) == ["0", "1"]
}

test "so does a card that an older page saves while Yards is open in two tabs" {
  (one, other) = (visit("/"), visit("/"))
  expect own_cards(one).is_empty() and own_cards(other).is_empty()
  one.store(:local, "shelf", first_list_shelf)
  expect own_cards(one) == todays_cards and own_cards(other) == todays_cards
}

// A card that's searched for each time would make Yards slow for good.
test "a card is only stale if its cars have gained a compound, and only until it's refreshed" {
  var shelf = json.decode<Shelf>(first_list_shelf)
  expect shelf.cards.map(it => it.is_stale()) == [true, false, true]
  shelf.refresh_pars()
  expect not json.decode<Shelf>(json.encode(shelf)).cards.any(it => it.is_stale())
  expect not Card.of(layout_of("own-2.stone.wall-1"), 1).is_stale()
}
