import test_tabs { css }
import ./driver {
  choose, drafted, headings, keep_yard, moves_and_par, open_builder, own_cards, play_as, shunt,
  undo_edit, unfinished_cards, visit, with_snowball, yard_name,
}
import ./helpers { layout_of }

with test_tabs

test "Play keeps a card, and playing an edited copy leaves that card and its game as they were" {
  tab = with_snowball()
  play_as(tab, "Snow day")
  shunt(tab, "A", "ROOM")
  expect own_cards(tab) == ["Snow day: 3 cars · par 6"]
    and headings(tab) == ["Specials", "Your yards"]
  expect unfinished_cards(tab) == ["Snow day: Unfinished · 1 move"]
  tab.visit("/?yard=OWN-3.ROOM.BALL.SNOW-2")
  expect yard_name(tab) == "Snow day" and moves_and_par(tab) == ["1", "6"]
  tab.click("Yards")
  tab.click("Edit Snow day")
  expect tab.value("Name") == "Snow day"
  tab.click("Choose siding B")
  tab.click("Lengthen B")
  play_as(tab, "Thaw")
  expect yard_name(tab) == "Thaw" and moves_and_par(tab) == ["0", "6"]
  expect own_cards(tab) == ["Thaw: 3 cars · par 6", "Snow day: 3 cars · par 6"]
  expect unfinished_cards(tab) == ["Snow day: Unfinished · 1 move"]
}

test "a layout that's played again has one card and one game, under its latest name" {
  (name, shown) = each(("Thaw", "Thaw"), (" ", "Own yard"))
  tab = with_snowball()
  play_as(tab, "Snow day")
  shunt(tab, "A", "ROOM")
  open_builder(tab)
  tab.click("Lengthen A")
  play_as(tab, "Longer")
  open_builder(tab)
  tab.click("Shorten A")
  play_as(tab, name)
  expect yard_name(tab) == shown and moves_and_par(tab) == ["1", "6"]
  expect own_cards(tab) == ["{shown}: 3 cars · par 6", "Longer: 3 cars · par 6"]
}

test "my own name comes before a link's, even once its card has gone" {
  tab = with_snowball()
  play_as(tab, "Snow day")
  if each(false, true) {
    tab.click("Yards")
    tab.click("Remove Snow day")
  }

  tab.visit("/?yard=own-3.room.ball.snow-2&name=Theirs")
  expect yard_name(tab) == "Snow day"
}

test "a yard that's played with no name loses mine, and then takes a link's" {
  tab = visit("/")
  keep_yard(tab, "own-2.snow-2.ball", "Pair")
  tab.click("Yards")
  tab.click("Edit Pair")
  play_as(tab, "")
  expect yard_name(tab) == "Own yard" and tab.address() == "/?yard=own-2.snow-2.ball"
  tab.visit("/?yard=own-2.snow-2.ball&name=Theirs")
  expect yard_name(tab) == "Theirs" and own_cards(tab) == ["Theirs: 2 cars · par 2"]
}

test "Edit replaces the draft, and Undo brings that back" {
  tab = with_snowball()
  play_as(tab, "Snow day")
  open_builder(tab)
  tab.click("Add a siding")
  tab.click("Close")
  tab.click("Yards")
  tab.click("Edit Snow day")
  expect drafted(tab) == "3 of 3 places: ROOM, BALL, SNOW | 0 of 2 places: "
  undo_edit(tab)
  expect drafted(tab).ends_with("0 of 2 places:  | 0 of 3 places: ")
}

test "two tabs each keep the other's cards, and a card opens its yard after a reload" {
  (one, other) = (with_snowball(), visit("/?yard=2"))
  open_builder(other)
  play_as(one, "Snow day")
  other.click("Copy this yard")
  play_as(other, "Tea")
  expect own_cards(one) == ["Tea: 4 cars · par 4", "Snow day: 3 cars · par 6"]
  other.reload()
  choose(other, "Snow day")
  expect other.address() == "/?yard=own-3.room.ball.snow-2&name=Snow%20day"
}

test "a card that's been tampered with can't open a yard that has no way" {
  tab = visit("/")
  cards = `[{"code":"own-3.room.ball.snow-1","par":3},{"code":"own-9","par":3}]`
  tab.store(:local, "shelf", `{"cards":` + cards + "}")
  choose(tab, "Own yard")
  expect tab.is_visible("No way was found to clear that yard. Please try another.")
  expect yard_name(tab) == "First Coupling"
}

// This is how the first-list page saved its cards, when WHEEL + HORSE didn't couple.
const first_list_shelf = `{"cards":[{"code":"own-2.fly-2.house.play-3.wheel.horse","par":10},`
  + `{"code":"own-3.room.ball.snow-2","par":6},{"code":"own-2.town.home-1","par":4}],`
  + `"names":{"own-2.town.home-1":{"text":"Home","is_own":true}}}`

const todays_cards: List<Text> = [
  "Own yard: 5 cars · par 4",
  "Own yard: 3 cars · par 6",
  "Home: 2 cars · par 1",
]

test "a card that the first-list page saved shows today's par, even if the browser is full" {
  tab = visit("/")
  tab.store(:local, "shelf", first_list_shelf)
  tab.set_storage_full(each(false, true))
  tab.reload()
  expect own_cards(tab) == todays_cards
  tab.click(css(".own strong", text: "Home"))
  expect moves_and_par(tab) == ["0", "1"]
}

test "a card that the first-list page saves while Yards is open in two tabs shows today's par" {
  (one, other) = (visit("/"), visit("/"))
  expect own_cards(one).is_empty() and own_cards(other).is_empty()
  one.store(:local, "shelf", first_list_shelf)
  expect own_cards(one) == todays_cards and own_cards(other) == todays_cards
}

// A card that's searched for each time would make Yards slow for good.
test "a card is only stale if its cars have gained a compound, and only until it's refreshed" {
  var shelf = json.decode<Shelf>(first_list_shelf)
  expect shelf.cards.map(it => it.is_stale()) == [true, false, true]
  shelf.refresh_pars()
  expect not json.decode<Shelf>(json.encode(shelf)).cards.any(it => it.is_stale())
  expect not SavedCard.of(layout_of("own-2.stone.wall-1"), 1).is_stale()
}
