// Remove and its Undo, by the cards and notes that the page shows under "Your yards".
import json
import random
import test_tabs { BrowserTab, css, open_tab, wait }
import ./driver {
  headings, keep_yard, moves_and_par, open_builder, own_cards, play_as, shunt, store_game,
  unfinished_cards, visit, with_snowball, yard_name,
}
import ./game { Bookmark }
import ./helpers { layout_of }
import ./shelf { SavedCard, Shelf }

with test_tabs

fn with_three_cards() -> BrowserTab {
  tab = visit("/")
  keep_yard(tab, "own-3.room.ball.snow-2", "Snow day")
  keep_yard(tab, "own-2.snow-2.ball", "Pair")
  keep_yard(tab, "own-2.fire-2.house", "Last")
  tab.click("Yards")
  tab
}

fn notes(tab: BrowserTab) -> List<Text> { tab.texts(css(".note b")) }

test "each removed card leaves a note with its own Undo, until Yards is closed" {
  tab = with_three_cards()
  tab.click("Remove Pair")
  expect own_cards(tab) == ["Last: 2 cars · par 2", "Snow day: 3 cars · par 6"]
  tab.click("Remove Snow day")
  expect notes(tab) == ["Pair", "Snow day"]
  tab.click("Undo removing Pair")
  expect notes(tab) == ["Snow day"]
  tab.click("Close")
  if each(false, true) { tab.reload() }
  expect own_cards(tab) == ["Last: 2 cars · par 2", "Pair: 2 cars · par 2"]
    and notes(tab).is_empty()
}

test "the heading stays while only notes are left, and a card can be removed and put back twice" {
  tab = visit("/")
  keep_yard(tab, "own-2.snow-2.ball", "Pair")
  keep_yard(tab, "own-2.fire-2.house", "Last")
  for label in ["Yards", "Remove Pair", "Remove Last"] { tab.click(label) }

  expect own_cards(tab).is_empty() and headings(tab) == ["Specials", "Your yards"]
  for label in ["Undo removing Pair", "Undo removing Last", "Remove Pair", "Undo removing Pair"] {
    tab.click(label)
    wait(1s)
  }

  tab.reload()
  expect yard_name(tab) == "Last"
  expect own_cards(tab) == ["Last: 2 cars · par 2", "Pair: 2 cars · par 2"]
}

test "Remove leaves a yard's game, which gets a card under Unfinished at once" {
  tab = with_snowball()
  play_as(tab, "Snow day")
  shunt(tab, "A", "ROOM")
  keep_yard(tab, "own-3.room.ball.snow-3", "Thaw")
  tab.click("Yards")
  tab.click("Remove Snow day")
  expect own_cards(tab) == ["Thaw: 3 cars · par 6"]
  expect headings(tab) == ["Specials", "Your yards", "Unfinished"]
  expect unfinished_cards(tab) == ["Snow day: Unfinished · 1 move"]
}

test "a card has its yard's stars, and they outlast its removal" {
  tab = visit("/?yard=own-2.snow.ball-1&name=Easy")
  shunt(tab, "A", "SNOW + BALL")
  wait(4s)
  tab.press("escape")
  for _ in 0..2 {
    open_builder(tab)
    tab.click("Copy this yard")
    tab.click("Play")
    expect own_cards(tab) == ["Easy: 2 cars · par 1"] and tab.count(css(".own .earned")) == 3
    tab.click("Remove Easy")
    expect own_cards(tab).is_empty()
    tab.press("escape")
    expect own_cards(tab).is_empty() and headings(tab) == ["Specials"]
    tab.press("escape")
  }
}

test "Undo brings a card back with its stars and its game" {
  tab = visit("/")
  keep_yard(tab, "own-2.snow-2.ball", "Pair")
  shunt(tab, "A", "SNOW")
  shunt(tab, "B", "SNOW + BALL")
  wait(4s)
  tab.click("Play it again")
  shunt(tab, "A", "SNOW")
  tab.click("Yards")
  tab.click("Remove Pair")
  wait(1s)
  tab.click("Undo removing Pair")
  expect own_cards(tab) == ["Pair: 2 cars · par 2"] and tab.count(css(".own .earned")) == 3
  expect unfinished_cards(tab) == ["Pair: Unfinished · 1 move"]
  expect headings(tab) == ["Specials", "Your yards"]
}

test "Undo leaves a blank under Unfinished until Yards is closed, even if the yard is played" {
  (card, blank) = (css(".jobs > .yard-card:has(.unfinished):not(.unseen)"), css(".jobs > .unseen"))
  tab = with_three_cards()
  store_game(tab, Bookmark { code: "own-2.snow-2.ball", was_hinted: true })
  tab.click("Remove Pair")
  expect (tab.count(card), tab.count(blank)) == (1, 0)
  wait(1s)
  tab.click("Undo removing Pair")
  expect (tab.count(card), tab.count(blank)) == (0, 1)
  keep_yard(visit("/"), "own-2.snow-2.ball", "Pair")
  expect (tab.count(card), tab.count(blank)) == (0, 1)
  for label in ["Close", "Yards"] { tab.click(label) }

  expect (tab.count(card), tab.count(blank)) == (0, 0)
}

test "a note goes once another tab has played its yard again" {
  tab = with_three_cards()
  tab.click("Remove Snow day")
  expect notes(tab) == ["Snow day"]
  keep_yard(visit("/"), "own-3.room.ball.snow-2", "Thaw")
  expect notes(tab).is_empty()
  expect own_cards(tab) == ["Thaw: 3 cars · par 6", "Last: 2 cars · par 2", "Pair: 2 cars · par 2"]
}

test "neighbors that two tabs remove come back in their order, whichever is undone first" {
  one = with_three_cards()
  one.click("Remove Pair")
  other = visit("/")
  other.click("Yards")
  neighbor = each("Last", "Snow day")
  other.click("Remove {neighbor}")
  var undos = [(one, "Pair"), (other, neighbor)]
  if each(false, true) { undos.reverse() }
  for (tab, name) in undos { tab.click("Undo removing {name}") }

  expect one.texts(css(".own strong")) == ["Last", "Pair", "Snow day"]
}

test "a tab that slept while another played a yard and removed it can't bring it back" {
  tab = with_three_cards()
  tab.click("Remove Pair")
  other = open_tab("/", browser: "copy")
  for key in ["shelf", "ledger"] { other.store(:local, key, tab.stored(:local, key)) }

  keep_yard(other, "own-2.snow-2.ball", "Pair")
  other.click("Yards")
  other.click("Remove Pair")
  for key in ["shelf", "ledger"] {
    tab.store(:local, key, other.stored(:local, key), is_heard: false)
  }

  tab.click("Undo removing Pair")
  expect own_cards(tab) == ["Last: 2 cars · par 2", "Snow day: 3 cars · par 6"]
  expect notes(tab).is_empty()
}

// The pre-backup page has no ledger, and so doesn't count plays.
fn save_on_pre_backup_page(tab: BrowserTab, layouts: [Str]) {
  var shelf = json.decode<Shelf>(tab.stored(:local, "shelf") else "")
  shelf.cards = layouts.map(it => SavedCard.of(layout_of("own-{it}"), 2))
  tab.store(:local, "shelf", json.encode(shelf))
}

test "Undo leaves what the pre-backup page has done, and goes once that has played the yard" {
  (last, pair, snow_day) = ("2.fire-2.house", "2.snow-2.ball", "3.room.ball.snow-2")
  tab = with_three_cards()
  tab.click("Remove Pair")
  save_on_pre_backup_page(tab, [snow_day, last])
  tab.click("Undo removing Pair")
  expect tab.texts(css(".own strong")) == ["Snow day", "Last", "Pair"]
  tab.click("Remove Last")
  save_on_pre_backup_page(tab, [last, snow_day, pair])
  save_on_pre_backup_page(tab, [snow_day, pair])
  expect tab.texts(css(".own strong")) == ["Snow day", "Pair"] and notes(tab).is_empty()
}

test "Remove can be undone in a full browser, even for a card that it couldn't save" {
  tab = with_snowball()
  tab.set_storage_full(true)
  play_as(tab, "Snow day")
  tab.click("Yards")
  tab.click("Remove Snow day")
  expect own_cards(tab).is_empty()
  tab.click("Undo removing Snow day")
  expect own_cards(tab) == ["Snow day: 3 cars · par 6"]
}

test "keys don't reach the game once the card in focus is removed" {
  tab = with_snowball()
  play_as(tab, "Snow day")
  shunt(tab, "A", "ROOM")
  tab.click("Yards")
  tab.press_in("Remove Snow day", "enter")
  tab.press("z")
  expect moves_and_par(tab) == ["1", "6"]
  tab.press_in("Undo removing Snow day", "enter")
  tab.press("z")
  expect moves_and_par(tab) == ["1", "6"]
}

const codes: List<Text> = [
  "own-3.room.ball.snow-2", "own-2.snow-2.ball", "own-2.fire-2.house", "own-2.tea-2.cup",
]

// A yard that has been played, and which tab has a note for it.
data Built { code: Text, name: Text, has_card: Bool = true, noted_in: Int? = none }

// `yards` has the latest played first, and only Play ever changes that order.
fn play(tab: BrowserTab, edit yards: List<Built>, code: Str, name: Str) {
  keep_yard(tab, code, name)
  yards.retain(it => it.code != code)
  yards.insert(0, Built { code, name })
}

test "however two tabs remove and undo while a third plays, each card and note has its place" {
  set_time_limit(480s)
  (tabs, player) = ([visit("/"), visit("/")], visit("/"))
  var yards = List<Built>(), rng = random.new(each(0..4))
  for code in codes { play(player, edit yards, code, "Yard {yards.size}") }

  for tab in tabs { tab.click("Yards") }

  for step in 0..40 {
    (driven, at) = (rng.below(2), rng.below(yards.size))
    Built { code, name, has_card, noted_in } = copy yards[at]
    if rng.chance(0.15) or (not has_card and noted_in is none) {
      play(player, edit yards, code, if rng.chance(0.5) { name } else { "Take {step}" })
    } else if rng.chance(0.15) {
      for label in ["Close", "Yards"] { tabs[driven].click(label) }

      for edit it in yards {
        if it.noted_in == driven { it.noted_in = none }
      }
    } else if noted_in is some(remover) {
      tabs[remover].click("Undo removing {name}")
      yards[at] = Built { code, name }
    } else {
      tabs[driven].click("Remove {name}")
      yards[at] = Built { code, name, has_card: false, noted_in: driven }
    }

    wait(1s)
    for i, tab in tabs {
      expect tab.texts(css(".own strong")) == yards.filter(it => it.has_card).map(it => it.name)
      expect tab.texts(css(".own strong, .note b"))
        == yards.filter(it => it.has_card or it.noted_in == i).map(it => it.name)
    }
  }
}

// The cards differ in height, and one that's unfinished gets a card further down once it's removed.
test "no card moves as any of them is removed or put back, even at the foot of the list" {
  set_time_limit(120s)
  names = ["Snow day", "WWWWWWWWWW WWWWWWWWW WWWWWWWWW", "Last", "T"]
  tab = visit("/")
  (width, height) = each((1280, 800), (390, 800))
  tab.resize(width, height)
  for i, code in codes { keep_yard(tab, code, names[i]) }

  for code in codes[..3] { store_game(tab, Bookmark { code, was_hinted: true }) }

  tab.click("Yards")
  for verb in ["Remove", "Undo removing"] {
    for name in names {
      tab.scroll_by(css(".panel"), 0.0, 5000.0)
      wait(1s)
      tab.hover("{verb} {name}")
      before = tab.bounding_boxes(css(".own"))
      tab.click("{verb} {name}")
      wait(1s)
      expect tab.bounding_boxes(css(".own")) == before
    }
  }
}
