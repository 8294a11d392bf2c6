// Stars and ticks, as the page shows them after whatever has happened to the browser's storage.
import json
import random
import test_tabs { BrowserTab, css, open_blank_tab, open_tab, wait }
import ./driver { choose, clear_first_yard, play_moves, ticks, visit }
import ./levels
import ./logbook { Logbook, Stars }

with test_tabs

// The stars on the cards of yards 1, 2 and 3.
fn stars(tab: BrowserTab) -> List<Int> {
  tab.click("Yards")
  counts = [1, 2, 3].map(it => tab.count(css(".jobs > .yard-card:nth-child({it}) .earned")))
  tab.click("Close")
  counts
}

test "two tabs that play side by side each keep the other's stars" {
  second = levels.numbered(2).puzzle
  (one, other) = (visit("/?yard=1"), visit("/?yard=2"))
  other.click("Hint")
  clear_first_yard(one)
  play_moves(other, second.start, second.solution)
  expect (one.stored(:local, "logbook") else "").starts_with(`{"stars":{"1":3,"2":2}`)
}

test "stars that the pre-backup page saves are kept, whether they come before this page's or after" {
  blank = open_blank_tab()
  blank.store(:local, "logbook", `{"stars":{"2":2},"delivered":["SNOWBALL"]}`)
  tab = visit("/")
  clear_first_yard(tab)
  tab.store(
    :local,
    "logbook",
    `{"stars":{"2":2,"3":1},"delivered":["SNOWBALL"]}`,
    each(true, false),
  )
  tab.reload()
  tab.press("escape")
  expect stars(tab) == [3, 2, 1]
  expect ticks(tab) == ["firehouse ✓", "housework ✓", "snowball ✓", "workshop ✓"]
}

test "a full browser says so, and the stars that it refused are saved with the next ones" {
  tab = visit("/")
  tab.set_storage_full(true)
  clear_first_yard(tab)
  expect tab.has_text(css("body"), "couldn't be saved on this device")
  tab.press("escape")
  expect stars(tab) == [3, 0, 0]
  tab.set_storage_full(false)
  choose(tab, "2. Teatime Halt")
  play_moves(tab, levels.numbered(2).puzzle.start, levels.numbered(2).puzzle.solution)
  tab.visit("/?yard=3")
  expect stars(tab) == [3, 3, 0]
}

test "a backup that can't be made is no reason to warn, or to ask before leaving" {
  blank = open_blank_tab()
  blank.store(:local, "logbook", `{"stars":{"2":2},"delivered":[]}`)
  blank.set_storage_full(true)
  tab = open_tab("/")
  expect not tab.has_text(css("body"), "couldn't be saved on this device")
  tab.reload()
  expect stars(tab) == [0, 2, 0] and tab.browser_messages().is_empty()
}

test "the files that two tabs saved at once become one, and a later version's is left alone" {
  tab = visit("/")
  tab.store_file("logbook/one", `{"stars":{"2":2,"3":1},"delivered":[]}`.bytes)
  tab.store_file("logbook/other", `{"stars":{"2":1,"3":3},"delivered":[]}`.bytes)
  tab.store_file("logbook/later", `{"stars":{},"delivered":[],"medals":1}`.bytes)
  expect stars(tab) == [0, 2, 3]
  clear_first_yard(tab)
  expect ["one", "other", "later"].map(it => tab.stored_file("logbook/{it}") is not none)
    == [false, false, true]
  tab.store(:local, "logbook", none)
  tab.visit("/?yard=4")
  expect stars(tab) == [3, 2, 3]
}

type Happening = cleared | cleared_on_pre_backup_page | reloaded | killed

// What a player would expect to see.
data Earned { stars: List<Int> = [0, 0, 0], ticks: Set<Text> = Set() }

const freight: List<List<Text>> = [
  ["FIREHOUSE", "HOUSEWORK", "WORKSHOP"],
  ["CAKEWALK", "CUPCAKE", "TEACUP"],
  ["BOATYARD", "HOUSEBOAT", "LIGHTHOUSE", "MOONLIGHT"],
]

fn Earned.add(edit self, place: Int, count: Int) {
  @stars[place] = max(@stars[place], count)
  for compound in freight[place] { @ticks.add("{compound.lower_ascii()} ✓") }
}

fn clear(tab: BrowserTab, place: Int, is_hinted: Bool) {
  puzzle = levels.numbered(place + 1).puzzle
  tab.visit("/?yard={place + 1}")
  if is_hinted { tab.click("Hint") }
  play_moves(tab, puzzle.start, puzzle.solution)
  tab.click("Play it again")
}

// The pre-backup page knows only this one key, and adds to whatever it finds there.
fn clear_on_pre_backup_page(tab: BrowserTab, place: Int, count: Stars) {
  var log = json.decode<Logbook>(tab.stored(:local, "logbook") else "\{}")
  log.stars["{place + 1}"] = max(log.best("{place + 1}"), count)
  for compound in freight[place] { log.delivered.add(compound) }

  tab.store(:local, "logbook", json.encode(log))
}

fn texts_in(tab: BrowserTab) -> Map<Text, Text?> {
  Map.of(tab.stored_keys(:local), key => (key, tab.stored(:local, key)))
}

// A killed browser's plain storage goes back to what it held at some earlier time. Its files don't.
fn kill(tabs: [BrowserTab], on_disk: Map<Text, Text?>) -> List<BrowserTab> {
  for tab in tabs { tab.close() }

  blank = open_blank_tab()
  for key in blank.stored_keys(:local) { blank.store(:local, key, on_disk.get(key) else none) }

  blank.close()
  two_tabs()
}

fn two_tabs() -> List<BrowserTab> {
  tabs: List<BrowserTab> = [visit("/?yard=4"), visit("/?yard=4")]
  for tab in tabs { tab.set_frame_rate(2) }

  tabs
}

test "all stars and ticks stay, whichever page earned them and whenever the browser is killed" {
  set_time_limit(120s)
  var tabs = two_tabs(), earned = Earned {}, rng = random.new(each(0..4))
  var history: List<Map<Text, Text?>> = [texts_in(tabs[0])]
  for _ in 0..10 {
    (driven, place, count) = (rng.below(2), rng.below(3), 1 + rng.below(3))
    match Happening.all[rng.below(Happening.all.size)] {
      :cleared => {
        clear(tabs[driven], place, count < 3)
        earned.add(place, max(count, 2))
      }
      :cleared_on_pre_backup_page => {
        clear_on_pre_backup_page(tabs[driven], place, Stars(count))
        earned.add(place, count)
      }
      :reloaded => tabs[driven].reload()
      :killed => tabs = kill(tabs, history[rng.below(history.size)])
    }

    wait(5s)
    history.push(texts_in(tabs[0]))
    for tab in tabs { expect stars(tab) == earned.stars }

    expect Set.of(ticks(tabs[driven])) == earned.ticks
  }
}
