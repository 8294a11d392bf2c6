// Steps and questions that the page tests share.
import json
import test_tabs { BrowserTab, css, open_tab, wait }
import ./game { Bookmark }
import ./narration
import ./panels { Panel }
import ./yard { Move, Yard }

// A low frame rate keeps long games quick, and so does silence, since sound needs a real browser.
pub fn visit(address: Str, browser: Str = "tab") -> BrowserTab {
  tab = open_tab(address, browser: browser)
  tab.store(:local, "muted", "true")
  tab.set_frame_rate(10)
  tab
}

pub fn enter(tab: BrowserTab, letter: Str) {
  tab.click("Push into siding {letter}")
  wait(2s)
}

pub fn pull(tab: BrowserTab, cars: Str) {
  tab.click("Pull out with {cars}")
  wait(1s)
}

pub fn shunt(tab: BrowserTab, letter: Str, cars: Str) {
  enter(tab, letter)
  pull(tab, cars)
}

pub fn press_card(tab: BrowserTab, name: Str) { tab.click(css(".yard-card strong", text: name)) }

pub fn choose(tab: BrowserTab, name: Str) {
  tab.click("Yards")
  press_card(tab, name)
}

// The cards in Yards that show an unfinished game, each as its name and that line.
pub fn unfinished_cards(tab: BrowserTab) -> List<Text> {
  names = tab.texts(css(".yard-card:has(.unfinished) strong"))
  lines = tab.texts(css(".unfinished"))
  List.filled_by(lines.size, i => "{names[i]}: {lines[i]}")
}

// Opens Yards, and gives each card under "Your yards" as its name and the line below.
pub fn own_cards(tab: BrowserTab) -> List<Text> {
  if tab.count(css(".panel")) == 0 { tab.click("Yards") }
  (names, details) = (tab.texts(css(".own strong")), tab.texts(css(".own small")))
  List.filled_by(names.size, i => "{names[i]}: {details[i]}")
}

pub fn headings(tab: BrowserTab) -> List<Text> { tab.texts(css("dialog h3")) }

// Puts a game in the browser as another tab would have, though the page may not hear of it.
pub fn store_game(tab: BrowserTab, bookmark: Bookmark, is_heard: Bool = true) {
  entry = `{"bookmark":` + json.encode(bookmark) + `,"is_unfinished":true,"turn":1}`
  tab.store(:local, "game/{bookmark.code}", entry, is_heard: is_heard)
}

pub fn says(tab: BrowserTab) -> Text { tab.texts(css(".cab p")).join("") }

pub fn moves_and_par(tab: BrowserTab) -> List<Text> { tab.texts(css(".score dd")) }

pub fn tallies(tab: BrowserTab) -> List<Text> { tab.texts(css(".tally")) }

pub fn shows_sidings(tab: BrowserTab, wanted: Yard) -> Bool {
  for index, siding in wanted.sidings {
    shown = tab.attribute("Push into siding {narration.letter(index)}", "aria-description")
    if shown != "{siding.cars.size} of {siding.length} places: {siding.cars.join(", ")}" {
      return false
    }
  }

  tab.count(css(".siding")) == wanted.sidings.size
}

pub fn place_of(tab: BrowserTab, car: Str) -> Text? {
  tab.attribute(css(".car", text: car), "transform")
}

pub fn yard_name(tab: BrowserTab) -> Text { tab.texts(css(".masthead h2")).join("") }

// Makes these moves by pressing the sidings and the scissors, from where `start` has the cars.
pub fn play_moves(tab: BrowserTab, start: Yard, moves: [Move]) {
  for at, move in moves {
    end = start.after(moves[..at + 1]) else panic("refused")
    shunt(tab, narration.letter(move.siding), narration.train_name(end.train))
  }

  wait(3s)
}

// Clears the first yard in par, but doesn't wait for the train to leave.
pub fn send_off(tab: BrowserTab) {
  for letter in ["B", "C", "A"] { enter(tab, letter) }
  tab.click("Pull out")
}

pub fn clear_first_yard(tab: BrowserTab) {
  send_off(tab)
  wait(4s)
}

// The footer has a Next yard too, and this is the waybill's.
pub fn press_next_yard(tab: BrowserTab) { tab.click(css("dialog .primary")) }

// The ticked compounds of the whole Word list, as in "snowball ✓". Its total has to agree.
pub fn ticks(tab: BrowserTab) -> List<Text> {
  tab.click("Word list")
  tab.click("The whole list")
  ticked = tab.texts(css(".delivered"))
  expect tab.is_visible("Your trains have delivered {ticked.size} of these 433 compounds.")
  tab.click("Close")
  ticked
}

// The names of the dialogs that a player opens, which are all but the waybill.
pub fn panels_and_builder() -> List<Text> { Panel.all.map(it => Text(it.title)) + ["Build a yard"] }

pub fn open_dialog(tab: BrowserTab, name: Str) {
  match name {
    "Build a yard" => open_builder(tab)
    "Yard cleared" => clear_first_yard(tab)
    else => tab.click(name)
  }

  wait(1s)
  expect tab.name_of(css("dialog")) == name
}

pub fn open_builder(tab: BrowserTab) { choose(tab, "Build a yard") }

// The game's own Undo is behind the builder, under the same name.
const builders_undo = css("dialog button", text: "Undo")

pub fn undo_edit(tab: BrowserTab) { tab.click(builders_undo) }

pub fn can_undo_edit(tab: BrowserTab) -> Bool { not tab.is_disabled(builders_undo) }

// Types each of these words, to add it to this siding of the draft.
pub fn add_cars(tab: BrowserTab, letter: Str, cars: Str) {
  tab.press_in("Choose siding {letter}", "enter")
  for car in cars.split(' ') {
    tab.type("Add a car to siding {letter}", car)
    tab.press("enter")
  }
}

// The draft as it's drawn, as in "2 of 3 places: BALL, SNOW | 0 of 1 places: ".
pub fn drafted(tab: BrowserTab) -> Text {
  letters = List.filled_by(tab.count(css(".drawing .siding")), narration.letter)
  letters.map(it => tab.attribute("Choose siding {it}", "aria-description") else "").join(" | ")
}

pub fn verdict_of(tab: BrowserTab) -> Text { tab.texts(css(".finding strong")).join("") }

pub fn guidance(tab: BrowserTab) -> Text { tab.texts(css(".guidance")).join("") }

pub fn in_builder() -> BrowserTab {
  tab = visit("/")
  open_builder(tab)
  tab
}

// The builder has ROOM, BALL and SNOW in A, which is 3 long, and B is 2 long.
pub fn with_snowball() -> BrowserTab {
  tab = in_builder()
  add_cars(tab, "A", "room ball snow")
  tab.click("Choose siding B")
  tab.click("Shorten B")
  tab
}

pub fn play_as(tab: BrowserTab, name: Str) {
  tab.type("Name", name)
  tab.click("Play")
}

// Builds a yard from its link and plays it under this name, which gives it a card.
pub fn keep_yard(tab: BrowserTab, code: Str, name: Str) {
  tab.visit("/?yard={code}")
  open_builder(tab)
  tab.click("Copy this yard")
  play_as(tab, name)
}

// Whether the page says that the yard's saved game couldn't be opened.
pub fn warns(tab: BrowserTab) -> Bool {
  tab.is_visible(
    "This yard's saved game couldn't be opened. A reload may help, and playing here will replace it."
  )
}
