// What one tab shows under "Your yards" while Yards is open: the shelf's cards, and a note in place
// of each that was removed here.
import json { Json }
import ./shelf { Card, Shelf }

// What tabs have to share about the shelf for Undo. It's saved apart from the shelf, since a tab on
// the pre-backup page won't save a value that has a field it doesn't know.
pub data Ledger {
  // How often Play has kept each yard, so that even a tab that slept through one can tell.
  plays: Map<Text, Int> = Map(),
  // The yards' order at the latest Remove, including those that had no card, but not any played
  // since.
  order: List<Text> = [],
}

Ledger is Json

fn Ledger.play_count(self, code: Str) -> Int { @plays.get(code) else 0 }

pub fn Ledger.count_play(edit self, code: Str) {
  @plays[code] = @play_count(code) + 1
  @order.retain(it => it != code)
}

// A card that another tab removed isn't drawn, but has its place in case that tab undoes it.
pub type Showing = card(Card) | note(Card) | nothing

// `play_count` is the yard's when its card was last seen.
pub data Row { code: Text, play_count: Int, showing: Showing }

pub data Listing { rows: List<Row> }

pub fn Listing.new(shelf: Shelf, ledger: Ledger) -> Listing {
  rows =
    ledger.order.map(code => Row { code, play_count: ledger.play_count(code), showing: :nothing })
  Listing { rows }.following(shelf, ledger)
}

// The shelf's cards in its order, with each row that has no card still among its old neighbors.
pub fn Listing.following(self, shelf: Shelf, ledger: Ledger) -> Listing {
  on_shelf = Set.of(shelf.cards.map(it => it.code))

  // Play moves a card to the front, so its old row is forgotten, and any Undo with it.
  var unplaced = @rows.filter(it => ledger.play_count(it.code) <= it.play_count)

  // New cards come at the front, so the rows are placed from the back. `placed` has the new rows so
  // far, the last one first, and `unplaced` has the old rows that are still ahead of all those.
  var placed = List<Row>()
  for card in reverse shelf.cards {
    place = place_among(unplaced, card.code, on_shelf)
    placed.append(without_cards(unplaced[place..], on_shelf).reversed())
    placed.push(Row { code: card.code, play_count: ledger.play_count(card.code), showing: :card(card) })
    unplaced.truncate(place)
  }

  Listing { rows: without_cards(unplaced, on_shelf) + placed.reversed() }
}

// How many of these rows stay ahead of this yard's card.
fn place_among(rows: [Row], code: Str, on_shelf: Set<Text>) -> Int {
  if rows.find_last_where(it => it.code == code) is some(own_row) { return own_row }

  // A card with no row is new, or has moved. It goes as far forward as it can, which is just behind
  // the cards that have yet to be placed, or at the very front if there are none.
  last_card = rows.find_last_where(it => on_shelf.has(it.code)) else return 0
  last_card + 1
}

// Those of the rows whose yards aren't on the shelf. One that still shows a card has just lost it
// in another tab.
fn without_cards(rows: [Row], on_shelf: Set<Text>) -> List<Row> {
  rows
    .filter(it => not on_shelf.has(it.code))
    .map(it => if it.showing is :card(_) { Row { ..it, showing: :nothing } } else { it })
}

// Takes a yard's card off the shelf, and gives the listing with a note in its place.
pub fn Listing.remove(self, code: Str, edit shelf: Shelf, ledger: Ledger) -> Listing {
  var next = @following(shelf, ledger)
  for edit row in next.rows {
    if row.code == code and row.showing is :card(card) { row.showing = :note(card) }
  }

  shelf.remove_card(code)
  next
}

// Puts a card back where its note is, unless another tab has played its yard since.
pub fn Listing.undo(self, code: Str, edit shelf: Shelf, ledger: Ledger) {
  rows = @following(shelf, ledger).rows
  at = rows.find_where(it => it.code == code) else return
  :note(card) = rows[at].showing else return
  shelf.put_back(card, rows[..at].count(it => it.showing is :card(_)))
}
