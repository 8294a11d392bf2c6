// What one tab shows of the built yards while Yards is open: the shelf's cards, and the marks that
// Remove and Undo leave so that no other card moves. removal.stet has the steps of those two.
import json { Json }
import ./shelf { SavedCard, Shelf }

// What tabs have to share about the shelf for Undo. It's saved apart from the shelf, since a tab on
// the pre-backup page won't save a value that has a field it doesn't know.
pub data Ledger {
  // How often Play has kept each yard, so that even a tab that slept through one can tell.
  plays: Map<Text, Int> = Map(),
  // The yards' order at the latest Remove, including those that had no card, but not any played
  // since.
  order: List<Text> = [],
}

Ledger is Json

fn Ledger.play_count(self, code: Str) -> Int { @plays.get(code) else 0 }

pub fn Ledger.count_play(edit self, code: Str) {
  @plays[code] = @play_count(code) + 1
  @order.retain(it => it != code)
}

// A card that another tab removed isn't drawn, but has its place in case that tab undoes it.
pub type Showing = card(SavedCard) | note(SavedCard) | nothing

// `play_count` is the yard's when its card was last seen.
pub data Row { code: Text, play_count: Int, showing: Showing }

// `undone` has each yard whose Undo was pressed in this tab, even if its row has since been
// forgotten.
pub type Listing { pub readonly rows: List<Row>, undone: Set<Text> = Set() }

pub fn Listing.new(shelf: Shelf, ledger: Ledger) -> Listing {
  rows =
    ledger.order.map(code => Row { code, play_count: ledger.play_count(code), showing: :nothing })
  Listing { rows }.following(shelf, ledger)
}

// The shelf's cards in its order, with each row that has no card still among its old neighbors.
pub fn Listing.following(self, shelf: Shelf, ledger: Ledger) -> Listing {
  on_shelf = Set.of(shelf.cards.map(it => it.code))

  // Play moves a card to the front, so its old row is forgotten, and any Undo with it.
  var unplaced = @rows.filter(it => ledger.play_count(it.code) <= it.play_count)

  // New cards come at the front, so the rows are placed from the back. `placed` has the new rows so
  // far, the last one first, and `unplaced` has the old rows that are still ahead of all those.
  var placed = List<Row>()
  for card in reverse shelf.cards {
    place = place_among(unplaced, card.code, on_shelf)
    placed.append(without_cards(unplaced[place..], on_shelf).reversed())
    placed.push(Row {
      code: card.code,
      play_count: ledger.play_count(card.code),
      showing: :card(card),
    })

    unplaced.truncate(place)
  }

  Listing { rows: without_cards(unplaced, on_shelf) + placed.reversed(), undone: @undone }
}

// How many of these rows stay ahead of this yard's card.
fn place_among(rows: [Row], code: Str, on_shelf: Set<Text>) -> Int {
  if rows.find_last_where(it => it.code == code) is some(own_row) { return own_row }

  // A card with no row is new, or has moved. It goes as far forward as it can, which is just behind
  // the cards that have yet to be placed, or at the very front if there are none.
  last_card = rows.find_last_where(it => on_shelf.has(it.code)) else return 0
  last_card + 1
}

// Those of the rows whose yards aren't on the shelf. One that still shows a card has just lost it
// in another tab.
fn without_cards(rows: [Row], on_shelf: Set<Text>) -> List<Row> {
  rows
    .filter(it => not on_shelf.has(it.code))
    .map(it => if it.showing is :card(_) { Row { ..it, showing: :nothing } } else { it })
}

pub fn Listing.leave_note(edit self, code: Str) {
  for edit row in @rows {
    if row.code == code and row.showing is :card(card) { row.showing = :note(card) }
  }
}

// The card that this yard's note stands for, and how many cards are ahead of it.
pub fn Listing.noted(self, code: Str) -> (SavedCard, Int)? {
  at = try @rows.find_where(it => it.code == code)
  :note(card) = @rows[at].showing else return none
  (card, @rows[..at].count(it => it.showing is :card(_)))
}

pub fn Listing.leave_blank(edit self, code: Str) { @undone.add(code) }

// What "Unfinished" has for a yard's unfinished game.
pub type Mention = card | blank | nothing

// A yard whose card is put back leaves a blank. If the list got shorter, it could scroll, and move
// the cards above.
pub fn Listing.mention(self, code: Str) -> Mention {
  if not @rows.any(it => it.code == code and it.showing is :card(_)) { return :card }
  if @undone.has(code) { :blank } else { :nothing }
}
