// What one tab shows under "Your yards" while Yards is open: the shelf's cards, and a note in place
// of each that was removed here.
import json { Json }
import ./shelf { Card, Shelf }

// How often Play has kept each yard, so that even a tab that slept through one can tell. It's no
// part of the shelf, since an older page's tab won't save a value with a field that it doesn't
// know.
pub data Plays { counts: Map<Text, Int> = Map() }
Plays is Json

fn Plays.count(self, code: Str) -> Int { @counts.get(code) else 0 }

pub fn Plays.add(edit self, code: Str) { @counts[code] = @count(code) + 1 }

// A card that another tab removed isn't drawn, but has its place in case that tab undoes it.
pub type Showing = card | note | nothing

// `play_count` is the yard's when its card was last seen.
pub data Row { card: Card, play_count: Int, showing: Showing }

pub data Listing { rows: List<Row> = [] }

// The shelf's cards in its order, with each row that has no card still among its old neighbors.
pub fn Listing.following(self, shelf: Shelf, plays: Plays) -> Listing {
  on_shelf = Set.of(shelf.cards.map(it => it.code))

  // Play moves a card to the front, so its old row is forgotten, and any Undo with it.
  var earlier = @rows.filter(it => plays.count(it.card.code) <= it.play_count), rows = List<Row>()

  // New cards come at the front, so the two lists are matched from the back.
  for card in reverse shelf.cards {
    own_row = earlier.find_last_where(it => it.card.code == card.code)
    last_card = earlier.find_last_where(it => on_shelf.has(it.card.code))
    from = own_row else last_card.map(it => it + 1) else 0
    rows.append(without_cards(earlier[from..], on_shelf).reversed())
    rows.push(Row { card, play_count: plays.count(card.code), showing: :card })
    earlier.truncate(from)
  }

  Listing { rows: without_cards(earlier, on_shelf) + rows.reversed() }
}

fn without_cards(rows: [Row], on_shelf: Set<Text>) -> List<Row> {
  rows
    .filter(it => not on_shelf.has(it.card.code))
    .map(it => Row { ..it, showing: if it.showing == :note { :note } else { :nothing } })
}

// Takes a yard's card off the shelf, and gives the listing with a note in its place.
pub fn Listing.remove(self, code: Str, edit shelf: Shelf, plays: Plays) -> Listing {
  var next = @following(shelf, plays)
  for edit row in next.rows {
    if row.card.code == code and row.showing == :card { row.showing = :note }
  }

  shelf.remove_card(code)
  next
}

// Puts a card back where its note is, unless another tab has played its yard since.
pub fn Listing.undo(self, code: Str, edit shelf: Shelf, plays: Plays) {
  rows = @following(shelf, plays).rows
  at = rows.find_where(it => it.card.code == code and it.showing == :note) else return
  shelf.put_back(rows[at].card, rows[..at].count(it => it.showing == :card))
}
