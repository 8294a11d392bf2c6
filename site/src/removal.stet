// Remove and its Undo, for as long as Yards is open in this tab.
import ./listing { Ledger, Listing }
import ./saved_shelf

pub helper removals() {
  pub var listing = Listing(saved_shelf.own_yards, saved_shelf.ledger)

  task follow_shelf {
    restart on saved_shelf.own_yards, saved_shelf.ledger

    @listing = @listing.following(saved_shelf.own_yards, saved_shelf.ledger)
  }

  // The card gives way to a note here, and comes off the shelf.
  pub fn remove(code: Str) {
    (shown, ledger) = (copy @listing, newest_ledger())
    @listing = saved_shelf.shelf_slot.change(shelf => {
      var newest = shown.following(shelf, ledger)
      newest.leave_note(code)
      shelf.remove_card(code)
      newest
    })

    // A tab that opens Yards later has to know where the note is too, or two Undos could swap
    // cards.
    order = @listing.rows.map(it => it.code)
    saved_shelf.ledger_slot.change(it => it.order = copy order)
  }

  // The card goes back where its note is. The note has gone if another tab has played its yard.
  pub fn undo(code: Str) {
    (shown, ledger) = (copy @listing, newest_ledger())
    saved_shelf.shelf_slot.change(shelf => {
      (card, place) = shown.following(shelf, ledger).noted(code) else return
      shelf.put_back(card, place)
    })

    @listing.leave_blank(code)
  }
}

// A tab that has slept may not have heard of the latest plays.
fn newest_ledger() -> Ledger {
  saved_shelf.ledger_slot.read_again()
  saved_shelf.ledger
}
