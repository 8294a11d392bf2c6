// The first version of the page kept a single game, whatever its yard.
import storage
import ./game { Bookmark, Game }
import ./jobs { Job }
import ./last_yard
import ./saved_games { SavedGame }

const slot_key = "bookmark"

live slot = storage.slot(slot_key, Bookmark {})

// Moves that game to its own yard, unless it would replace one that may be unfinished. If the
// browser has no room, it also stays where it was, for the next visit to try again.
pub fn adopt_its_game() {
  bookmark = copy @slot.found else return
  job = Job.parse(bookmark.code) else return
  fresh = Game.of(job) else return
  last_yard.set_latest(job)
  if not may_be_unfinished(saved_games.find(fresh)) {
    is_unfinished = may_be_unfinished(SavedGame.of(bookmark, fresh))
    if not saved_games.write(job, bookmark, is_unfinished) { return }
  }

  _ = Storage.set(:local, slot_key, none)
}

fn may_be_unfinished(saved: SavedGame) -> Bool {
  match saved {
    :missing => false
    :replayed(resumed) => resumed.is_unfinished()
    :unopenable => true
  }
}
