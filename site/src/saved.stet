// What the browser keeps between visits.
import storage
import ./game { Bookmark, Game }
import ./logbook { Logbook }

live logbook_slot = storage.slot("logbook", Logbook {})
live bookmark_slot = storage.slot("bookmark", Bookmark {})
live muted_slot = storage.slot("muted", false)

pub live is_muted = @muted_slot.value
pub live log = @logbook_slot.value
pub live bookmark = @bookmark_slot.value

// A tab that the browser has frozen doesn't hear what the others save.
task catch_up {
  loop {
    await Window.wait_for(["visibilitychange"])
    @bookmark_slot.read_again()
  }
}

pub fn record(game: Game) { @logbook_slot.change(it => it.record(game)) }

pub fn set_bookmark(latest: Bookmark) { @bookmark_slot.set(latest) }

pub fn toggle_sound() { @muted_slot.set(not @is_muted) }
