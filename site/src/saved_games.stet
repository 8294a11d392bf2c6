// Each yard's game, as the browser keeps it.
import json { Json }
import storage
import widgets/toasts
import ./game { Bookmark, Game }
import ./jobs { Job }

// What's saved for a yard. A game that this page can't read or replay may be a later version's.
pub type SavedGame = missing | replayed(Game) | unopenable

// Each yard's game has a key of its own, so that tabs in different yards never write the same one,
// and a game that can't be read costs no other.
const game_prefix = "game/"

// Making a yard can take a tenth of a second, so an entry says enough to be listed without that.
// The game that was played most recently has the highest `turn`.
data Entry { bookmark: Bookmark, is_unfinished: Bool, turn: Int }
Entry is Json

// This shows no notice if a save fails, since it would cover the one about the game.
live turn_slot = storage.slot("turn", 0, shows_notice: false)

// A game that the browser refused to save is held here, until another is saved in its yard.
data Unsaved { text: Text?, in_place_of: Text? }

var unsaved = Map<Text, Unsaved>()

// This goes up whenever another tab may have saved a game.
pub var outside_changes = 0

live other_tabs = storage.watch(game_prefix, on.outside_change: @outside_changes += 1)

// A tab that the browser has frozen doesn't hear what the others save.
task catch_up {
  loop {
    await Window.wait_for(["visibilitychange"])
    @outside_changes += 1
  }
}

// `current` is any game in the yard, so that the yard needn't be made again.
pub fn find(current: Game) -> SavedGame {
  text = text_at(key_of(current.job)) else return :missing
  entry = decoded(text) else return :unopenable
  SavedGame.of(entry.bookmark, current)
}

pub fn SavedGame.of(bookmark: Bookmark, current: Game) -> SavedGame {
  if current.resumed(bookmark) is some(resumed) { :replayed(resumed) } else { :unopenable }
}

// Each yard that has an unfinished game, with its number of moves, and the latest played first.
pub fn unfinished() -> Map<Job, Int> {
  var found = List<(Job, Entry)>()
  for key in Storage.keys(:local) + @unsaved.keys() {
    job = Job.parse(key.strip_prefix(game_prefix) else continue) else continue
    text = text_at(key_of(job)) else continue
    if decoded(text) is some(entry) and entry.is_unfinished { found.push((job, entry)) }
  }

  found.sort_by(((_, entry)) => entry.turn)
  Map.of(found.reversed(), ((job, entry)) => (job, entry.bookmark.moves.size))
}

pub fn keep(game: Game) { _ = write(game.job, game.bookmark(), game.is_unfinished()) }

// Returns false if the browser refuses, which the player is told once for each yard.
pub fn write(job: Job, latest: Bookmark, is_unfinished: Bool) -> Bool {
  key = key_of(job)
  @turn_slot.change(it => it += 1)
  entry = Entry { bookmark: latest, is_unfinished, turn: @turn_slot.value }
  is_empty = latest == Bookmark { code: job.code() }
  text: Text? = if is_empty { none } else { json.encode(entry) }
  was_saved = @unsaved.swap_remove(key) is none
  if Storage.set(:local, key, text) { return true }
  @unsaved[key] = Unsaved { text, in_place_of: Storage.get(:local, key) }
  if was_saved {
    toasts.show("This browser couldn't save your game, so a reload would lose it.", kind: :warning)
  }

  false
}

fn key_of(job: Job) -> Text { game_prefix + job.code() }

fn text_at(key: Str) -> Text? {
  stored = Storage.get(:local, key)
  if @unsaved.get(key) is some(held) and held.in_place_of == stored { held.text } else { stored }
}

fn decoded(text: Str) -> Entry? {
  json.decode_saved<Entry>(text) catch _ { none }
}
