// What the browser keeps between visits.
import json { Json }
import storage
import widgets/toasts
import ./backup
import ./game { Bookmark, Game }
import ./jobs { Job }
import ./layout { Layout }
import ./listing { Ledger, Listing }
import ./logbook { Logbook }
import ./shelf { Card, Shelf }

// Each yard's game has a key of its own, so that tabs in different yards never write the same one,
// and a game that can't be read costs no other.
const game_prefix = "game/"

// Making a yard can take a tenth of a second, so an entry says enough to be listed without that.
// The game that was played most recently has the highest `turn`.
data Entry { bookmark: Bookmark, is_unfinished: Bool, turn: Int }
Entry is Json

live logbook_slot = storage.slot("logbook", Logbook {})
live shelf_slot = storage.slot("shelf", Shelf {})
live ledger_slot = storage.slot("ledger", Ledger {}, shows_notice: false)
live muted_slot = storage.slot("muted", false)

// These show no notice if a save fails, since it would cover the one about the game.
live latest_slot = storage.slot("latest", "1", shows_notice: false)
live turn_slot = storage.slot("turn", 0, shows_notice: false)
live tab_slot = storage.slot("yard", "", area: :session, shows_notice: false)

// The one-game page kept its game here.
live old_slot = storage.slot("bookmark", Bookmark {})

pub live is_muted = @muted_slot.value
pub live log = @logbook_slot.value.joined(backup.known)
pub live own_yards = @shelf_slot.value
pub live ledger = @ledger_slot.value

// The code of the yard that was last chosen or played, in any tab.
pub live latest_code = @latest_slot.value

// The code of the yard that this tab was last in.
pub live tab_code = @tab_slot.value

// This goes up whenever another tab may have saved a game.
pub var outside_changes = 0

live other_tabs = storage.watch(game_prefix, on.outside_change: @outside_changes += 1)

// A tab that the browser has frozen doesn't hear what the others save.
task catch_up {
  loop {
    await Window.wait_for(["visibilitychange"])
    @outside_changes += 1
  }
}

// The pre-backup page knows only the slot, so what it saves there is backed up too.
task back_up {
  restart on @logbook_slot.value

  backup.merge(@logbook_slot.value)
}

pub fn record(game: Game) { @logbook_slot.change(it => it.record(game)) }

pub fn name_of(job: Job) -> Text { @own_yards.name(job.code()) else job.name() }

// This is empty unless it's a built yard that has been named.
pub fn given_name(job: Job) -> Text { @own_yards.name(job.code()) else "" }

pub fn take_name_from_link(job: Job, name: Str) {
  if job is not :own(_) { return }
  @shelf_slot.change(it => it.take_name_from_link(job.code(), shelf.shortened(name)))
}

pub fn keep_card(built: Layout, par: Int, name: Str) {
  @shelf_slot.change(it => it.keep(Card.of(built, par), name))
  @ledger_slot.change(it => it.count_play(built.code()))
}

pub fn refresh_pars() {
  if @own_yards.cards.any(it => it.is_stale()) { @shelf_slot.change(it => it.refresh_pars()) }
}

fn newest_ledger() -> Ledger {
  @ledger_slot.read_again()
  @ledger
}

pub fn remove_card(job: Job, shown: Listing) -> Listing {
  newest = newest_ledger()
  next = @shelf_slot.change(it => shown.remove(job.code(), edit it, newest))
  @ledger_slot.change(it => it.order = next.rows.map(row => row.code))
  next
}

pub fn put_card_back(job: Job, shown: Listing) {
  newest = newest_ledger()
  @shelf_slot.change(it => shown.undo(job.code(), edit it, newest))
}

pub fn set_latest(job: Job) { @latest_slot.set(job.code()) }

pub fn set_tab_yard(job: Job) { @tab_slot.set(job.code()) }

pub fn toggle_sound() { @muted_slot.set(not @is_muted) }

fn key_of(job: Job) -> Text { game_prefix + job.code() }

// A game that the browser refused to save is held here, until another is saved in its yard.
data Unsaved { text: Text?, in_place_of: Text? }

var unsaved = Map<Text, Unsaved>()

fn text_at(key: Str) -> Text? {
  stored = Storage.get(:local, key)
  if @unsaved.get(key) is some(held) and held.in_place_of == stored { held.text } else { stored }
}

fn decoded(text: Str) -> Entry? { json.decode_saved<Entry>(text) catch _ { none } }

// What's saved for a yard. A game that this page can't read or replay may be a later version's.
pub type SavedGame = missing | replayed(Game) | unopenable

// Here and in `find`, `current` is any game in that yard, which saves making the yard again.
fn SavedGame.of(bookmark: Bookmark, current: Game) -> SavedGame {
  :replayed(current.resumed(bookmark) else return :unopenable)
}

fn SavedGame.may_be_unfinished(self) -> Bool {
  match self {
    :missing => false
    :replayed(game) => game.is_unfinished()
    :unopenable => true
  }
}

pub fn find(current: Game) -> SavedGame {
  text = text_at(key_of(current.job)) else return :missing
  entry = decoded(text) else return :unopenable
  SavedGame.of(entry.bookmark, current)
}

// Each yard that has an unfinished game, with its number of moves, and the latest played first.
pub fn unfinished() -> Map<Job, Int> {
  var found = List<(Job, Entry)>()
  for key in Storage.keys(:local) + @unsaved.keys() {
    job = Job.parse(key.strip_prefix(game_prefix) else continue) else continue
    text = text_at(key_of(job)) else continue
    if decoded(text) is some(entry) and entry.is_unfinished { found.push((job, entry)) }
  }

  found.sort_by(((_, entry)) => entry.turn)
  Map.of(found.reversed(), ((job, entry)) => (job, entry.bookmark.moves.size))
}

pub fn keep(game: Game) { _ = write(game.job, game.bookmark(), game.is_unfinished()) }

// Returns false if the browser refuses, which the player is told once for each yard.
fn write(job: Job, latest: Bookmark, is_unfinished: Bool) -> Bool {
  key = key_of(job)
  @turn_slot.change(it => it += 1)
  entry = Entry { bookmark: latest, is_unfinished, turn: @turn_slot.value }
  is_empty = latest == Bookmark { code: job.code() }
  text: Text? = if is_empty { none } else { json.encode(entry) }
  was_saved = @unsaved.swap_remove(key) is none
  if Storage.set(:local, key, text) { return true }
  @unsaved[key] = Unsaved { text, in_place_of: Storage.get(:local, key) }
  if was_saved {
    toasts.show("This browser couldn't save your game, so a reload would lose it.", kind: :warning)
  }

  false
}

// The one-game page's game moves to its yard's key, unless that would cost a game there.
pub fn adopt_old_game() {
  old_bookmark = copy @old_slot.found else return
  fresh = Game.of(Job.parse(old_bookmark.code) else return) else return
  set_latest(fresh.job)
  is_taken = find(fresh).may_be_unfinished()
  is_unfinished = SavedGame.of(old_bookmark, fresh).may_be_unfinished()
  if not is_taken and not write(fresh.job, old_bookmark, is_unfinished) { return }
  _ = Storage.set(:local, "bookmark", none)
}
