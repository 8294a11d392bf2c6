// The cards and the names of built yards, as the browser keeps them.
import storage
import ./jobs { Job }
import ./layout { Layout }
import ./listing { Ledger }
import ./shelf { SavedCard, Shelf }

// These are only changed here and in removal.stet.
pub live shelf_slot = storage.slot("shelf", Shelf {})
pub live ledger_slot = storage.slot("ledger", Ledger {}, shows_notice: false)

pub live own_yards = @shelf_slot.value
pub live ledger = @ledger_slot.value

pub fn name_of(job: Job) -> Text { @own_yards.name(job.code()) else job.name() }

// This is empty unless it's a built yard that has been named.
pub fn given_name(job: Job) -> Text { @own_yards.name(job.code()) else "" }

pub fn take_name_from_link(job: Job, name: Str) {
  if job is not :own(_) { return }
  @shelf_slot.change(it => it.take_name_from_link(job.code(), shelf.shortened(name)))
}

pub fn keep_card(built: Layout, par: Int, name: Str) {
  @shelf_slot.change(it => it.keep(SavedCard.of(built, par), name))
  @ledger_slot.change(it => it.count_play(built.code()))
}

pub fn refresh_pars() {
  if @own_yards.cards.any(it => it.is_stale()) { @shelf_slot.change(it => it.refresh_pars()) }
}
