// The yard that's being built, and everything that the player can do to it. Nothing here can
// reach a game.
import json { Json }
import storage
import extra/undo
import ./changes { Berth, Change, first_draft }
import ./layout { Layout }
import ./narration
import ./shelf { max_name_size }
import ./verdict { Verdict }

data Draft { code: Text, name: Text }
Draft is Json

live slot = storage.slot(
  "draft",
  Draft { code: first_draft.code(), name: "" },
  on.outside_change: forget_history(),
)

live code = @slot.value.code

pub live layout = Layout.parse(@code) else first_draft
pub live name = @slot.value.name

// This is worked out before the layout is drawn, so it's never that of an earlier one.
pub live verdict = Verdict.of(@layout)

pub var is_open = false

// Why the latest edit was refused.
pub var objection: Text? = none

var history = undo.History<Draft>.new()
pub live can_undo = @history.can_undo()

// A run of typing in the name is one step for Undo.
var is_naming = false

// The siding that new cars go to, which is the last one if the one that was pressed has gone.
var pressed_siding = 0
pub live siding = min(@pressed_siding, @layout.tracks.size - 1)

// The car that has been picked up, to be moved or removed. Any other edit lets go of it.
pub var held: Text? = none

pub fn open() {
  @is_open = true
  @pressed_siding = 0
  let_go()
}

pub fn close() { @is_open = false }

// A full siding is nearly all cars, so pressing one of those chooses it too.
pub fn pick_up(car: Str) {
  @held = car
  choose_siding(berth_of(car).siding)
}

pub fn let_go() {
  @held = none
  @objection = none
}

// With a car in hand, this puts it behind the siding's other cars.
pub fn press_siding(index: Int) {
  if @held is some(car) {
    move_car(car, Berth { siding: index, place: @layout.tracks[index].cars.size })
  } else {
    choose_siding(index)
  }
}

fn choose_siding(index: Int) {
  @pressed_siding = index
  @objection = none
}

// Returns false, and says why, if the edit is refused.
pub fn make(change: Change) -> ignorable Bool {
  next = changes.changed(@layout, change) catch fault {
    @objection = narration.refusal(fault, @layout)
    return false
  }

  replace_with(next, @name)
  true
}

pub fn add_siding() {
  if make(:add_siding) { choose_siding(@layout.tracks.size - 1) }
}

pub fn berth_of(car: Str) -> Berth {
  changes.berth_of(@layout, car) else panic("that car isn't in the draft")
}

pub fn move_car(car: Text, to: Berth) -> ignorable Bool { make(:move_car(berth_of(car), to)) }

pub fn remove_car(car: Text) { make(:remove_car(berth_of(car))) }

pub fn replace_with(next: Layout, next_name: Str) {
  let_go()
  if next == @layout and next_name == @name { return }
  @history.record(@slot.value)
  @is_naming = false
  @slot.set(Draft { code: next.code(), name: next_name })
}

pub fn rename(typed: Str) {
  let_go()
  if typed.char_count() > max_name_size {
    @objection = "A name can have at most {max_name_size} characters."
    return
  }

  if not @is_naming { @history.record(@slot.value) }
  @is_naming = true
  @slot.set(Draft { code: @code, name: typed })
}

pub fn take_back() {
  var earlier = copy @slot.value
  if @history.undo(edit earlier) { @slot.set(earlier) }
  @is_naming = false
  let_go()
}

// Undo would otherwise throw away what another tab has built.
fn forget_history() {
  @history.clear()
  @is_naming = false
  let_go()
}
