// The game that's being played, and everything that the player can do to it.
import ./game { Game }
import ./levels { levels }
import ./motion
import ./narration
import ./points { Fork }
import ./scene { Run }
import ./yard { Move, Yard }

pub var level = levels[0]
pub var game = Game(levels[0].puzzle)

// Why the player's latest step was refused.
pub var objection: Text? = none

// A hint lasts until the next move, whether or not that follows it.
pub var hint: Move? = none
pub var was_hinted = false

// How many cars "Pull out" takes.
pub var cut = 0

pub live message = @objection else commentary()

fn commentary() -> Text {
  if @hint is some(move) { return narration.directions(@game, move) }
  if @game.can_undo() { narration.situation(@game) } else { @level.advice }
}

pub fn switch_points(fork: Fork) {
  @game.switch_points(fork)
  if @game.is_pushed_in {
    @objection = "The points are locked until the engine pulls out."
  }
}

// If the engine is in another siding, it pulls out first.
pub fn go_to(siding: Int) {
  if siding != @game.siding() { pull_out(@cut) }
  @game.set_route(siding)
  push_in()
}

pub fn push_in() {
  if not @game.is_on_lead() { return }
  @objection = none
  @game.push_in()
  @cut = suggested_cut()
  run_from(@game.settled)
}

// Without a hint, the engine takes all that's coupled to it.
fn suggested_cut() -> Int {
  move = @hint else return @game.longest_pull()
  if move.siding == @game.siding() { move.count } else { @game.settled.train.size }
}

pub fn pull_out(count: Int) {
  if not @game.is_pushed_in { return }
  @objection = narration.objection(@game, count)
  before = @game.yard()
  if not @game.pull_out(count) { return }
  if count != before.train.size { @hint = none }
  run_from(before)
}

fn run_from(before: Yard) {
  motion.add(Run { before, after: @game.yard(), points: @game.points })
}

pub fn ask_for_hint() {
  if @game.is_cleared() { return }
  @hint = @game.best_move()
  @was_hinted = true
  @objection = none
  @cut = suggested_cut()
}

pub fn undo() {
  @game.undo()
  show_at_once()
}

pub fn restart() {
  @game = Game(@level.puzzle)
  @was_hinted = false
  show_at_once()
}

// Drops whatever was being said or shown about the yard as it was.
fn show_at_once() {
  motion.stop()
  @objection = none
  @hint = none
}
