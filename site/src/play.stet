// The game that's being played, and everything that the player can do to it.
import ./game { Game }
import ./levels { levels }
import ./motion
import ./narration
import ./points { Fork }
import ./scene { Run }
import ./yard { Yard }

pub var level = levels[0]
pub var game = Game(levels[0].puzzle)

// Why the player's latest step was refused.
pub var objection: Text? = none

pub live message = @objection else commentary()

fn commentary() -> Text {
  if @game.can_undo() { narration.situation(@game) } else { @level.advice }
}

pub fn switch_points(fork: Fork) {
  @game.switch_points(fork)
  if @game.is_pushed_in {
    @objection = "The points are locked until the engine pulls out."
  }
}

// If the engine is in another siding, it first pulls out with all that's coupled to it.
pub fn go_to(siding: Int) {
  if siding != @game.siding() { pull_out(@game.longest_pull()) }
  @game.set_route(siding)
  push_in()
}

pub fn push_in() {
  if not @game.is_on_lead() { return }
  @objection = none
  @game.push_in()
  run_from(@game.settled)
}

pub fn pull_out(count: Int) {
  if not @game.is_pushed_in { return }
  @objection = narration.objection(@game, count)
  before = @game.yard()
  if @game.pull_out(count) { run_from(before) }
}

fn run_from(before: Yard) {
  motion.add(Run { before, after: @game.yard(), points: @game.points })
}

pub fn undo() {
  motion.stop()
  @game.undo()
  @objection = none
}

pub fn restart() {
  motion.stop()
  @game = Game(@level.puzzle)
  @objection = none
}
