// The game that's being played, and everything that the player can do to it.
import router
import widgets/toasts
import ./game { Bookmark, Game }
import ./jobs { Job }
import ./last_yard
import ./logbook
import ./motion
import ./narration
import ./one_game_page
import ./points { Fork }
import ./saved_games
import ./saved_shelf
import ./saved_stars
import ./scene { Run }
import ./yard { Move, Yard }

pub var game = Game.of(:numbered(1)) else panic("there's no first yard")
pub live job = @game.job
pub live level = @game.level
pub live name = saved_shelf.name_of(@job)

// Whether the yard has a saved game that this page can't replay, and so is shown from the
// beginning.
pub var has_unopened_game = false

// Why the player's latest step was refused.
pub var objection: Text? = none

// A hint lasts until the next move, whether or not that follows it.
pub var hint: Move? = none

// How many cars "Pull out" takes.
pub var cut = 0

pub live message = @objection else commentary()
pub live stars = logbook.stars_earned(@game)

// A yard that the address names comes before the one that was last chosen or played.
task resume {
  one_game_page.adopt_its_game()
  code = router.query("yard") else last_yard.latest_code
  if not load(code) {
    toasts.show(narration.bad_link(code), kind: :warning)
    _ = load(last_yard.latest_code)
    show_address()
  } else if router.query("yard") is not none and router.query("name") is some(given) {
    saved_shelf.take_name_from_link(@job, given)
  }

  // A reload still shows the waybill, but a link to a yard that was cleared and left doesn't.
  carry_on(even_if_cleared: last_yard.was_last_in(@job))
}

// A tab keeps up with what another does in its yard, or it would save older moves over that.
task follow_other_tabs {
  restart on saved_games.outside_changes

  latest = read_saved_game()
  if latest.bookmark() == @game.bookmark() { return }
  @game = latest
  show_at_once()
}

// Returns false, and changes nothing, unless the code names a yard that can be cleared.
fn load(code: Str) -> Bool {
  named = Job.parse(code) else return false
  @game = Game.of(named) else return false
  true
}

// Gives the game to show for what's saved in this yard, and puts the warning up or takes it down.
fn read_saved_game() -> Game {
  found = saved_games.find(@game)
  @has_unopened_game = found is :unopenable
  match found {
    :replayed(resumed) => resumed
    :missing | :unopenable => @game.afresh()
  }
}

// Takes up the saved game of the yard that was just loaded. A cleared one is dropped for every tab.
fn carry_on(even_if_cleared: Bool = false) {
  latest = read_saved_game()
  if even_if_cleared or not latest.is_cleared() { @game = latest } else { saved_games.keep(@game) }
  last_yard.set_tab_yard(@job)
}

// An unfinished game in the chosen yard carries on, and a cleared yard starts afresh.
pub fn open(chosen: Job) {
  if chosen != @job or @game.is_cleared() {
    if not load(chosen.code()) {
      toasts.show("No way was found to clear that yard. Please try another.", kind: :warning)
      return
    }

    carry_on()
    show_at_once()
  }

  last_yard.set_latest(@job)
  show_address()
}

fn show_address() { router.replace(@job.link(saved_shelf.given_name(@job))) }

pub fn open_next() { open(@job.next(Random.below(jobs.seed_count))) }

// A step that changed nothing, such as a look, doesn't count as playing the yard.
fn save_if_changed(earlier: Bookmark) {
  if @game.bookmark() == earlier { return }
  saved_games.keep(@game)
  @has_unopened_game = false
  last_yard.set_latest(@job)
  if @game.is_cleared() { saved_stars.record(@game) }
}

fn commentary() -> Text {
  if @hint is some(move) { return narration.directions(@game, move) }
  if @game.can_undo() { narration.situation(@game) } else { @level.advice }
}

pub fn switch_points(fork: Fork) {
  @game.switch_points(fork)
  if @game.is_pushed_in {
    @objection = "The points are locked until the engine pulls out."
  }
}

// If the engine is in another siding, it pulls out first.
pub fn go_to(siding: Int) {
  if siding != @game.siding() { pull_out(@cut) }
  @game.set_route(siding)
  push_in()
}

// Moves the cut along the train if the engine is in a siding, and otherwise moves the route.
pub fn step(change: Int) {
  siding = @game.siding()
  @objection = none
  if @game.is_pushed_in {
    if @game.settled.allows(Move { siding, count: @cut + change }) { @cut += change }
  } else if 0 <= siding + change < @game.settled.sidings.size {
    @game.set_route(siding + change)
  }
}

// What the main button does.
pub fn drive() {
  if @game.is_cleared() {
    open_next()
  } else if @game.is_pushed_in {
    pull_out(@cut)
  } else {
    push_in()
  }
}

pub fn push_in() {
  if not @game.is_on_lead() { return }
  @objection = none
  @game.push_in()
  @cut = suggested_cut()
  run_from(@game.settled)
}

// Without a hint, the engine takes all that's coupled to it.
fn suggested_cut() -> Int {
  move = @hint else return @game.longest_pull()
  if move.siding == @game.siding() { move.count } else { @game.settled.train.size }
}

pub fn pull_out(count: Int) {
  if not @game.is_pushed_in { return }
  @objection = narration.objection(@game, count)
  (before, earlier) = (@game.yard(), @game.bookmark())
  if not @game.pull_out(count) { return }
  if count != before.train.size { @hint = none }
  run_from(before)
  save_if_changed(earlier)
}

fn run_from(before: Yard) {
  motion.add(Run { before, after: @game.yard(), points: @game.points })
}

pub fn ask_for_hint() {
  if @game.is_cleared() { return }
  earlier = @game.bookmark()
  @hint = @game.take_hint()
  @objection = none
  @cut = suggested_cut()
  save_if_changed(earlier)
}

pub fn undo() {
  earlier = @game.bookmark()
  @game.undo()
  show_at_once()
  save_if_changed(earlier)
}

pub fn restart() {
  earlier = @game.bookmark()
  @game = @game.restarted()
  show_at_once()
  save_if_changed(earlier)
}

// Drops whatever was being said or shown about the yard as it was.
fn show_at_once() {
  motion.stop()
  @objection = none
  @hint = none
}
