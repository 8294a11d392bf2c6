// One attempt at a yard: where the cars are, how the points lie, and all that its score depends on.
import json { Json }
import ./jobs { Job }
import ./levels { Level }
import ./points { Fork, Points, is_switched }
import ./solver
import ./words
import ./yard { Move, Place, Yard, is_arranged_like, played, shunts, stays_in_step }

// An unfinished game that Restart has set aside, for Undo to bring back.
pub data Attempt { moves: List<Move>, was_hinted: Bool }
Attempt is Json

// `settled` is the yard as the latest trip left it, even if the engine has pushed in since. A look
// isn't among the moves, though it may have shoved a siding's cars further in.
pub type Game {
  pub readonly job: Job,
  pub readonly level: Level,
  pub readonly moves: List<Move>,
  pub readonly settled: Yard,
  pub readonly points: Points,
  pub readonly is_pushed_in: Bool = false,
  pub readonly was_hinted: Bool = false,
  pub readonly set_aside: Attempt? = none,
}
  // The yard that's being played, and so its par, is the one that the job names.
  claim @job.level() == @level
  // The cars only get anywhere by legal moves, and every one of those is counted.
  claim played(@level.puzzle.start, @moves) is some(counted) and is_arranged_like(@settled, counted)
  // The points always lead to one of this yard's sidings.
  claim @points.siding_count == @settled.sidings.size
  // Between moves the engine is on the lead, unless it has left, and then it can't push in.
  claim @settled.engine is :lead or (@settled.engine is :away and not @is_pushed_in)
  // The offer to undo a Restart ends at the next move or hint, so taking it up never costs either.
  claim if @set_aside is some(earlier) {
    @moves.is_empty()
      and not @was_hinted
      and played(@level.puzzle.start, earlier.moves)?.engine == :lead
  }
  // A game stays in its own yard, and never forgets a hint.
  claim every method { @job == old @job and (@was_hinted or not old @was_hinted) }

// Gives none unless this job has a yard that can be cleared.
pub fn Game.of(job: Job) -> Game? {
  claim (result is none) == (job.level() is none)
  claim if result is some(game) {
    game.job == job and is_fresh(game) and game.set_aside is none
  }

  fresh(job, try job.level())
}

// The same yard from the beginning, with nothing for Undo to bring back.
pub fn Game.afresh(self) -> Game {
  claim result.job == @job and is_fresh(result) and result.set_aside is none

  fresh(@job, @level)
}

// A second Restart has nothing of its own to set aside, and so keeps what the first did.
pub fn Game.restarted(self) -> Game {
  claim result.job == @job and is_fresh(result)
  claim if @moves.is_empty() and not @was_hinted { result.set_aside == @set_aside }
  claim if @settled.engine is :away { result.set_aside is none }

  if not @is_unfinished() { return Game { ..fresh(@job, @level), set_aside: @set_aside } }
  Game { ..fresh(@job, @level), set_aside: Attempt { moves: @moves, was_hinted: @was_hinted } }
}

pub spec fn is_fresh(game: Game) -> Bool {
  game.moves.is_empty()
    and not game.is_pushed_in
    and not game.was_hinted
    and stands_as_counted(game)
}

// Every car is exactly where the counted moves alone put it, whatever a look may have shoved.
spec fn stands_as_counted(game: Game) -> Bool {
  played(game.level.puzzle.start, game.moves) == game.settled
}

fn fresh(job: Job, level: Level) -> Game {
  proved require job.level() == level

  start = level.puzzle.start
  Game { job, level, moves: [], settled: start, points: Points(start.sidings.size) }
}

// Only a game's moves are kept, so that it's rebuilt under the rules when it's read.
pub data Bookmark {
  code: Text = "1",
  moves: List<Move> = [],
  was_hinted: Bool = false,
  set_aside: Attempt? = none,
}

Bookmark is Json

pub fn Game.bookmark(self) -> Bookmark {
  Bookmark { code: @job.code(), moves: @moves, was_hinted: @was_hinted, set_aside: @set_aside }
}

// Gives none if the bookmark is another yard's, or if one of its moves is against the rules or
// moves no car, or if Restart couldn't have left it so. The page saves no such bookmark.
pub fn Game.resumed(self, bookmark: Bookmark) -> Game? {
  claim if result is some(game) {
    game.job == @job and game.bookmark() == bookmark and not game.is_pushed_in
  }

  claim if result is some(game) { stands_as_counted(game) }

  if bookmark.code != @job.code() { return none }
  settled = try @level.puzzle.start.after(bookmark.moves)
  if bookmark.set_aside is some(earlier) {
    if not bookmark.moves.is_empty() or bookmark.was_hinted { return none }
    if @level.puzzle.start.after(earlier.moves)?.engine != :lead { return none }
  }

  Game {
    ..fresh(@job, @level),
    moves: bookmark.moves,
    settled,
    was_hinted: bookmark.was_hinted,
    set_aside: bookmark.set_aside,
  }
}

// A bookmark always brings back the moves, the cars and the hint, when its yard is opened again.
pub proof fn carries_on(left: Game, opened: Game) {
  require left.job == opened.job
  claim opened.resumed(left.bookmark()) is some(later)
    and later.moves == left.moves
    and is_arranged_like(later.settled, left.settled)
    and later.was_hinted == left.was_hinted
    and later.set_aside == left.set_aside
}

pub fn Game.is_cleared(self) -> Bool { @settled.engine is :away }

pub fn Game.is_unfinished(self) -> Bool {
  (@was_hinted or not @moves.is_empty()) and not @is_cleared()
}

pub fn Game.is_on_lead(self) -> Bool { @settled.engine is :lead and not @is_pushed_in }

pub fn Game.siding(self) -> Int { @points.siding() }

pub fn Game.row(self) -> List<Text> { @settled.row(@siding()) }

// The yard as the page draws it.
pub fn Game.yard(self) -> Yard {
  claim never panics except ["deep recursion"]
  claim result.engine == if @is_pushed_in { Place.siding(@siding()) } else { @settled.engine }
  claim result.train == @settled.train
  claim result.sidings.map(it => it.cars) == @settled.sidings.map(it => it.cars)
  claim if not @is_pushed_in { result == @settled }

  var now = @settled
  if @is_pushed_in { now.push(@siding()) }
  now
}

pub fn Game.switch_points(edit self, fork: Fork) {
  claim if old @is_pushed_in { identical(self, old self) }
  claim identical(self, Game { ..old self, points: @points })
  claim if @settled.engine is :lead and not @is_pushed_in {
    is_switched(fork, old @points, @points)
  }

  if @is_on_lead() { @points.switch(fork) }
}

pub fn Game.set_route(edit self, siding: Int) {
  claim if old @is_pushed_in { identical(self, old self) }
  claim identical(self, Game { ..old self, points: @points })
  claim if @settled.engine is :lead and not @is_pushed_in and 0 <= siding < @settled.sidings.size {
    @siding() == siding
  }

  if @is_on_lead() { @points.lead_to(siding) }
}

// The engine can push anything, so nothing stops it unless it has already left the yard.
pub fn Game.push_in(edit self) {
  claim never panics
  claim @is_pushed_in == (old @settled.engine is not :away)
  claim identical(self, Game { ..old self, is_pushed_in: @is_pushed_in })

  if @is_on_lead() { @is_pushed_in = true }
}

// The most cars that the engine could pull out with.
pub fn Game.longest_pull(self) -> Int {
  // The engine is never trapped in a siding.
  claim @settled.allows(Move { siding: @siding(), count: result })

  words.coupled_count(@row())
}

// Returns false if the rules refuse. Coming out with the same train as went in isn't a move.
pub fn Game.pull_out(edit self, count: Int) -> Bool {
  claim never panics except ["deep recursion"]
  claim result == old (@is_pushed_in and @settled.allows(Move { siding: @siding(), count }))
  claim if result { @settled.train.size == count } else { identical(self, old self) }
  claim @was_hinted == old @was_hinted and @points == old @points
  spec trip = Move { siding: old @siding(), count }
  claim if result { shunts(trip, old @settled, @settled) and not @is_pushed_in }

  // The cars that are left behind stay where the push put them.
  claim every i, siding in (old @yard()).sidings { @yard().sidings[i].slack == siding.slack }

  // A trip adds one move if it takes or leaves cars. Otherwise it's a look, which costs nothing.
  claim if @settled.train == old @settled.train {
    @moves == old @moves and @set_aside == old @set_aside
  } else {
    @moves == old @moves + [trip]
  }

  move = Move { siding: @siding(), count }
  if not @is_pushed_in or not @settled.allows(move) { return false }
  var next = @settled
  next.push(move.siding)
  next.pull(move)
  proof stays_in_step(@level.puzzle.start, @moves, move, @settled, next)
  if count != @settled.train.size {
    @moves.push(move)
    @set_aside = none
  }

  @settled = next
  @is_pushed_in = false
  true
}

pub fn Game.can_restart(self) -> Bool { @is_pushed_in or not @moves.is_empty() or @was_hinted }

pub fn Game.can_undo(self) -> Bool {
  @is_pushed_in or not @moves.is_empty() or @set_aside is not none
}

// Takes back the push if the engine is in a siding, and otherwise the latest move or Restart.
pub fn Game.undo(edit self) {
  claim never panics except ["deep recursion"]
  claim not @is_pushed_in
  claim if not old @is_pushed_in and old @set_aside is some(earlier) {
    @moves == earlier.moves
      and @was_hinted == earlier.was_hinted
      and @set_aside is none
      and stands_as_counted(self)
  } else if not old @is_pushed_in and (old @moves).last() is some(latest) {
    @moves + [latest] == old @moves
      and @was_hinted == old @was_hinted
      and @set_aside is none
      and stands_as_counted(self)
      and played(@level.puzzle.start, old @moves) is some(counted)
      and shunts(latest, @settled, counted)
  } else {
    identical(self, Game { ..old self, is_pushed_in: false })
  }

  if @is_pushed_in {
    @is_pushed_in = false
  } else if @set_aside.take() is some(earlier) {
    @settled = @level.puzzle.start.after(earlier.moves) else panic("those moves were legal")
    @moves = earlier.moves
    @was_hinted = earlier.was_hinted
  } else if @moves.pop() is some(latest) {
    @settled = @level.puzzle.start.after(@moves) else panic("the earlier moves were legal")
    @points.lead_to(latest.siding)
  }
}

// Restart never loses an unfinished game, since Undo brings it back.
pub proof fn restart_can_be_undone(left: Game) {
  require left.settled.engine is not :away and (left.was_hinted or left.moves.size > 0)
  claim undone(left.restarted()).moves == left.moves
  claim undone(left.restarted()).was_hinted == left.was_hinted
}

spec fn undone(game: Game) -> Game {
  var later = game
  later.undo()
  later
}

// The first move of a shortest way to finish from here, or none if the train has left.
pub fn Game.take_hint(edit self) -> Move? {
  claim identical(self, Game { ..old self, was_hinted: true, set_aside: none })

  @was_hinted = true
  @set_aside = none
  way = solver.solve(@settled) else panic("every move can be reversed, so there's always a way")
  way.first()
}
