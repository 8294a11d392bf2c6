// What the player has achieved, and how a cleared yard is scored.
import json { Json }
import ./game { Game }
import ./verdict { least_par_to_tick }
import ./words

pub type Stars = Int where 0 <= it <= 3

// The most moves that still earn two stars.
pub fn allowance(par: Int) -> Int { par + par.ceil_div(2) }

fn stars_for(moves: Int, par: Int, was_hinted: Bool) -> Stars {
  claim (result == 3) == (moves <= par and not was_hinted)
  claim result >= 1

  if moves <= par and not was_hinted { 3 } else if moves <= allowance(par) { 2 } else { 1 }
}

// A game earns nothing until its train has left.
pub fn stars_earned(game: Game) -> Stars {
  spec has_left = game.settled.engine is :away
  spec par = game.level.puzzle.solution.size
  claim (result >= 1) == has_left
  claim (result >= 2) == (has_left and 2 * game.moves.size <= 3 * par + 1)
  claim (result == 3) == (has_left and game.moves.size <= par and not game.was_hinted)

  if not game.is_cleared() { return 0 }
  stars_for(game.moves.size, game.level.puzzle.par(), game.was_hinted)
}

// `stars` is keyed by a job's code. `delivered` has each compound that has left in a whole train.
pub data Logbook { stars: Map<Text, Stars> = Map(), delivered: Set<Text> = Set() }
Logbook is Json

pub fn Logbook.best(self, code: Str) -> Stars {
  claim if @stars.has(code) { @stars.get(code) == result } else { result == 0 }

  @stars.get(code) else 0
}

pub fn Logbook.joined(take self, other: Logbook) -> Logbook {
  // Nothing that either one has is lost, and nothing is made up.
  claim every code: Text { result.best(code) == max(@best(code), other.best(code)) }
  claim every compound: Text {
    result.delivered.has(compound) == (@delivered.has(compound) or other.delivered.has(compound))
  }

  var both = self
  for code, earned in other.stars { both.stars[code] = max(earned, both.best(code)) }

  for compound in other.delivered { both.delivered.add(compound) }

  both
}

pub fn Logbook.record(edit self, game: Game) {
  spec own = game.job.code()
  claim @best(own) == max(stars_earned(game), (old self).best(own))

  // Playing a yard badly never costs stars, there or anywhere else.
  claim every other, earned in old @stars { @best(other) >= earned }

  // Nobody gets credit for a yard that they haven't cleared.
  claim every other: Text { other == own or @stars.get(other) == (old @stars).get(other) }
  claim if game.settled.engine is not :away { identical(self, old self) }

  // A compound that has been delivered is never forgotten.
  claim every compound in old @delivered { @delivered.has(compound) }

  // A built yard that's easier than a small one ticks nothing, and any other ticks its whole train.
  spec is_too_easy = game.job is :own(_) and game.level.puzzle.solution.size < 7
  claim if is_too_easy { identical(@delivered, old @delivered) }
  claim if game.settled.engine is :away and not is_too_easy {
    every compound in words.spelled_by(game.settled.train) { @delivered.has(compound) }
  }

  if not game.is_cleared() { return }
  code = game.job.code()
  @stars[code] = max(stars_earned(game), @best(code))
  if game.job is :own(_) and game.level.puzzle.par() < least_par_to_tick { return }
  for compound in words.spelled_by(game.settled.train) { @delivered.add(compound) }
}
