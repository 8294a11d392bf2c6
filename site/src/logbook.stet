// What the player has achieved, and how a cleared yard is scored.
import json { Json }

pub type Stars = Int where 0 <= it <= 3

// The most moves that still earn two stars.
pub fn allowance(par: Int) -> Int { par + par.ceil_div(2) }

pub fn stars_for(moves: Int, par: Int, was_hinted: Bool) -> Stars {
  claim (result == 3) == (moves <= par and not was_hinted)
  claim result >= 1

  if moves <= par and not was_hinted { 3 } else if moves <= allowance(par) { 2 } else { 1 }
}

// `stars` is keyed by a job's code. `delivered` has each compound that has left in a whole train.
pub data Logbook { stars: Map<Text, Stars> = Map(), delivered: Set<Text> = Set() }
Logbook is Json

pub fn Logbook.best(self, code: Str) -> Stars { @stars.get(code) else 0 }

pub fn Logbook.record(edit self, code: Str, stars: Stars, compounds: [Text]) {
  claim @best(code) == max(stars, old @best(code))

  // Playing a yard badly never costs stars, there or anywhere else.
  claim every other, earned in old @stars { @best(other) >= earned }

  @stars[code] = max(stars, @best(code))
  for compound in compounds { @delivered.add(compound) }
}
