// One attempt at a puzzle: where the cars are, how the points lie, and the moves so far.
import ./points { Fork, Points }
import ./puzzle { Puzzle }
import ./solver
import ./words
import ./yard { Move, Place, Yard, played, shunts }

// `settled` is the yard as the latest move left it, even if the engine has pushed in since.
pub type Game {
  pub readonly puzzle: Puzzle,
  pub readonly moves: List<Move>,
  pub readonly settled: Yard,
  pub readonly points: Points,
  pub readonly is_pushed_in: Bool = false,
}
  // The cars only get anywhere by legal moves, and every one of those is counted.
  claim played(@puzzle.start, @moves) == @settled
  // The points always lead to one of this yard's sidings.
  claim @points.siding_count == @settled.sidings.size
  // Between moves the engine is on the lead, unless it has left, and then it can't push in.
  claim @settled.engine is :lead or (@settled.engine is :away and not @is_pushed_in)

pub fn Game.new(puzzle: Puzzle) -> Game {
  claim result.puzzle == puzzle and result.moves.is_empty() and not result.is_pushed_in

  Game { puzzle, moves: [], settled: puzzle.start, points: Points(puzzle.start.sidings.size) }
}

// Gives none if one of the moves is against the rules or moves no car. The page saves neither.
pub fn Game.replay(puzzle: Puzzle, moves: [Move]) -> Game? {
  claim (result is none) == (played(puzzle.start, moves) is none)
  claim if result is some(game) {
    game.puzzle == puzzle and game.moves == moves and not game.is_pushed_in
  }

  Game { ..Game(puzzle), moves, settled: try puzzle.start.after(moves) }
}

pub fn Game.is_cleared(self) -> Bool { @settled.engine is :away }

pub fn Game.is_on_lead(self) -> Bool { @settled.engine is :lead and not @is_pushed_in }

pub fn Game.siding(self) -> Int { @points.siding() }

pub fn Game.row(self) -> List<Text> { @settled.row(@siding()) }

// The yard as the page draws it.
pub fn Game.yard(self) -> Yard {
  claim never panics except ["deep recursion"]
  claim result.engine == if @is_pushed_in { Place.siding(@siding()) } else { @settled.engine }
  claim result.train == @settled.train
  claim result.sidings.map(it => it.cars) == @settled.sidings.map(it => it.cars)

  var now = @settled
  if @is_pushed_in { now.push(@siding()) }
  now
}

pub fn Game.switch_points(edit self, fork: Fork) {
  claim if old @is_pushed_in { identical(self, old self) }
  claim identical(self, Game { ..old self, points: @points })

  if @is_on_lead() { @points.switch(fork) }
}

pub fn Game.set_route(edit self, siding: Int) {
  claim if old @is_pushed_in { identical(self, old self) }
  claim identical(self, Game { ..old self, points: @points })
  claim if @settled.engine is :lead and not @is_pushed_in and 0 <= siding < @settled.sidings.size {
    @siding() == siding
  }

  if @is_on_lead() { @points.lead_to(siding) }
}

// The engine can push anything, so nothing stops it unless it has already left the yard.
pub fn Game.push_in(edit self) {
  claim never panics
  claim @is_pushed_in == (old @settled.engine is not :away)
  claim identical(self, Game { ..old self, is_pushed_in: @is_pushed_in })

  if @is_on_lead() { @is_pushed_in = true }
}

// The most cars that the engine could pull out with.
pub fn Game.longest_pull(self) -> Int {
  // The engine is never trapped in a siding.
  claim @settled.allows(Move { siding: @siding(), count: result })

  words.coupled_count(@row())
}

// Returns false if the rules refuse. Coming out with the same train as went in isn't a move.
pub fn Game.pull_out(edit self, count: Int) -> Bool {
  claim never panics except ["deep recursion"]
  claim result == old (@is_pushed_in and @settled.allows(Move { siding: @siding(), count }))
  claim if result { @settled.train.size == count } else { identical(self, old self) }
  claim @puzzle == old @puzzle and @points == old @points
  spec trip = Move { siding: old @siding(), count }
  claim if result { shunts(trip, old @settled, @settled) and not @is_pushed_in }

  // A trip adds one move if it takes or leaves cars, and otherwise none.
  claim if @settled.train == old @settled.train {
    @moves == old @moves
  } else {
    @moves == old @moves + [trip]
  }

  move = Move { siding: @siding(), count }
  if not @is_pushed_in or not @settled.allows(move) { return false }
  if count != @settled.train.size {
    @moves.push(move)
    @settled = @puzzle.start.after(@moves) else panic("the move was allowed")
  }

  @is_pushed_in = false
  true
}

pub fn Game.can_undo(self) -> Bool { @is_pushed_in or not @moves.is_empty() }

// Takes back the push if the engine is in a siding, and otherwise the latest move.
pub fn Game.undo(edit self) {
  claim never panics except ["deep recursion"]
  claim @puzzle == old @puzzle and not @is_pushed_in
  claim if not old @is_pushed_in and (old @moves).last() is some(latest) {
    @moves + [latest] == old @moves and shunts(latest, @settled, old @settled)
  } else {
    identical(self, Game { ..old self, is_pushed_in: false })
  }

  if @is_pushed_in {
    @is_pushed_in = false
  } else if @moves.pop() is some(undone) {
    @settled = @puzzle.start.after(@moves) else panic("the earlier moves were legal")
    @points.lead_to(undone.siding)
  }
}

// The first move of a shortest way to finish from here.
pub fn Game.best_move(self) -> Move? { (try solver.solve(@settled)).first() }
