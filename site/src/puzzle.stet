// A yard that may be offered to the player. A game can only begin from one of these.
import ./solver
import ./yard { Move, Yard }

pub type Puzzle { pub readonly start: Yard, pub readonly solution: List<Move> }
  // A yard is offered only after a way to clear it has been found.
  claim @start.is_cleared_by(@solution)
  claim @start.engine is :lead

pub fn Puzzle.of(take start: Yard) -> Puzzle? {
  solution = try solver.solve(start)
  Puzzle.checked(start, solution)
}

// Gives none unless these moves really do clear the yard.
pub fn Puzzle.checked(take start: Yard, take solution: List<Move>) -> Puzzle? {
  if start.engine is not :lead or not start.is_cleared_by(solution) { return none }
  Puzzle { start, solution }
}

// The fewest moves that will clear it.
pub fn Puzzle.par(self) -> Int { @solution.size }
