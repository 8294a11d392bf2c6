import ./helpers { trip }
import ./levels

fn numbered_game(number: Int) -> Game {
  Game.of(:numbered(number)) else panic("there's no such yard")
}

// The first level is "work shop _ | fire _ | house _".
fn first_game() -> Game { numbered_game(1) }

fn replay(moves: [Move]) -> Game? { first_game().resumed(Bookmark { code: "1", moves }) }

fn shunt(edit game: Game, siding: Int, count: Int) -> Bool {
  game.set_route(siding)
  game.push_in()
  game.pull_out(count)
}

test "looking into a siding and backing out again is free" {
  var game = first_game()
  expect shunt(edit game, 1, 1) and shunt(edit game, 2, 1)
  expect game.moves == [trip(1, 1)]
}

test "a long train can push into any siding, even a full one whose car won't couple" {
  // This level is "wind pipe | shell sea bag tail | _ | fish line".
  var game = numbered_game(12)
  expect shunt(edit game, 0, 2)
  siding = each(0..4)
  game.set_route(siding)
  game.push_in()
  expect game.yard().engine == :siding(siding) and game.yard().train == ["WIND", "PIPE"]
}

test "the engine can't pull cars from a siding that it hasn't pushed into" {
  var game = first_game()
  expect not game.pull_out(1)
}

test "undo takes back a push, and then a move" {
  var game = first_game()
  expect shunt(edit game, 1, 1)
  game.push_in()
  game.undo()
  expect game.is_on_lead() and game.settled.train == ["FIRE"]
  game.undo()
  expect game.settled == levels.numbered(1).puzzle.start and not game.can_undo()
}

test "undo takes back only the latest of several moves, and leads the points to its siding" {
  var game = first_game()
  expect shunt(edit game, 1, 1) and shunt(edit game, 2, 2) and shunt(edit game, 0, 4)
  game.undo()
  expect game.moves == [trip(1, 1), trip(2, 2)] and game.is_on_lead()
  game.undo()
  expect game.moves == [trip(1, 1)] and game.settled.train == ["FIRE"] and game.siding() == 2
}

test "a look can't be replayed as a move, wherever it comes" {
  var moves: List<Move> = [trip(1, 1), trip(2, 2)]
  at = each(0..=2)
  moves.insert(at, trip(0, at))
  expect replay(moves) is none
}

test "moves that break the rules can't be replayed" {
  expect replay([trip(1, 1), trip(2, 2)]) is not none
  expect replay([trip(2, 1), trip(1, 2)]) is none
}

test "a bookmark is refused if Restart couldn't have set its earlier game aside" {
  good = Bookmark { set_aside: Attempt { moves: [trip(1, 1)], was_hinted: false } }
  bad = each(
    Bookmark { ..good, moves: [trip(1, 1)] },
    Bookmark { ..good, was_hinted: true },
    Bookmark { set_aside: Attempt { moves: [trip(1, 3)], was_hinted: false } },
    Bookmark {
      set_aside: Attempt { moves: first_game().level.puzzle.solution, was_hinted: false },
    },
  )
  expect first_game().resumed(good) is not none and first_game().resumed(bad) is none
}

test "a bookmark is only resumed in its own yard, even if its moves would suit another" {
  moves: List<Move> = [trip(1, 1)]
  expect numbered_game(2).resumed(Bookmark { code: "2", moves })?.settled.train == ["TEA"]
  expect numbered_game(2).resumed(Bookmark { code: "1", moves }) is none
}

test "after any muddle, the best moves still clear the yard, and waste none" (
  level: u8,
  tries: List<(u8, u8)>,
) {
  var game = numbered_game(1 + Int(level) % levels.count)
  for (siding, count) in tries { _ = shunt(edit game, siding % 4, count % 4) }

  // hints.tests shows that the search's way is a shortest one.
  way = solver.solve(game.settled) else panic("there's no way out")
  for _ in way {
    move = game.take_hint() else panic("there's no hint")
    if game.is_pushed_in { game.undo() }
    expect shunt(edit game, move.siding, move.count)
  }

  expect game.is_cleared() and game.moves.size >= game.level.puzzle.par()
}
