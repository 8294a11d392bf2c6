// Par and the hints, in the yards that are really offered, against a plain search.
import random
import ./game { Game }
import ./helpers { trip }
import ./jobs { Job }
import ./plain_search { distances, finishes, sketch }
import ./yard { Move, Yard }

// Each move that can be made, with the position that it leads to.
fn choices(from: Yard) -> List<(Move, Text)> {
  var found = List<(Move, Text)>()
  for siding in 0..from.sidings.size {
    for count in 0..=from.roster.size {
      move = trip(siding, count)
      if from.after([move]) is some(next) { found.push((move, sketch(next))) }
    }
  }

  found
}

fn make(edit game: Game, move: Move) {
  game.set_route(move.siding)
  game.push_in()
  expect game.pull_out(move.count)
}

fn distance(chart: Map<Text, Int>, position: Str) -> Int {
  chart.get(position) else panic("the plain search never reached this position")
}

fn driven_to(take game: Game, goal: Text) -> Game {
  chart = distances(game.settled, [goal])
  while sketch(game.settled) != goal {
    (move, _) = choices(game.settled).min_by(it => distance(chart, it.1)) else panic("it's jammed")
    make(edit game, move)
  }

  game
}

fn expect_shortest_hints(take game: Game, moves_left: Map<Text, Int>) {
  for _ in 0..distance(moves_left, sketch(game.settled)) {
    hint = game.take_hint() else panic("there's no hint")
    make(edit game, hint)
  }

  expect game.is_cleared()
}

test "par is the fewest moves, and the hints take a shortest way out of even the worst muddle" {
  set_time_limit(120s)
  made_up = "small-7 small-127 medium-42 large-0 2027-01-08 2027-01-12"
  codes = "1 2 3 4 5 6 7 8 9 10 11 12 {made_up}".split(' ').map(it => Text(it))
  code = codes[each(0..codes.size)]
  job = Job.parse(code) else panic("that isn't a code")
  var game = Game.of(job) else panic("there's no such yard")
  ways_out = finishes(game.settled)
  expect ways_out.values().min() == game.level.puzzle.par()
  moves_left = distances(game.settled, ways_out.keys())

  // A Map keeps its order, so the last position is as far from a finish as any.
  worst = moves_left.keys().last() else panic("there are no positions")
  expect_shortest_hints(driven_to(game, worst), moves_left)

  var rng = random.new(1)
  for step in 0..400 {
    if step % 50 == 0 { expect_shortest_hints(game, moves_left) }
    unfinished = choices(game.settled).filter(it => not ways_out.has(it.1))
    (move, _) = rng.choice(unfinished) else panic("it's jammed")
    make(edit game, move)
  }
}
