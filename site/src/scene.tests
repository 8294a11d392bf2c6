import random
import ./game { Game }
import ./helpers { trip, yard_of }
import ./levels
import ./plan { Shape }
import ./yard { Move }

fn x_of(scene: Scene, word: Str) -> F64? {
  scene.cars.first_where(car => car.word == word)?.pose.x.round()
}

test "a standing car waits until the train reaches it, and is then shoved along" {
  before = yard_of("shop | fire _ _").after([trip(0, 1)]) else panic("refused")
  var after = before, points = Points(2)
  after.push(1)
  points.lead_to(1)
  plan = Plan(before, :wide)
  run = Run { before, after, points }

  // The sidings begin at 400, and each place is 104 long.
  expect x_of(Scene(plan, run, 0.0), "SHOP") == -86.0
  expect x_of(Scene(plan, run, 0.5), "FIRE") == 452.0
  expect x_of(Scene(plan, run, 1.0), "SHOP") == 452.0
  expect x_of(Scene(plan, run, 1.0), "FIRE") == 556.0
}

// The runs that the page shows for one trip.
fn runs_of(edit game: Game, move: Move) -> List<Run> {
  before = game.yard()
  game.set_route(move.siding)
  game.push_in()
  inside = game.yard()
  expect game.pull_out(move.count)
  [
    Run { before, after: inside, points: game.points },
    Run { before: inside, after: game.yard(), points: game.points },
  ]
}

fn poses(scene: Scene) -> List<Pose> { scene.cars.map(car => car.pose) + [scene.engine] }

fn gap(a: Pose, b: Pose) -> F64 { (a.x - b.x).hypot(a.y - b.y) }

fn expect_smooth(runs: [Run], plan: Plan) {
  for i in 1..runs.size {
    ended = poses(Scene(plan, runs[i - 1], 1.0))
    for j, pose in poses(Scene(plan, runs[i], 0.0)) { expect gap(pose, ended[j]) < 0.1 }
  }

  for run in runs {
    for step in 0..=10 {
      placed = poses(Scene(plan, run, F64(step) / 10.0))
      expect placed.size == plan.car_count + 1
      for j, pose in placed {
        expect placed[..j].all(it => gap(it, pose) > 0.9 * plan.shape.pitch)
      }
    }
  }
}

test "through every level, nothing jumps between runs and nothing runs into anything else" {
  var game = Game.of(:numbered(each(1..=levels.count))) else panic("there's no such yard")
  var runs = List<Run>()
  for move in copy game.level.puzzle.solution { runs.append(runs_of(edit game, move)) }

  expect_smooth(runs, Plan(game.settled, each(Shape.wide, Shape.upright)))
}

test "nothing jumps or collides on random trips, whether they move cars or only look" {
  number = each(1..=levels.count)
  var game = Game.of(:numbered(number)) else panic("there's no such yard")
  var rng = random.new(number), runs = List<Run>()
  while runs.size < 120 and not game.is_cleared() {
    move = trip(rng.below(game.settled.sidings.size), rng.below(game.settled.roster.size + 1))
    if game.settled.allows(move) { runs.append(runs_of(edit game, move)) }
  }

  expect_smooth(runs, Plan(game.settled, each(Shape.wide, Shape.upright)))
}

test "a draft is drawn just as its game begins" {
  start = levels.numbered(each(1..=levels.count)).puzzle.start
  plan = Plan(start, each(Shape.wide, Shape.upright))
  at_rest = Run { before: start, after: start, points: Points(start.sidings.size) }
  expect Scene.at_start(plan, start.sidings) == Scene(plan, at_rest, 0.0)
}
