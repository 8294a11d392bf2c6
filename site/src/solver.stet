// Searches for a shortest way to clear a yard. Nothing here is proved, so a Puzzle replays the
// answer under the real rules before it trusts it.
//
// Every move can be reversed, so the search spreads out from the start and from the finished trains
// in turn, until the two meet.
import ./words
import ./yard { Move, Yard, max_sidings }

// For speed, each car is a digit from 1 to 9, and a track is the number that its cars spell.
const max_cars = 9

pub const full_budget = 2_000_000

const powers_of_ten: List<Int> = List.filled_by(max_cars + 2, n => 10.pow(n))

data Position { train: Int, sidings: [Int; max_sidings] = [0; max_sidings] }

// `couplings` is indexed by a track of two cars.
data Rules { car_count: Int, lengths: List<Int>, couplings: List<Bool> }

// `source` is where the position before this one is in its search's visits.
data Visit { position: Position, source: Int? }

// One half of the search. The visits from `frontier` on haven't been explored yet.
type Search { visits: List<Visit> = [], index: Map<Int, Int> = Map(), frontier: Int = 0 }

// Gives none if there's no way, or if none is found among about `budget` positions. No two cars
// may carry the same word.
pub fn solve(yard: Yard, budget: Int = full_budget) -> List<Move>? {
  if yard.roster.size > max_cars { return none }
  rules = rules_of(yard)
  var forward = Search {}, backward = Search {}
  forward.visit(position_of(yard), none)
  for train in rules.finished_trains() { backward.visit(Position { train }, none) }

  while forward.visits.size + backward.visits.size <= budget {
    if forward.meeting_with(backward) is some(middle) {
      return moves_along(forward.path_back(middle).reversed() + backward.path_back(middle)[1..])
    }

    if forward.width() == 0 or backward.width() == 0 { return none }
    if forward.width() <= backward.width() { forward.spread(rules) } else { backward.spread(rules) }
  }

  none
}

fn rules_of(yard: Yard) -> Rules {
  var couplings = List.filled(100, false)
  for i, front in yard.roster {
    for j, back in yard.roster { couplings[join(i + 1, j + 1)] = words.couples(front, back) }
  }

  Rules { car_count: yard.roster.size, lengths: yard.sidings.map(it => Int(it.length)), couplings }
}

fn position_of(yard: Yard) -> Position {
  var position = Position { train: track_of(yard.train, yard.roster) }
  for i, siding in yard.sidings { position.sidings[i] = track_of(siding.cars, yard.roster) }

  position
}

fn track_of(cars: [Text], roster: [Text]) -> Int {
  var track = 0
  for car in cars {
    track = join(track, 1 + (roster.find(car) else panic("a car isn't listed")))
  }

  track
}

fn size_of(track: Int) -> Int {
  var size = 0
  while track >= powers_of_ten[size] { size += 1 }

  size
}

fn join(front: Int, back: Int) -> Int { front * powers_of_ten[size_of(back)] + back }

fn holds(track: Int, car: Int) -> Bool {
  track > 0 and (track % 10 == car or holds(track / 10, car))
}

// All the tracks as one number, with a zero before each siding.
fn Position.key(self) -> Int {
  var digits = @train
  for siding in @sidings { digits = join(digits * 10, siding) }

  digits
}

// Every order in which all the cars couple.
fn Rules.finished_trains(self) -> List<Int> {
  var trains = List.filled_by(@car_count, i => i + 1)
  for _ in 1..@car_count {
    var longer = List<Int>()
    for train in trains {
      for car in 1..=@car_count {
        if @couplings[join(train % 10, car)] and not holds(train, car) {
          longer.push(join(train, car))
        }
      }
    }

    trains = longer
  }

  trains
}

fn Rules.can_pull(self, train: Int) -> Bool {
  train < 10 or (@couplings[train % 100] and @can_pull(train / 10))
}

fn Search.width(self) -> Int { @visits.size - @frontier }

fn Search.visit(edit self, position: Position, source: Int?) {
  key = position.key()
  if @index.has(key) { return }
  @index[key] = @visits.size
  @visits.push(Visit { position, source })
}

// Visits everything that's one move beyond the frontier.
fn Search.spread(edit self, rules: Rules) {
  end = @visits.size
  for source in replace(edit @frontier, end)..end {
    position = copy @visits[source].position
    for siding, length in rules.lengths {
      row = join(position.train, position.sidings[siding])
      for left in 0..=min(length, size_of(row)) {
        train = row / powers_of_ten[left]
        if train == position.train or not rules.can_pull(train) { continue }
        var next = Position { train, sidings: position.sidings }
        next.sidings[siding] = row % powers_of_ten[left]
        @visit(next, source)
      }
    }
  }
}

fn Search.meeting_with(self, other: Search) -> Position? {
  @visits[@frontier..].first_where(it => other.index.has(it.position.key()))?.position
}

// The positions from this one back to where the search began.
fn Search.path_back(self, from: Position) -> List<Position> {
  var path = List<Position>(), next: Int? = @index.get(from.key())
  while next is some(at) {
    path.push(@visits[at].position)
    next = @visits[at].source
  }

  path
}

fn moves_along(path: [Position]) -> List<Move> {
  var moves = List<Move>()
  for step in 1..path.size {
    for siding, track in path[step].sidings {
      if track != path[step - 1].sidings[siding] {
        moves.push(Move { siding, count: size_of(path[step].train) })
      }
    }
  }

  moves
}
