// Searches for a shortest way to clear a yard. Nothing here is proved, so a Puzzle replays the
// answer under the real rules before it trusts it.
//
// Every move can be reversed, so the search spreads out from the start and from the finished trains
// in turn, until the two meet.
import ./search { Position, Search }
import ./words
import ./yard { Move, Yard }

// For speed, each car is a digit from 1 to 9, and a track is the number that its cars spell. So no
// yard with more cars than there are digits can be searched.
pub const max_digits = 9

const powers_of_ten: List<i32> = List.filled_by(max_digits + 1, n => i32(10.pow(n)))

// `couplings` is indexed by a track of two cars.
data Rules { car_count: Int, lengths: List<Int>, couplings: List<Bool> }

// Gives none if there's no way. With a `budget`, it also gives up after about that many positions.
// No two cars may carry the same word.
pub fn solve(
  yard: Yard,
  budget: Int? = none,
  couples: fn(Str, Str) -> Bool = words.couples,
) -> List<Move>? {
  if yard.roster.size > max_digits { return none }
  rules = rules_of(yard, couples)
  moves_along(try rules.find_path(position_of(yard), budget, (edit it) => rules.spread(edit it)))
}

// Whether all the cars couple in some order, wherever they stand.
pub fn has_an_order(yard: Yard) -> Bool {
  require yard.roster.size <= max_digits

  not rules_of(yard, words.couples).finished_trains().is_empty()
}

// If this is true, nothing clears the yard. If it's false, only `solve` can tell.
//
// A cramped yard may trap a car at a buffer, and `solve` only learns that by trying millions of
// ways to shuffle the rest. So this searches an easier yard, which keeps track of just the train
// and the cars nearest the buffers. The others are loose, and any of them can be taken at any time.
// Each real move can be made there too, a car at a time, so it has a way if the real yard has one.
pub fn is_too_cramped(yard: Yard) -> Bool {
  require yard.roster.size <= max_digits

  rules = rules_of(yard, words.couples)
  spare = rules.lengths.sum() - rules.car_count

  // Any depths would be sound. These are the places that the other sidings have no room to empty,
  // apart from each mouth, which would leave the easier yard as large as the real one.
  depths = rules.lengths.map(length => max(0, length - max(1, spare)))
  var start = position_of(yard)
  for siding, depth in depths { start.sidings[siding] %= powers_of_ten[depth] }

  rules.find_path(start, none, (edit it) => rules.spread_loosely(edit it, depths)) is none
}

// The positions on a shortest way from `start` to a finished train.
fn Rules.find_path(
  self,
  start: Position,
  budget: Int?,
  spread: fn(edit Search),
) -> List<Position>? {
  var forward = Search([start])
  var backward = Search(@finished_trains().map(train => Position { train }))
  loop {
    if budget is some(most) and forward.size() + backward.size() > most { return none }
    if forward.path_through(backward) is some(path) { return path }
    if forward.width() == 0 or backward.width() == 0 { return none }
    if forward.width() <= backward.width() { spread(edit forward) } else { spread(edit backward) }
  }
}

fn rules_of(yard: Yard, couples: fn(Str, Str) -> Bool) -> Rules {
  var couplings = List.filled(100, false)
  for i, front in yard.roster {
    for j, back in yard.roster {
      couplings[join(i32(i + 1), i32(j + 1))] = couples(front, back)
    }
  }

  Rules { car_count: yard.roster.size, lengths: yard.sidings.map(it => Int(it.length)), couplings }
}

fn position_of(yard: Yard) -> Position {
  var position = Position { train: track_of(yard.train, yard.roster) }
  for i, siding in yard.sidings { position.sidings[i] = track_of(siding.cars, yard.roster) }

  position
}

fn track_of(cars: [Text], roster: [Text]) -> i32 {
  var track: i32 = 0
  for car in cars {
    track = join(track, 1 + i32(roster.find(car) else panic("a car isn't listed")))
  }

  track
}

fn size_of(track: i32) -> Int {
  var size = 0
  while track >= powers_of_ten[size] { size += 1 }

  size
}

fn join(front: i32, back: i32) -> i32 { front * powers_of_ten[size_of(back)] + back }

fn holds(track: i32, car: i32) -> Bool {
  track > 0 and (track % 10 == car or holds(track / 10, car))
}

// Every order in which all the cars couple.
fn Rules.finished_trains(self) -> List<i32> {
  var trains = List.filled_by(@car_count, i => i32(i + 1))
  for _ in 1..@car_count {
    var longer = List<i32>()
    for train in trains {
      for car in 1..=i32(@car_count) {
        if @couplings[join(train % 10, car)] and not holds(train, car) {
          longer.push(join(train, car))
        }
      }
    }

    trains = longer
  }

  trains
}

fn Rules.can_pull(self, train: i32) -> Bool {
  train < 10 or (@couplings[train % 100] and @can_pull(train / 10))
}

// Visits everything that's one move beyond the frontier.
fn Rules.spread(self, edit search: Search) {
  (first, end) = search.take_frontier()
  for source in first..end {
    var next = search.position(source)
    arriving = copy next.train
    for siding, length in @lengths {
      standing = copy next.sidings[siding]
      row = join(arriving, standing)
      for left in 0..=min(length, size_of(row)) {
        next.train = row / powers_of_ten[left]
        if next.train == arriving or not @can_pull(next.train) { continue }
        next.sidings[siding] = row - next.train * powers_of_ten[left]
        search.visit(next, source)
      }

      next.sidings[siding] = standing
    }
  }
}

// The same for the easier yard, where a step takes or leaves one car. Each siding has only those of
// its cars that are within its depth of the buffer.
fn Rules.spread_loosely(self, edit search: Search, depths: [Int]) {
  (first, end) = search.take_frontier()
  for source in first..end {
    from = search.position(source)
    (shorter, last) = (from.train / 10, from.train % 10)
    var free_places = size_of(from.train) - @car_count
    for siding, depth in depths {
      free_places += size_of(from.sidings[siding]) + @loose_places(from, siding, depth)
    }

    if last > 0 and free_places > 0 { search.visit(Position { ..from, train: shorter }, source) }
    for car in 1..=i32(@car_count) {
      if @can_add(last, car)
          and not holds(from.train, car)
          and not from.sidings.any(it => holds(it, car)) {
        search.visit(Position { ..from, train: 10 * from.train + car }, source)
      }
    }

    for siding, depth in depths {
      (track, size) = (from.sidings[siding], size_of(from.sidings[siding]))
      if last > 0 and size < depth {
        search.visit(from.changed(shorter, siding, join(last, track)), source)
      }

      // These cars can only be reached once all the loose ones fit in the other sidings.
      if size == 0 or free_places < @loose_places(from, siding, depth) { continue }
      (car, rest) = (track / powers_of_ten[size - 1], track % powers_of_ten[size - 1])
      if @can_add(last, car) {
        search.visit(from.changed(10 * from.train + car, siding, rest), source)
      }
    }
  }
}

// A siding has no loose cars until the places nearest its buffer are full.
fn Rules.loose_places(self, position: Position, siding: Int, depth: Int) -> Int {
  if size_of(position.sidings[siding]) == depth { @lengths[siding] - depth } else { 0 }
}

// `last` is 0 if the engine has no cars.
fn Rules.can_add(self, last: i32, car: i32) -> Bool { last == 0 or @couplings[10 * last + car] }

fn moves_along(path: [Position]) -> List<Move> {
  var moves = List<Move>()
  for step in 1..path.size {
    for siding, track in path[step].sidings {
      if track != path[step - 1].sidings[siding] {
        moves.push(Move { siding, count: size_of(path[step].train) })
      }
    }
  }

  moves
}
