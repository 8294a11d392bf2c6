// The rules of shunting. The engine works from the lead, a track that fans out into dead-end
// sidings. Every list of cars runs from the engine's end toward the buffers, which is also the
// order in which their words are read.
import json { Json }
import ./words { coupled_count, is_coupled }

pub const max_sidings = 4
pub const max_length = 4

pub type Length = Int where 1 <= it <= max_length

// `slack` is the number of empty places between the last car and the buffer. It only says where the
// cars stand, since the engine can always push them further in.
pub data Siding { length: Length, cars: List<Text>, slack: Int }

// The engine is away once it has left the yard for good.
pub type Place = lead | siding(Int) | away

// One trip: the engine pushes into a siding, and comes out with this many cars behind it.
pub data Move { siding: Int, count: Int }
Move is Json

// Why the engine can't pull out with a certain number of cars.
pub type Refusal = uncoupled | overfull

pub type Yard {
  pub readonly roster: List<Text>,
  pub readonly sidings: List<Siding>,
  pub readonly train: List<Text>,
  pub readonly engine: Place,
}
  // No siding ever holds more cars than its length.
  claim every siding in @sidings {
    siding.slack >= 0 and siding.cars.size + siding.slack <= siding.length
  }
  // The engine only ever pulls cars in which every neighboring pair makes a compound.
  claim is_coupled(@train)
  // No car is ever lost or doubled.
  claim every car: Text {
    @train.count_of(car) + standing(@sidings, car) == @roster.count_of(car)
  }
  // A train leaves as soon as it has every car in it, and never before.
  claim (@engine is :away) == @sidings.all(it => it.cars.is_empty())
  // The siding that the engine is in has been pushed back as far as its train needs.
  claim if @engine is :siding(index) {
    @sidings.get(index) is some(siding)
      and siding.slack <= max(0, siding.length - siding.cars.size - @train.size)
  }
  claim 2 <= @sidings.size <= max_sidings
  // Every car once fitted in a siding, which tells the prover that a move can't run out of memory.
  claim @train.size + @sidings.sum(it => it.cars.size) <= max_sidings * max_length

spec fn standing(sidings: [Siding], car: Text) -> Int {
  sidings.sum(siding => siding.cars.count_of(car))
}

// Gives none if there are too few sidings or too many, no cars, or cars that don't fit.
pub fn Yard.of(take sidings: List<Siding>) -> Yard? {
  claim if result is some(yard) {
    yard.sidings == old sidings and yard.train.is_empty() and yard.engine == :lead
  }

  if not (2 <= sidings.size <= max_sidings) { return none }
  if sidings.all(it => it.cars.is_empty()) { return none }
  if sidings.any(it => it.slack < 0 or it.slack > it.length - it.cars.size) { return none }
  Yard { roster: sidings.flat_map(it => it.cars), sidings, train: [], engine: :lead }
}

// The train, and then the cars that it meets in this siding.
pub fn Yard.row(self, siding: Int) -> List<Text> { @train + @sidings[siding].cars }

// The engine can push anything, so it's never refused for what the cars say.
pub fn Yard.push(edit self, siding: Int) {
  require @engine is :lead and 0 <= siding < @sidings.size
  claim never panics
  claim @engine == :siding(siding) and @train == old @train and @roster == old @roster
  claim @sidings.size == old @sidings.size
  claim every i, before in old @sidings {
    @sidings[i].cars == before.cars and @sidings[i].length == before.length
  }

  // The standing cars are shoved back until the train is in, or they reach the buffer.
  edit track = @sidings[siding]
  track.slack = (track.length - track.cars.size - @train.size).clamp(0, track.slack)
  @engine = :siding(siding)
}

pub fn Yard.refusal(self, move: Move) -> Refusal? {
  require 0 <= move.siding < @sidings.size and 0 <= move.count <= @row(move.siding).size
  spec cars = @row(move.siding)
  claim (result is none)
    == (is_coupled(cars[..move.count]) and cars.size - move.count <= @sidings[move.siding].length)

  row = @row(move.siding)
  if move.count > coupled_count(row) { return :uncoupled }
  if row.size - move.count > @sidings[move.siding].length { return :overfull }
  none
}

// Pulls out with the first `count` cars of the row, and leaves the rest in the siding. If that's
// every car in the yard, the train doesn't stop.
pub fn Yard.pull(edit self, move: Move) {
  proved require @engine == :siding(move.siding) and @allows(move)
  claim @train.size == move.count and @row(move.siding) == old @row(move.siding)
  claim @roster == old @roster and @sidings.size == old @sidings.size
  claim every i, before in old @sidings {
    @sidings[i].length == before.length and (i == move.siding or @sidings[i] == before)
  }

  claim @engine == if @sidings.all(it => it.cars.is_empty()) { Place.away } else { Place.lead }

  row = @row(move.siding)
  @train = row[..move.count]
  @sidings[move.siding].cars = row[move.count..]
  @engine = if @sidings.all(it => it.cars.is_empty()) { :away } else { :lead }
}

// The siding and the cars are there, those that are pulled all couple, and the rest fit.
pub spec fn keeps_the_rules(yard: Yard, move: Move) -> Bool {
  siding = yard.sidings.get(move.siding) else return false
  cars = yard.train + siding.cars
  0 <= move.count <= cars.size
    and is_coupled(cars[..move.count])
    and cars.size - move.count <= siding.length
}

// Whether this move takes the cars from where they were to where they are now.
pub spec fn shunts(move: Move, was: Yard, now: Yard) -> Bool {
  now.train.size == move.count
    and now.sidings.size == was.sidings.size
    and every i, siding in was.sidings {
      now.sidings[i].length == siding.length
        and if i == move.siding {
          now.train + now.sidings[i].cars == was.train + siding.cars
        } else {
          now.sidings[i] == siding
        }
    }
}

// The same cars are on the same tracks, however far along its siding each one stands.
pub spec fn is_arranged_like(one: Yard, other: Yard) -> Bool {
  one.roster == other.roster
    and one.train == other.train
    and one.engine == other.engine
    and one.sidings.size == other.sidings.size
    and every i, siding in one.sidings {
      siding.cars == other.sidings[i].cars and siding.length == other.sidings[i].length
    }
}

pub fn Yard.allows(self, move: Move) -> Bool {
  claim result == keeps_the_rules(self, move)

  0 <= move.siding < @sidings.size
    and 0 <= move.count <= @row(move.siding).size
    and @refusal(move) is none
}

// A trip that takes no car and leaves none is only a look, so it isn't accepted as a move.
fn Yard.after_move(take self, move: Move) -> Yard? {
  claim (result is not none)
    == old (@engine is :lead and keeps_the_rules(self, move) and move.count != @train.size)
  claim if result is some(next) { shunts(move, old self, next) }
  claim if result is some(next) {
    next.engine == if next.sidings.all(it => it.cars.is_empty()) { Place.away } else { Place.lead }
  }

  if @engine is not :lead or not @allows(move) or move.count == @train.size { return none }
  @push(move.siding)
  @pull(move)
  self
}

// Each move is made from where the one before it ended, and nothing follows one that's refused.
pub spec fn played(start: Yard, moves: [Move]) -> Yard? {
  latest = moves.last() else return start
  (try played(start, moves[..moves.size - 1])).after_move(latest)
}

// The yard after these moves, or none if one of them is against the rules or moves no car.
pub fn Yard.after(self, moves: [Move]) -> Yard? {
  claim result == played(self, moves)
  claim if moves.is_empty() { result == self }
  claim if result is some(end) { end.roster == @roster and end.sidings.size == @sidings.size }
  claim if result is some(end) and moves.last() is some(move) { end.train.size == move.count }

  var yard = self
  for move in moves { yard = try yard.after_move(move) }

  yard
}

pub fn Yard.is_cleared_by(self, moves: [Move]) -> Bool {
  claim result == (played(self, moves) is some(end) and end.engine is :away)
  claim if result {
    played(self, moves) is some(end) and is_permutation(end.train, @roster)
  }

  @after(moves) is some(end) and end.engine is :away
}

// If a list of moves is accepted, then every one of them was legal in its turn, and moved cars.
pub proof fn makes_every_move(start: Yard, moves: [Move], at: Int) {
  require played(start, moves) is not none and 0 <= at < moves.size
  claim played(start, moves[..at]) is some(was)
    and played(start, moves[..at + 1]) is some(now)
    and was.engine is :lead
    and keeps_the_rules(was, moves[at])
    and shunts(moves[at], was, now)
    and now.train != was.train
}

// A replay leaves out the looks, and still ends with the same cars on the same tracks.
pub proof fn stays_in_step(start: Yard, moves: [Move], trip: Move, was: Yard, now: Yard) {
  require played(start, moves) is some(counted) and is_arranged_like(was, counted)
  require was.engine is :lead and keeps_the_rules(was, trip)
  require shunts(trip, was, now) and now.roster == was.roster
  require now.engine
    == if now.sidings.all(it => it.cars.is_empty()) { Place.away } else { Place.lead }
  claim played(start, if trip.count == was.train.size { moves } else { moves + [trip] })
      is some(counted)
    and is_arranged_like(now, counted)
}

pub proof fn leaves_with_every_car(yard: Yard) {
  require yard.engine is :away
  claim is_permutation(yard.train, yard.roster) and is_coupled(yard.train)
}

// Nobody can jam a yard, since a second trip to the same siding can always put the cars back.
pub proof fn can_be_put_back(yard: Yard, move: Move) {
  claim if yard.after_move(move) is some(next) and next.engine is :lead {
    next.after_move(Move { siding: move.siding, count: yard.train.size }) is some(back)
      and back.train == yard.train
      and every i, siding in yard.sidings { back.sidings[i].cars == siding.cars }
  }
}

// Reads a yard such as "fire work _ | shop _". A bar parts the sidings, and _ is an empty place.
pub fn parse(text: Str) -> Yard? {
  var sidings = List<Siding>()
  for part in text.upper_ascii().split('|') {
    places = part.trim().split(' ').list()
    cars = places.filter(place => place != "_").map(place => Text(place))
    sidings.push(Siding {
      length: try Length.of(places.size),
      slack: places.size - cars.size,
      cars,
    })
  }

  Yard.of(sidings)
}
