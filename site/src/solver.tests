import random
import ./helpers { trip, yard_of }
import ./plain_search
import ./words

// A slow search that knows nothing but the real rules.
fn fewest_moves(start: Yard) -> Int? {
  var seen = Set<List<List<Text>>>(), frontier: List<Yard> = [start], moves = 0
  while not frontier.is_empty() {
    if frontier.any(it => it.engine is :away) { return moves }
    var further = List<Yard>()
    for next in frontier.flat_map(neighbors) {
      tracks = next.sidings.map(it => it.cars) + [next.train]
      if not seen.has(tracks) { further.push(next) }
      seen.add(tracks)
    }

    frontier = further
    moves += 1
  }

  none
}

fn neighbors(from: Yard) -> List<Yard> {
  var found = List<Yard>()
  for siding in 0..from.sidings.size {
    for count in 0..=from.roster.size {
      if from.after([trip(siding, count)]) is some(next) { found.push(next) }
    }
  }

  found
}

// These words make many compounds, so some yards have several answers. Others have none.
fn small_yard(seed: Int) -> Yard {
  var rng = random.new(seed)
  var places = rng.sample(["fire", "work", "house", "boat", "shop", "yard"], rng.between(3, 4))
  for _ in 0..rng.below(3) { places.push("_") }

  rng.shuffle(edit places)
  first = rng.between(1, places.size - 2)

  // Six places always get three sidings, so that none is longer than the rules allow.
  if places.size == 6 or rng.chance(0.6) {
    places.insert(rng.between(first + 1, places.size - 1), "|")
  }

  places.insert(first, "|")
  yard_of(places.join(" "))
}

test "the solver's way is as short as a plain search's, or both find none" (seed: Int) {
  start = small_yard(seed)
  found = solve(start)
  expect found?.size == fewest_moves(start)
  expect found?.size == plain_search.finishes(start).values().min()
  if found is some(moves) { expect start.is_cleared_by(moves) }
}

// These words always make a train, but there may not be enough spare places to sort them.
fn yard_with(cars: Int, sidings: Int, seed: Int) -> Yard {
  var rng = random.stream(seed, 10 * cars + sidings)
  var places: List<Str> = ["fire", "light", "house", "boat", "yard", "work", "day", "book"]
  places.truncate(cars)
  for _ in 0..min(rng.below(3), 4 * sidings - cars) { places.push("_") }

  rng.shuffle(edit places)
  var tracks = List.filled(sidings, List<Text>())
  for at, place in places {
    var track = if at < sidings { at } else { rng.below(sidings) }
    while tracks[track].size == 4 { track = (track + 1) % sidings }
    tracks[track].push(place)
  }

  yard_of(tracks.map(it => it.join(" ")).join("|"))
}

test "the solver agrees with a plain search on up to eight cars and four sidings" {
  set_time_limit(120s)
  start = yard_with(each(4..=8), each(2..=4), each(0..12))
  found = solve(start)
  expect found?.size == plain_search.finishes(start).values().min()
  if found is some(moves) { expect start.is_cleared_by(moves) }
}

test "the solver goes on from a train that's already coupled" {
  midway = yard_of("fire | work | shop | _").after([trip(0, 1)]) else panic("refused")
  expect solve(midway) == [trip(1, 2), trip(2, 3)]
}

test "there's no way if the words make no train, or if there's no room to sort them" {
  expect solve(yard_of("fire _ | shop _")) is none
  expect solve(yard_of("shop work fire | camp")) is none
}

test "the solver gives up when its budget is spent" {
  start = yard_of("shop work fire | _ _ | _")
  expect solve(start) is not none and solve(start, budget: 5) is none
}

// A search in another language found this among the hardest, at 650,000 positions.
test "with no budget, the solver goes on for as long as nine cars take" {
  set_time_limit(120s)
  start = yard_of("pipe fish bag paper | cake work _ | way _ | walk fly")
  found = solve(start) else panic("no way was found")
  expect found.size == 29 and start.is_cleared_by(found)
}

// The cars of a random train, in random sidings with at most two places to spare.
fn cramped_yard(cars: Int, seed: Int) -> Yard {
  var rng = random.stream(seed, cars), places = List<Text>()
  while places.size < cars {
    ways = words.compounds.filter(it => it.front == places.last() and not places.has(it.back))
    if rng.choice(ways) is some(way) {
      places.push(way.back)
    } else {
      places = [words.compounds[rng.below(words.compounds.size)].front]
    }
  }

  for _ in 0..rng.below(3) { places.push("_") }

  rng.shuffle(edit places)
  var tracks = List.filled(rng.between(max(2, places.size.ceil_div(4)), min(4, cars)), List<Text>())
  for at, place in places {
    var track = if at < tracks.size { at } else { rng.below(tracks.size) }
    while tracks[track].size == 4 { track = (track + 1) % tracks.size }
    tracks[track].push(place)
  }

  yard_of(tracks.map(it => it.join(" ")).join("|"))
}

test "a yard is only called too cramped if the whole search finds no way either" {
  set_time_limit(120s)
  (cars, yards) = each((3, 300), (4, 300), (5, 300), (6, 300), (7, 150), (8, 30))
  var cramped = 0, cleared = 0
  for seed in 0..yards {
    start = cramped_yard(cars, seed)
    (is_cramped, has_a_way) = (is_too_cramped(start), solve(start) is not none)
    expect not (is_cramped and has_a_way)
    cramped += Int(is_cramped)
    cleared += Int(has_a_way)
  }

  expect cramped > yards / 20 and cleared > yards / 20
}

// The whole search takes over a million positions to give up on each of these.
test "a car that's trapped at a buffer is found without shuffling all the others" {
  layout = each(
    "room coat house light | fish top box band | tail _ | _",
    "wood house _ _ | yard box band | boat worm | hole arm",
    "wood band box head | light _ _ | egg fall | back land",
    "cake bag house _ | walk work | fish boat | pipe way",
    "post bed bath _ | lamp head | water bird | card bell",
    "side work light ship | yard wheel _ _ | table top house",
  )
  expect has_an_order(yard_of(layout)) and is_too_cramped(yard_of(layout))
}
