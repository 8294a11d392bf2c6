import random
import ./helpers { trip, yard_of }

// A slow search that knows nothing but the real rules.
fn fewest_moves(start: Yard) -> Int? {
  var seen = Set<List<List<Text>>>(), frontier: List<Yard> = [start], moves = 0
  while not frontier.is_empty() {
    if frontier.any(it => it.engine is :away) { return moves }
    var further = List<Yard>()
    for next in frontier.flat_map(neighbors) {
      tracks = next.sidings.map(it => it.cars) + [next.train]
      if not seen.has(tracks) { further.push(next) }
      seen.add(tracks)
    }

    frontier = further
    moves += 1
  }

  none
}

fn neighbors(from: Yard) -> List<Yard> {
  var found = List<Yard>()
  for siding in 0..from.sidings.size {
    for count in 0..=from.roster.size {
      if from.after([trip(siding, count)]) is some(next) { found.push(next) }
    }
  }

  found
}

// These words make many compounds, so some yards have several answers. Others have none.
fn small_yard(seed: Int) -> Yard {
  var rng = random.new(seed)
  var places = rng.sample(["fire", "work", "house", "boat", "shop", "yard"], rng.between(3, 4))
  for _ in 0..rng.below(3) { places.push("_") }

  rng.shuffle(edit places)
  first = rng.between(1, places.size - 2)

  // Six places always get three sidings, so that none is longer than the rules allow.
  if places.size == 6 or rng.chance(0.6) {
    places.insert(rng.between(first + 1, places.size - 1), "|")
  }

  places.insert(first, "|")
  yard_of(places.join(" "))
}

test "it finds as short a way as a plain search does, or agrees that there's none" (seed: Int) {
  start = small_yard(seed)
  found = solve(start)
  expect found?.size == fewest_moves(start)
  if found is some(moves) { expect start.is_cleared_by(moves) }
}

test "it goes on from a train that's already coupled" {
  midway = yard_of("fire | work | shop | _").after([trip(0, 1)]) else panic("refused")
  expect solve(midway) == [trip(1, 2), trip(2, 3)]
}

test "there's no way if the words make no train, or if there's no room to sort them" {
  expect solve(yard_of("fire _ | shop _")) is none
  expect solve(yard_of("shop work fire | camp")) is none
}

test "it gives up when its budget is spent" {
  start = yard_of("shop work fire | _ _ | _")
  expect solve(start) is not none and solve(start, budget: 5) is none
}
