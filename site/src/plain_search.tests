// A plain breadth-first search, which is quick enough to visit every position of the largest yards.
// It has its own copy of the rules, and shares only the word list with the search that it checks.
import ./words
import ./yard { Yard }

// A position is the train and then each siding, with a letter for each car, as in "b|ac||d".
pub fn sketch(yard: Yard) -> Text {
  tracks = [yard.train] + yard.sidings.map(it => it.cars)
  tracks.map(cars => cars.map(car => letter(yard, car)).join("")).join("|")
}

fn letter(yard: Yard, car: Text) -> Text {
  at = yard.roster.find(car) else panic("a car isn't listed")
  "abcdefghi"[at..at + 1]
}

// The fewest moves that lead to each position from any of these.
pub fn distances(yard: Yard, sources: [Text]) -> Map<Text, Int> {
  couplings = yard.roster.map(front => yard.roster.map(back => words.couples(front, back)))
  var found = Map.of(sources, source => (source, 0)), frontier: List<Text> = sources, moves = 0
  while not frontier.is_empty() {
    moves += 1
    for position in replace(edit frontier, []) {
      for next in neighbors(position, yard, couplings) {
        if found.has(next) { continue }
        found[next] = moves
        frontier.push(next)
      }
    }
  }

  found
}

fn neighbors(position: Str, yard: Yard, couplings: [List<Bool>]) -> List<Text> {
  (train, _) = position.cut('|')
  var found = List<Text>(), end = train.size
  for siding in yard.sidings {
    start = end + 1
    (cars, _) = position[start..].cut('|')
    end = start + cars.size
    row = train + cars
    for count in 0..=row.size {
      if count > 1 and not couplings[row[count - 2] - 'a'][row[count - 1] - 'a'] { break }
      if count == train.size or row.size - count > siding.length { continue }
      found.push("{row[..count]}{position[train.size..start]}{row[count..]}{position[end..]}")
    }
  }

  found
}

// The whole trains that can be made from here, and the fewest moves for each.
pub fn finishes(start: Yard) -> Map<Text, Int> {
  no_cars_left = "|".repeat(start.sidings.size)
  distances(start, [sketch(start)]).filter((position, _) => position.ends_with(no_cars_left))
}
