// The built-in list of compound words, which decides what couples.
//
// Each line of compounds.txt has a word, and then the words that may follow it. Those after a bar
// make rare compounds. They couple like any others, but no yard is built around one.

pub data Compound { front: Text, back: Text, is_rare: Bool }

const source: Str = embed "compounds.txt"

pub const compounds: List<Compound> = source.lines().flat_map(parse_line)

const pairs: Set<(Text, Text)> = Set.of(compounds.map(it => (it.front, it.back)))

// Each word that's in some compound, in the order of the alphabet.
pub const all: List<Text> =
  Set.of(compounds.flat_map(it => [it.front, it.back])).map(it => it).sorted()

pub fn parse_line(line: Str) -> List<Compound> {
  capitals = line.upper_ascii()
  (front, some(backs)) = capitals.cut(':') else panic("a line of compounds.txt has no colon")
  var found = List<Compound>(), is_rare = false
  for back in backs.trim().split(' ') {
    if back == "|" { is_rare = true } else { found.push(Compound { front, back, is_rare }) }
  }

  found
}

pub fn Compound.spelling(self) -> Text { @front + @back }

// Order matters here: FIRE before WORK says nothing about WORK before FIRE.
pub fn couples(front: Str, back: Str) -> Bool { pairs.has((front, back)) }

// Whether every neighboring pair makes a compound, so that an engine could pull them all.
pub spec fn is_coupled(cars: [Text]) -> Bool {
  every i in 1..cars.size { couples(cars[i - 1], cars[i]) }
}

// How many of these cars follow when the first one is pulled.
pub fn coupled_count(cars: [Text]) -> Int {
  claim min(1, cars.size) <= result <= cars.size
  claim is_coupled(cars[..result])
  claim result == cars.size or not couples(cars[result - 1], cars[result])

  for i in 1..cars.size {
    if not couples(cars[i - 1], cars[i]) { return i }
  }

  cars.size
}

// The compounds that neighbors in this row make, from front to back.
pub fn spelled_by(cars: [Text]) -> List<Text> {
  var spelled = List<Text>()
  for i in 1..cars.size {
    if couples(cars[i - 1], cars[i]) { spelled.push(cars[i - 1] + cars[i]) }
  }

  spelled
}

// The compounds that these cars could make, in any arrangement.
pub fn among(cars: [Text]) -> List<Compound> {
  compounds.filter(it => cars.has(it.front) and cars.has(it.back))
}
