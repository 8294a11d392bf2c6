// Makes up new yards. The same seed always gives the same yard, so a link can share one.
//
// That has to outlast an upgrade, so this only uses the random draws that Stet keeps the same from
// one release to the next: `stream`, `below`, `float` and `shuffle`. For the same reason, it
// chooses a yard by the first word list, and only uses today's to find that yard's par.
import random { Rng }
import ./first_list
import ./puzzle { Puzzle }
import ./solver
import ./words
import ./yard { Length, Siding, Yard }

// A decoy is a compound among the cars beyond those that the finished train needs.
pub table Scale | title: Str | cars: Int | decoys: Int | least_par: Int | most_par: Int {
  small         | "Small"    | 5         | 1           | 7              | 10
  medium        | "Medium"   | 6         | 2           | 10             | 14
  large         | "Large"    | 8         | 3           | 13             | 18
}

fn Scale.lengths(self) -> List<Length> {
  match self {
    :small => [3, 2, 2]
    :medium => [3, 3, 2]
    :large => [3, 3, 2, 2]
  }
}

const max_attempts = 2000

// A yard that takes more searching than this is passed over, to keep the page quick.
const search_budget = 60_000

pub fn generate(scale: Scale, seed: Int) -> Puzzle? {
  var rng = random.stream(seed, Int(scale))
  for _ in 0..max_attempts {
    train = random_train(scale.cars, edit rng) else continue
    compounds = first_list.among(train)
    if compounds.size < train.size - 1 + scale.decoys { continue }
    start = scatter(train, scale.lengths(), edit rng)
    way = solver.solve(start, budget: search_budget, couples: first_list.couples) else continue
    if not (scale.least_par <= way.size <= scale.most_par) { continue }

    // A compound that came later may open a shorter way.
    if words.among(train).size > compounds.size { return Puzzle.of(start) }
    return Puzzle.checked(start, way)
  }

  none
}

// Walks from word to word through the familiar compounds, and gives none at a dead end.
fn random_train(size: Int, edit rng: Rng) -> List<Text>? {
  var train: List<Text> = [first_list.compounds[rng.below(first_list.compounds.size)].front]
  while train.size < size {
    last = train[train.size - 1]
    ways = first_list.compounds.filter(
      it => it.front == last and not it.is_rare and not train.has(it.back)
    )
    if ways.is_empty() { return none }
    train.push(ways[rng.below(ways.size)].back)
  }

  train
}

fn scatter(take cars: List<Text>, take lengths: List<Length>, edit rng: Rng) -> Yard {
  rng.shuffle(edit cars)
  rng.shuffle(edit lengths)
  var sidings = lengths.map(length => Siding { length, cars: [], slack: length })
  for car in cars {
    edit siding = sidings[random_siding(sidings, edit rng)]
    siding.cars.push(car)
    siding.slack -= 1
  }

  Yard.of(sidings) else panic("a scale's sidings don't make a yard")
}

// Each empty place is as likely as any other.
fn random_siding(sidings: [Siding], edit rng: Rng) -> Int {
  var place = rng.float() * F64(sidings.sum(it => it.slack))
  for index, siding in sidings {
    if place < F64(siding.slack) { return index }
    place -= F64(siding.slack)
  }

  panic("a scale has more cars than places")
}
