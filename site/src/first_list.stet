// The word list as it was when links to daily and made-to-order yards were first shared. Those
// yards are drawn from it, so first_list.txt must never change, even in its order.
import ./words { Compound }

const source: Str = embed "first_list.txt"

pub const compounds: List<Compound> = source.lines().flat_map(words.parse_line)

const pairs: Set<(Text, Text)> = Set.of(compounds.map(it => (it.front, it.back)))

pub fn couples(front: Str, back: Str) -> Bool { pairs.has((front, back)) }

pub fn among(cars: [Text]) -> List<Compound> {
  compounds.filter(it => cars.has(it.front) and cars.has(it.back))
}
