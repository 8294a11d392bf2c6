// The words that the builder offers as cars.
import ./words

// `compounds` are those that this word would make with a car that's in the draft.
pub data Offer { word: Text, compounds: List<Text>, is_taken: Bool }

// The words that begin with what's typed. Those that couple come first, and those that are taken
// last.
pub fn matching(typed: Str, cars: [Text]) -> List<Offer> {
  start = typed.trim().upper_ascii()
  found = words.all.filter(it => it.starts_with(start)).map(word => offer(word, cars))
  found.sorted_by(it => (it.is_taken, it.compounds.is_empty()))
}

fn offer(word: Text, cars: [Text]) -> Offer {
  compounds = cars.flat_map(car => words.spelled_by([car, word, car]))
  Offer { word, compounds, is_taken: cars.has(word) }
}
