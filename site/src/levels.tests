import ./words

fn all_levels() -> List<Level> { List.filled_by(count, i => numbered(i + 1)) }

// A separate search, written in another language, gave these pars. Pier Head's was 13 until
// WHEELHORSE joined the list.
test "the numbered yards have their known pars, and none is lower than the one before" {
  expect all_levels().map(it => it.puzzle.par()) == [3, 4, 6, 8, 9, 10, 11, 12, 12, 15, 17, 20]
}

test "no level needs a rare compound" {
  rare = words.compounds.filter(it => it.is_rare).map(it => it.spelling())
  for entry in all_levels() {
    end = entry.puzzle.start.after(entry.puzzle.solution) else panic("refused")
    expect not words.spelled_by(end.train).any(word => rare.has(word))
  }
}

test "The Tangle has as many compounds as its advice says" {
  expect words.among(numbered(11).puzzle.start.roster).size == 12
}
