test "coupling depends on order" {
  expect couples("FIRE", "WORK") and not couples("WORK", "FIRE")
  expect couples("HOUSE", "BOAT") and couples("BOAT", "HOUSE")
}

// The claims about coupling all take `couples` on trust, so this tries every pair of listed words.
test "two words couple exactly when the second is on the first one's line of the list" {
  lines = source.upper_ascii().lines()
  all_words =
    Set.of(lines.join(" ").replace(":", "").replace("| ", "").split(' ').map(it => Text(it)))
  for front in all_words {
    line = lines.first_where(it => it.starts_with("{front}:")) else ""
    for back in all_words {
      expect couples(front, back) == "{line} ".contains(" {back} ")
    }
  }
}

test "a compound only couples at its own seam" {
  expect not couples("FIREW", "ORK") and not couples("FIREWORK", "")
}

test "words after the bar are rare, and still couple" {
  expect parse_line("bag: pipe | worm") == [
    Compound { front: "BAG", back: "PIPE", is_rare: false },
    Compound { front: "BAG", back: "WORM", is_rare: true },
  ]
  expect couples("BAG", "WORM")
}

test "every word fits on a car, and no compound is listed twice" {
  for compound in compounds {
    expect 3 <= compound.front.size <= 5 and 3 <= compound.back.size <= 5
    expect compound.spelling().bytes.all(letter => letter is 'A'..='Z')
    expect compound.front != compound.back
  }

  expect Set.of(compounds.map(it => it.spelling())).size == compounds.size
}

test "a string of cars parts at its first pair that isn't a compound" {
  expect coupled_count([]) == 0
  expect coupled_count(["SHOP", "FIRE", "WORK"]) == 1
  expect coupled_count(["FIRE", "WORK", "SHOP", "HOUSE", "BOAT"]) == 3
}

test "a row spells what its neighbors make, and could make more in another order" {
  cars: List<Text> = ["FIRE", "WORK", "SHOP", "HOUSE"]
  expect spelled_by(cars) == ["FIREWORK", "WORKSHOP"]
  expect among(cars).map(it => it.spelling())
    == ["FIREHOUSE", "FIREWORK", "HOUSEWORK", "WORKHOUSE", "WORKSHOP"]
}
