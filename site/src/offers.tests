fn listed(typed: Str, cars: [Text]) -> List<Text> {
  matching(typed, cars).map(it => ([it.word] + it.compounds).join(" "))
}

test "with nothing typed, every word is on offer" {
  expect matching("", []).map(it => it.word) == words.all
}

test "words that couple on either side come first, and a car's own word comes last" {
  expect listed(each("bo", " BO "), ["HOUSE", "BOX"])
    == ["BOAT HOUSEBOAT BOATHOUSE", "BOARD", "BOOK", "BOW", "BOX"]
  expect listed("", ["SNOW", "BALL"])[..3] == ["BIRD SNOWBIRD", "BOARD SNOWBOARD", "CAT SNOWCAT"]
}

test "a whole word offers just itself, so Enter adds the word that was typed" {
  for word in words.all { expect listed(word, []) == [word] }

  expect listed("man", []).is_empty()
}
