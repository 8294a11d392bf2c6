import codec
import sha256

// A new compound belongs in compounds.txt alone.
test "the first list keeps its 424 compounds, and its very text" {
  expect compounds.size == 424
  expect codec.hex(sha256.sha256(source))[..16] == "2b511d1def54368e"
}

// Otherwise a link or a saved game could rely on a move that's now refused.
test "every compound of the first list still couples" {
  for compound in compounds { expect words.couples(compound.front, compound.back) }
}

test "today's list is the first list with nine more compounds, and has 102 words" {
  later = words.compounds.filter(it => not couples(it.front, it.back))
  expect later.map(it => "{it.front}+{it.back}") == [
    "BACK+ROAD", "HEAD+WORK", "STONE+FISH", "STONE+FLY", "STONE+WALL", "STONE+WORK", "TOWN+HOME",
    "WHEEL+HORSE", "WOOD+SHOP",
  ]
  expect words.compounds.size == 433 and words.all.size == 102
  expect later.filter(it => words.couples(it.back, it.front)).map(it => it.spelling())
    == ["TOWNHOME"]
}
