import ./helpers { yard_of }

test "a yard that can be cleared is a puzzle, and its par is its shortest answer" {
  expect Puzzle.of(yard_of("work fire | _"))?.par() == 4
}

test "a yard that can't be cleared isn't one" { expect Puzzle.of(yard_of("shop fire | _")) is none }
