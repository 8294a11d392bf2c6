import ./helpers { trip, yard_of }

test "a yard that can be cleared is a puzzle, and its par is its shortest answer" {
  expect Puzzle.of(yard_of("work fire | _"))?.par() == 4
}

test "a yard that can't be cleared isn't a puzzle" {
  expect Puzzle.of(yard_of("shop fire | _")) is none
}

test "an answer isn't believed if it stops short, breaks a rule or is padded with a look" {
  start = yard_of("fire | work | shop")
  expect Puzzle.checked(start, [trip(0, 1), trip(1, 2), trip(2, 3)])?.par() == 3
  expect Puzzle.checked(start, [trip(0, 1), trip(1, 2)]) is none
  expect Puzzle.checked(start, [trip(0, 1), trip(2, 2), trip(1, 2), trip(2, 3)]) is none
  expect Puzzle.checked(start, [trip(0, 1), trip(2, 1), trip(1, 2), trip(2, 3)]) is none
}
