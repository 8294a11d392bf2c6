test "par earns three stars, half as much again two, and any other finish one" {
  expect [7, 8, 11, 12, 99].map(moves => Int(stars_for(moves, 7, false))) == [3, 2, 2, 1, 1]
}

test "a hint only costs the third star" {
  expect [7, 11, 12].map(moves => Int(stars_for(moves, 7, true))) == [2, 2, 1]
}
