import ./helpers { trip, yard_of }

test "a yard is read with its cars at the mouths of their sidings" {
  yard = yard_of("fire work _ | _ _")
  expect yard.sidings == [
    Siding { length: 3, cars: ["FIRE", "WORK"], slack: 1 },
    Siding { length: 2, cars: [], slack: 2 },
  ]
  expect yard.roster == ["FIRE", "WORK"]
}

test "a yard can't begin with an overfull siding, or without points or cars" {
  crowded = Siding { length: 1, cars: ["FIRE", "WORK"], slack: 0 }
  expect Yard.of([crowded, Siding { length: 2, cars: [], slack: 2 }]) is none
  expect parse("fire work") is none and parse("_ | _") is none
}

test "the engine pulls a compound, but not the same words the other way round" {
  expect yard_of("fire work | shop").refusal(trip(0, 2)) is none
  expect yard_of("work fire | shop").refusal(trip(0, 2)) == :uncoupled
  expect yard_of("work fire | shop").refusal(trip(0, 1)) is none
}

test "the engine pushes cars that don't couple, and shoves them only as far as it must" {
  yard = yard_of("shop | fire _ _ _").after([trip(0, 1), trip(1, 0)]) else panic("refused")
  expect yard.sidings[1] == Siding { length: 4, cars: ["SHOP", "FIRE"], slack: 2 }
}

test "a full siding takes no more cars, but a train can still couple to what's in it" {
  yard = yard_of("fire | work | shop").after([trip(0, 1)]) else panic("refused")
  expect yard.refusal(trip(1, 0)) == :overfull
  expect yard.allows(trip(1, 1)) and yard.allows(trip(1, 2))
}

test "the train leaves only once it has every car, and nothing moves after that" {
  yard = yard_of("fire | work | shop")
  expect not yard.is_cleared_by([trip(0, 1), trip(1, 2)])
  expect yard.is_cleared_by([trip(0, 1), trip(1, 2), trip(2, 3)])
  expect yard.after([trip(0, 1), trip(1, 2), trip(2, 3), trip(2, 2)]) is none
}

test "a move that names no siding, or cars that aren't there, is refused" {
  move = each(trip(-1, 0), trip(2, 0), trip(0, -1), trip(0, 2))
  expect yard_of("fire | work").after([move]) is none
}

test "every move of a list is made, in its turn" {
  moves = [trip(0, 2), trip(1, 1), trip(2, 0), trip(1, 1)]
  end = yard_of("work shop _ | fire _ | house _").after(moves) else panic("refused")
  expect end.sidings.map(it => it.cars.join(" ")) == ["", "FIRE", "WORK HOUSE"]
  expect end.train == ["SHOP"]
}

test "one illegal move spoils a list, wherever it comes" {
  yard = yard_of("work shop _ | fire _ | house _")
  var moves: List<Move> = [trip(0, 2), trip(1, 1), trip(2, 0), trip(1, 1)]

  // In turn, these name no siding, overfill one, pull SHOP + FIRE twice, and take too many cars.
  (at, illegal) =
    each((0, trip(3, 1)), (1, trip(1, 0)), (2, trip(1, 3)), (3, trip(1, 2)), (4, trip(0, 2)))
  moves.insert(at, illegal)
  expect yard.after(moves) is none
}
