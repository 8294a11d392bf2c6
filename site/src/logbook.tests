import ./game { Bookmark }
import ./helpers { trip }
import ./yard { Move }

test "par earns three stars, half as much again two, and any other finish one" {
  expect [7, 8, 11, 12, 99].map(moves => Int(stars_for(moves, 7, false))) == [3, 2, 2, 1, 1]
}

test "a hint only costs the third star" {
  expect [7, 11, 12].map(moves => Int(stars_for(moves, 7, true))) == [2, 2, 1]
}

fn first_yard_after(moves: [Move], was_hinted: Bool = false) -> Game {
  Game.of(:numbered(1))?.resumed(Bookmark { code: "1", moves, was_hinted }) else panic("refused")
}

test "only a cleared yard is recorded, and its best score stands" {
  best: List<Move> = [trip(1, 1), trip(2, 2), trip(0, 4)]
  var log = Logbook {}
  log.record(first_yard_after(best[..2]))
  expect log == Logbook {}
  log.record(first_yard_after(best, was_hinted: true))
  expect log.best("1") == 2
  log.record(first_yard_after(best))
  log.record(first_yard_after([trip(1, 1), trip(1, 0)] + best))
  expect log.best("1") == 3 and log.best("2") == 0
}
