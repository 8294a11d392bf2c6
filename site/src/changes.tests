import ./helpers { layout_of, nine_cars }

fn at(siding: Int, place: Int) -> Berth { Berth { siding, place } }

const start = "own-3.room.ball.snow-1-2.fish"

test "the first draft has two empty sidings of length 3" { expect first_draft.code() == "own-3-3" }

test "each edit changes just what it names" {
  (change, wanted) = each(
    (Change.add_siding, "3.room.ball.snow-1-2.fish-3"),
    (Change.remove_siding(1), "3.room.ball.snow-2.fish"),
    (Change.lengthen(0), "4.room.ball.snow-1-2.fish"),
    (Change.shorten(2), "3.room.ball.snow-1-1.fish"),
    (Change.add_car("CAKE", 2), "3.room.ball.snow-1-2.fish.cake"),
    (Change.remove_car(at(0, 1)), "3.room.snow-1-2.fish"),
    (Change.move_car(at(0, 2), at(0, 0)), "3.snow.room.ball-1-2.fish"),
    (Change.move_car(at(0, 0), at(0, 2)), "3.ball.snow.room-1-2.fish"),
    (Change.move_car(at(0, 1), at(2, 0)), "3.room.snow-1-2.ball.fish"),
    (Change.move_car(at(2, 0), at(2, 1)), "3.room.ball.snow-1-2.fish"),
  )
  expect changed(layout_of(start), change).code() == "own-{wanted}"
}

test "an edit that breaks a rule is refused for that rule" {
  (code, change, fault) = each(
    (start, Change.shorten(0), Fault.overfull(0)),
    (start, Change.add_car("CAKE", 0), Fault.overfull(0)),
    (start, Change.move_car(at(2, 0), at(0, 1)), Fault.overfull(0)),
    (start, Change.remove_siding(2), Fault.occupied(2)),
    (start, Change.shorten(1), Fault.too_short),
    (start, Change.add_car("BALL", 0), Fault.repeated("BALL")),
    (start, Change.add_car("MAN", 1), Fault.unlisted("MAN")),
    ("own-4-1", Change.lengthen(0), Fault.too_long),
    ("own-4-1", Change.remove_siding(0), Fault.too_few_sidings),
    ("own-1-1-1-1", Change.add_siding, Fault.too_many_sidings),
    (nine_cars, Change.add_car("SUN", 0), Fault.too_many_cars),
  )
  expect refusal_of(layout_of(code), change) == fault
}

fn refusal_of(layout: Layout, change: Change) -> Fault? {
  _ = changed(layout, change) catch fault { return fault }
  none
}
