import ./helpers { layout_of, yard_of }

test "a code gives each siding's length, and then its cars from the mouth" {
  layout =
    layout_of(each("own-3.room.ball.snow-2", "OWN-3.ROOM.BALL.SNOW-2", "Own-3.Room.BALL.snow-2"))
  expect layout.tracks == [Track { length: 3, cars: ["ROOM", "BALL", "SNOW"] }, Track { length: 2 }]
  expect layout.code() == "own-3.room.ball.snow-2"
}

test "the cars start at the mouths" {
  expect layout_of("own-4.ball-1-3.snow.room").sidings()
    == yard_of("ball _ _ _ | _ | snow room _").sidings
}

test "a code that breaks a limit, or is misspelled, isn't a layout" {
  code = each(
    "own-2.snow.ball.room-2",
    "own-5.snow.ball-1",
    "own-0-2.snow.ball",
    "own-2.snow.ball",
    "own-2.snow.ball-1-1-1-1",
    "own-1.snow-1.snow",
    "own-3.house.boat.HOUSE-1",
    "own-2.snow.man-1",
    "own-4.box.bird.yard.wood-4.house.sun-4.line.day.top.light",
    "own",
    "own-",
    "own-2.snow.ball-1-",
    "own-2.snow..ball-1",
    "own-02.snow.ball-1",
    "own-+2.snow.ball-1",
    "own-snow.ball-1",
    "own-2.snow.ball-1 ",
    "owner-2.snow.ball-1",
    "2.snow.ball-1",
    "own-2.ſnow.ball-1",
  )
  expect Layout.parse(code) is none
}

test "every word in the list can be a car, even one that only ever comes last" {
  for compound in words.compounds {
    code = "own-1.{compound.front}-1.{compound.back}"
    expect layout_of(code).code() == code.lower_ascii()
  }
}
