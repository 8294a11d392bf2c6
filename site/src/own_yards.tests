// Built yards as they're played, from their links.
import test_tabs { BrowserTab, css, wait }
import ./driver {
  choose, enter, moves_and_par, pull, says, shows_sidings, shunt, ticks, unfinished_cards, visit,
  yard_name,
}
import ./helpers { nine_cars, yard_of }

with test_tabs

fn shunt_all(tab: BrowserTab, trips: [(Str, Str)]) {
  for (letter, cars) in trips { shunt(tab, letter, cars) }

  wait(4s)
}

test "a built yard earns stars at any par, but only ticks compounds from par 7" {
  tab = visit("/?yard=own-3.room.ball.snow-2")
  expect yard_name(tab) == "Own yard" and shows_sidings(tab, yard_of("room ball snow | _ _"))
  shunt_all(tab, [
    ("A", "ROOM"), ("B", "no cars"), ("A", "BALL"), ("B", "no cars"), ("A", "SNOW"),
    ("B", "SNOW + BALL + ROOM"),
  ])
  expect moves_and_par(tab) == ["6", "6"] and tab.count(css(".earned")) == 3
  tab.press("escape")
  expect ticks(tab).is_empty()
  tab.visit("/?yard=own-3.room.ball.snow-1-1")
  shunt_all(tab, [
    ("A", "ROOM"), ("B", "no cars"), ("A", "BALL"), ("C", "no cars"), ("A", "SNOW"),
    ("C", "SNOW + BALL"), ("B", "SNOW + BALL + ROOM"),
  ])
  expect moves_and_par(tab) == ["7", "7"] and tab.count(css(".earned")) == 3
  tab.press("escape")
  expect ticks(tab) == ["ballroom ✓", "snowball ✓"]
  stars = `{"stars":{"own-3.room.ball.snow-2":3,"own-3.room.ball.snow-1-1":3}`
  expect (tab.stored(:local, "logbook") else "").starts_with(stars)
}

test "a link whose yard breaks the rules or can't be cleared says so, and opens the last one played" {
  set_time_limit(120s)
  tab = visit("/?yard=2")
  shunt(tab, "B", "TEA")
  for code in [
    "own-3.room.ball.snow-1", "own-3.room.ball.fish-2", "own-2.snow.ball.room-2",
    "own-5.snow.ball-1", "own-2.snow.ball", "own-2.snow.ball-1-1-1-1", "own-1.snow-1",
    "own-3.house.boat.house-1", "own-2.snow.man-1", "OWN-3-3",
  ] {
    tab.visit("/?yard={code}")
    expect tab.has_text(css(".toast"), "That link can't be opened")
    expect yard_name(tab) == "Teatime Halt" and moves_and_par(tab) == ["1", "4"]
    expect tab.address() == "/?yard=2"
  }
}

test "the hints clear nine cars in par, for two stars" {
  set_time_limit(120s)
  tab = visit("/?yard={nine_cars}")
  tab.set_frame_rate(2)
  for _ in 0..27 {
    tab.click("Hint")
    letter = says(tab)["Hint: push into siding ".size..][..1]
    tab.click("Push into siding {letter}")
    tab.click("Pull out")
    wait(2s)
  }

  wait(4s)
  expect moves_and_par(tab) == ["27", "27"] and tab.count(css(".earned")) == 2
  expect tab.texts(css(".consist li")).join(" ") == "DAY LIGHT BOX WOOD YARD BIRD HOUSE TOP LINE"
}

test "a link in capitals is the same yard, with the same game, which is listed while it's unfinished" {
  tab = visit("/?yard=own-3.room.ball.snow-2")
  shunt(tab, "A", "ROOM")
  tab.visit("/?yard=OWN-3.ROOM.BALL.SNOW-2")
  expect moves_and_par(tab) == ["1", "6"]
  choose(tab, "1. First Coupling")
  choose(tab, "Own yard")
  expect tab.address() == "/?yard=own-3.room.ball.snow-2" and moves_and_par(tab) == ["1", "6"]
  tab.click("Undo")
  tab.click("Yards")
  expect unfinished_cards(tab).is_empty()
}

test "the waybill of a yard that's cleared at once says 1 move, in the singular" {
  tab = visit("/?yard=own-3.snow.ball.room-2")
  shunt_all(tab, [("A", "SNOW + BALL + ROOM")])
  expect tab.is_visible("1 move. It can't be done in fewer.")
}

test "the advice speaks of both cars if there are two, and otherwise counts them" {
  (code, cars) = each(("own-2.stone.wall-1", "both cars"), ("own-3.room.ball.snow-2", "all 3 cars"))
  expect says(visit("/?yard={code}"))
    == "Find an order in which {cars} couple, and then shunt them into it."
}

test "STONE + WALL clears a yard of two cars, which is too easy to tick it" {
  tab = visit("/?yard=own-2.stone.wall-1")
  shunt_all(tab, [("A", "STONE + WALL")])
  expect moves_and_par(tab) == ["1", "1"] and tab.count(css(".earned")) == 3
  expect tab.texts(css(".freight")) == ["stonewall"]
  tab.press("escape")
  expect ticks(tab).is_empty()
}

test "WALL + STONE is refused, since it's the other way round" {
  tab = visit("/?yard=own-2.wall.stone-1")
  shunt(tab, "A", "WALL + STONE")
  expect says(tab) == "WALL + STONE won't couple: STONEWALL is the other way round."
  expect moves_and_par(tab) == ["0", "4"]
}

test "later compounds are listed, announced and ticked like any others" {
  tab = visit("/?yard=own-3.road.stone.paper-2.wall.sand-2.back")
  tab.click("Word list")
  expect tab.texts(css(".compounds li"))
    == ["backroad", "paperback", "sandpaper", "sandstone", "stonewall", "wallpaper"]
  tab.click("Close")
  shunt(tab, "C", "BACK")
  enter(tab, "A")
  expect says(tab).starts_with("BACKROAD! They couple.")
  pull(tab, "BACK + ROAD")
  shunt_all(tab, [
    ("C", "no cars"),
    ("A", "STONE"),
    ("B", "STONE + WALL"),
    ("A", "no cars"),
    ("B", "SAND"),
    ("A", "SAND + STONE + WALL + PAPER"),
    ("C", "SAND + STONE + WALL + PAPER + BACK + ROAD"),
  ])
  expect moves_and_par(tab) == ["9", "9"] and tab.count(css(".earned")) == 3
  tab.press("escape")
  expect ticks(tab) == ["backroad ✓", "paperback ✓", "sandstone ✓", "stonewall ✓", "wallpaper ✓"]
}

const ball_snow = "/?yard=own-2.ball.snow-1"

test "a link's name stays with its yard, however that's reached afterward" {
  tab = visit("{ball_snow}&name=Snow%20day")
  shunt(tab, "A", "BALL")
  tab.visit(each("/", ball_snow, "{ball_snow}&name=%20", "/?name=Thaw", "/?yard=own-1-1&name=Thaw"))
  expect yard_name(tab) == "Snow day"
  choose(tab, "2. Teatime Halt")
  choose(tab, "Snow day")
  expect tab.address() == "{ball_snow}&name=Snow%20day" and moves_and_par(tab) == ["1", "4"]
  shunt_all(tab, [("B", "no cars"), ("A", "SNOW"), ("B", "SNOW + BALL")])
  expect tab.texts(css(".slip small")) == ["Snow day"]
}

test "a later link renames a yard and keeps its game, and a long name is cut to 30 characters" {
  tab = visit("{ball_snow}&name=Snow")
  shunt(tab, "A", "BALL")
  tab.visit("{ball_snow}&name={"%F0%9F%9A%82".repeat(29)}abc")
  expect yard_name(tab) == "🚂".repeat(29) + "a" and moves_and_par(tab) == ["1", "4"]
}

test "a link can't rename a yard that wasn't built" {
  expect yard_name(visit("/?yard=2&name=Thaw")) == "Teatime Halt"
}

test "a link's name shows even if the browser is full" {
  tab = visit("/")
  tab.set_storage_full(true)
  tab.visit("{ball_snow}&name=Snow")
  expect yard_name(tab) == "Snow"
}
