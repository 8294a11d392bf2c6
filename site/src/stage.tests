import test_tabs { css, open_tab }
import ./game { Bookmark }
import ./levels
import ./yard { Move }
import ./driver { enter, place_of, pull, says, store_game, tallies, visit }

with test_tabs

test "on a phone the tracks run down the screen, and turning it keeps the game" {
  tab = visit("/")
  enter(tab, "A")
  tab.resize(360, 740)
  expect not tab.overflows_horizontally(css("html"))
  expect place_of(tab, "WORK") == "translate(-124.0 319.0)"
  expect place_of(tab, "SHOP") == "translate(-124.0 373.0)"
  pull(tab, "WORK")
  expect tallies(tab) == ["1/3", "1/2", "1/2"]
}

test "the picture draws back to keep the longest train in view" {
  (width, height) = each((1280, 720), (360, 740))
  tab = visit("/?yard=12")
  solution = levels.numbered(12).puzzle.solution
  all_but_one = solution[..19] + [Move { siding: solution[19].siding, count: 7 }]
  store_game(tab, Bookmark { code: "12", moves: all_but_one })
  tab.resize(width, height)
  tab.reload()
  expect says(tab).contains("with 1 car to go")
  (stage, engine) = (tab.bounding_box(css(".stage")), tab.bounding_box(css(".tanks")))
  expect engine.x > stage.x + 10.0 and engine.y > stage.y + 10.0
}

test "the edge of a pair of scissors belongs to it, and not to the next car" {
  tab = visit("/")
  tab.resize(1280, 720)
  enter(tab, "A")
  tab.point_at(css("[aria-label$=WORK] .disc"), 27.0, 8.0)
  tab.pointer_down()
  tab.pointer_up()
  expect says(tab).starts_with("The engine has WORK, with 3 cars")
}
