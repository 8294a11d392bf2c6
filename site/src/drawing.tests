import test_tabs { BrowserTab, css, open_blank_tab, wait }
import ./driver { drafted, open_builder, visit, with_snowball }
import ./helpers { nine_cars }

with test_tabs

test "a car can be dragged to a place, and stays where it was if it's dropped elsewhere" {
  set_time_limit(120s)
  tab = with_snowball()
  tab.resize(1280, 800)
  tab.drag("Pick up SNOW", "Pick up ROOM")
  expect drafted(tab) == "3 of 3 places: SNOW, ROOM, BALL | 0 of 2 places: "
  tab.drag("Pick up ROOM", "Choose siding B")
  expect drafted(tab) == "2 of 3 places: SNOW, BALL | 1 of 2 places: ROOM"
  tab.drag("Pick up SNOW", "Name")
  expect drafted(tab) == "2 of 3 places: SNOW, BALL | 1 of 2 places: ROOM"
  expect tab.is_visible("Pick up SNOW")
}

// Each word is wholly within the picture, and its letters are at least 14 pixels from top to toe.
fn expect_legible(tab: BrowserTab, picture: Str) {
  frame = tab.bounding_box(css(picture))
  for word in "BOX BIRD YARD WOOD HOUSE LINE DAY TOP LIGHT".split(' ') {
    box = tab.bounding_box(css("{picture} .car text", text: word))
    expect box.x >= frame.x and box.x + box.width <= frame.x + frame.width
    expect box.y >= frame.y and box.y + box.height <= frame.y + frame.height and box.height >= 14.0
  }
}

test "on a phone all nine words can be read, in play and in the builder, which works by touch" {
  set_time_limit(120s)
  tab = open_blank_tab()
  tab.add_touch_screen()
  tab.resize(390, 800)
  tab.visit("/?yard={nine_cars}")
  expect_legible(tab, ".stage")
  open_builder(tab)
  tab.tap("Copy this yard")
  expect_legible(tab, ".drawing")
  expect not tab.overflows_horizontally(css(".builder"))
    and not tab.overflows_horizontally(css(".bench"))
  for control in ["Add a siding", "Add a car to siding A", "Play"] {
    box = tab.bounding_box(control)
    expect box.x + box.width <= 390.0 and box.y + box.height <= 800.0
  }

  tab.tap("Pick up WOOD")
  tab.tap("Put WOOD in B, place 1")
  tab.tap("Pick up TOP")
  tab.tap("Remove TOP")
  wait(1s)
  tab.tap(css("[role=option] b", text: "BACK"))
  expect drafted(tab).split('|').map(it => it.cut(':').1 else "").join("|")
    == " BOX, BIRD, YARD | WOOD, HOUSE | LINE, DAY, LIGHT, BACK"
}

test "the toast for a copied link leaves Play uncovered" {
  set_time_limit(120s)
  tab = with_snowball()
  tab.resize(each(390, 1280), 800)
  tab.click("Copy link")
  wait(1s)
  (toast, play) = (tab.bounding_box(css(".toast")), tab.bounding_box("Play"))
  expect toast.y + toast.height < play.y and toast.x + toast.width <= play.x + play.width
}

test "a toast is at the top left while the builder is open, and otherwise at the bottom right" {
  set_time_limit(120s)
  tab = with_snowball()
  tab.resize(1280, 800)
  tab.click("Copy link")
  wait(1s)
  raised = tab.bounding_box(css(".toasts"))
  expect (raised.x, raised.y) == (16.0, 72.0)
  tab.click("Close")
  wait(1s)
  usual = tab.bounding_box(css(".toasts"))
  expect (usual.x + usual.width, usual.y + usual.height) == (1264.0, 784.0)
}

// Each word and its compounds lie inside their own option, and no two options overlap.
fn expect_offers_apart(tab: BrowserTab) {
  options = List.filled_by(tab.count(css(".makes")) + 1, i => "[role=option]:nth-child({i + 1})")
  boxes = options.map(it => tab.bounding_box(css(it)))
  for i in 1..options.size {
    (box, next) = (boxes[i - 1], boxes[i])
    expect box.y + box.height <= next.y + 0.1 or box.x + box.width <= next.x + 0.1
    word = tab.bounding_box(css("{options[i - 1]} b"))
    makes = tab.bounding_box(css("{options[i - 1]} .makes"))
    expect word.x + word.width <= makes.x or word.y + word.height <= makes.y
    for part in [word, makes] {
      expect part.x >= box.x and part.x + part.width <= box.x + box.width
      expect part.y >= box.y and part.y + part.height <= box.y + box.height
    }
  }
}

test "no word's compounds print over another's, however many are on offer" {
  set_time_limit(480s)
  tab = visit("/?yard={nine_cars}")
  tab.resize(1280, 800)
  open_builder(tab)
  tab.click("Copy this yard")
  expect tab.texts(css("[role=option] b"))[7..9] == ["BOAT", "BOOK"]
  expect tab.texts(css(".makes"))[7..9] == ["boatyard, houseboat, boathouse", "daybook"]
  for (width, height) in [(1280, 800), (390, 800), (800, 390)] {
    tab.resize(width, height)
    expect_offers_apart(tab)
  }
}
