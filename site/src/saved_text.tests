// A tab that's still on an earlier version shares this page's storage, so its keys and its text
// have to stay just as they are.
import test_tabs
import ./driver { clear_first_yard, keep_yard, shunt, visit }

with test_tabs

test "everything is saved under its known key, as its known text" {
  tab = visit("/")
  clear_first_yard(tab)
  keep_yard(tab, "own-2.fire-2.house", "Last")
  keep_yard(tab, "own-2.snow-2.ball", "Pair")
  tab.click("Hint")
  shunt(tab, "A", "SNOW")
  for label in ["Restart", "Yards", "Remove Last"] { tab.click(label) }

  wanted: List<(Text, Text)> = [
    ("draft", `{"code":"own-2.snow-2.ball","name":"Pair"}`),
    (
      "game/1",
      `{"bookmark":{"code":"1","moves":[{"siding":1,"count":1},{"siding":2,"count":2},`
        + `{"siding":0,"count":4}],"was_hinted":false},"is_unfinished":false,"turn":3}`,
    ),
    (
      "game/own-2.snow-2.ball",
      `{"bookmark":{"code":"own-2.snow-2.ball","moves":[],"was_hinted":false,`
        + `"set_aside":{"moves":[{"siding":0,"count":1}],"was_hinted":true}},`
        + `"is_unfinished":false,"turn":6}`,
    ),
    ("latest", `"own-2.snow-2.ball"`),
    (
      "ledger",
      `{"plays":{"own-2.fire-2.house":1,"own-2.snow-2.ball":1},`
        + `"order":["own-2.snow-2.ball","own-2.fire-2.house"]}`,
    ),
    ("logbook", `{"stars":{"1":3},"delivered":["FIREHOUSE","HOUSEWORK","WORKSHOP"]}`),
    ("muted", "true"),
    (
      "shelf",
      `{"cards":[{"code":"own-2.snow-2.ball","par":2,"compound_count":1}],`
        + `"names":{"own-2.fire-2.house":{"text":"Last","is_own":true},`
        + `"own-2.snow-2.ball":{"text":"Pair","is_own":true}}}`,
    ),
    ("turn", "6"),
  ]
  expect tab.stored_keys(:local).sorted() == wanted.map(it => it.0)
  for (key, text) in wanted { expect tab.stored(:local, key) == text }

  expect tab.stored(:session, "yard") == `"own-2.snow-2.ball"`
}

// A tab that's still on that page refuses to save a shelf that has a field it doesn't know.
test "the shelf is saved just as the pre-backup page saved it" {
  tab = visit("/")
  keep_yard(tab, "own-2.snow-2.ball", "Pair")
  expect tab.stored(:local, "shelf")
    == `{"cards":[{"code":"own-2.snow-2.ball","par":2,"compound_count":1}],`
      + `"names":{"own-2.snow-2.ball":{"text":"Pair","is_own":true}}}`
}
