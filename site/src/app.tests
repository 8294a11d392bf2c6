import test_tabs { css, open_tab }

with test_tabs

test "the first yard is drawn with its cars, its places and its one coupling" {
  tab = open_tab("/")
  expect tab.texts(css(".car")) == ["FIRE", "HOUSE", "SHOP", "WORK"]
  expect tab.count(css(".place")) == 7
  expect tab.texts(css(".coupling")) == ["workshop"]
}
