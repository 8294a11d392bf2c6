import test_tabs { css }
import ./driver { clear_first_yard, visit }

with test_tabs

test "the Word list has this yard's compounds, and ticks those that left in a whole train" {
  tab = visit("/")
  tab.click("Word list")
  expect tab.is_visible("Your trains have delivered 0 of these 5 compounds.")
  tab.click("Close")
  clear_first_yard(tab)
  tab.click("Play it again")
  tab.click("Word list")
  expect tab.texts(css(".compounds li"))
    == ["firehouse ✓", "firework", "housework ✓", "workhouse", "workshop ✓"]
  tab.click("The whole list")
  expect tab.count(css(".compounds li")) == words.compounds.size
  expect tab.count(css(".delivered")) == 3
}
