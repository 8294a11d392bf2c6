import test_tabs { css, open_tab }
import ./driver { clear_first_yard, moves_and_par, shunt, yard_name, visit }

with test_tabs

test "the waybill lists the train and its compounds, and leads to the next yard" {
  tab = visit("/")
  clear_first_yard(tab)
  expect tab.texts(css(".consist li")) == ["FIRE", "HOUSE", "WORK", "SHOP"]
  expect tab.is_visible("firehouse, housework, workshop")
  expect tab.is_visible("3 moves. It can't be done in fewer.") and tab.count(css(".earned")) == 3
  tab.click(css("dialog .primary"))
  expect yard_name(tab) == "Teatime Halt" and moves_and_par(tab) == ["0", "4"]
  expect tab.address() == "/?yard=2"
}

test "wasted moves cost stars" {
  (detours, stars, advice) = each(
    (1, 2, "5 moves. Clear it in 3 for the third star."),
    (2, 1, "7 moves. Clear it in 5 for a second star."),
  )
  tab = visit("/")
  for _ in 0..detours {
    shunt(tab, "B", "FIRE")
    shunt(tab, "B", "no cars")
  }

  clear_first_yard(tab)
  expect tab.is_visible(advice) and tab.count(css(".earned")) == stars
}

test "a hint costs the third star even after a reload, but not on a fresh attempt" {
  tab = visit("/")
  tab.click("Hint")
  tab.reload()
  clear_first_yard(tab)
  expect tab.count(css(".earned")) == 2
  tab.click("Play it again")
  clear_first_yard(tab)
  expect tab.count(css(".earned")) == 3
}

test "Restart forgets a hint that was taken before the first move" {
  tab = visit("/")
  tab.click("Hint")
  tab.click("Restart")
  clear_first_yard(tab)
  expect tab.count(css(".earned")) == 3
}
