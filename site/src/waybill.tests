import random
import test_tabs { BrowserTab, css, wait }
import ./driver {
  clear_first_yard, drafted, enter, moves_and_par, open_builder, open_dialog, panels_and_builder,
  press_card, press_next_yard, says, send_off, shunt, visit, yard_name,
}

with test_tabs

test "the waybill lists the train and its compounds, and leads to the next yard" {
  tab = visit("/")
  clear_first_yard(tab)
  expect tab.texts(css(".consist li")) == ["FIRE", "HOUSE", "WORK", "SHOP"]
  expect tab.is_visible("firehouse, housework, workshop")
  expect tab.is_visible("3 moves. It can't be done in fewer.") and tab.count(css(".earned")) == 3
  press_next_yard(tab)
  expect yard_name(tab) == "Teatime Halt" and moves_and_par(tab) == ["0", "4"]
  expect tab.address() == "/?yard=2"
}

test "a closed waybill is back after a reload, and the footer has a Next yard too" {
  advice = "3 moves. Clear it in 3 with no hints for the third star."
  tab = visit("/")
  tab.click("Hint")
  clear_first_yard(tab)
  expect tab.is_visible(advice)
  tab.click("Close")
  expect not has_waybill(tab)
  tab.reload()
  expect tab.is_visible(advice)
  tab.click("Close")
  tab.click(css(".cab button", text: "Next yard"))
  expect yard_name(tab) == "Teatime Halt" and moves_and_par(tab) == ["0", "4"]
}

test "Next yard leads from a built yard to a large one that's made to order" {
  tab = visit("/?yard=own-2.snow.ball-1")
  shunt(tab, "A", "SNOW + BALL")
  wait(4s)
  press_next_yard(tab)
  number = tab.address().strip_prefix("/?yard=large-")?.to_int() else panic("it isn't a large yard")
  expect yard_name(tab) == "Large yard no. {number}" and tab.count(css(".car")) == 8
}

test "with reduced motion, the Enter that clears a yard doesn't go on to press Next yard" {
  tab = visit("/")
  tab.set_reduced_motion(true)
  for letter in ["B", "C", "A"] { enter(tab, letter) }
  tab.press_in("Pull out with FIRE + HOUSE + WORK + SHOP", "enter")
  expect yard_name(tab) == "First Coupling" and tab.is_visible("Yard cleared!")
}

test "every way to make the last move ends at the waybill, even when that opens at once" {
  set_time_limit(120s)
  control = each("Pull out", "Pull out with FIRE + HOUSE + WORK + SHOP", "Push into siding B")
  tab = visit("/")
  tab.set_reduced_motion(true)
  for way in ["click", "double click", "enter", "space", "left"] {
    for letter in ["b", "c", "a"] { tab.press(letter) }

    match way {
      "click" => tab.click(control)
      "double click" => tab.double_click(control)
      key => tab.press_in(control, key)
    }

    wait(1s)
    expect yard_name(tab) == "First Coupling" and tab.is_visible("Yard cleared!")
    tab.click("Play it again")
  }
}

fn has_waybill(tab: BrowserTab) -> Bool { tab.count(css(".waybill")) == 1 }

test "the waybill waits for the builder, and takes none of its keys" {
  tab = visit("/")
  send_off(tab)
  open_builder(tab)
  tab.type("Add a car to siding A", "snow")
  wait(4s)
  tab.press("enter")
  expect yard_name(tab) == "First Coupling" and not has_waybill(tab)
  expect drafted(tab).starts_with("1 of 3 places: SNOW |")
  tab.click("Close")
  expect tab.texts(css(".slip small")) == ["First Coupling"]
    and tab.count(css(".slip .earned")) == 3
}

test "a waybill that was waiting for Yards never comes if another yard is chosen" {
  (one, other) = (visit("/?yard=1"), visit("/?yard=1"))
  one.click("Yards")
  clear_first_yard(other)
  expect not has_waybill(one) and one.count(css(".yard-card[aria-current] .earned")) == 3
  press_card(one, "2. Teatime Halt")
  expect yard_name(one) == "Teatime Halt" and moves_and_par(one)[0] == "0" and not has_waybill(one)
}

test "the key that closes the builder doesn't go on to press Next yard, even if it's held" {
  key = each("enter", "space")
  tab = visit("/")
  send_off(tab)
  open_builder(tab)
  wait(4s)
  tab.focus("Close")
  tab.key_down(key)
  for _ in 0..3 { tab.key_repeat(key) }

  tab.key_up(key)
  expect yard_name(tab) == "First Coupling" and has_waybill(tab)
}

// What one tab should have open. `cover` is the name of a panel or the builder.
data Desk { cover: Text? = none, is_cleared: Bool = false, is_dismissed: Bool = false }

fn Desk.dialog(self) -> Text? {
  if @cover is none and @is_cleared and not @is_dismissed { "Yard cleared" } else { @cover }
}

test "whenever a yard is cleared, its waybill has the screen only if nothing else does, and once" {
  set_time_limit(120s)
  covers = panels_and_builder()
  seed = each(0..covers.size)
  (tab, other) = (visit("/?yard=1"), visit("/?yard=1"))
  for it in [tab, other] { it.set_frame_rate(2) }

  var desk = Desk { cover: covers[seed], is_cleared: true }, rng = random.new(seed)
  send_off(tab)
  open_dialog(tab, covers[seed])
  for _ in 0..30 {
    wait(4s)
    expect tab.count(css("dialog")) == if desk.dialog() is none { 0 } else { 1 }
    if desk.dialog() is some(name) { expect tab.name_of(css("dialog")) == name }
    if desk.dialog() == "Yard cleared" { expect tab.is_focused(css(".slip .primary")) }
    if rng.chance(0.3) {
      if desk.is_cleared { other.click("Play it again") } else { clear_first_yard(other) }
      desk = Desk { cover: desk.cover, is_cleared: not desk.is_cleared }
    } else if desk.dialog() is none {
      cover = covers[rng.below(covers.size)]
      open_dialog(tab, cover)
      desk.cover = cover
    } else if desk.cover.take() is not none {
      if rng.chance(0.5) { tab.press("escape") } else { tab.click("Close") }
    } else {
      tab.press("escape")
      desk.is_dismissed = true
    }
  }
}

fn tap_each(tab: BrowserTab, labels: [Str]) {
  for label in labels {
    tab.tap(label)
    wait(1s)
  }
}

test "a finger can close the waybill, and then reach the Word list and Undo" {
  set_time_limit(120s)
  tab = visit("/")
  tab.resize(390, 800)
  tap_each(tab, ["Push into siding B", "Push into siding C", "Push into siding A", "Pull out"])
  wait(4s)
  expect has_waybill(tab)
  tap_each(tab, ["Close", "Word list", "Close"])
  expect moves_and_par(tab)[0] == "3" and tab.count(css("dialog")) == 0
  tap_each(tab, ["Undo", "Yards"])
  expect moves_and_par(tab)[0] == "2" and says(tab).starts_with("The engine has FIRE + HOUSE,")
  expect tab.count(css(".yard-card[aria-current] .earned")) == 3
  tap_each(tab, ["Close", "Push into siding A", "Pull out"])
  wait(4s)
  expect has_waybill(tab)
  tab.press("enter")
  expect yard_name(tab) == "Teatime Halt"
}
