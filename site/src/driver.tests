// Steps and questions that the page tests share.
import test_tabs { BrowserTab, css, wait }

pub fn enter(tab: BrowserTab, letter: Str) {
  tab.click("Push into siding {letter}")
  wait(2s)
}

pub fn pull(tab: BrowserTab, cars: Str) {
  tab.click("Pull out with {cars}")
  wait(1s)
}

pub fn shunt(tab: BrowserTab, letter: Str, cars: Str) {
  enter(tab, letter)
  pull(tab, cars)
}

pub fn says(tab: BrowserTab) -> Text { tab.texts(css(".cab p")).join("") }

pub fn moves_and_par(tab: BrowserTab) -> List<Text> { tab.texts(css(".score dd")) }

pub fn tallies(tab: BrowserTab) -> List<Text> { tab.texts(css(".tally")) }

pub fn place_of(tab: BrowserTab, car: Str) -> Text? {
  tab.attribute(css(".car", text: car), "transform")
}
