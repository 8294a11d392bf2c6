// The cards and notes under "Your yards", as the page shows them.
import random
import test_tabs { BrowserTab, css, wait }
import ./driver { keep_yard, store_game, visit }
import ./game { Bookmark }

with test_tabs

const codes: List<Text> = [
  "own-3.room.ball.snow-2", "own-2.snow-2.ball", "own-2.fire-2.house", "own-2.tea-2.cup",
]

// A yard that has been played, and which tab has a note for it.
data Built { code: Text, name: Text, has_card: Bool = true, noted_in: Int? = none }

// `yards` has the latest played first, and only Play ever changes that order.
fn play(tab: BrowserTab, edit yards: List<Built>, code: Str, name: Str) {
  keep_yard(tab, code, name)
  yards.retain(it => it.code != code)
  yards.insert(0, Built { code, name })
}

test "however two tabs remove and undo while a third plays, each card and note has its place" {
  set_time_limit(120s)
  (tabs, player) = ([visit("/"), visit("/")], visit("/"))
  var yards = List<Built>(), rng = random.new(each(0..4))
  for code in codes { play(player, edit yards, code, "Yard {yards.size}") }

  for tab in tabs { tab.click("Yards") }

  for step in 0..40 {
    (driven, at) = (rng.below(2), rng.below(yards.size))
    Built { code, name, has_card, noted_in } = copy yards[at]
    if rng.chance(0.15) or (not has_card and noted_in is none) {
      play(player, edit yards, code, if rng.chance(0.5) { name } else { "Take {step}" })
    } else if rng.chance(0.15) {
      for label in ["Close", "Yards"] { tabs[driven].click(label) }

      for edit it in yards {
        if it.noted_in == driven { it.noted_in = none }
      }
    } else if noted_in is some(remover) {
      tabs[remover].click("Undo removing {name}")
      yards[at] = Built { code, name }
    } else {
      tabs[driven].click("Remove {name}")
      yards[at] = Built { code, name, has_card: false, noted_in: driven }
    }

    wait(1s)
    for i, tab in tabs {
      expect tab.texts(css(".own strong")) == yards.filter(it => it.has_card).map(it => it.name)
      expect tab.texts(css(".own strong, .note b"))
        == yards.filter(it => it.has_card or it.noted_in == i).map(it => it.name)
    }
  }
}

// The cards differ in height, and one that's unfinished gets a card further down once it's removed.
test "no card moves as any of them is removed or put back, even at the foot of the list" {
  set_time_limit(120s)
  names = ["Snow day", "WWWWWWWWWW WWWWWWWWW WWWWWWWWW", "Last", "T"]
  tab = visit("/")
  (width, height) = each((1280, 800), (390, 800))
  tab.resize(width, height)
  for i, code in codes { keep_yard(tab, code, names[i]) }

  for code in codes[..3] { store_game(tab, Bookmark { code, was_hinted: true }) }

  tab.click("Yards")
  for verb in ["Remove", "Undo removing"] {
    for name in names {
      tab.scroll_by(css(".panel"), 0.0, 5000.0)
      wait(1s)
      tab.hover("{verb} {name}")
      before = tab.bounding_boxes(css(".own"))
      tab.click("{verb} {name}")
      wait(1s)
      expect tab.bounding_boxes(css(".own")) == before
    }
  }
}
