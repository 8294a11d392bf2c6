import random { Rng }
import ./helpers { layout_of, nine_cars }
import ./layout { Track }
import ./plain_search
import ./words

fn summary(verdict: Verdict) -> Text {
  match verdict {
    :too_few_cars => "too few"
    :no_order => "no order"
    :no_way => "no way"
    :clearable(found) => "par {found.par()}"
  }
}

test "a layout has too few cars, no order, no way, or else a par that depends on its room" {
  (code, wanted) = each(
    ("own-3-3", "too few"),
    ("own-1.snow-1", "too few"),
    ("own-3.room.ball.snow-3", "par 6"),
    ("own-3.room.ball.snow-1", "no way"),
    ("own-3.room.ball.snow-1-1", "par 7"),
    ("own-3.room.ball.snow-2.fish", "no order"),
    ("own-3.snow.room.ball-2", "par 9"),
    ("own-3.snow.ball.room-2", "par 1"),
    ("own-2.wind.pipe-4.shell.sea.bag.tail-2-2.fish.line", "par 15"),
    ("own-2.wind.pipe-4.shell.sea.bag.tail-2.fish.line", "no way"),
    (nine_cars, "par 27"),
  )
  expect summary(Verdict.of(layout_of(code))) == wanted
}

// Tries each of the waiting cars in turn behind the last one.
fn can_follow(last: Text?, waiting: [Text]) -> Bool {
  max_depth 10

  waiting.is_empty() or waiting.any(car => {
    (last is none or words.couples(last else "", car))
      and can_follow(car, waiting.filter(it => it != car))
  })
}

fn plain_verdict(layout: Layout) -> Text {
  if layout.cars().size < 2 { return "too few" }
  if not can_follow(none, layout.cars()) { return "no order" }
  start = Yard.of(layout.sidings()) else panic("that isn't a yard")
  fewest = plain_search.finishes(start).values().min() else return "no way"
  "par {fewest}"
}

// These words make many compounds, so all four verdicts come up.
fn random_layout(edit rng: Rng) -> Layout {
  var tracks = List.filled_by(rng.between(2, 4), _ => Track { length: rng.between(1, 4) })
  stock = ["FIRE", "HOUSE", "BOAT", "WORK", "YARD", "BIRD", "DAY", "LIGHT", "BOOK", "SHOP"]
  for car in rng.sample(stock, rng.between(1, 6)) {
    edit track = tracks[rng.below(tracks.size)]
    if track.cars.size < track.length { track.cars.push(car) }
  }

  Layout.of(tracks)
}

test "the verdict is that of a plain search, which tries every order and every position" {
  set_time_limit(120s)
  var rng = random.new(1), seen = Set<Text>()
  for _ in 0..1500 {
    layout = random_layout(edit rng)
    wanted = plain_verdict(layout)
    expect summary(Verdict.of(layout)) == wanted
    seen.add(if wanted.starts_with("par") { "par" } else { wanted })
  }

  expect seen.size == 4
}
