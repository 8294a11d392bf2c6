// The claims stop at Game. These tests are for the handlers that call it, and what they show.
import random
import test_tabs { BrowserTab, css, wait }
import ./driver { moves_and_par, says, shunt, tallies, visit }
import ./words

with test_tabs

type Press = go_to_a | go_to_b | go_to_c | leave_a_car | pull_out | undo | reload

// A plain model of the first yard. `history` has where the cars were before each move.
data Cars { train: List<Text>, sidings: List<List<Text>> }
data Model { cars: Cars, history: List<Cars> = [], inside: Int? = none, taken: Int = 0 }

const lengths: List<Int> = [3, 2, 2]

fn Model.enter(edit self, siding: Int) {
  if @inside == siding { return }
  @come_out()
  if @has_left() { return }
  row = @cars.train + @cars.sidings[siding]
  @inside = siding
  @taken = min(1, row.size)
  while @taken < row.size and words.couples(row[@taken - 1], row[@taken]) { @taken += 1 }
}

fn Model.leave_a_car(edit self) {
  siding = @inside else return
  left = @cars.train.size + @cars.sidings[siding].size - @taken
  if @taken > 0 and left < lengths[siding] { @taken -= 1 }
}

fn Model.come_out(edit self) {
  siding = @inside.take() else return
  if @taken != @cars.train.size { @history.push(@cars) }
  row = @cars.train + @cars.sidings[siding]
  @cars.train = row[..@taken]
  @cars.sidings[siding] = row[@taken..]
}

fn Model.has_left(self) -> Bool { @cars.train.size == 4 }

fn press_in_both(press: Press, tab: BrowserTab, edit model: Model) {
  match press {
    :go_to_a | :go_to_b | :go_to_c => {
      tab.press(["a", "b", "c"][Int(press)])
      model.enter(Int(press))
    }
    :leave_a_car => {
      tab.press("up")
      model.leave_a_car()
    }
    :pull_out => {
      tab.press("left")
      model.come_out()
    }
    :undo => {
      tab.press("z")
      if model.inside.take() is none and model.history.pop() is some(cars) { model.cars = cars }
    }
    :reload => {
      tab.reload()
      model.inside = none
    }
  }
}

test "the page agrees with a plain model, through random moves, undos and reloads" {
  set_time_limit(120s)
  tab = visit("/")
  tab.set_frame_rate(1)
  var model = Model { cars: Cars { train: [], sidings: [["WORK", "SHOP"], ["FIRE"], ["HOUSE"]] } }
  var rng = random.new(each(0..8))
  for _ in 0..40 {
    press = Press.all[rng.below(Press.all.size)]
    press_in_both(press, tab, edit model)
    wait(4s)  // The signs are part of the picture, which has to catch up with the game.
    expect moves_and_par(tab) == ["{model.history.size}", "3"]
    expect tallies(tab) == List.filled_by(3, i => "{model.cars.sidings[i].size}/{lengths[i]}")
    expect tab.is_visible("Pull out") == (model.inside is not none)
    if model.has_left() { break }
  }
}

test "doing just what each hint sets up clears a muddled yard by a shortest way" {
  tab = visit("/")
  shunt(tab, "C", "HOUSE")
  shunt(tab, "B", "no cars")

  // HOUSE now blocks FIRE. It has to be fetched and left on WORK, and then two trips gather all.
  for _ in 0..4 {
    tab.click("Hint")
    directions = says(tab).strip_prefix("Hint: push into siding ") else panic("there's no hint")
    tab.click("Push into siding {directions[..1]}")
    tab.click("Pull out")
  }

  wait(10s)
  expect tab.is_visible("Yard cleared!") and moves_and_par(tab) == ["6", "3"]
}
