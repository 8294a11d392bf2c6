// The sentences with which the page says what's happening.
import ./game { Game }
import ./layout { Fault, Layout, max_cars, min_sidings }
import ./verdict { Verdict, least_par_to_tick, min_cars }
import ./words
import ./yard { Move, max_length, max_sidings }

pub fn letter(siding: Int) -> Text { "ABCD"[siding..siding + 1] }

pub fn bad_link(code: Str) -> Text {
  if not layout.is_own_code(code) { return "There's no such yard, so here is another." }
  "That link can't be opened: its yard breaks the rules, or can't be cleared. Here is another."
}

pub fn situation(game: Game) -> Text {
  train = game.settled.train
  if game.is_cleared() { return "Every car is coupled, and the train is away!" }
  if game.is_pushed_in { return "{meeting(game)} {choices(game)}" }
  if game.set_aside is not none {
    return "The yard has been restarted. Undo will bring your game back."
  }

  if train.is_empty() {
    return "The engine has no cars. Choose a siding to push into."
  }

  waiting = game.settled.roster.size - train.size
  "The engine has {train_name(train)}, with {waiting.with_noun("car", "cars")} to go. Choose a siding."
}

fn meeting(game: Game) -> Text {
  siding = game.siding()
  back = game.settled.sidings[siding].cars.first()
    else return "Siding {letter(siding)} has nothing to couple to."
  front = game.settled.train.last() else return "The engine couples to {back}."
  if words.couples(front, back) { "{front}{back}! They couple." } else { mismatch(front, back) }
}

fn mismatch(front: Str, back: Str) -> Text {
  if words.couples(back, front) {
    "{front} + {back} won't couple: {back}{front} is the other way round."
  } else {
    "{front} + {back} won't couple: that isn't in the word list."
  }
}

fn choices(game: Game) -> Text {
  if game.longest_pull() == game.settled.roster.size { return "That's every car, so pull out!" }
  shorter = Move { siding: game.siding(), count: game.longest_pull() - 1 }
  if game.settled.allows(shorter) {
    "Pull out, or use the scissors to leave cars here."
  } else if game.row().is_empty() {
    "Pull out again."
  } else {
    "The siding is full, so pull out again."
  }
}

// Why the engine can't pull out with this many cars, or none if it can.
pub fn objection(game: Game, count: Int) -> Text? {
  (siding, row) = (game.siding(), game.row())
  match try game.settled.refusal(Move { siding, count }) {
    :uncoupled => mismatch(row[game.longest_pull() - 1], row[game.longest_pull()])
    :overfull => {
      room = game.settled.sidings[siding].length.with_noun("car", "cars")
      "Siding {letter(siding)} holds only {room}, and that would leave {row.size - count}."
    }
  }
}

pub fn train_name(cars: [Text]) -> Text {
  if cars.is_empty() { "no cars" } else { cars.join(" + ") }
}

// What to do next in order to make this move.
pub fn directions(game: Game, move: Move) -> Text {
  wanted = train_name(game.settled.row(move.siding)[..move.count])
  if not game.is_pushed_in {
    "Hint: push into siding {letter(move.siding)}, and pull out with {wanted}."
  } else if game.siding() == move.siding {
    "Hint: pull out with {wanted}."
  } else {
    "Hint: pull out with {train_name(game.settled.train)}, and go to siding {letter(move.siding)}."
  }
}

// Why an edit to this draft was refused.
pub fn refusal(fault: Fault, draft: Layout) -> Text {
  match fault {
    :too_few_sidings => "A yard needs at least {min_sidings} sidings."
    :too_many_sidings => "A yard can have at most {max_sidings} sidings."
    :too_many_cars => "A yard can have at most {max_cars} cars."
    :unlisted(car) => "{car} isn't in the word list."
    :repeated(car) => "{car} is already in the yard, and a word can only be used once."
    :too_short => "A siding has to be at least 1 long."
    :too_long => "A siding can be at most {max_length} long."
    :overfull(siding) => {
      cars = draft.tracks[siding].cars.size.with_noun("car", "cars")
      "Siding {letter(siding)} is full with its {cars}, so that would overfill it."
    }
    :occupied(siding) => "Siding {letter(siding)} has cars in it. Move or remove them first."
  }
}

// A verdict, and a line to go under it. Neither gives away the order or the moves.
pub fn finding(verdict: Verdict) -> (Text, Text) {
  match verdict {
    :too_few_cars => ("There are too few cars.", "A yard needs at least {min_cars}.")
    :no_order => ("No order couples all of these cars.", "Try other words.")
    :no_way =>
      ("They'd couple, but can't be shunted into order here.", "Try giving them more room.")
    :clearable(found) if found.par() >= least_par_to_tick =>
      ("Par {found.par()}", "Its train will tick compounds in the Word list.")
    :clearable(found) => (
      "Par {found.par()}",
      "Its train won't tick compounds, which takes par {least_par_to_tick} or more.",
    )
  }
}
