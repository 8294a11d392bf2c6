// A player wanders between two tabs and several yards, and each yard's game is held to a plain
// model. Only what the page shows is looked at, so this doesn't depend on how games are saved.
import random { Rng }
import test_tabs { BrowserTab, wait }
import ./driver { moves_and_par, press_card, shows_sidings, shunt, unfinished_cards, visit }
import ./helpers { trip }
import ./jobs { Job }
import ./narration
import ./yard { Move, Yard }

with test_tabs

type Errand =
  | move
  | undo
  | hint
  | restart
  | look
  | reload
  | follow_link
  | choose_yard
  | open_no_yard

// A game as the player thinks of it, whichever tab they're in.
data Attempt { moves: List<Move> = [], was_hinted: Bool = false }

data Site {
  code: Text,
  card: Text,
  start: Yard,
  attempt: Attempt = Attempt {},
  offered: Attempt? = none,
}

// `latest` is the site that was last chosen or played.
data Model { sites: List<Site>, latest: Int = 0 }

fn site(code: Str, card: Text) -> Site {
  start = Job.parse(code)?.level()?.puzzle.start else panic("there's no such yard")
  Site { code, card, start }
}

fn Site.now(self) -> Yard { @start.after(@attempt.moves) else panic("refused") }

fn Site.unfinished_card(self) -> Text? {
  if @attempt == Attempt {} { return none }
  "{@card}: Unfinished · {@attempt.moves.size.with_noun("move", "moves")}"
}

fn Site.can_undo(self) -> Bool { @offered is not none or not @attempt.moves.is_empty() }

fn Site.undo(edit self) {
  if @offered.take() is some(earlier) { @attempt = earlier } else { _ = @attempt.moves.pop() }
}

// No move here clears the yard, so there's always a game to lose.
fn make_move(tab: BrowserTab, edit at: Site, edit rng: Rng) {
  now = at.now()
  trips = List.filled_by(4 * 8, i => trip(i / 8, i % 8))
  move = rng.choice(trips.filter(it => now.after([it])?.engine == :lead)) else panic("it's jammed")
  at.attempt.moves.push(move)
  at.offered = none
  shunt(
    tab,
    narration.letter(move.siding),
    narration.train_name(now.row(move.siding)[..move.count]),
  )
}

// `here` is the site that this tab is in.
fn run_errand(errand: Errand, tab: BrowserTab, edit here: Int, edit model: Model, edit rng: Rng) {
  (from, to) = (copy here, rng.below(model.sites.size))
  before = copy model.sites[from].attempt
  match errand {
    :move => make_move(tab, edit model.sites[here], edit rng)
    :undo => {
      tab.press("z")
      model.sites[here].undo()
    }
    :hint => {
      tab.press("h")
      model.sites[here].attempt.was_hinted = true
      model.sites[here].offered = none
    }
    :restart => {
      tab.press("shift+r")
      if before != Attempt {} { model.sites[here].offered = before }
      model.sites[here].attempt = Attempt {}
    }
    :look => {
      train = model.sites[here].now().train
      shunt(tab, narration.letter(rng.below(3)), narration.train_name(train))
    }
    :reload => {
      tab.reload()
      if tab.address() == "/" { here = model.latest }
    }
    :follow_link => {
      tab.visit("/?yard={model.sites[to].code}")
      here = to
    }
    :choose_yard => {
      tab.click("Yards")
      expect unfinished_cards(tab) == model.sites.filter_map(it => it.unfinished_card())

      // A made-to-order yard only has a card while it's unfinished.
      if model.sites[to].code == "small-7" and model.sites[to].attempt == Attempt {} {
        tab.press("escape")
        return
      }

      press_card(tab, model.sites[to].card)
      here = to
      model.latest = to
    }
    :open_no_yard => {
      tab.visit("/")
      here = model.latest
    }
  }

  if model.sites[from].attempt != before { model.latest = from }
}

fn expect_shown(tab: BrowserTab, wanted: Site) {
  expect moves_and_par(tab)[0] == "{wanted.attempt.moves.size}"
  expect shows_sidings(tab, wanted.now()) and tab.is_enabled("Undo") == wanted.can_undo()
}

// Undo has to retrace each move. Restart is then left enabled only by a hint's mark.
fn expect_history(tab: BrowserTab, take wanted: Site) {
  tab.visit("/?yard={wanted.code}")
  expect_shown(tab, wanted)
  while wanted.can_undo() {
    tab.click("Undo")
    wanted.undo()
    expect_shown(tab, wanted)
  }

  expect tab.is_enabled("Restart") == wanted.attempt.was_hinted
}

test "however a player wanders between two tabs and four yards, each game is just what they made" {
  set_time_limit(120s)
  tabs = [visit("/"), visit("/")]
  for tab in tabs { tab.set_frame_rate(2) }

  var model = Model {
    sites: [
      site("1", "1. First Coupling"),
      site("12", "12. Land's End"),
      site("2027-03-01", "Today's yard"),
      site("small-7", "Small yard no. 7"),
    ],
  }

  var places = [0, 0], rng = random.new(each(0..6))
  for _ in 0..40 {
    // A move comes up more often than the rest, so that there's something to lose.
    errand = if rng.chance(0.25) { Errand.move } else { Errand.all[rng.below(Errand.all.size)] }
    driven = rng.below(2)
    run_errand(errand, tabs[driven], edit places[driven], edit model, edit rng)
    wait(1s)
    for i, tab in tabs { expect_shown(tab, model.sites[places[i]]) }
  }

  for wanted in model.sites { expect_history(tabs[0], wanted) }
}
