import codec
import sha256
import ./helpers { yard_of }

// People have shared these links, and saved moves and stars under them. If this fails, then a
// change to the generator, the first list, the search or Stet's random numbers has sent them to
// other yards. A separate search, written in another language, gave the pars.
test "a daily or made-to-order link leads to the yard that it has always led to" {
  (code, par, layout) = each(
    ("small-0", 10, "yard boat | wheel _ _ | house water"),
    ("small-7", 10, "tail _ | gate _ | coat side way"),
    ("small-99999", 8, "house pin _ | shop _ | work wheel"),
    ("medium-0", 10, "work book boat | dog _ | yard house _"),
    ("medium-42", 12, "house work _ | yard mark book | boat _"),
    ("medium-99999", 12, "sun house light | top side work | _ _"),
    ("large-0", 15, "top work tail | light _ | coat foot _ | house hill"),
    ("large-3", 13, "yard _ | work house _ | case wheel pin | book boat"),
    ("large-99999", 14, "table _ | work bird time | day _ | paper fly house"),
    ("2027-01-08", 13, "work paper | back day | light house _ | fly home _"),
    ("2027-01-09", 13, "coat fly | work paper rain | light _ _ | house tail"),
    ("2028-02-29", 13, "line paper | time play horse | fly _ _ | work house"),
    ("9999-12-31", 16, "paper bird _ | bath coat house | work _ | top fly"),
  )
  puzzle = Job.parse(code)?.level()?.puzzle else panic("no yard")
  expect puzzle.start == yard_of(layout) and puzzle.par() == par
}

test "a link to a numbered yard, or to a day long past, leads to the yard that it always has" {
  (code, layout) = each(
    ("1", "work shop _ | fire _ | house _"),
    ("2", "cup walk | tea cake | _"),
    ("3", "yard moon light | _ _ | boat house"),
    ("4", "mark sun | day dream _ | land"),
    ("5", "wind note _ _ | book mill | wood worm _"),
    ("6", "yard _ _ | fly paper | camp back fire"),
    ("7", "board head | card lamp | egg post | _"),
    ("8", "time sand day | work top paper | table _ _"),
    ("9", "boat house _ | sea | wheel horse | pin hair _"),
    ("10", "side back water | _ _ | road rail hand | rain fall"),
    ("11", "work book house _ | tea shop | play horse"),
    ("12", "wind pipe | shell sea bag tail | _ | fish line"),
    ("0001-01-01", "way fall _ | water _ | side arm | back chair wind"),
    ("1969-12-31", "table _ | work bird time | day _ | paper fly house"),
    ("1970-01-01", "work yard | light day _ | paper _ | house boat note"),
    ("2026-12-25", "work house _ | yard fire | hair horse | boat light _"),
  )
  expect Job.parse(code)?.level()?.puzzle.start == yard_of(layout)
}

// These had pars of 10, 11, 18 and 17 under the first list. A separate search gave the new ones.
test "a later compound can lower a link's par, but moves none of its cars" {
  (code, par, layout) = each(
    ("small-127", 4, "fly _ | house play | wheel horse _"),
    ("medium-38393", 3, "fly paper | house work _ | back road _"),
    ("large-191", 16, "lamp house | yard boat | shop work light | head _ _"),
    ("2027-01-12", 13, "boat house | yard _ | horse light _ | head work lamp"),
  )
  puzzle = Job.parse(code)?.level()?.puzzle else panic("no yard")
  expect puzzle.start == yard_of(layout) and puzzle.par() == par
}

// A small change, as to the search's budget, may send only one link in a hundred somewhere else.
test "a year of daily links, and 365 of each size, all still lead to their yards" {
  set_time_limit(120s)
  (kind, digest) = each(
    ("daily", "defb22b50bc2d5fb"),
    ("small", "b173821a50a850fb"),
    ("medium", "d7d62bd590d22e1e"),
    ("large", "49b2dbc5000cd1e7"),
  )
  expect codec.hex(sha256.sha256(layouts(kind)))[..16] == digest
}

fn layouts(kind: Str) -> Text {
  var listing = ""
  for number in 0..365 {
    day = Date.parse("2027-01-01")?.plus_days(number) else panic("no such day")
    code = if kind == "daily" { "{day}" } else { "{kind}-{number}" }
    level = Job.parse(code)?.level() else panic("no yard")
    for siding in level.puzzle.start.sidings {
      listing.add("{siding.length} {siding.cars.join(" ")}|")
    }
  }

  listing
}

test "a job's code reads back as that job" {
  code = each("1", "12", "2027-01-08", "small-0", "large-99999", "own-2.ball.snow-1")
  job = Job.parse(code) else panic("it wasn't read")
  expect job.code() == code and job.level() is not none
}

test "a code with no such number, size, seed or date isn't a job" {
  expect Job.parse(each("", "0", "13", "-1", "huge-4", "small--4", "small-100000", "2027-02-30"))
    is none
}

test "each day has a yard of its own" {
  today = Job.parse("2027-01-08")?.level() else panic("no yard")
  tomorrow = Job.parse("2027-01-09")?.level() else panic("no yard")
  expect today.puzzle != tomorrow.puzzle
}

test "the numbered yards lead on to made-up ones, which keep their size" {
  expect Job.numbered(11).next(5).code() == "12"
  expect Job.numbered(12).next(5).code() == "large-5"
  expect Job.random(:small, 9).next(5).code() == "small-5"
}
