// A job names a yard to clear. Its code goes in the page's address and in what's saved.
import time { Date }
import ./generator { Scale }
import ./layout { Layout }
import ./levels { Level }
import ./puzzle { Puzzle }
import ./verdict { Verdict }

pub type Job = numbered(Int) | daily(Date) | random(Scale, seed: Int) | own(Layout)

pub const seed_count = 100_000

// A built yard's own name is no part of its job, since it can change.
pub const unnamed = "Own yard"

pub fn Job.code(self) -> Text {
  match self {
    :numbered(number) => "{number}"
    :daily(date) => "{date}"
    :random(scale, seed) => "{scale.name}-{seed}"
    :own(built) => built.code()
  }
}

pub fn Job.parse(code: Str) -> Job? {
  claim if result is some(job) { is_offered(job) }

  if Date.parse(code) is some(date) { return :daily(date) }
  if code.to_int() is some(number) and 1 <= number <= levels.count { return :numbered(number) }
  if layout.is_own_code(code) { return :own(try Layout.parse(code)) }
  (name, some(digits)) = code.cut('-') else return none
  seed = try digits.to_int()
  if not (0 <= seed < seed_count) { return none }
  :random(try Scale.from_name(name), seed)
}

// The jobs that the page can choose, for itself or from an address.
spec fn is_offered(job: Job) -> Bool {
  match job {
    :numbered(number) => 1 <= number <= levels.count
    :daily(_) | :own(_) => true
    :random(_, seed) => 0 <= seed < seed_count
  }
}

// An address leads back to the job that it was made for, so no two jobs share a code or a score.
pub proof fn code_reads_back(job: Job) {
  claim if is_offered(job) { Job.parse(job.code()) == job }

  if job is :own(built) { layout.reads_back(built) }
}

// The address of this yard, relative to the page. Only a built yard has a `name` to carry.
pub fn Job.link(self, name: Str) -> Href {
  if name.is_blank() { "?yard={@code()}" } else { "?yard={@code()}&name={name}" }
}

pub fn Job.name(self) -> Text {
  match self {
    :numbered(number) => levels.numbered(number).name
    :daily(date) => "Daily yard, {date}"
    :random(scale, seed) => "{scale.title} yard no. {seed}"
    :own(_) => unnamed
  }
}

// Gives none unless the game has found a yard for this job, and a way to clear it.
pub fn Job.level(self) -> Level? {
  // A built yard opens exactly when the builder would show its par, and with that same par.
  claim if self is :own(built) { result?.puzzle == Verdict.of(built).puzzle() }

  match self {
    :numbered(number) => levels.numbered(number)
    :daily(date) => made_up(@name(), :large, seed_count + date.day_number())
    :random(scale, seed) => made_up(@name(), scale, seed)
    :own(built) => unscripted(@name(), try Verdict.of(built).puzzle())
  }
}

fn made_up(name: Str, scale: Scale, seed: Int) -> Level? {
  unscripted(name, try generator.generate(scale, seed))
}

fn unscripted(name: Str, puzzle: Puzzle) -> Level {
  cars = puzzle.start.roster.size
  which = if cars == 2 { "both" } else { "all {cars}" }
  advice = "Find an order in which {which} cars couple, and then shunt them into it."
  Level { name, advice, puzzle }
}

// What follows this job. `seed` is used if that's a yard that has to be made up.
pub fn Job.next(self, seed: Int) -> Job {
  match self {
    :numbered(number) if number < levels.count => :numbered(number + 1)
    :random(scale, _) => :random(scale, seed)
    else => :random(:large, seed)
  }
}
