// The choice of yards.
import locale
import ./generator { Scale }
import ./jobs { Job }
import ./levels
import ./play
import ./puzzle { Puzzle }
import ./saved
import ./waybill { StarRow }

pub view Timetable(on.choose: Job) {
  var today = locale.local_date(Clock.now())

  <div class="jobs">
    for number in 1..=levels.count {
      level = levels.numbered(number)
      <Ticket
        job={:numbered(number)}
        name="{number}. {level.name}"
        detail={summary(level.puzzle)}
        on.choose={on.choose(value)}
      />
    }
  </div>
  <h3>"Specials"</h3>
  <div class="jobs">
    if @today is some(date) and Job.daily(date).level() is some(daily) {
      <Ticket
        job={:daily(date)}
        name="Today's yard"
        detail={summary(daily.puzzle)}
        on.choose={on.choose(value)}
      />
    }
    for scale in Scale.all {
      <button
        class="plain ticket"
        on.click={on.choose(:random(scale, Random.below(jobs.seed_count)))}
      >
        <strong>"New {scale.name} yard"</strong>
        <small>"{scale.cars} cars, made to order"</small>
      </button>
    }
  </div>
}

fn summary(puzzle: Puzzle) -> Text { "{puzzle.start.roster.size} cars · par {puzzle.par()}" }

view Ticket(job: Job, name: Str, detail: Str, on.choose: Job) {
  <button
    class="plain ticket"
    aria-current={if job == play.job { "true" }}
    on.click={on.choose(job)}
  >
    <strong>{name}</strong>
    <small>{detail}</small>
    <StarRow stars={saved.log.best(job.code())}/>
  </button>
}
