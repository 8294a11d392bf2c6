// The choice of yards.
import icons { Icon }
import locale
import time { Date }
import ./draft
import ./generator { Scale }
import ./jobs { Job }
import ./layout { Layout }
import ./levels
import ./listing { Listing, Mention }
import ./play
import ./puzzle { Puzzle }
import ./removal
import ./saved_games
import ./saved_shelf
import ./saved_stars
import ./star_row { StarRow }

pub view Timetable(on.choose: Job, on.build) {
  var today = locale.local_date(Clock.now())
  var unfinished = saved_games.unfinished()
  live removals = removal.removals()

  task follow_other_tabs {
    restart on saved_games.outside_changes

    @unfinished = saved_games.unfinished()
  }

  <NumberedYards unfinished={@unfinished} on.choose={on.choose(value)}/>
  <Specials
    today={@today}
    unfinished={@unfinished}
    on.choose={on.choose(value)}
    on.build={on.build()}
  />
  <YourYards
    removals={@removals}
    unfinished={@unfinished}
    on.choose={on.choose(value)}
    on.build={on.build()}
  />
  <Unfinished
    today={@today}
    listing={@removals.listing}
    unfinished={@unfinished}
    on.choose={on.choose(value)}
  />
}

// In each list, `unfinished` has the number of moves of every unfinished game.
view NumberedYards(unfinished: Map<Job, Int>, on.choose: Job) {
  <div class="jobs">
    for number in 1..=levels.count {
      level = levels.numbered(number)
      <Card
        job={:numbered(number)}
        name="{number}. {level.name}"
        detail={summary(level.puzzle)}
        moves={unfinished.get(:numbered(number))}
        on.choose={on.choose(value)}
      />
    }
  </div>
}

view Specials(today: Date?, unfinished: Map<Job, Int>, on.choose: Job, on.build) {
  <h3>"Specials"</h3>
  <div class="jobs">
    if today is some(date) and Job.daily(date).level() is some(daily) {
      <Card
        job={:daily(date)}
        name="Today's yard"
        detail={summary(daily.puzzle)}
        moves={unfinished.get(:daily(date))}
        on.choose={on.choose(value)}
      />
    }
    for scale in Scale.all {
      <button
        class="plain yard-card"
        on.click={on.choose(:random(scale, Random.below(jobs.seed_count)))}
      >
        <strong>"New {scale.name} yard"</strong>
        <small>"{scale.cars} cars, made to order"</small>
      </button>
    }
    <button class="plain yard-card build" on.click={on.build()}>
      <strong>"Build a yard"</strong>
      <small>"Set a puzzle for a friend"</small>
    </button>
  </div>
}

view YourYards(removals: removal.removals, unfinished: Map<Job, Int>, on.choose: Job, on.build) {
  live rows = removals.listing.rows.filter(it => it.showing is not :nothing)

  // A tab that's still on the first-list page may add a card at any time.
  task keep_pars_true {
    restart on saved_shelf.own_yards.cards

    saved_shelf.refresh_pars()
  }

  // This takes the focus when a card is removed, so that keys don't reach the game behind.
  <div class="shelf" tabindex="-1">
    if not @rows.is_empty() {
      <h3>"Your yards"</h3>
      <div class="jobs">
        for row in @rows key row.code {
          :card(card) | :note(card) = row.showing else continue
          built = Layout.parse(card.code) else continue
          <OwnCard
            built={built}
            par={card.par}
            moves={unfinished.get(:own(built))}
            is_removed={row.showing is :note(_)}
            on.remove={removals.remove(value.code())}
            on.undo={removals.undo(value.code())}
            on.choose={on.choose(value)}
            on.build={on.build()}
          />
        }
      </div>
    }
  </div>
}

// The unfinished games of the yards that have no card in the lists above.
view Unfinished(today: Date?, listing: Listing, unfinished: Map<Job, Int>, on.choose: Job) {
  live mentions = unfinished.keys()
    .map(job => (job, mention_of(job, today, listing)))
    .filter(it => it.1 != :nothing)

  if not @mentions.is_empty() {
    <h3 class.unseen={@mentions.all(it => it.1 == :blank)}>"Unfinished"</h3>
    <div class="jobs">
      for (job, mention) in @mentions key job.code() {
        <Card
          job={job}
          name={saved_shelf.name_of(job)}
          moves={unfinished.get(job)}
          is_unseen={mention == :blank}
          on.choose={on.choose(value)}
        />
      }
    </div>
  }
}

fn mention_of(job: Job, today: Date?, listing: Listing) -> Mention {
  match job {
    :numbered(_) => :nothing
    :daily(date) if date == today => :nothing
    :daily(_) | :random(_, _) => :card
    :own(_) => listing.mention(job.code())
  }
}

fn summary(puzzle: Puzzle) -> Text { size_and_par(puzzle.start.roster.size, puzzle.par()) }

fn size_and_par(cars: Int, par: Int) -> Text { "{cars} cars · par {par}" }

// A removed card is still laid out under its note, so that the note takes up just the same room.
view OwnCard(
  built: Layout,
  par: Int,
  moves: Int?,
  is_removed: Bool,
  on.remove: Job,
  on.undo: Job,
  on.choose: Job,
  on.build,
) {
  live job = Job.own(built)
  live name = saved_shelf.name_of(@job)

  fn edit_a_copy() {
    draft.replace_with(built, saved_shelf.given_name(@job))
    on.build()
  }

  <div class="own" tabindex="-1">
    <Card
      job={@job}
      name={@name}
      detail={size_and_par(built.cars().size, par)}
      moves={moves}
      is_unseen={is_removed}
      on.choose={on.choose(value)}
    />
    if is_removed {
      <p class="note" role="status"><b>{@name}</b> " " <span class="muted">"Removed"</span></p>
      <button class="ghost small undo" aria-label="Undo removing {@name}" on.click={on.undo(@job)}>
        <Icon name={icons.undo_2}/>"Undo"
      </button>
    } else {
      <button class="ghost small" aria-label="Edit {@name}" on.click={edit_a_copy()}>
        <Icon name={icons.pencil}/>"Edit"
      </button>
      <button class="ghost small" aria-label="Remove {@name}" on.click={on.remove(@job)}>
        <Icon name={icons.trash_2}/>"Remove"
      </button>
    }
  </div>
}

// `moves` is none unless the yard has an unfinished game.
view Card(
  job: Job,
  name: Str,
  detail: Str? = none,
  moves: Int?,
  is_unseen: Bool = false,
  on.choose: Job,
) {
  <button
    class="plain yard-card"
    class.unseen={is_unseen}
    aria-current={if job == play.job { "true" }}
    on.click={on.choose(job)}
  >
    <strong>{name}</strong>
    if moves is some(count) {
      <span class="unfinished">
        "Unfinished · " <span>{count.with_noun("move", "moves")}</span>
      </span>
    }
    if detail is some(words) { <small>{words}</small> }
    <StarRow stars={saved_stars.log.best(job.code())}/>
  </button>
}
