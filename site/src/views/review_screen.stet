// The debrief, once the rehearsal is over.
import ./log_panel { LogPanel }
import ./review_tables { Closures, Shortages }
import ./timeline { Timeline }
import ./top_bar
import ../rules/clock { span, streets_close, time_of_day }
import ../rules/course { Street }
import ../rules/race { Race }
import ../rules/review {
  baseline, headline, sitters, slipped_away, streets_on_time, thirsty_runners, times_turned_away,
  waits, waits_without_searches, was_swept_hard,
}

pub view ReviewScreen(race: Race) {
  <main class="review">
    <header>
      <hgroup>
        <p>"Review of a {race.plan.morning.name} morning, up to {race.plan.morning.peak} °C"</p>
        <h2>{headline(thirsty_runners(race), Street.all.size - streets_on_time(race))}</h2>
        if was_swept_hard(race) {
          <p class="caveat">
            "The closing vehicle took {race.truth().swept().with_commas()} runners off the course."
          </p>
        }
      </hgroup>
      <div class="button-pair">
        <button on.click={top_bar.ask_to_start_over(1 + Random.below(1_000_000))}>
          "Try different runners"
        </button>
        <button class="primary" on.click={top_bar.ask_to_start_over(race.plan.seed)}>
          "Rehearse again"
        </button>
      </div>
    </header>
    <Results race={race}/>
    <SatDown race={race}/>
    <section class="whole"><h3>"The day at a glance"</h3><Timeline race={race}/></section>
    <section><h3>"Water"</h3><Shortages race={race}/></section>
    <section>
      <h3>"Streets, all closed from {time_of_day(streets_close)}"</h3><Closures race={race}/>
    </section>
    <section class="whole"><h3>"Your orders"</h3><LogPanel/></section>
  </main>
}

view Results(race: Race) {
  live tally = race.desk.ledger.tally()
  live untended = baseline(race.plan)

  <dl class="results">
    <Result
      label="Times a table turned a runner away"
      figure={times_turned_away(race).with_commas()}
    >
      "{@untended.turned_away.with_commas()} if you'd given no orders"
    </Result>
    <Result label="Streets on time" figure="{streets_on_time(race)} of {Street.all.size}">
      "{Street.all.count(street => race.desk.closure.is_open(street))} reopened by {time_of_day(race.desk.now)}"
    </Result>
    <Result
      label="Finishers, of {@tally.starters.with_commas()} starters"
      figure={@tally.finishers.with_commas()}
    >
      "{@untended.finishers.with_commas()} if you'd given no orders"
    </Result>
    <Result label="Known withdrawals" figure={@tally.withdrawals.with_commas()}>
      "{race.truth().swept().with_commas()} by the closing vehicle"
    </Result>
    <Result label="Not accounted for" figure={@tally.unaccounted.with_commas()}>
      "{slipped_away(race).with_commas()} went home without a word"
    </Result>
  </dl>
}

view SatDown(race: Race) {
  live sat = sitters(race)
  live waited = waits(race)
  live unaided = waits_without_searches(race)

  <dl class="results sat-down">
    <Result label="Sat down by the road" figure={@sat.count.with_commas()}>
      "{@sat.by_teams.with_commas()} picked up by aid teams, {@sat.by_vehicle.with_commas()} by the closing vehicle, and {@sat.never_reached.with_commas()} never reached"
    </Result>
    <Result label="Longest wait" figure={span_or_none(@waited.longest)}>
      "{span_or_none(@unaided.longest)} without your searches"
    </Result>
    <Result label="Waited over an hour" figure={@waited.over_an_hour.with_commas()}>
      "{@unaided.over_an_hour.with_commas()} without your searches"
    </Result>
  </dl>
}

fn span_or_none(minutes: Int?) -> Text { span(minutes else return "None") }

view Result(label: Str, figure: Str, children: view()) {
  <div>
    <dt>{label}</dt>
    <dd class="figure">{figure}</dd>
    <dd class="aside">children()</dd>
  </div>
}
