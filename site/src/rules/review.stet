// What a rehearsal came to. Unlike the console, the review may look at the real runners.
import ./clock { Minute, console_opens, day_ends, streets_close }
import ./course { Street, finish_mat, mat_meters }
import ./race { Plan, Race, replay }
import ./waves { Wave }

// The runners who found at least one table dry.
pub fn thirsty_runners(race: Race) -> Int {
  race.truth().runners.count(runner => runner.dry_tables > 0)
}

// A runner counts again at each dry table.
pub fn times_turned_away(race: Race) -> Int {
  race.truth().tables.sum(water => water.turned_away())
}

// The same morning with the same runners, if the director gives no orders at all.
pub data Baseline { turned_away: Int, finishers: Int }

pub fn baseline(plan: Plan) -> Baseline {
  race = replay(plan, [], day_ends)
  Baseline { turned_away: times_turned_away(race), finishers: race.desk.ledger.tally().finishers }
}

// What became of the runners who sat down by the road.
pub data Sitters { count: Int, by_teams: Int, by_vehicle: Int, never_reached: Int }

pub fn sitters(race: Race) -> Sitters {
  claim result.count == result.by_teams + result.by_vehicle + result.never_reached
  claim result.by_teams == race.desk.teams.searches.sum(search => search.aboard)

  runners = race.truth().runners
  Sitters {
    count: runners.count(runner => runner.sat_down is not none),
    by_teams: race.truth().aided(),
    by_vehicle: runners.count(runner => runner.sat_down is not none and runner.state == :swept),
    never_reached: runners.count(runner => runner.state == :sitting),
  }
}

// `longest` is in minutes, and is none if nobody sat down.
pub data Waits { longest: Int?, over_an_hour: Int }

// Someone who was never reached counts as waiting until the rehearsal's end.
pub fn waits(race: Race) -> Waits {
  minutes = race.truth().runners
    .filter_map(runner => some((runner.boarded else race.desk.now) - (try runner.sat_down)))

  Waits { longest: minutes.max(), over_an_hour: minutes.count(wait => wait > 60) }
}

// The same rehearsal, with all of the director's other orders.
pub fn waits_without_searches(race: Race) -> Waits {
  if race.desk.teams.searches.is_empty() { return waits(race) }
  others = race.orders.filter(given => given.order is not :search(_))
  waits(replay(race.plan, others, race.desk.now, size: race.desk.entries.size))
}

// A street that was never reopened counts as closed until the rehearsal's end.
pub data Closing { cleared: Minute?, reopened: Minute?, minutes_closed: Int, minutes_late: Int }

pub fn closing_of(race: Race, street: Street) -> Closing {
  reopened = race.desk.closure.reopened_at(street)
  until = reopened else race.desk.now
  Closing {
    cleared: race.vehicle_trail
      .find_where(meters => meters >= street.to)
      .map(i => console_opens + i),
    reopened,
    minutes_closed: until - streets_close,
    minutes_late: max(until - street.promised, 0),
  }
}

pub fn streets_on_time(race: Race) -> Int {
  Street.all.count(
    street => closing_of(race, street) is Closing { reopened: some(_), minutes_late: 0, .. }
  )
}

// When the middle nine tenths of a wave crossed one mat.
pub data Crossing { meters: Int, first: Minute, last: Minute }

// It leaves out any mat that none of the wave reached.
pub fn crossings(race: Race, wave: Wave) -> List<Crossing> {
  var found = List<Crossing>()
  for mat in 0..=finish_mat {
    var minutes = List<Minute>()
    for runner, track in race.desk.ledger.tracks {
      if race.desk.entries[runner].wave == wave and track.reads[mat] is some(second) {
        minutes.push(second / 60)
      }
    }

    if minutes.is_empty() { continue }
    minutes.sort()
    margin = minutes.size / 20
    found.push(Crossing {
      meters: mat_meters(mat),
      first: minutes[margin],
      last: minutes[minutes.size - 1 - margin],
    })
  }

  found
}

pub fn headline(thirsty: Int, late_streets: Int) -> Text {
  water = if thirsty == 0 {
    "Nobody found a table dry"
  } else {
    "{thirsty.with_noun("runner", "runners")} found a table dry"
  }

  joint = if (thirsty == 0) == (late_streets == 0) { "and" } else { "but" }
  streets = if late_streets == 0 {
    "every street reopened on time"
  } else {
    "{late_streets.with_noun("street", "streets")} stayed closed too long"
  }

  "{water}, {joint} {streets}."
}

// A vehicle that races round empties the course, which would otherwise pass for a perfect day.
pub fn was_swept_hard(race: Race) -> Bool {
  race.truth().swept() * 20 > race.desk.ledger.tally().starters
}

// Someone whom no mat ever read isn't a starter, and so isn't among those unaccounted for.
pub fn slipped_away(race: Race) -> Int {
  // Once the closing vehicle is in, they explain everyone who's unaccounted for.
  spec unaccounted = race.desk.ledger.tally().unaccounted
  claim result <= unaccounted
  claim if race.desk.closure.is_at_finish() { result == unaccounted }

  var count = 0
  for i, runner in race.truth().runners {
    if runner.state == :went_home and race.desk.ledger.tracks[i].has_started() { count += 1 }
  }

  count
}
