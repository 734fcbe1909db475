// One rehearsal: the real runners, and the desk that hears of them. It follows wholly from its plan
// and the director's orders, so it can be played again up to any minute.
import random
import ./clock { Minute, day_ends }
import ./course { Mat, Station, Street, course_meters, finish_mat }
import ./desk { Desk, Order }
import ./field { Field, News, Signal, can_be_read }
import ./fleet { Fleet, van_load }
import ./ledger { Ledger, Track }
import ./runner { Runner }
import ./start_list
import ./survey { passage, survey }
import ./teams { Search, seats }
import ./waves { minutes_to_clear }
import ./weather { Morning }

// `seed` picks the field of runners.
pub data Plan { morning: Morning, seed: Int }

pub data Given { minute: Minute, order: Order }

pub type Race {
  pub readonly plan: Plan,
  pub readonly desk: Desk,
  field: Field,
  pub readonly orders: List<Given> = [],
  // Where the closing vehicle was at each minute since the console opened.
  pub readonly vehicle_trail: List<Int> = [0],
}
  claim @field.is_clear_behind(@desk.closure.vehicle_meters)
  // The closing vehicle takes nobody whom it hasn't overtaken.
  claim every runner in @field.runners {
    if runner.state == :swept { runner.meters < @desk.closure.vehicle_meters }
  }
  // Each runner whom the teams have picked up has one seat, and nobody else has any.
  claim @field.aided() == @desk.teams.searches.sum(search => search.aboard)
  // They had sat down, and were taken in the minute that a team rode past the place.
  claim every runner in @field.runners {
    if runner.state == :aided {
      runner.sat_down is not none
        and runner.boarded is some(minute)
        and minute <= @desk.now
        and @desk.teams.has_passed(runner.meters, minute)
    }
  }
  // A team that has a seat free has left nobody sitting where it has just ridden.
  claim every search in @desk.teams.searches { has_left_nobody(search, @field, @desk.now) }
  // Nobody is left in a pen once their wave has had time to clear the start.
  claim every runner in @field.runners {
    if runner.state == :waiting {
      @desk.now < @desk.schedule.gun(runner.wave) + minutes_to_clear
    }
  }
  claim @desk.ledger.tracks.size == @field.runners.size
  // All that the ledger holds is true.
  claim every i, runner in @field.runners { is_true_of(@desk.ledger.tracks[i], runner) }
  // It has each mat's read, and each pickup, by the end of the minute.
  claim every i, runner in @field.runners { is_up_to_date(@desk.ledger.tracks[i], runner) }
  // A marshal's report can be late, but it's never lost.
  claim has_lost_no_report(@field, @desk.ledger, @desk.now)
  // No report is outstanding once the closing vehicle is in.
  claim if @desk.closure.is_at_finish() { @field.signals.is_empty() }
  // A table has been supplied with its opening stock and the loads that have reached it, and no
  // more.
  claim every station: Station {
    @field.table_at(station).supplied
      == station.opening_cups + van_load * @desk.fleet.loads_delivered(station, @desk.now)
  }
  claim every method { @desk.can_follow(old @desk) and @plan == old @plan }
  // Nobody is picked up twice.
  claim every method {
    @field.runners.size == (old @field).runners.size and every i, was in (old @field).runners {
      if was.state is :swept | :aided { identical(@field.runners[i], was) }
    }
  }

spec fn has_left_nobody(search: Search, field: Field, now: Minute) -> Bool {
  search.aboard == 4 or every runner in field.runners {
    not (runner.state == :sitting and search.passes(runner.meters, now))
  }
}

spec fn is_true_of(track: Track, runner: Runner) -> Bool {
  (not track.has_withdrawn or runner.state is :withdrawn | :swept | :aided) and every mat: Mat {
    if track.reads[mat] is not none { can_be_read(runner, mat) }
  }
}

spec fn is_up_to_date(track: Track, runner: Runner) -> Bool {
  (runner.state is not :swept | :aided or track.has_withdrawn) and every mat: Mat {
    if runner.was_seen_by(mat) { track.reads[mat] is not none }
  }
}

// Each finish and each withdrawal is in the ledger, or else on its way. The hand count at the
// finish takes 20 minutes.
spec fn has_lost_no_report(field: Field, ledger: Ledger, now: Minute) -> Bool {
  require ledger.tracks.size == field.runners.size

  every i, runner in field.runners {
    track = ledger.tracks[i]
    (runner.state != :finished
        or track.reads[finish_mat] is not none
        or field.has_read_due(i, finish_mat, now + 20))
      and (runner.state != :withdrawn or track.has_withdrawn or field.has_withdrawal_to_report(i))
  }
}

// Whatever the console believes, nobody is really on a street that's offered or open to traffic,
// or has still to run it.
pub proof fn nobody_meets_traffic(race: Race, street: Street) {
  require race.desk.closure.offered().has(street) or race.desk.closure.is_open(street)
  claim every runner in race.field.runners {
    if runner.state is :running | :sitting { runner.meters >= street.to }
  }

  claim every runner in race.field.runners { runner.state != :waiting }
}

// Once a mat has really seen a runner, they aren't missing there or earlier, in the list or on
// their card.
pub proof fn nobody_seen_is_missing(race: Race, runner: Int, seen_by: Mat) {
  require 0 <= runner < race.field.runners.size and race.field.runners[runner].was_seen_by(seen_by)
  claim every missing in survey(race.desk).missing {
    missing.runner != runner or missing.mat > seen_by
  }

  claim every mat in 0..=seen_by { passage(race.desk, runner, mat) != :missing }
}

// Someone who is still out on the road is never written off as finished or withdrawn, and is
// counted if any mat saw them.
pub proof fn nobody_is_written_off(race: Race, runner: Int, seen_by: Mat) {
  require 0 <= runner < race.field.runners.size
    and race.field.runners[runner].state is :running | :sitting

  spec standing = race.desk.ledger.tracks[runner].standing()
  claim standing is not :finished | :withdrawn
  claim if race.field.runners[runner].was_seen_by(seen_by) { standing == :unaccounted }
}

// When the closing vehicle is in, the tally has every finisher and every withdrawal.
pub proof fn the_last_tally_is_exact(race: Race) {
  require race.desk.closure.vehicle_meters == course_meters

  spec runners = race.field.runners
  claim race.desk.ledger.tally().finishers == runners.count(runner => runner.state == :finished)
  claim race.desk.ledger.tally().withdrawals
    == runners.count(runner => runner.state is :withdrawn | :swept | :aided)
}

pub fn Race.new(plan: Plan, size: Size = start_list.field_size) -> Race {
  var rng = random.new(plan.seed)
  entries = start_list.draw(size, edit rng)
  Race { plan, field: Field(entries, edit rng), desk: Desk(entries) }
}

// Plays a race up to `until`, with the orders that had been given by then.
pub fn replay(
  plan: Plan,
  orders: [Given],
  until: Minute,
  size: Size = start_list.field_size,
) -> Race {
  var race = Race(plan, size: size)
  for given in orders {
    if given.minute > until { break }
    race.run_until(given.minute)
    _ = race.give(given.order)
  }

  race.run_until(until)
  race
}

// Other modules can only see the real runners by this, so that app.stet can say which do.
pub fn Race.truth(self) -> read Field { @field }

pub fn Race.is_over(self) -> Bool {
  @desk.now >= day_ends or Street.all.all(street => @desk.closure.is_open(street))
}

pub fn Race.give(edit self, order: Order) -> Bool {
  claim result == (not (old self).is_over() and (old @desk).allows(order))
  claim if result {
    @desk.has_obeyed(order, old @desk)
      and @orders == old @orders + [Given { minute: @desk.now, order }]
      and identical(@field, old @field)
      and @vehicle_trail == old @vehicle_trail
  } else {
    identical(self, old self)
  }

  if @is_over() or not @desk.obey(order) { return false }
  @orders.push(Given { minute: @desk.now, order })
  true
}

pub fn Race.run_until(edit self, minute: Minute) {
  // Time alone holds no wave, sends no van or team, changes no gear and reopens no street.
  claim @orders == old @orders and @desk.has_same_orders_as(old @desk)

  // The clock gets there unless the rehearsal ends first, and goes no further.
  claim @desk.now <= max(minute, old @desk.now) and (@desk.now >= minute or @is_over())

  while @desk.now < minute and not @is_over() { @run_a_minute() }
}

fn Race.run_a_minute(edit self) {
  claim @desk.now == old @desk.now + 1
  claim @orders == old @orders and @desk.has_same_orders_as(old @desk)

  celsius = @plan.morning.celsius(@desk.now)
  @desk.pass_a_minute(@plan.morning)
  @field.run_a_minute(@desk.now, @desk.schedule, celsius)
  @field.sweep(@desk.closure.vehicle_meters, @desk.now)

  // The teams come after the closing vehicle, which wins a tie.
  ride_searches(edit @field, edit @desk)
  @vehicle_trail.push(@desk.closure.vehicle_meters)
  unload_vans(edit @field, @desk.fleet, @desk.now)

  // Each read that the ledger lacks is due now.
  prove every i, runner in @field.runners {
    every mat: Mat {
      if runner.was_seen_by(mat) {
        @desk.ledger.tracks[i].reads[mat] is not none or @field.has_read_due(i, mat, @desk.now)
      }
    }
  }

  // The teams have lost no marshal's report.
  prove has_lost_no_report(@field, @desk.ledger, @desk.now)

  pass_on_news(edit @field, edit @desk)
}

fn ride_searches(edit field: Field, edit desk: Desk) {
  // Searching changes nobody who isn't sitting, no table, and nothing at the desk but the teams.
  claim field.has_only_aided(old field, desk.now)
  claim desk.differs_only_in_teams(old desk)
  claim desk.teams.has_same_searches_as((old desk).teams)
  claim field.aided() - (old field).aided()
    == desk.teams.searches.sum(it => it.aboard) - (old desk).teams.searches.sum(it => it.aboard)
  claim are_taken_in_passing(field, desk, old field)
  claim every search in desk.teams.searches { has_left_nobody(search, field, desk.now) }
  claim desk.teams.keeps_passes_of((old desk).teams, desk.now)

  for i in 0..desk.teams.searches.size {
    invariant field.aided() - (old field).aided()
      == desk.teams.searches.sum(it => it.aboard) - (old desk).teams.searches.sum(it => it.aboard)
    invariant are_taken_in_passing(field, desk, old field)
    invariant every done in 0..i { has_left_nobody(desk.teams.searches[done], field, desk.now) }
    invariant desk.teams.keeps_passes_of((old desk).teams, desk.now)

    search = copy desk.teams.searches[i]
    if not search.has_just_ridden(desk.now) { continue }
    (from, to) = (search.meters_at(desk.now - 1), search.meters_at(desk.now))
    prove every meters: Int { search.passes(meters, desk.now) == (from <= meters < to) }
    prove every meters in from..to { desk.teams.has_passed(meters, desk.now) }
    desk.hear_team(i, field.aid(from, to, seats - search.aboard, desk.now))
    prove has_left_nobody(desk.teams.searches[i], field, desk.now)
  }
}

// Whoever has been picked up since `before` is where a team has just ridden.
spec fn are_taken_in_passing(field: Field, desk: Desk, before: Field) -> Bool {
  field.runners.size == before.runners.size and every i, was in before.runners {
    was.state == field.runners[i].state or desk.teams.has_passed(was.meters, desk.now)
  }
}

fn unload_vans(edit field: Field, fleet: Fleet, now: Minute) {
  claim identical(field.runners, old field.runners) and field.signals == old field.signals
  claim every station: Station {
    field.table_at(station).supplied
      == (old field).table_at(station).supplied
        + van_load * (fleet.loads_delivered(station, now) - fleet.loads_delivered(station, now - 1))
  }

  for station in Station.all { field.restock(station, fleet.cups_arriving(station, now)) }
}

fn pass_on_news(edit field: Field, edit desk: Desk) {
  proved require desk.ledger.tracks.size == field.runners.size
  spec is_last_call = (old desk).closure.is_at_finish()
  spec due = (old field).signals.filter(signal => is_last_call or signal.due <= (old desk).now)
  claim has_entered(desk.ledger, due, (old desk).ledger)
  claim field.signals
    == (old field).signals.filter(signal => not is_last_call and signal.due > (old desk).now)
  claim identical(field.runners, old field.runners) and identical(field.tables, old field.tables)
  claim desk.can_follow(old desk) and desk.has_only_listened(old desk)

  // Marshals hand in their last reports when the closing vehicle comes in.
  due_by = if desk.closure.is_at_finish() { Int.max_value() } else { desk.now }
  signals = field.take_signals(due_by)
  for at, signal in signals {
    invariant has_entered(desk.ledger, signals[..at], (old desk).ledger)
    invariant desk.has_only_listened(old desk)

    match signal.news {
      :read(mat, second) => desk.hear_read(signal.runner, mat, second)
      :withdrawal => desk.hear_withdrawal(signal.runner)
    }
  }

  desk.hear_tables(Station.all.filter(station => field.table_at(station).is_turning_away))
}

// The ledger has all that it had before and all of these signals, and nothing else.
spec fn has_entered(ledger: Ledger, signals: [Signal], before: Ledger) -> Bool {
  ledger.can_follow(before)
    and (every signal in signals {
      0 <= signal.runner < ledger.tracks.size and match signal.news {
        :read(mat, _) => ledger.tracks[signal.runner].reads[mat] is not none
        :withdrawal => ledger.tracks[signal.runner].has_withdrawn
      }
    })
    and every i, was in before.tracks {
      (if ledger.tracks[i].has_withdrawn and not was.has_withdrawn {
        tells(signals, i, :withdrawal)
      })
        and every mat: Mat {
          if ledger.tracks[i].reads[mat] is some(second) and was.reads[mat] is none {
            tells(signals, i, :read(mat, second))
          }
        }
    }
}

spec fn tells(signals: [Signal], runner: Int, news: News) -> Bool {
  any signal in signals { signal.runner == runner and signal.news == news }
}
