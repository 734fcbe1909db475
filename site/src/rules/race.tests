import ./closure { Gear }
import ./course { leg_count, mat_count, mat_meters }

const hot = Plan { morning: :hot, seed: 1 }

data Turn { wait: u8, order: Order }

fn play(morning: Morning, turns: [Turn]) -> Race {
  var race = Race(Plan { morning, seed: 7 }, size: 60)
  for turn in turns {
    race.run_until(race.desk.now + turn.wait / 4)
    _ = race.give(turn.order)
  }

  race
}

test "a race that's played again from its orders comes out the same" (
  morning: Morning,
  turns: List<Turn>,
) {
  race = play(morning, turns)
  expect replay(race.plan, race.orders, race.desk.now, size: 60) == race
}

test "a race that's played part of the way leaves out later orders" {
  orders = [500, 501].map(minute => Given { minute, order: :send_van(:chapel) })
  race = replay(hot, orders, 500, size: 60)
  expect race.desk.now == 500 and race.orders == orders[..1]
}

test "in the end the ledger agrees with what really happened" (
  morning: Morning,
  turns: List<Turn>,
) {
  var race = play(morning, turns)
  _ = race.give(:change_gear(:fast))
  race.run_until(day_ends)
  tally = race.desk.ledger.tally()
  runners = race.field.runners

  expect tally.finishers == runners.count(runner => runner.state == :finished)
  if race.desk.closure.is_at_finish() {
    expect tally.withdrawals
      == runners.count(runner => runner.state is :withdrawn | :swept | :aided)
    expect tally.unaccounted <= runners.count(runner => runner.state == :went_home)
  }

  for station in Station.all {
    loads = race.desk.fleet.trips_to(station).count(trip => trip.arrives() <= race.desk.now)
    expect race.field.table_at(station).supplied == station.opening_cups + loads * van_load
  }
}

test "the closing vehicle waits for a wave that's held" {
  var race = Race(hot, size: 60)
  expect race.give(:delay(:gold))
  race.run_until(9 * 60)
  expect race.desk.closure.vehicle_meters == 0 and race.desk.vehicle_reaches(1100) == 9 * 60 + 10
  race.run_until(9 * 60 + 10)
  expect race.desk.closure.vehicle_meters == 1100
}

test "the forecast is mild until the warning comes" {
  var race = Race(hot, size: 60)
  race.run_until(8 * 60 + 9)
  expect race.desk.forecast == :mild
  race.run_until(8 * 60 + 10)
  expect race.desk.forecast == :hot
}

test "the heat warning comes in just the minute that the forecast changes" {
  var race = Race(Plan { morning: Morning.all[each(0..Morning.all.size)], seed: 1 }, size: 0)
  while not race.is_over() {
    forecast = copy race.desk.forecast
    race.run_until(race.desk.now + 1)
    expect race.desk.has_just_been_warned() == (race.desk.forecast != forecast)
  }
}

test "no van goes to a table that has been packed up" {
  var race = Race(hot, size: 60)
  race.run_until(10 * 60)
  expect not race.give(:send_van(:ropery)) and race.give(:send_van(:chapel))
}

test "a race ends when its last street reopens, and then takes no orders" {
  var race = Race(hot, size: 60)
  race.run_until(16 * 60)
  for street in Street.all { expect not race.is_over() and race.give(:reopen(street)) }
  race.run_until(day_ends)
  expect race.is_over() and race.desk.now == 16 * 60 and not race.give(:change_gear(:hold))
}

test "a race whose vehicle is held ends with the day" {
  var race = Race(hot, size: 60)
  expect race.give(:change_gear(:hold))
  race.run_until(24 * 60)
  expect race.desk.now == day_ends and race.desk.closure.offered().is_empty()
}

test "the tables are stocked for a mild morning, and not for a hot one" {
  morning = each(Morning.mild, Morning.hot)
  race = replay(Plan { morning, seed: 1 }, [], day_ends)
  expect race.field.tables.count(water => water.turned_away() > 0)
    == (if morning == :hot { 8 } else { 0 })
}

// What an onlooker has noted of one runner: the minute in which they crossed each mat, and stopped.
data Notes { crossed: List<Minute?>, stopped: Minute? = none }

fn Notes.watch(edit self, runner: Runner, minute: Minute) {
  if runner.state is :absent | :waiting { return }
  if runner.state is :withdrawn | :swept | :aided and @stopped is none { @stopped = minute }
  for mat in 0..mat_count {
    if runner.meters >= mat_meters(mat) and @crossed[mat] is none { @crossed[mat] = minute }
  }
}

// The minute of the read that the desk should have, if it has heard all that's due before `by`.
fn Notes.read_heard(self, runner: Runner, mat: Mat, by: Minute) -> Minute? {
  crossed = try @crossed[mat]
  if not runner.unread_mats.has(mat) or (mat == 9 and crossed + 20 < by) { crossed } else { none }
}

fn Notes.is_withdrawal_heard(self, runner: Runner, by: Minute) -> Bool {
  stopped = @stopped else return false
  match runner.exit {
    :tells_a_marshal(minutes_later) if runner.state == :withdrawn => stopped + minutes_later < by
    else => true
  }
}

// The proofs say that news arrives and is true. This also checks its time, and that none is early.
test "minute by minute, the ledger has just what an onlooker would expect" {
  set_time_limit(120s)
  var race = Race(Plan { morning: :scorching, seed: 3 }, size: 1000)
  expect race.give(:delay(:blue)) and race.give(:change_gear(each(Gear.slow, Gear.fast)))
  var notes = List.filled(1000, Notes { crossed: List.filled(mat_count, none) })
  while not race.is_over() {
    minute = copy race.desk.now
    _ = race.give(:search(minute % leg_count))
    race.run_until(minute + 1)
    by = if race.desk.closure.is_at_finish() { 24 * 60 } else { minute + 1 }
    for i, runner in race.field.runners {
      notes[i].watch(runner, minute)
      track = race.desk.ledger.tracks[i]
      expect track.has_withdrawn == notes[i].is_withdrawal_heard(runner, by)
      for mat in 0..mat_count {
        expect track.reads[mat].map(second => second / 60) == notes[i].read_heard(runner, mat, by)
      }
    }
  }

  // A team's pickup came up, and so did both kinds of late report.
  expect race.field.aided() > 0
  expect race.field.runners.any(it => it.state == :withdrawn)
  expect race.field.runners.any(it => it.state == :finished and it.unread_mats.has(9))
}

// The proofs take a mat's misses from `unread_mats`, so they'd allow any number of them.
test "each mat misses about one runner in seventy" {
  runners = Race(hot).field.runners
  for mat in 0..mat_count {
    expect 60 <= runners.count(it => it.unread_mats.has(mat)) <= 120
  }
}

test "a table radios that it's dry from the first runner turned away until a van comes" {
  var race = replay(hot, [], 9 * 60)
  while race.field.table_at(:chapel).turned_away() == 0 {
    expect not race.desk.radio.says_dry(:chapel)
    race.run_until(race.desk.now + 1)
  }

  expect race.desk.radio.says_dry(:chapel) and not race.desk.radio.says_dry(:tannery)
  expect race.give(:send_van(:chapel))
  race.run_until(race.desk.now + 31)
  expect race.desk.radio.says_dry(:chapel)
  race.run_until(race.desk.now + 1)
  expect not race.desk.radio.says_dry(:chapel)
}
