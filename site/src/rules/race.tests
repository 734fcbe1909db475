import ./fleet { van_load }

const hot = Plan { morning: :hot, seed: 1 }

data Turn { wait: u8, order: Order }

fn play(morning: Morning, turns: [Turn]) -> Race {
  var race = Race(Plan { morning, seed: 7 }, size: 60)
  for turn in turns {
    race.run_until(race.desk.now + turn.wait / 4)
    _ = race.give(turn.order)
  }

  race
}

test "a race that's played again from its orders comes out the same" (
  morning: Morning,
  turns: List<Turn>,
) {
  race = play(morning, turns)
  expect replay(race.plan, race.orders, race.desk.now, size: 60) == race
}

test "in the end the ledger agrees with what really happened" (
  morning: Morning,
  turns: List<Turn>,
) {
  var race = play(morning, turns)
  _ = race.give(:change_gear(:fast))
  race.run_until(day_ends)
  tally = race.desk.ledger.tally()
  runners = race.field.runners

  expect tally.finishers == runners.count(runner => runner.state == :finished)
  if race.desk.closure.is_at_finish() {
    expect tally.withdrawals == runners.count(runner => runner.state is :withdrawn | :picked_up)
    expect tally.unaccounted <= runners.count(runner => runner.state == :went_home)
  }

  for station in Station.all {
    loads = race.desk.fleet.trips_to(station).count(trip => trip.arrives() <= race.desk.now)
    expect race.field.table_at(station).supplied == station.opening_cups + loads * van_load
  }
}

test "the closing vehicle waits for a wave that's held" {
  var race = Race(hot, size: 60)
  expect race.give(:delay(:gold))
  race.run_until(9 * 60)
  expect race.desk.closure.vehicle_meters == 0 and race.desk.vehicle_reaches(1100) == 9 * 60 + 10
  race.run_until(9 * 60 + 10)
  expect race.desk.closure.vehicle_meters == 1100
}

test "the forecast is mild until the warning comes" {
  var race = Race(hot, size: 60)
  race.run_until(8 * 60 + 9)
  expect race.desk.forecast == :mild
  race.run_until(8 * 60 + 10)
  expect race.desk.forecast == :hot
}

test "no van goes to a table that has been packed up" {
  var race = Race(hot, size: 60)
  race.run_until(10 * 60)
  expect not race.give(:send_van(:ropery)) and race.give(:send_van(:chapel))
}

test "a race ends when its last street reopens, and then takes no orders" {
  var race = Race(hot, size: 60)
  race.run_until(16 * 60)
  for street in Street.all { expect not race.is_over() and race.give(:reopen(street)) }
  race.run_until(day_ends)
  expect race.is_over() and race.desk.now == 16 * 60 and not race.give(:change_gear(:hold))
}

test "a race whose vehicle is held ends with the day" {
  var race = Race(hot, size: 60)
  expect race.give(:change_gear(:hold))
  race.run_until(24 * 60)
  expect race.desk.now == day_ends and race.desk.closure.offered().is_empty()
}

test "the tables are stocked for a mild morning, and not for a hot one" {
  morning = each(Morning.mild, Morning.hot)
  race = replay(Plan { morning, seed: 1 }, [], day_ends)
  expect race.field.tables.count(water => water.turned_away() > 0)
    == (if morning == :hot { 8 } else { 0 })
}
