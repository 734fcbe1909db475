import ./closure { Gear }
import ./course { leg_count }
import ./race { Given }

const hot = Plan { morning: :hot, seed: 1 }

test "a street is closed from 07:00 until it's reopened, or else until the end" {
  var race = Race(hot, size: 0)
  race.run_until(9 * 60 + 45)
  expect race.give(:reopen(:harbor))
  race.run_until(10 * 60 + 26)
  expect race.give(:reopen(:ropewalk)) and race.give(:change_gear(:hold))
  race.run_until(day_ends)

  expect closing_of(race, :harbor)
    == Closing { cleared: 567, reopened: 585, minutes_closed: 165, minutes_late: 0 }
  expect closing_of(race, :ropewalk).minutes_late == 1
  expect closing_of(race, :high)
    == Closing { cleared: none, reopened: none, minutes_closed: 600, minutes_late: 85 }
  expect streets_on_time(race) == 1
}

test "a wave's band starts at its gun, and ends at the last mat that it reached" {
  race = replay(hot, [], 8 * 60 + 20)
  expect crossings(race, :blue) == [Crossing { meters: 0, first: 495, last: 498 }]
  expect crossings(race, :green).is_empty()
}

test "a runner who finds several tables dry counts once" {
  race = replay(hot, [], day_ends)
  refusals = race.truth().tables.map(water => water.turned_away())
  expect (refusals.max() else 0) <= thirsty_runners(race) < refusals.sum()
}

expect headline(0, 0) == "Nobody found a table dry, and every street reopened on time."
expect headline(0, 1) == "Nobody found a table dry, but 1 street stayed closed too long."
expect headline(1200, 0) == "1,200 runners found a table dry, but every street reopened on time."
expect headline(1, 9) == "1 runner found a table dry, and 9 streets stayed closed too long."

test "the review remarks on a vehicle that swept up the field" {
  plan = Plan { morning: :mild, seed: 1 }
  expect not was_swept_hard(replay(plan, [], day_ends, size: 200))
  expect was_swept_hard(
    replay(plan, [Given { minute: 500, order: :change_gear(:fast) }], day_ends, size: 200)
  )
}

test "the remark comes when the vehicle has taken more than a twentieth of the starters" {
  var race = Race(hot, size: 200)
  expect race.give(:change_gear(:fast))
  while not was_swept_hard(race) {
    expect race.truth().swept() <= 9 and not race.is_over()
    race.run_until(race.desk.now + 1)
  }

  expect 180 <= race.desk.ledger.tally().starters < 200 and race.truth().swept() >= 10
}

test "a wave's band leaves out just the first and last twentieth" {
  race = replay(hot, [], day_ends)
  band = crossings(race, :red)[finish_mat]
  minutes =
    race.desk.ledger.tracks[..1500].filter_map(it => it.reads[finish_mat]).map(it => it / 60)
  twentieth = minutes.size / 20
  expect minutes.count(it => it < band.first) <= twentieth < minutes.count(it => it <= band.first)
  expect minutes.count(it => it > band.last) <= twentieth < minutes.count(it => it >= band.last)
}

// Runs a race to its end, and counts for each runner the clock minutes that found them sitting.
fn watch_waits(orders: [Given]) -> (Race, Waits) {
  var race = Race(hot, size: 2000), minutes = List.filled(2000, 0)
  while not race.is_over() {
    for given in orders {
      if given.minute == race.desk.now { _ = race.give(given.order) }
    }

    for i, runner in race.truth().runners {
      if runner.state == :sitting { minutes[i] += 1 }
    }

    race.run_until(race.desk.now + 1)
  }

  (race, Waits { longest: minutes.max(), over_an_hour: minutes.count(wait => wait > 60) })
}

test "the waits are what an onlooker would time, with the searches and with only the other orders" {
  set_time_limit(120s)
  others = [Given { minute: 700, order: :change_gear(each(Gear.hold, Gear.brisk)) }]
  searches = List.filled_by(30, i => Given { minute: 560 + 7 * i, order: :search(i % leg_count) })
  (race, aided) = watch_waits(searches + others)
  (_, unaided) = watch_waits(others)
  expect waits(race) == aided and waits_without_searches(race) == unaided
  expect aided.over_an_hour < unaided.over_an_hour

  sat = sitters(race)
  expect sat.by_teams > 0 and (sat.never_reached > 0) == (race.desk.closure.gear == :hold)
}

test "a wait of just an hour isn't over an hour" {
  var race = Race(hot)
  expect race.give(:change_gear(:hold))
  while sitters(race).count == 0 {
    expect waits(race) == Waits { longest: none, over_an_hour: 0 }
    race.run_until(race.desk.now + 1)
  }

  race.run_until(race.desk.now + 60)
  expect waits(race) == Waits { longest: 60, over_an_hour: 0 }
  race.run_until(race.desk.now + 1)
  expect waits(race) == Waits { longest: 61, over_an_hour: 1 }
}
