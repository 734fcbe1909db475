import random
import ./clock { day_ends, time_of_day }
import ./closure { Gear }
import ./course { Station, Street, leg_count }
import ./ledger { Tally }
import ./race { Given, Plan, Race, replay }
import ./runner { Runner }
import ./survey

const hot = Plan { morning: :hot, seed: 1 }

test "a search is refused while its leg is being searched, or every team is out" {
  var race = replay(hot, [], 8 * 60)
  expect race.give(:search(8)) and not race.give(:search(8))
  expect race.give(:search(0)) and race.give(:search(1)) and not race.give(:search(2))
  race.run_until(8 * 60 + 28)
  expect not race.give(:search(2))
  race.run_until(8 * 60 + 29)
  expect race.give(:search(2))
  expect race.desk.teams.searches.map(search => search.team) == [0, 1, 2, 0]
}

test "a leg can be searched again as soon as its search has ended" {
  var race = replay(hot, [], 8 * 60, size: 0)
  expect race.give(:search(8))
  race.run_until(8 * 60 + 18)
  expect not race.give(:search(8))
  race.run_until(8 * 60 + 19)
  expect race.give(:search(8)) and race.desk.teams.searches[1].team == 1
}

test "a search is refused once the closing vehicle has driven the whole leg" {
  (minute, goes) = each((9 * 60 + 40, true), (9 * 60 + 41, false))
  var race = replay(hot, [], minute)
  expect race.give(:search(0)) == goes
}

fn searching(leg: Leg, minute: Minute) -> Race {
  replay(hot, [Given { minute, order: :search(leg) }], minute)
}

// Runs the race, and lists each team's pickup as "bib at time".
fn pickups_until(edit race: Race, end: Minute) -> List<Text> {
  var pickups = List<Text>()
  while race.desk.now < end {
    states = race.truth().runners.map(runner => runner.state)
    race.run_until(race.desk.now + 1)
    for i, runner in race.truth().runners {
      if runner.state != :aided or states[i] == :aided { continue }
      expect race.desk.ledger.tracks[i].standing() == :withdrawn
      pickups.push("{i + 1} at {time_of_day(race.desk.now)}")
    }
  }

  pickups
}

test "a team stops when it's full, and is free 10 minutes later" {
  var race = searching(3, 9 * 60 + 40)
  expect pickups_until(edit race, 10 * 60 + 6)
    == ["20 at 09:54", "2440 at 09:59", "1112 at 10:02", "1536 at 10:06"]
  expect race.desk.ledger.tally()
    == Tally { starters: 5818, finishers: 0, withdrawals: 20, unaccounted: 5798 }
  expect race.desk.can_search(3)

  expect pickups_until(edit race, 10 * 60 + 15).is_empty()
  expect race.desk.teams.free_team(10 * 60 + 15) == 1
  expect race.desk.teams.free_team(10 * 60 + 16) == 0
}

test "someone who sits down behind a team waits for the closing vehicle" {
  var race = searching(3, 9 * 60 + 10)
  expect pickups_until(edit race, 9 * 60 + 31) == ["20 at 09:24"]
  expect survey.locate(race.desk, 1111) is :placed(_)
  expect pickups_until(edit race, 9 * 60 + 35) == ["1112 at 09:32"]
  expect race.truth().runners[2439].state == :running
  expect pickups_until(edit race, 9 * 60 + 36).is_empty()
  expect race.truth().runners[2439].state == :sitting

  expect pickups_until(edit race, 11 * 60 + 31).is_empty()
  expect race.desk.teams.searches == [Search { team: 0, leg: 3, sent: 550, ends: 580, aboard: 2 }]
  expect race.truth().runners[2439].state == :sitting
  race.run_until(11 * 60 + 32)
  expect race.truth().runners[2439].state == :swept
}

test "the closing vehicle wins a tie" {
  var early = searching(1, 9 * 60 + 46), late = searching(1, 9 * 60 + 47)
  expect pickups_until(edit early, 10 * 60 + 20) == ["5763 at 10:10"]
  expect early.truth().runners[5762].meters == 8288

  late.run_until(10 * 60 + 10)
  expect late.truth().runners[5762].state == :sitting
  late.run_until(10 * 60 + 11)
  expect late.truth().runners[5762].state == :swept
  late.run_until(10 * 60 + 20)
  expect late.desk.teams.searches[0].aboard == 0 and late.truth().aided() == 0
}

// A day of searches, vans, gears and reopenings, given at random.
fn busy_day(seed: Int) -> Race {
  var rng = random.new(seed)
  var race = Race(Plan { morning: :scorching, seed }, size: 4000)
  while not race.is_over() {
    _ = race.give(match rng.below(40) {
      0 => :change_gear(Gear.all[rng.below(4)])
      1..=3 => :send_van(Station.all[rng.below(Station.all.size)])
      4..=9 => :reopen(Street.all[rng.below(Street.all.size)])
      else => :search(rng.below(leg_count))
    })

    race.run_until(race.desk.now + rng.below(4))
  }

  race
}

fn is_the_same_but_for_aid(runner: Runner, unaided: Runner) -> Bool {
  if runner.state != :aided { return runner == unaided }
  unaided.state is :sitting | :swept and runner.meters == unaided.meters
}

test "searches change nobody's finish, no table's water and no street's offer" {
  set_time_limit(120s)
  race = busy_day(each(1..=4))
  others = race.orders.filter(given => given.order is not :search(_))
  plain = replay(race.plan, others, race.desk.now, size: 4000)
  expect race.truth().aided() >= 10 and plain.orders == others

  expect race.truth().tables == plain.truth().tables
  expect race.vehicle_trail == plain.vehicle_trail and race.desk.closure == plain.desk.closure
  for i, runner in race.truth().runners {
    expect is_the_same_but_for_aid(runner, plain.truth().runners[i])
    expect race.desk.ledger.tracks[i].reads == plain.desk.ledger.tracks[i].reads
  }

  expect replay(race.plan, race.orders, race.desk.now, size: 4000) == race
}

// Works out how many a search takes, and when it ends, with its own figures for the rule under "Aid
// teams" in README.md. `unaided` are the runners of the same day with no searches. It adds each
// pickup's minute to `taken`.
fn model_search(
  leg: Leg,
  sent: Minute,
  unaided: [Runner],
  day_end: Minute,
  edit taken: Map<Int, Minute>,
) -> (Int, Minute) {
  (first, last) = (leg * 5000, min(leg * 5000 + 5000, 42_195))
  on_leg = List
    .filled_by(unaided.size, i => (unaided[i].meters, i))
    .filter(((meters, _)) => first <= meters < last)

  var aboard = 0
  for (meters, i) in on_leg.sorted() {
    minute = sent + 11 + (meters - first) / 250
    is_sitting = (unaided[i].sat_down else continue) <= minute < (unaided[i].boarded else 9999)
    if not is_sitting or taken.has(i) or minute > day_end { continue }
    taken[i] = minute
    aboard += 1
    if aboard == 4 { return (aboard, minute) }
  }

  // It takes 10 minutes to get there, and 20 to ride a leg, or 9 for the short last one.
  (aboard, sent + (if leg == 8 { 19 } else { 30 }))
}

test "each search takes just those that a plain model says, at the minute that it says" {
  set_time_limit(120s)
  race = busy_day(each(5..=10))
  others = race.orders.filter(given => given.order is not :search(_))
  unaided = replay(race.plan, others, race.desk.now, size: 4000).truth().runners

  var taken = Map<Int, Minute>()
  for search in race.desk.teams.searches {
    expect (search.aboard, search.ends)
      == model_search(search.leg, search.sent, unaided, race.desk.now, edit taken)
  }

  expect race.desk.teams.searches.any(search => search.is_full())
  for i, runner in race.truth().runners {
    expect taken.get(i) == (if runner.state == :aided { runner.boarded } else { none })
  }
}
