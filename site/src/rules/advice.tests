import ./closure { Gear }
import ./helpers { desk_of, wait_until }
import ./ledger { Sighting }
import ./marks { mark_of }
import ./outlook { outlooks }
import ./race { Plan, Race }
import ./review { sitters, waits }
import ./survey { locate, survey }
import ./weather { Morning }

fn advice_at(desk: Desk) -> List<Advice> { advise(desk, outlooks(desk), survey(desk).missing) }

// Takes all of the console's advice, and looks for more every minute. Returns whether any of it
// was a reminder.
fn follow_advice(edit race: Race) -> Bool {
  var was_reminded = false
  while not race.is_over() {
    advice = advice_at(race.desk)
    if advice.any(it => it is :remind(_, _)) { was_reminded = true }
    if first_order(advice) is some(order) {
      expect race.give(order)
    } else {
      race.run_until(race.desk.now + 1)
    }
  }

  was_reminded
}

fn turned_away(morning: Morning, green_holds: Int) -> Int {
  var race = Race(Plan { morning, seed: 1 })
  race.run_until(490)
  for _ in 0..green_holds { expect race.give(:delay(:green)) }
  _ = follow_advice(edit race)
  race.truth().tables.sum(water => water.turned_away())
}

test "the advice is enough for a warm morning" {
  set_time_limit(120s)
  expect turned_away(:warm, 0) == 0
}

test "on a hot morning the vans can't keep up unless a wave is held" {
  set_time_limit(120s)
  expect turned_away(:hot, 0) > 0
  expect turned_away(:hot, 3) == 0
}

test "a day on which all advice is taken has no reminder, unless the vehicle is behind time" {
  set_time_limit(120s)
  var race = Race(Plan { morning: :hot, seed: 1 })
  expect not follow_advice(edit race) and race.desk.now == 15 * 60 + 19

  // At 90 meters a minute it's in at 16:44, and the last street reopens then.
  var slow = Race(Plan { morning: :hot, seed: 1 }, size: 200)
  expect slow.give(:change_gear(:slow))
  expect follow_advice(edit slow) and slow.desk.now == 16 * 60 + 44
}

test "nothing is advised before the warning, or while every van is out" {
  var race = Race(Plan { morning: :hot, seed: 1 })
  expect advice_at(race.desk).is_empty()

  race.run_until(490)

  // The Chapel needs a second load before the Tannery needs its first.
  for station in [Station.ropery, Station.chapel, Station.chapel] {
    expect advice_at(race.desk).map(advice => advice.order()) == [some(:send_van(station))]
    expect race.give(:send_van(station))
  }

  expect advice_at(race.desk).is_empty()
}

test "no estimate or advice changes when tables radio that they're dry" {
  var race = Race(Plan { morning: :hot, seed: 1 })
  race.run_until(each(500, 560, 680))
  var silent = copy race.desk, alarmed = copy race.desk
  silent.hear_tables([])
  alarmed.hear_tables(Station.all.list())

  expect outlooks(silent) == outlooks(alarmed) and survey(silent) == survey(alarmed)
  expect advice_at(silent) == advice_at(alarmed)
}

fn short_at(station: Station, dry_at: Minute, cups: Int = 500) -> Outlook {
  Outlook {
    station,
    cups_left: 0,
    runners_to_come: cups,
    dry_at,
    cups_short: cups,
    cups_savable: cups,
    stock: [],
  }
}

test "a van is advised for the table that it has to leave soonest for, if it saves 25 cups" {
  // The Guildhall is 10 minutes from the depot, and the Observatory is 32.
  guildhall = short_at(:guildhall, 600)
  expect advise(desk_of(0), [guildhall, short_at(:observatory, 621)], [])
    == [:send_van(:observatory, 621)]
  expect advise(desk_of(0), [short_at(:observatory, 623), guildhall], [])
    == [:send_van(:guildhall, 600)]
  expect advise(desk_of(0), [short_at(:chapel, 600, cups: 24)], []).is_empty()
  expect advise(desk_of(0), [short_at(:chapel, 600, cups: 25)], []).size == 1
}

fn searches_advised(desk: Desk) -> List<Advice> {
  advice_at(desk).filter(advice => advice is :search(_, _))
}

fn is_likely_stopped(desk: Desk, bib: Int) -> Bool {
  locate(desk, bib - 1) is :missing(missing) and mark_of(desk, missing) == :likely_stopped
}

fn with_vehicle_held(take desk: Desk) -> Desk {
  expect desk.obey(:change_gear(:hold))
  desk
}

test "a search is advised from the marks alone, and only where a team can go" {
  var race = Race(Plan { morning: :hot, seed: 1 })
  race.run_until(9 * 60 + 13)
  expect searches_advised(with_vehicle_held(race.desk)).is_empty()
  race.run_until(9 * 60 + 14)
  expect is_likely_stopped(race.desk, 952) and race.truth().runners[951].state == :running
  expect searches_advised(with_vehicle_held(race.desk)) == [:search(0, 1)]
  expect searches_advised(race.desk).is_empty()
  race.run_until(9 * 60 + 28)
  expect not is_likely_stopped(race.desk, 952)
    and searches_advised(with_vehicle_held(race.desk)).is_empty()

  race.run_until(10 * 60 + 6)
  expect is_likely_stopped(race.desk, 4529)
    and locate(race.desk, 4528) is :missing(Missing { mat: 1, .. })
  expect searches_advised(race.desk).is_empty()
  race.run_until(10 * 60 + 7)
  expect searches_advised(race.desk) == [:search(3, 1)]
  race.run_until(10 * 60 + 34)
  expect advice_at(race.desk).size > 1 and advice_at(race.desk).last() == :search(3, 3)
}

test "teams are advised for the legs with the most, the earlier first, until they're all out" {
  last_mats: List<Leg> = [5, 1, 8, 8, 5, 0, 8]
  var desk = desk_of(last_mats.size)
  expect desk.obey(:change_gear(:hold))
  for runner, mat in last_mats { desk.hear_read(runner, mat, 480 * 60) }
  wait_until(edit desk, 600)

  for advice in [Advice.search(8, 3), Advice.search(5, 2), Advice.search(0, 1)] {
    expect searches_advised(desk) == [advice] and desk.obey(advice.order() else panic("no order"))
  }

  expect searches_advised(desk).is_empty()
  wait_until(edit desk, 629)
  expect searches_advised(desk) == [:search(1, 1)]
}

test "a leg is advised until the last minute in which a team would beat the closing vehicle" {
  var race = Race(Plan { morning: :mild, seed: 1 })
  race.run_until(11 * 60 + 26)
  expect race.desk.vehicle_reaches(20_000) == 11 * 60 + 57
  expect searches_advised(race.desk) == [:search(3, 4)]
  race.run_until(11 * 60 + 27)
  expect searches_advised(race.desk) == [:search(4, 2)]
  expect likely_stopped(race.desk, survey(race.desk).missing, 3) == 4
}

// This sends the team and lets the clock run, so it shares no sum with the advice or its claims.
test "in any gear and at any minute, a leg is advised just if its team would finish first" {
  set_time_limit(120s)
  (leg, gear, holds) = (each(0, 4, 8), Gear.all[each(0..Gear.all.size)], each(0, 12))
  var desk = desk_of(1)
  for _ in 0..holds { expect desk.obey(:delay(:gold)) }
  _ = desk.obey(:change_gear(gear))
  missing = [
    Missing { runner: 0, mat: leg + 1, due: 0, last_seen: Sighting { mat: leg, second: 0 } },
  ]
  while desk.now < 17 * 60 {
    var tried = copy desk
    is_sent = tried.obey(:search(leg))
    while tried.teams.search_of(leg, tried.now) is not none { tried.pass_a_minute(:mild) }
    expect advise(desk, [], missing).has(:search(leg, 1)) == (is_sent and not tried.has_driven(leg))
    desk.pass_a_minute(:mild)
  }
}

test "every search that's advised on the scorching morning picks someone up" {
  set_time_limit(120s)
  var race = Race(Plan { morning: :scorching, seed: 1 })
  _ = follow_advice(edit race)
  expect race.desk.teams.searches.filter(search => search.aboard == 0) == []
  expect race.desk.teams.searches.size == 24
  expect sitters(race).count == 106 and sitters(race).by_teams == 87
  expect waits(race).longest == 2 * 60 + 31
}

fn streets_advised(desk: Desk) -> List<Advice> { advise(desk, [], []) }

test "a reminder takes the place of a street's advice, from ten minutes ahead until it reopens" {
  var desk = desk_of(0)
  wait_until(edit desk, 9 * 60 + 34)
  expect streets_advised(desk) == [:reopen(:harbor)]
  wait_until(edit desk, 9 * 60 + 35)
  expect streets_advised(desk) == [:remind(:harbor, true)]
  wait_until(edit desk, 10 * 60 + 14)
  expect streets_advised(desk) == [:remind(:harbor, true), :reopen(:ropewalk)]
  expect desk.obey(:reopen(:harbor)) and streets_advised(desk) == [:reopen(:ropewalk)]
}

test "a reminder gives no order until the closing vehicle has driven the street" {
  // At 90 meters a minute, Chapel Hill's 13 km take from 08:55 until 11:20.
  var desk = desk_of(0)
  expect desk.obey(:change_gear(:slow))
  wait_until(edit desk, 10 * 60 + 59)
  expect desk.obey(:reopen(:harbor)) and desk.obey(:reopen(:ropewalk))
  expect streets_advised(desk).is_empty()
  for minute in [11 * 60, 11 * 60 + 19] {
    wait_until(edit desk, minute)
    expect streets_advised(desk) == [:remind(:chapel, false)]
    expect first_order(streets_advised(desk)) is none
  }

  wait_until(edit desk, 11 * 60 + 20)
  expect first_order(streets_advised(desk)) == some(:reopen(:chapel))
}
