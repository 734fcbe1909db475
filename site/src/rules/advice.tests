import ./helpers { desk_of }
import ./outlook { outlooks }
import ./race { Plan, Race }
import ./survey { survey }
import ./weather { Morning }

// Takes all of the console's advice, and looks for more every minute.
fn follow_advice(edit race: Race) {
  while not race.is_over() {
    if advise(race.desk, outlooks(race.desk)).first() is some(advice) {
      expect race.give(advice.order())
    } else {
      race.run_until(race.desk.now + 1)
    }
  }
}

fn turned_away(morning: Morning, green_holds: Int) -> Int {
  var race = Race(Plan { morning, seed: 1 })
  race.run_until(490)
  for _ in 0..green_holds { expect race.give(:delay(:green)) }
  follow_advice(edit race)
  race.truth().tables.sum(water => water.turned_away())
}

test "the advice is enough for a warm morning" {
  set_time_limit(120s)
  expect turned_away(:warm, 0) == 0
}

test "on a hot morning the vans can't keep up unless a wave is held" {
  set_time_limit(120s)
  expect turned_away(:hot, 0) > 0
  expect turned_away(:hot, 3) == 0
}

test "nothing is advised before the warning, or while every van is out" {
  var race = Race(Plan { morning: :hot, seed: 1 })
  expect advise(race.desk, outlooks(race.desk)).is_empty()

  race.run_until(490)

  // The Chapel needs a second load before the Tannery needs its first.
  for station in [Station.ropery, Station.chapel, Station.chapel] {
    expect advise(race.desk, outlooks(race.desk)).map(advice => advice.order())
      == [:send_van(station)]
    expect race.give(:send_van(station))
  }

  expect advise(race.desk, outlooks(race.desk)).is_empty()
}

test "no estimate or advice changes when tables radio that they're dry" {
  var race = Race(Plan { morning: :hot, seed: 1 })
  race.run_until(each(500, 560, 680))
  var silent = copy race.desk, alarmed = copy race.desk
  silent.hear_tables([])
  alarmed.hear_tables(Station.all.list())

  expect outlooks(silent) == outlooks(alarmed) and survey(silent) == survey(alarmed)
  expect advise(silent, outlooks(silent)) == advise(alarmed, outlooks(alarmed))
}

fn short_at(station: Station, dry_at: Minute, cups: Int = 500) -> Outlook {
  Outlook {
    station,
    cups_left: 0,
    runners_to_come: cups,
    dry_at,
    cups_short: cups,
    cups_savable: cups,
    stock: [],
  }
}

test "a van is advised for the table that it has to leave soonest for, if it saves 25 cups" {
  // The Guildhall is 10 minutes from the depot, and the Observatory is 32.
  guildhall = short_at(:guildhall, 600)
  expect advise(desk_of(0), [guildhall, short_at(:observatory, 621)])
    == [:send_van(:observatory, 621)]
  expect advise(desk_of(0), [short_at(:observatory, 623), guildhall])
    == [:send_van(:guildhall, 600)]
  expect advise(desk_of(0), [short_at(:chapel, 600, cups: 24)]).is_empty()
  expect advise(desk_of(0), [short_at(:chapel, 600, cups: 25)]).size == 1
}
