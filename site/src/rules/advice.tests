import ./outlook { outlooks }
import ./race { Plan, Race }
import ./survey { survey }
import ./weather { Morning }

// Takes all of the console's advice, and looks for more every minute.
fn follow_advice(edit race: Race) {
  while not race.is_over() {
    if advise(race.desk, outlooks(race.desk)).first() is some(advice) {
      expect race.give(advice.order())
    } else {
      race.run_until(race.desk.now + 1)
    }
  }
}

fn turned_away(morning: Morning, green_holds: Int) -> Int {
  var race = Race(Plan { morning, seed: 1 })
  race.run_until(490)
  for _ in 0..green_holds { expect race.give(:delay(:green)) }
  follow_advice(edit race)
  race.truth().tables.sum(water => water.turned_away())
}

test "the advice is enough for a warm morning" {
  set_time_limit(120s)
  expect turned_away(:warm, 0) == 0
}

test "on a hot morning the vans can't keep up unless a wave is held" {
  set_time_limit(120s)
  expect turned_away(:hot, 0) > 0
  expect turned_away(:hot, 3) == 0
}

test "nothing is advised before the warning, or while every van is out" {
  var race = Race(Plan { morning: :hot, seed: 1 })
  expect advise(race.desk, outlooks(race.desk)).is_empty()

  race.run_until(490)

  // The Chapel needs a second load before the Tannery needs its first.
  for station in [Station.ropery, Station.chapel, Station.chapel] {
    expect advise(race.desk, outlooks(race.desk)).map(advice => advice.order())
      == [:send_van(station)]
    expect race.give(:send_van(station))
  }

  expect advise(race.desk, outlooks(race.desk)).is_empty()
}

test "no estimate or advice changes when tables radio that they're dry" {
  var race = Race(Plan { morning: :hot, seed: 1 })
  race.run_until(each(500, 560, 680))
  var silent = copy race.desk, alarmed = copy race.desk
  silent.hear_tables([])
  alarmed.hear_tables(Station.all.list())

  expect outlooks(silent) == outlooks(alarmed) and survey(silent) == survey(alarmed)
  expect advise(silent, outlooks(silent)) == advise(alarmed, outlooks(alarmed))
}
