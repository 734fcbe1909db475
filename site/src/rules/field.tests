import ./runner { Exit }

// A runner who leaves 30 seconds after the 08:00 gun, and keeps up 200 meters a minute while it's
// cool, to the nearest meter.
fn lone_runner(unread_mats: List<Mat> = [], stamina: F64 = 9.0, exit: Exit = :sits_down) -> Field {
  runner = Runner {
    wave: :red,
    state: :waiting,
    seconds_behind_gun: 30,
    fresh_speed: 200.0,
    frailty: 0.0,
    stamina,
    appetite: 0.5,
    unread_mats,
    exit,
  }

  Field { runners: [runner], tables: Station.all.map(_ => WaterTable(5)) }
}

fn Field.run_until(edit self, end: Minute) {
  for now in 471..=end { @run_a_minute(now, Schedule(), 15.0) }
}

test "a mat reads a runner in the second that they reach it, unless it misses them" {
  var field = lone_runner(unread_mats: [1])
  field.run_until(9 * 60)

  expect field.runners[0].meters == 11_900
  expect field.take_signals(9 * 60).map(signal => signal.news)
    == [:read(0, 480 * 60 + 30), :read(2, 530 * 60 + 29)]
  expect field.tables.map(water => water.poured) == [1, 1, 0, 0, 0, 0, 0, 0]
}

test "a finisher whom the mat missed is reported by hand, 20 minutes later" {
  var field = lone_runner(unread_mats: [finish_mat])
  field.run_until(12 * 60)

  // They finish in the minute that ends at 11:32.
  expect field.runners[0].state == :finished
  expect field.take_signals(11 * 60 + 51).size == 9
  expect field.take_signals(11 * 60 + 52).size == 1 and field.signals.is_empty()
}

test "the console hears of a dropout from a marshal or the closing vehicle, or never" {
  exit = each(Exit.tells_a_marshal(10), Exit.sits_down, Exit.slips_away)
  var field = lone_runner(stamina: 0.0, exit: exit)
  field.run_until(500)
  field.sweep(100, 500)
  told = field.take_signals(500).count(signal => signal.news == :withdrawal)
  field.sweep(101, 501)
  found = field.take_signals(501).count(signal => signal.news == :withdrawal)

  expect field.runners[0].meters == 100
  expect told == (if exit is :tells_a_marshal(_) { 1 } else { 0 })
  expect found == (if exit == :sits_down { 1 } else { 0 })
}

test "the closing vehicle takes a runner only once it's past them, anywhere on the course" {
  (minute, meters) = each((481, 100), (540, 11_900), (691, 42_100))
  var field = lone_runner()
  field.run_until(minute)
  field.sweep(meters, minute)
  expect field.runners[0].state == :running and field.swept() == 0
  field.sweep(meters + 1, minute)
  expect field.runners[0].state == :swept and field.swept() == 1
}

test "a team takes those on its stretch nearest first, then by bib, while it has seats" {
  (seats, bibs) = each((1, "4"), (2, "3 4"), (3, "3 4 5"), (4, "2 3 4 5"), (9, "2 3 4 5"))
  lone = lone_runner()
  runners = [5250, 5249, 5100, 5000, 5100, 4999].map(meters => Runner {
    ..lone.runners[0],
    state: :sitting,
    sat_down: 590,
    meters,
  })

  passing = Runner { ..lone.runners[0], state: :running, meters: 5001 }
  gone = Runner { ..passing, state: :went_home }
  var field = Field { ..lone, runners: runners + [passing, gone] }
  expect field.aid(5000, 5250, seats, 600) == min(seats, 4) and field.aided() == min(seats, 4)
  expect field.take_signals(600).map(it => "{it.runner + 1}").sorted().join(" ") == bibs
  expect field.aid(5000, 5250, 4, 601) == 4 - min(seats, 4)
}
