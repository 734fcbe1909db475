import ./clock { time_of_day }

fn guns(schedule: Schedule) -> Text {
  Wave.all.map(wave => time_of_day(schedule.gun(wave))).join(" ")
}

test "holding a wave holds those behind it, and can be taken back" {
  var schedule = Schedule()
  expect schedule.delay(:green, 8 * 60 + 20)
  expect guns(schedule) == "08:00 08:15 08:35 08:50"
  expect not schedule.bring_forward(:gold, 8 * 60 + 20)
  expect schedule.bring_forward(:green, 8 * 60 + 29)
  expect guns(schedule) == "08:00 08:15 08:30 08:45"
}

test "a wave can't be moved once its gun has gone, or to a time that has passed" {
  var schedule = Schedule()
  expect not schedule.delay(:blue, 8 * 60 + 15)
  expect schedule.delay(:blue, 8 * 60 + 14)
  expect not schedule.bring_forward(:blue, 8 * 60 + 15)
}

test "the delays add up to an hour at most" {
  var schedule = Schedule()
  for _ in 0..6 { expect schedule.delay(:red, 0) and schedule.delay(:gold, 0) }

  expect not schedule.delay(:blue, 0)
  expect guns(schedule) == "08:30 08:45 09:00 09:45"
}
