import ./helpers { desk_of, wait_until }
import ./race { Plan, replay }
import ./weather { Morning }

test "a runner is placed by their own splits, and not by their entry form" {
  var desk = desk_of(1)
  desk.hear_read(0, 0, 480 * 60)
  desk.hear_read(0, 1, 520 * 60)
  wait_until(edit desk, 536)

  // They took 8 minutes a kilometer, so they've gone nearly 2 km since.
  :placed(placed) = locate(desk, 0) else panic("they aren't overdue")
  expect 6970 < placed.meters < 7000
  expect passage(desk, 0, 2) == :expected(560)
}

test "a runner is missing at a mat until a later one reads them" {
  var desk = desk_of(1)
  desk.hear_read(0, 0, 480 * 60)

  // They're due at 08:25, and are given 3 minutes and a fifth of those 25.
  wait_until(edit desk, 513)
  expect survey(desk).missing.is_empty()
  wait_until(edit desk, 514)
  expect survey(desk).missing.map(missing => (missing.mat, missing.due)) == [(1, 505)]
  expect passage(desk, 0, 1) == :missing and passage(desk, 0, 2) == :unknown

  wait_until(edit desk, 531)
  desk.hear_read(0, 2, 530 * 60)
  expect survey(desk).missing.is_empty() and survey(desk).placed.size == 1
  expect passage(desk, 0, 1) == :passed_unread
}

test "at any mat and any pace, a runner is given 3 minutes and a fifth of the leg" {
  mat: Mat = each(2..=finish_mat)
  seconds_a_km = each(200, 600)
  var desk = desk_of(1)
  for passed in 0..mat {
    desk.hear_read(0, passed, 480 * 60 + passed * 5 * seconds_a_km)
  }

  seen = Sighting { mat: mat - 1, second: 480 * 60 + (mat - 1) * 5 * seconds_a_km }
  leg = from_sighting(desk, 0, seen).reaches(mat_meters(mat)) - F64(seen.second) / 60.0
  at_same_pace = F64((mat_meters(mat) - mat_meters(mat - 1)) * seconds_a_km) / 60_000.0
  expect at_same_pace < leg < at_same_pace * 1.02

  last_chance = (F64(seen.second) / 60.0 + leg * 1.2 + 3.0).floor().to_int_clamped()
  wait_until(edit desk, last_chance)
  expect survey(desk).missing.is_empty()
  wait_until(edit desk, last_chance + 1)
  expect survey(desk).missing.map(missing => missing.mat) == [mat]
}

test "a runner whom the closing vehicle didn't find is missing when it comes in, however slow" {
  var desk = desk_of(1)
  expect desk.obey(:change_gear(:fast))

  // At 250 meters a minute from 08:55, it's in at 11:44. They're not due at 30 km until 12:00.
  wait_until(edit desk, 703)
  desk.hear_read(0, 4, 640 * 60)
  desk.hear_read(0, 5, 680 * 60)
  expect survey(desk).missing.is_empty()
  wait_until(edit desk, 704)
  expect survey(desk).missing.map(missing => (missing.mat, missing.due)) == [(6, 704)]
}

test "a runner who withdrew, finished or never came isn't missing" {
  var desk = desk_of(3)
  desk.hear_read(0, 0, 480 * 60)
  desk.hear_withdrawal(0)
  desk.hear_read(1, finish_mat, 700 * 60)
  wait_until(edit desk, 900)
  expect survey(desk) == Survey {}
}

test "reads at any times, in any order, leave a runner on the course or missing" (
  reads: List<(Mat, u16)>,
  minutes: u8,
) {
  var desk = desk_of(1)
  for (mat, second) in reads { desk.hear_read(0, mat, second) }
  wait_until(edit desk, 470 + Int(minutes))
  furthest = reads.map(read => read.0).max() else return

  match locate(desk, 0) {
    :off_course => expect furthest == finish_mat
    :placed(placed) => expect mat_meters(furthest) <= placed.meters <= course_meters
    :missing(missing) => expect missing.mat == furthest + 1
  }
}

test "nine runners in ten are placed within 250 meters of where they really are" {
  race = replay(Plan { morning: each(Morning.mild, Morning.hot), seed: 1 }, [], each(540, 660, 780))
  running = race.truth().runners.count(runner => runner.state == :running)
  near = survey(race.desk).placed.count(placed => {
    runner = race.truth().runners[placed.runner]
    runner.state == :running and (runner.meters - placed.meters).abs() <= 250
  })

  expect near * 10 >= running * 9
}

expect crowd_by_stretch([0, 19_999, 20_000, course_meters], 20_000) == [2, 1, 1]
