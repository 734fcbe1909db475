import ./helpers { desk_of, wait_until }

test "holding the waves makes streets late, and a faster vehicle makes up for it" {
  var desk = desk_of(0)

  // At 110 meters a minute from 08:55, it passes 3,500 meters at 09:27. The promise was 09:45.
  expect street_state(desk, :harbor) == :due(9 * 60 + 27) and late_streets(desk) == 0
  for _ in 0..4 { expect desk.obey(:delay(:gold)) }
  expect minutes_late(desk, :harbor) == 2 and late_streets(desk) == 9
  expect desk.obey(:change_gear(:brisk)) and late_streets(desk) == 0
  expect desk.obey(:change_gear(:hold)) and minutes_late(desk, :harbor) is none
  expect late_streets(desk) == 9
}

test "a street that's offered grows later until it's reopened" {
  var desk = desk_of(0)
  wait_until(edit desk, 9 * 60 + 50)
  expect street_state(desk, :harbor) == :offered and minutes_late(desk, :harbor) == 5
  expect desk.obey(:reopen(:harbor))
  wait_until(edit desk, 12 * 60)
  expect street_state(desk, :harbor) == :open(9 * 60 + 50) and minutes_late(desk, :harbor) == 5
}

test "only runners who'd reach the finish after the vehicle are expected to be picked up" {
  var desk = desk_of(2)
  wait_until(edit desk, 9 * 60)

  // One is on course for about 3 h 40, and the other for about 8 h 45.
  for (runner, minute) in [(0, 505), (1, 540)] {
    desk.hear_read(runner, 0, 480 * 60)
    desk.hear_read(runner, 1, minute * 60)
  }

  expect expected_pickups(desk) == 1
  expect desk.obey(:change_gear(:hold)) and expected_pickups(desk) == 0
}
