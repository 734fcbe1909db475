import ./helpers { desk_of, wait_until }
import ./race { Plan, replay }

// 7,000 runners take a cup each from the Ropery's 6,500, if they're there before it warms up.
fn stampede(start: Minute, at_five_km: Minute) -> Desk {
  var desk = desk_of(7000)
  for runner in 0..7000 {
    desk.hear_read(runner, 0, start * 60)
    desk.hear_read(runner, 1, at_five_km * 60)
  }

  desk
}

test "a table's past is worked out from the mats on either side of it" {
  var desk = stampede(480, 490)
  wait_until(edit desk, 491)
  ropery = outlooks(desk)[0]

  // It's four fifths of the way to the mat, so they passed at 08:08.
  expect ropery.stock[18..20] == [6500, 0]
  expect ropery.cups_left == 0 and ropery.runners_to_come == 0 and ropery.dry_at is none
}

test "a table runs dry when the runners whom it can't serve arrive, unless a van beats them" {
  var desk = stampede(480, 505)
  wait_until(edit desk, 503)
  chapel = outlooks(desk)[1]

  // They reach 9 km at 08:45, when it's 16.03 degrees and each wants 1.103 cups.
  expect chapel.cups_left == 7000 and chapel.runners_to_come == 7000
  expect chapel.dry_at == 525 and chapel.cups_short == 724 and chapel.cups_savable == 724

  var late = copy desk
  wait_until(edit late, 504)
  expect outlooks(late)[1].cups_savable == 0
  expect late.obey(:send_van(:chapel)) and outlooks(late)[1].dry_at == 525
  expect desk.obey(:send_van(:chapel)) and outlooks(desk)[1].dry_at is none
}

test "holding a wave puts off its demand, and withdrawals take theirs away" {
  var desk = desk_of(7000)
  dry_at = outlooks(desk)[0].dry_at else panic("there are more runners than cups")
  expect desk.obey(:delay(:red)) and outlooks(desk)[0].dry_at == dry_at + 5

  for runner in 0..2000 { desk.hear_withdrawal(runner) }
  expect outlooks(desk)[0].dry_at is none and outlooks(desk)[0].runners_to_come == 5000
}

test "an hour ahead, the console knows to five minutes when a table will really run dry" {
  plan = Plan { morning: :hot, seed: each(1, 2) }
  whole_day = replay(plan, [], day_ends)
  station = each(Station.chapel, Station.brewery, Station.guildhall)
  really = whole_day.field.table_at(station).shortages[0].from

  expected = outlooks(replay(plan, [], really - 60).desk)[Int(station)].dry_at else 0
  expect (expected - really).abs() <= 5
}
