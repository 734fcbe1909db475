import ./helpers { desk_of, wait_until }
import ./race { Plan, replay }

// 8,000 runners, who all keep together.
fn stampede(start: Minute, at_five_km: Minute) -> Desk {
  var desk = desk_of(8000)
  for runner in 0..8000 {
    desk.hear_read(runner, 0, start * 60)
    desk.hear_read(runner, 1, at_five_km * 60)
  }

  desk
}

test "a table's past is worked out from the mats on either side of it" {
  var desk = stampede(480, 490)
  wait_until(edit desk, 491)
  ropery = outlooks(desk)[0]

  // It's four fifths of the way to the mat, so they passed at 08:08.
  expect ropery.stock[18..20] == [7000, 0]
  expect ropery.cups_left == 0 and ropery.runners_to_come == 0 and ropery.dry_at is none
}

test "a table runs dry when the runners whom it can't serve arrive, unless a van beats them" {
  var desk = stampede(480, 505)
  wait_until(edit desk, 528)
  tannery = outlooks(desk)[2]

  // They reach 14 km at 09:10, when it's 17.19 degrees and each wants 1.219 cups.
  expect tannery.cups_left == 8000 and tannery.runners_to_come == 8000
  expect tannery.dry_at == 550 and tannery.cups_short == 1750 and tannery.cups_savable == 1750

  // The drive takes 22 minutes.
  var late = copy desk
  wait_until(edit late, 529)
  expect outlooks(late)[2].cups_savable == 0
  expect late.obey(:send_van(:tannery)) and outlooks(late)[2].dry_at == 550
  expect desk.obey(:send_van(:tannery)) and outlooks(desk)[2].dry_at is none
}

test "holding a wave puts off its demand, and withdrawals take theirs away" {
  var desk = desk_of(8000)
  dry_at = outlooks(desk)[0].dry_at else panic("there are more runners than cups")
  expect desk.obey(:delay(:red)) and outlooks(desk)[0].dry_at == dry_at + 5

  for runner in 0..2500 { desk.hear_withdrawal(runner) }
  expect outlooks(desk)[0].dry_at is none and outlooks(desk)[0].runners_to_come == 5500
}

test "an hour ahead, the console knows to five minutes when a table will really run dry" {
  plan = Plan { morning: :hot, seed: each(1, 2) }
  whole_day = replay(plan, [], day_ends)
  station = each(Station.chapel, Station.brewery, Station.guildhall)
  really = whole_day.truth().table_at(station).shortages[0].from

  expected = outlooks(replay(plan, [], really - 60).desk)[Int(station)].dry_at else 0
  expect (expected - really).abs() <= 5
}

test "runners who are due at a table this minute are still to come" {
  var desk = stampede(480, 505)
  wait_until(edit desk, 550)
  expect outlooks(desk)[2].dry_at == 550 and outlooks(desk)[2].cups_left == 8000
  wait_until(edit desk, 551)
  expect outlooks(desk)[2].runners_to_come == 0 and outlooks(desk)[2].cups_left == 0
}

test "runners who withdraw have still drunk at the tables that they passed" {
  var desk = stampede(480, 490)
  for runner in 0..8000 { desk.hear_withdrawal(runner) }
  wait_until(edit desk, 520)
  expect outlooks(desk)[..2].map(outlook => outlook.cups_left) == [0, 7500]
}

test "a runner whom the start mat missed is timed from their wave's real gun" {
  var desk = desk_of(100)
  for _ in 0..4 { expect desk.obey(:delay(:red)) }
  for runner in 0..100 { desk.hear_read(runner, 1, 520 * 60) }
  wait_until(edit desk, 521)

  // They left at 08:20, and were at 4 km at 08:36. The forecast is for 16 degrees, or 1.1 cups.
  expect outlooks(desk)[0].stock[46..48] == [7000, 6890]
}

test "entrants are expected until their wave has cleared the start without them" {
  var desk = desk_of(100)
  wait_until(edit desk, 483)
  expect outlooks(desk)[0].runners_to_come == 100
  wait_until(edit desk, 484)
  expect outlooks(desk)[0].runners_to_come == 0
}

test "no water is planned for runners whom the closing vehicle will have picked up" {
  // At 10 minutes a kilometer they reach the Tannery after 10:20. On Fast, it's there at 09:51.
  var desk = stampede(480, 530)
  wait_until(edit desk, 531)
  expect outlooks(desk)[2].runners_to_come == 8000
  expect desk.obey(:change_gear(:fast))
  expect outlooks(desk)[2].runners_to_come == 0 and outlooks(desk)[2].dry_at is none
}
