test "a street is offered once the vehicle has driven all of it, and reopens once" {
  var closure = Closure()
  expect closure.change_gear(:fast)
  for _ in 0..13 { closure.drive_a_minute() }
  expect closure.vehicle_meters == 3250 and closure.offered().is_empty()
  expect not closure.reopen(:harbor, 600)

  closure.drive_a_minute()
  expect closure.offered() == [Street.harbor]
  expect closure.reopen(:harbor, 601) and not closure.reopen(:harbor, 602)
  expect closure.reopened_at(:harbor) == 601 and closure.offered().is_empty()
}

test "the vehicle arrives when it says that it will, and stops at the finish" (
  gear: Gear,
  street: Street,
) {
  var closure = Closure()
  _ = closure.change_gear(gear)
  minutes = closure.minutes_to(street.to) else {
    expect gear == :hold
    return
  }

  for _ in 0..minutes {
    expect not closure.is_offered(street)
    closure.drive_a_minute()
  }

  expect closure.is_offered(street)
  expect closure.is_at_finish() == (street == :high)
}
