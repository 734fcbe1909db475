test "a van is away until it has driven out, unloaded, driven back and loaded" {
  var fleet = Fleet()
  expect fleet.send(:observatory, 500) and fleet.send(:tannery, 500) and fleet.send(:tannery, 501)
  expect not fleet.send(:chapel, 501)

  // The Tannery is 22 minutes from the depot.
  expect fleet.cups_arriving(:tannery, 521) == 0 and fleet.cups_arriving(:tannery, 522) == 2500
  expect fleet.cups_arriving(:observatory, 522) == 0
  expect fleet.ready_van(553) is none and fleet.ready_van(554) == 1
}

test "the depot runs out" {
  var fleet = Fleet()
  for hour in 0..depot_loads { expect fleet.send(:guildhall, hour * 60) }
  expect fleet.loads_left() == 0 and not fleet.send(:guildhall, 9999)
}
