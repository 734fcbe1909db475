test "a van is away until it has driven out, unloaded, driven back and loaded" {
  var fleet = Fleet()
  expect fleet.send(:observatory, 500) and fleet.send(:tannery, 500) and fleet.send(:tannery, 501)
  expect not fleet.send(:chapel, 501)

  // The Tannery is 12 minutes from the depot.
  expect fleet.cups_arriving(:tannery, 511) == 0 and fleet.cups_arriving(:tannery, 512) == 2500
  expect fleet.cups_arriving(:observatory, 512) == 0
  expect fleet.ready_van(533) is none and fleet.ready_van(534) == 1
}

test "the depot runs out" {
  var fleet = Fleet()
  for hour in 0..depot_loads { expect fleet.send(:guildhall, hour * 60) }
  expect fleet.loads_left() == 0 and not fleet.send(:guildhall, 9999)
}
