test "a van is away until it has driven out, unloaded, driven back and loaded" {
  var fleet = Fleet()
  expect fleet.send(:observatory, 500) and fleet.send(:tannery, 500) and fleet.send(:tannery, 501)
  expect not fleet.send(:chapel, 501)

  // The Tannery is 22 minutes from the depot.
  expect fleet.cups_arriving(:tannery, 521) == 0 and fleet.cups_arriving(:tannery, 522) == 2500
  expect fleet.cups_arriving(:observatory, 522) == 0
  expect fleet.ready_van(553) is none and fleet.ready_van(554) == 1
}

test "the depot runs out" {
  var fleet = Fleet()
  for hour in 0..depot_loads { expect fleet.send(:guildhall, hour * 60) }
  expect fleet.loads_left() == 0 and not fleet.send(:guildhall, 9999)
}

test "vans that reach one table in the same minute are counted together, once they're there" {
  var fleet = Fleet()
  for _ in 0..3 { expect fleet.send(:guildhall, 500) }
  expect fleet.send(:guildhall, 540) and fleet.send(:guildhall, 541)

  // This one reaches another table at 550, as the Guildhall's fourth van does.
  expect fleet.send(:fish_market, 530)
  expect fleet.arrivals(:guildhall, 509).size == 0
  expect fleet.arrivals(:guildhall, 550).values() == [3, 1]
  expect fleet.arrivals(:guildhall, 551).keys() == [510, 550, 551]
}
