import ./race { Plan, replay }

const hot = Plan { morning: :hot, seed: 1 }

test "a search is refused while its leg is being searched, or every team is out" {
  var race = replay(hot, [], 8 * 60)
  expect race.give(:search(8)) and not race.give(:search(8))
  expect race.give(:search(0)) and race.give(:search(1)) and not race.give(:search(2))
  race.run_until(8 * 60 + 28)
  expect not race.give(:search(2))
  race.run_until(8 * 60 + 29)
  expect race.give(:search(2))
  expect race.desk.teams.searches.map(search => search.team) == [0, 1, 2, 0]
}

test "a leg can be searched again as soon as its search has ended" {
  var race = replay(hot, [], 8 * 60, size: 0)
  expect race.give(:search(8))
  race.run_until(8 * 60 + 18)
  expect not race.give(:search(8))
  race.run_until(8 * 60 + 19)
  expect race.give(:search(8)) and race.desk.teams.searches[1].team == 1
}

test "a search is refused once the closing vehicle has driven the whole leg" {
  (minute, goes) = each((9 * 60 + 40, true), (9 * 60 + 41, false))
  var race = replay(hot, [], minute)
  expect race.give(:search(0)) == goes
}
