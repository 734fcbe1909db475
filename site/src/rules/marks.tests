import ./clock { Minute, day_ends }
import ./helpers { desk_of, wait_until }
import ./race { Plan, replay }
import ./survey { locate, survey }

fn mark_of_bib(desk: Desk, bib: Int) -> Mark? {
  :missing(missing) = locate(desk, bib - 1) else panic("bib {bib} isn't missing")
  mark_of(desk, missing)
}

test "a runner who went home is likely stopped, then not found, and stays missing" {
  var race = replay(Plan { morning: :hot, seed: 1 }, [], 10 * 60 + 27)
  expect race.truth().runners[2136].state == :went_home
  expect locate(race.desk, 2136) is :missing(Missing { mat: 3, due: 583, .. })
  expect mark_of_bib(race.desk, 2137) is none

  race.run_until(10 * 60 + 28)
  expect mark_of_bib(race.desk, 2137) == :likely_stopped and race.give(:search(2))
  race.run_until(10 * 60 + 57)
  expect mark_of_bib(race.desk, 2137) == :likely_stopped
  race.run_until(10 * 60 + 58)
  expect mark_of_bib(race.desk, 2137) == :not_found

  race.run_until(day_ends)
  expect mark_of_bib(race.desk, 2137) == :not_found
  expect survey(race.desk).missing.any(missing => missing.runner == 2136)
  expect race.desk.ledger.tracks[2136].standing() == :unaccounted
}

// Bib 1 is due at 5 km at 08:25, and never comes.
fn desk_with_one_lost() -> Desk {
  var desk = desk_of(1)
  expect desk.obey(:change_gear(:hold))
  desk.hear_read(0, 0, 480 * 60)
  desk
}

// The team finds these others on its last stretch.
fn search_to_the_end(edit desk: Desk, leg: Leg, sent: Minute, found: Int) {
  wait_until(edit desk, sent)
  expect desk.obey(:search(leg))
  wait_until(edit desk, sent + 30)
  desk.hear_team(desk.teams.searches.size - 1, found)
}

test "only a search of their own leg, sent once they were due, with a seat to spare, counts" {
  (leg, sent, found, mark) = each(
    (0, 505, 3, Mark.not_found),
    (0, 504, 0, Mark.likely_stopped),
    (0, 505, 4, Mark.likely_stopped),
    (1, 505, 0, Mark.likely_stopped),
  )
  var desk = desk_with_one_lost()
  search_to_the_end(edit desk, leg, sent, found)

  // They needn't be 45 minutes overdue to be not found.
  expect mark_of_bib(desk, 1) == (if mark == :not_found { some(mark) } else { none })
  wait_until(edit desk, 550)
  expect mark_of_bib(desk, 1) == mark
  expect [0, 1].map(it => likely_stopped(desk, survey(desk).missing, it))
    == [if mark == :not_found { 0 } else { 1 }, 0]
}

test "a later team that fills up doesn't undo what an earlier one showed" {
  var desk = desk_with_one_lost()
  search_to_the_end(edit desk, 0, 505, 0)
  search_to_the_end(edit desk, 0, 540, 4)
  expect mark_of_bib(desk, 1) == :not_found
}
