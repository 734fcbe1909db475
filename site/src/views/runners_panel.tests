import test_tabs { BrowserTab, css }
import ../helpers { open_at, open_console, order_at, race_at, run_to, text_of }
import ../rules/race { Plan, Race }
import ../rules/runner { Runner, State }
import ../rules/weather { Morning }

with test_tabs

fn splits(tab: BrowserTab) -> List<Text> { tab.texts(css("article dd")) }

test "a runner whom a mat missed is listed there, until the next mat sees them" {
  runners = race_at("07:50").truth().runners
  bib = 1
    + (runners.find_where(it => it.state == :waiting and it.unread_mats == [1])
      else panic("nobody is missed"))
  tab = open_console()
  tab.click("Runners")
  expect tab.is_visible("Nobody is missing.")

  run_to(tab, "08:32")
  tab.click("Follow bib {bib}")
  expect text_of(tab, ".standing").starts_with("Missing at 5 km, where they were due at 08:")
  expect splits(tab)[1..3] == ["missing", "–"] and tab.count(css(".followed")) == 0
  due = text_of(tab, ".standing").cut_last(':').1?.to_int() else 0
  expect tab.texts(css("tr:has([aria-label='Follow bib {bib}']) td"))
    == ["{bib}", name_of(bib - 1), "5 km", "{32 - due} min", ""]
  listed = tab.count(css(".missing-list .link"))
  expect text_of(tab, ".tally .missing") == "{listed} missing"

  run_to(tab, "08:45")
  expect not tab.is_visible("Follow bib {bib}") and tab.count(css(".followed")) == 1
  expect splits(tab)[1] == "unread" and splits(tab)[3].starts_with("~")
  expect splits(tab)[2] == exact_time(race_at("08:45").desk.ledger.tracks[bib - 1].reads[2] else 0)
}

test "a bib that nobody has is explained" {
  tab = open_console()
  tab.click("Runners")
  tab.type("Follow a bib", "6000")
  expect text_of(tab, ".standing") == "Not seen at any mat"
  tab.type("Follow a bib", each("6001", "0", "Ada"))
  expect tab.is_visible("Nobody has that bib. They run from 1 to 6000.") and splits(tab).is_empty()
}

const mat_names = [
  "Start", "5 km", "10 km", "15 km", "20 km", "25 km", "30 km", "35 km", "40 km", "Finish",
]

// The proofs stop at the survey. This holds what's drawn against where the runners really are.
test "late in the race, each runner in the list is missing at the mat after the last that saw them" {
  set_time_limit(120s)
  runners = race_at("12:00").truth().runners
  tab = open_at("12:00")
  tab.click("Runners")
  rows = missing_rows(tab)
  expect text_of(tab, ".tally .missing") == "{rows.size} missing"

  var mats_tried = Set<Int>()
  for (bib, listed_at) in rows {
    runner = runners[bib - 1]
    mat = 1 + (last_mat_to_see(runner) else panic("no mat saw bib {bib}"))
    expect listed_at == mat_names[mat]
    if mats_tried.has(mat) { continue }
    mats_tried.add(mat)
    tab.type("Follow a bib", "{bib}")
    expect text_of(tab, ".standing").starts_with("Missing at {mat_names[mat]}, ")
    expect text_of(tab, "article div:has(.missing) dt") == mat_names[mat]
  }

  expect mats_tried.size >= 6 and mats_tried.has(9)
}

// Each row's bib and mat, from all of the list's pages.
fn missing_rows(tab: BrowserTab) -> List<(Int, Text)> {
  var rows = List<(Int, Text)>()
  loop {
    for cells in tab.texts(css(".missing-list td")).chunks(5) {
      rows.push((cells[0].to_int() else panic("no bib"), cells[2]))
    }

    if tab.is_disabled("Next page") { return rows }
    tab.click("Next page")
  }
}

fn last_mat_to_see(runner: Runner) -> Int? {
  places = [0, 5000, 10_000, 15_000, 20_000, 25_000, 30_000, 35_000, 40_000, 42_195]
  for mat in reverse 0..10 {
    if places[mat] <= runner.meters and not runner.unread_mats.has(mat) { return mat }
  }

  none
}

test "a card tells a finisher from a runner who withdrew" {
  set_time_limit(120s)
  runners = race_at("10:50").truth().runners
  tab = open_at("11:30")
  tab.click("Runners")
  for (state, words) in [
    (State.finished, "Finished"),
    (State.withdrawn, "Known to have withdrawn"),
  ] {
    runner = runners.find_where(it => it.state == state) else panic("nobody is {state.name}")
    tab.type("Follow a bib", "{runner + 1}")
    expect text_of(tab, ".standing") == words
  }
}

fn real_reason(runner: Runner, missing_at: Mat) -> Str {
  if runner.state is not :running | :finished { return "dropped out" }
  if runner.meters >= course.mat_meters(missing_at) { "unread" } else { "slowed" }
}

test "the list's hint gives every reason for which someone in it is really missing" {
  set_time_limit(120s)
  tab = open_console()
  tab.click("Runners")
  var race = Race(Plan { morning: each(Morning.mild, Morning.scorching), seed: 2 })
  var reasons = Set<Text>()
  while not race.is_over() {
    race.run_until(race.desk.now + 30)
    for missing in survey.survey(race.desk).missing {
      reasons.add(real_reason(race.truth().runners[missing.runner], missing.mat))
    }
  }

  expect reasons.size >= 2
  for reason in reasons { expect tab.has_text(css(".hint"), reason) }
}

fn mark_in_list(tab: BrowserTab, bib: Int) -> Text {
  text_of(tab, "tr:has([aria-label='Follow bib {bib}']) td:last-child")
}

test "the list and the card show the same mark" {
  set_time_limit(120s)
  (time, mark) = each(
    ("10:27", ""),
    ("10:28", "Likely stopped"),
    ("10:57", "Likely stopped"),
    ("10:58", "Not found"),
  )
  tab = open_at(time, orders: [order_at("10:28", :search(2))])
  tab.click("Runners")
  tab.click("Follow bib 2137")
  expect text_of(tab, ".standing") == "Missing at 15 km, where they were due at 09:43"
  expect text_of(tab, "article .mark") == mark and mark_in_list(tab, 2137) == mark
}

test "the list sorts by mark either way, with the unmarked last" {
  set_time_limit(120s)
  tab = open_at("10:58", orders: [order_at("10:28", :search(2))])
  tab.click("Runners")
  for first_two in [["Likely stopped", "Not found"], ["Not found", "Likely stopped"]] {
    tab.click("Mark")
    var runs = List<Text>()
    loop {
      for mark in tab.texts(css(".missing-list td:last-child")) {
        if runs.last() != mark { runs.push(mark) }
      }

      if tab.is_disabled("Next page") { break }
      tab.click("Next page")
    }

    expect runs == [first_two[0], first_two[1], ""]
  }
}
