import json
import test_tabs { BrowserTab, becomes_true, css, wait }
import ../helpers {
  answer_dialog, attribute_of, clock, minute_of, open_at, open_console, order_at, race_at,
  reopenings_at, run_to, text_of, vehicle_held,
}
import ../saving { Saved }

with test_tabs

fn row(tab: BrowserTab, table: Str, name: Str) -> List<Text> {
  cells = tab.texts(css("{table} td"))
  at = cells.find_where(cell => cell == name) else panic("there's no row for {name}")
  cells[at + 1..at + 5].list()
}

test "the review tells what really happened" {
  set_time_limit(240s)
  tab = open_console()
  tab.click("Send a van to Ropery, 34 min away")
  tab.click("Streets")
  run_to(tab, "09:50")
  tab.click("Reopen Harbor Parade")
  run_to(tab, "11:00")
  tab.click("Fast")
  run_to(tab, "13:00")
  for _ in 0..8 { tab.click(css(".advice:first-child button")) }

  real = race_at("13:00", orders: [
    order_at("07:50", :send_van(:ropery)),
    order_at("11:00", :change_gear(:fast)),
  ]).truth()
  thirsty = real.runners.count(runner => runner.dry_tables > 0).with_commas()
  refusals = real.runners.sum(runner => runner.dry_tables).with_commas()
  figures = [
    real.runners.count(runner => runner.state == :finished),
    real.runners.count(runner => runner.state is :withdrawn | :swept),
    real.runners.count(runner => runner.state == :went_home),
  ].map(count => count.with_commas())
  expect text_of(tab, ".review h2")
    == "{thirsty} runners found a table dry, and 5 streets stayed closed too long."
  expect tab.texts(css("header + .results .figure"))
    == [refusals, "4 of 9", figures[0], figures[1], figures[2]]
  expect text_of(tab, ".caveat")
    == "The closing vehicle took {real.swept().with_commas()} runners off the course."
  untended = race_at("17:00").truth().runners
  expect tab.texts(css("header + .results .aside")) == [
    "{untended.sum(runner => runner.dry_tables).with_commas()} if you'd given no orders",
    "9 reopened by 13:00",
    "{untended.count(runner => runner.state == :finished).with_commas()} if you'd given no orders",
    "{real.swept().with_commas()} by the closing vehicle",
    "{figures[2]} went home without a word",
  ]

  spell = real.table_at(:chapel).shortages[0]
  expect row(tab, ".shortages", "Ropery")
    == ["1", real.table_at(:ropery).cups.with_commas(), "never", "0"]
  expect row(tab, ".shortages", "Chapel") == [
    "0",
    "0",
    "{time_of_day(spell.from)}–{time_of_day(spell.until)}",
    spell.runners.with_commas(),
  ]

  // At 11:00 the vehicle has 28,445 meters to go, which take 114 minutes.
  expect row(tab, ".closures", "Harbor Parade") == ["09:27", "09:50", "2 h 50", "5 min"]
  expect row(tab, ".closures", "High Street") == ["12:54", "13:00", "6 h 00", "on time"]

  // The van arrived 34 minutes into 310, at 4 km of 42.195, in a plot that's 1,140 by 360.
  expect attribute_of(tab, ".delivery", "cx") == "255"
    and attribute_of(tab, ".delivery", "cy") == "339.9"
  expect tab.count(css(".van-count")) == 0
  expect tab.count(css("svg .shortage")) == real.tables.sum(water => water.shortages.size)
  expect tab.count(css("svg .late")) == 5

  // Harbor Parade was promised for minute 115, and reopened in minute 120.
  expect tab.count(css("svg .late[d='M552.9 374H571.3V344.1H552.9z']")) == 1
  expect attribute_of(tab, "svg .vehicle", "d").ends_with("L1270 14")
  expect attribute_of(tab, ".band.wave-blue", "d").starts_with("M221.9 374L")
  x = (130.0 + 1140.0 * F64(spell.from - 470) / 310.0).round_to(1)
  expect tab.count(css("svg .shortage[d^='M{x} 297.2H']")) == 1

  tab.click("Console")
  expect tab.texts(css(".tally .count"))[1..] == figures
  tab.click("Review")
  tab.click("Rehearse again")
  answer_dialog(tab, "Start over")
  expect clock(tab) == "07:50" and tab.is_visible("Begin the rehearsal")
}

test "a day on which no street is reopened ends at 17:00, and then takes no orders" {
  set_time_limit(240s)
  tab = open_console()
  tab.click("20 min/s")
  tab.click("Run")
  expect becomes_true(30s, () => tab.is_visible("Rehearse again"))
  expect clock(tab) == "17:00" and tab.texts(css(".figure"))[1] == "0 of 9"
  expect row(tab, ".closures", "High Street") == ["15:19", "never", "10 h 00", "1 h 25"]

  tab.click("Console")
  tab.click("Streets")
  expect tab.is_disabled("Reopen High Street")
}

test "a closing vehicle that never left has passed no street, and reached nobody" {
  set_time_limit(240s)
  tab = open_at("17:00", orders: vehicle_held())
  expect text_of(tab, ".review h2")
    == "2,140 runners found a table dry, and 9 streets stayed closed too long."
  for street in Street.all {
    expect row(tab, ".closures", street.label)[..3] == ["never", "never", "10 h 00"]
  }

  expect row(tab, ".closures", "Harbor Parade")[3] == "7 h 15"
  expect tab.texts(css(".sat-down .figure"))[..2] == ["169", "7 h 54"]
  expect tab.texts(css(".sat-down .aside"))[0]
    == "0 picked up by aid teams, 0 by the closing vehicle, and 169 never reached"
}

fn turned_away_by_table(tab: BrowserTab) -> List<Text> {
  tab.texts(css(".shortages td")).chunks(5).map(cells => "{cells[0]} {cells[4]}")
}

test "the shortages sort by the number turned away, either way" {
  set_time_limit(240s)
  fewest_first: List<Text> = [
    "Ropery 782", "Chapel 1,278", "Guildhall 1,490", "Tannery 1,573", "Brewery 1,713",
    "Observatory 1,719", "Fish Market 1,732", "Lighthouse 1,793",
  ]
  tab = open_at("17:00")
  tab.click("Turned away")
  expect turned_away_by_table(tab) == fewest_first
  tab.click("Turned away")
  expect turned_away_by_table(tab) == fewest_first.reversed()
}

test "the review says who sat down, and what a search did for their waits" {
  set_time_limit(240s)
  tab = open_at("17:00", orders: [order_at("09:40", :search(3))])
  expect tab.texts(css(".figure"))
    == ["12,080", "0 of 9", "4,705", "1,070", "43", "155", "3 h 53", "65"]
  expect tab.texts(css(".aside"))[3] == "470 by the closing vehicle"
  expect tab.texts(css(".sat-down .aside")) == [
    "4 picked up by aid teams, 151 by the closing vehicle, and 0 never reached",
    "3 h 53 without your searches",
    "69 without your searches",
  ]
  expect text_of(tab, ".log .order") == "Sent an aid team to search 15–20 km"

  tab.resize(390, 800)
  expect not tab.overflows_horizontally(css("html"))
    and not tab.overflows_horizontally(css(".sat-down"))
}

test "a hot day that's left to the console ends at 15:19, and shows vans that came together" {
  set_time_limit(240s)
  tab = open_at("07:50")
  tab.click("Begin the rehearsal")
  tab.type("When there's a decision", "Decide for me")
  tab.click("20 min/s")
  expect becomes_true(30s, () => tab.is_visible("Rehearse again"))
  expect clock(tab) == "15:19"
  expect tab.texts(css("header + .results .figure")) == ["628", "9 of 9", "5,492", "306", "20"]

  // 08:42 and 09:46 are minutes 52 and 116 of 449. The Chapel is at 9 km, and the Tannery at 14.
  expect text_of(tab, ".van-count[x='262'][y='297.2']") == "×2"
  expect text_of(tab, ".van-count[x='424.5'][y='254.6']") == "×2"
  expect tab.count(css(".van-count")) == 2
}

test "a finished rehearsal opens at its review, and again after going back into it" {
  set_time_limit(120s)
  tab = open_at("15:20", orders: reopenings_at("15:20"))
  tab.click("Console")
  tab.click("Log")
  tab.click("Go back to before order 9")
  answer_dialog(tab, "Go back")
  tab.click("Reopen street")
  expect tab.is_visible("Rehearse again")
}

// At this size, "Rehearse again" appears just where "Reopen street" was.
test "one press too many on the streets that are on offer doesn't erase the rehearsal" {
  set_time_limit(120s)
  tab = open_at("15:20", orders: reopenings_at("15:20")[..7])
  tab.resize(1440, 900)
  tab.hover(css(".advice:first-child button"))
  for _ in 0..3 {
    tab.pointer_down()
    tab.pointer_up()
    wait(1s)
  }

  tab.reload()
  expect clock(tab) == "15:20" and tab.count(css(".log .order")) == 9
}

test "only asking for different runners changes the field" {
  set_time_limit(120s)
  button = each("Rehearse again", "Try different runners")
  tab = open_at("17:00")
  tab.click(button)
  answer_dialog(tab, "Start over")
  saved = json.decode<Saved>(tab.stored(:local, "rehearsal") else "")
  expect (saved.plan.seed == 1) == (button == "Rehearse again")
    and saved.minute == minute_of("07:50")
}
