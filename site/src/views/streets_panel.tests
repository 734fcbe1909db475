import test_tabs { BrowserTab, css }
import ../helpers { open_at, open_console, order_at, race_at, run_to, text_of }
import ./geography { stretch }
import ../rules/closure { Gear }
import ../rules/traffic { expected_pickups }
import ../rules/weather { Morning }

with test_tabs

test "a street is offered only once the vehicle has passed, and then reopens" {
  tab = open_console()
  tab.click("Streets")
  run_to(tab, "09:26")
  expect tab.texts(css(".when"))[..2] == ["due 09:27", "due 10:08"]
  expect tab.count(css(".curb.offered")) == 0 and not tab.is_visible("Reopen Harbor Parade")

  run_to(tab, "09:27")
  expect tab.count(css(".curb.offered")) == 1 and tab.texts(css(".on-street"))[0] == "0"
  on_streets = tab.texts(css(".on-street")).sum(text => text.replace(",", "").to_int() else 0)
  expect text_of(tab, ".tally .detail").starts_with("{on_streets.with_commas()} on the map")

  run_to(tab, "09:48")
  tab.click("Reopen Harbor Parade")
  expect tab.texts(css(".when"))[..2] == ["open 09:48", "due 10:08"]
  expect text_of(tab, ".late") == "3 min late" and tab.count(css(".curb.open")) == 1
}

test "the vehicle's speed sets when streets are due" {
  tab = open_console()
  tab.click("Streets")
  tab.click("Slow")

  // It leaves at 08:55, and 42,195 meters take 469 minutes at 90 a minute.
  expect tab.texts(css(".when"))[8] == "due 16:44"
    and tab.texts(css(".late")).last() == "1 h 09 late"
  expect tab.has_text(
    css(".vehicle .hint"),
    "is at the start. At this speed it finishes at 16:44, and about 0 runners would be overtaken",
  )

  run_to(tab, "09:05")
  tab.click("Hold")
  run_to(tab, "09:40")
  expect text_of(tab, ".vehicle .hint")
    == "The closing vehicle is held at 0.9 km. No street ahead of it can reopen."
  expect tab.texts(css(".when")) == List.filled(9, "on hold")
}

test "the count that the vehicle would overtake is given as a rough guess" {
  set_time_limit(120s)
  (morning, count) = each((Morning.warm, "1 runner"), (Morning.hot, "33 runners"))
  tab = open_at("10:00", morning: morning)
  tab.click("Streets")
  expect text_of(tab, ".vehicle .hint")
    == "The closing vehicle is at 7.1 km. At this speed it finishes at 15:19, and about {count} would be overtaken and have to withdraw. That's a rough guess, which can't foresee who will stop, or slow down after a dry table."
}

test "in any gear and at any time, a count is the estimate, and says what it leaves out" {
  set_time_limit(120s)
  time = each("08:00", "10:00", "13:00", "15:15")
  tab = open_at(time)
  tab.click("Streets")
  var desk = copy race_at(time).desk
  for gear in Gear.all {
    tab.click(gear.label)
    _ = desk.obey(:change_gear(gear))
    report = text_of(tab, ".vehicle .hint")
    count = expected_pickups(desk).with_noun("runner", "runners")
    expect report.contains(" about {count}") == (gear != :hold)
    expect report.contains("rough guess, which can't foresee") == report.contains("runner")
  }
}

test "the runners whom a fast vehicle would overtake are foretold to within a twentieth" {
  tab = open_console()
  run_to(tab, "09:00")
  tab.click("Streets")
  tab.click("Fast")
  foretold =
    text_of(tab, ".vehicle .hint").replace(",", "").words().list().filter_map(word => word.to_int())
  really = race_at("17:00", orders: [order_at("09:00", :change_gear(:fast))]).truth().swept()
  expect foretold.size == 1 and (foretold[0] - really).abs() * 20 <= really
}

test "a street that has reopened keeps its time, whatever the vehicle is told" {
  tab = open_console()
  tab.click("Streets")
  run_to(tab, "09:30")
  tab.click("Reopen Harbor Parade")
  run_to(tab, "09:31")
  for gear in Gear.all {
    tab.click(gear.label)
    expect tab.attribute(gear.label, "aria-pressed") == "true"
    expect tab.texts(css(".when"))[0] == "open 09:30" and tab.count(css(".curb.open")) == 1
  }
}

// The streets whose curbs on the map have this class.
fn curbs(tab: BrowserTab, class: Str) -> List<Street> {
  Street.all.filter(it => tab.count(css(".curb.{class}[d='{stretch(it.from, it.to)}']")) == 1)
}

fn expect_offers(tab: BrowserTab, streets: [Street], minute: Int) {
  expect curbs(tab, "offered") == streets and curbs(tab, "open").is_empty()
  expect Street.all.filter(it => tab.is_visible("Reopen {it.label}")) == streets
  expect Street.all.filter(it => tab.is_visible("{it.label} can reopen"))
    == streets.filter(it => minute < it.promised - 10)
  reminders = tab.texts(css(".reminder:has(button) strong"))
  expect Street.all.filter(it => reminders.any(words => words.starts_with(it.label)))
    == streets.filter(it => minute >= it.promised - 10)
}

test "the map, the list and the advice offer each street in the minute that the vehicle clears it" {
  set_time_limit(240s)
  tab = open_console()
  tab.click("Streets")
  tab.click("Fast")
  for i, street in Street.all {
    // It leaves at 08:55, and goes 250 meters a minute.
    cleared = 8 * 60 + 55 + street.to.ceil_div(250)
    run_to(tab, time_of_day(cleared - 1))
    expect_offers(tab, Street.all[..i], cleared - 1)
    run_to(tab, time_of_day(cleared))
    expect_offers(tab, Street.all[..i + 1], cleared)
  }
}

test "each button reopens its own street, when several are on offer" {
  set_time_limit(120s)
  tab = open_at("11:00")
  tab.click("Streets")
  tab.click("Reopen Chapel Hill")
  expect curbs(tab, "open") == [Street.chapel]

  // The last advice is a search.
  tab.click(css(".advice:nth-last-child(2) button"))
  expect curbs(tab, "open") == [Street.ropewalk, Street.chapel]
    and curbs(tab, "offered") == [Street.harbor]
}

test "nobody is shown on the last street once the closing vehicle is in" {
  set_time_limit(120s)
  tab = open_at("15:19")
  tab.click("Streets")
  expect tab.is_visible("Reopen High Street")
  expect tab.texts(css(".on-street")) == List.filled(9, "0")
  expect text_of(tab, ".tally .detail") == "0 on the map, 43 missing"
}

test "the closing vehicle's speed can be set until it has reached the finish" {
  set_time_limit(120s)
  tab = open_at("15:18")
  tab.type("When there's a decision", "Keep running")
  tab.click("Streets")
  expect text_of(tab, ".vehicle .hint").starts_with("The closing vehicle is at 42.1 km. ")
  expect tab.is_enabled("Fast")

  run_to(tab, "15:19")
  expect text_of(tab, ".vehicle .hint") == "The closing vehicle has reached the finish."
  for speed in ["Hold", "Slow", "Steady", "Brisk", "Fast"] { expect tab.is_disabled(speed) }
}
