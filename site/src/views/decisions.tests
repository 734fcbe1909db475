import test_tabs { BrowserTab, css, open_tab, wait }
import ../helpers {
  answer_dialog, clock, is_uncut, open_at, order_at, run_to, text_of, vehicle_held,
}

with test_tabs

fn begin(morning: Str) -> BrowserTab {
  tab = open_tab("/")
  tab.set_frame_rate(4)
  tab.click(morning)
  tab.click("20 min/s")
  tab.click("Begin the rehearsal")
  tab
}

// Waits for the clock to stop for a search and nothing else, and runs it past that.
fn pass_over_search(tab: BrowserTab, time: Str, leg: Str) {
  wait(10s)
  expect clock(tab) == time and tab.is_visible("The clock is waiting for you")
  expect text_of(tab, ".advice strong") == "Search {leg}"
  tab.click("Run")
}

test "the heat warning pauses the clock, which stays paused while vans are sent" {
  tab = begin("Hot")
  wait(5s)
  expect clock(tab) == "08:10" and tab.is_visible(css(".heat-warning"))
  expect tab.has_text(css(".advice"), "Ropery runs dry by 09:")
    and tab.has_text(css(".advice"), "A van sent now arrives at 08:44.")

  for _ in 0..3 { tab.click("Send van") }
  wait(5s)
  expect clock(tab) == "08:10" and tab.count(css(".vans .out")) == 3
}

test "the clock waits at each decision, and goes on once it's made" {
  set_time_limit(120s)
  tab = begin("Mild")
  wait(10s)
  expect clock(tab) == "09:27" and tab.is_visible("The clock is waiting for you")
  expect text_of(tab, ".advice strong") == "Harbor Parade can reopen"

  tab.click("Reopen street")
  pass_over_search(tab, "09:52", "10–15 km")
  pass_over_search(tab, "10:06", "15–20 km")
  wait(5s)
  expect clock(tab) == "10:08"
  expect text_of(tab, ".advice strong") == "Ropewalk can reopen | Search 15–20 km"

  // Advice that's passed over stays on offer, and stops the clock only when its reminder begins.
  tab.click("Run")
  wait(5s)
  expect clock(tab) == "10:15"
  expect text_of(tab, ".advice strong") == "Ropewalk is promised in 10 min | Search 15–20 km"
  tab.click("Run")
  wait(5s)
  expect clock(tab) == "10:54"
  expect text_of(tab, ".advice strong")
    == "Ropewalk is 29 min late | Chapel Hill can reopen | Search 15–20 km"
}

test "the console can be left to decide" {
  set_time_limit(120s)
  tab = begin("Warm")
  wait(2s)
  tab.type("When there's a decision", "Decide for me")
  expect text_of(tab, ".vans small") == "at the depot | at the depot | at the depot"
  run_to(tab, "09:30")
  expect tab.count(css(".vans .out")) == 3 and tab.count(css(".curb.open")) == 1
}

test "an order that's given before the morning is chosen still stands" {
  tab = open_tab("/")
  tab.click("Send a van to Ropery, 34 min away")
  tab.click("Scorching")
  expect tab.count(css(".vans .out")) == 1
}

test "a street that was passed over doesn't keep the clock waiting once a van is sent" {
  set_time_limit(120s)
  tab = begin("Hot")
  wait(2s)
  for _ in 0..3 { tab.click("Send van") }
  tab.click("Run")
  wait(10s)
  expect clock(tab) == "09:24"
  for _ in 0..2 { tab.click("Send van") }
  wait(1s)
  expect clock(tab) == "09:27"
  tab.click("Run")
  wait(1s)
  expect clock(tab) == "09:28" and tab.count(css(".advice")) == 2
  tab.click("Send van")
  expect tab.is_visible("Pause")
}

test "after starting over, advice that was passed over stops the clock again" {
  set_time_limit(120s)
  tab = begin("Mild")
  for _ in 0..2 {
    expect_wait(tab, "09:27", "Harbor Parade can reopen")
    tab.click("Run")
    tab.click("Streets")
    tab.click("Reopen Harbor Parade")
    pass_over_search(tab, "09:52", "10–15 km")
    tab.click("Start over")
    answer_dialog(tab, "Start over")
    tab.click("Begin the rehearsal")
  }
}

test "a clock that's waiting goes on when the console is left to decide" {
  set_time_limit(120s)
  tab = begin("Mild")
  wait(10s)
  expect tab.is_visible("The clock is waiting for you")
  tab.type("When there's a decision", "Decide for me")
  expect tab.count(css(".curb.open")) == 1 and tab.is_visible("Pause")
}

test "the clock waits at advice that came up during the briefing" {
  tab = open_tab("/")
  tab.set_frame_rate(4)
  tab.click("Mild")
  tab.click("Waves")
  for _ in 0..12 { tab.click("Hold Red 5 min") }
  tab.click("Begin the rehearsal")
  wait(2s)
  expect text_of(tab, ".advice strong") == "Ropery runs dry by 10:14"
  expect clock(tab) == "07:50" and tab.is_visible("The clock is waiting for you")
}

test "only advice that's on the screen can be passed over" {
  set_time_limit(120s)
  holds = List.filled(each(0, 6, 12), order_at("07:50", :delay(:red)))
  tab = open_at(each("07:50", "07:55"), orders: holds)
  shown = tab.count(css(".advice"))
  tab.press("p")
  wait(1s)
  expect tab.is_visible("The clock is waiting for you") == (tab.count(css(".advice")) > shown)
}

test "only advice that's on the screen can be taken" {
  set_time_limit(120s)
  holds = List.filled(each(0, 6, 12), order_at("07:50", :delay(:red)))
  tab = open_at(each("07:50", "07:55"), orders: holds)
  shown = tab.count(css(".advice"))
  tab.press("a")
  expect tab.count(css(".vans .out")) == shown
}

// The mild morning at 09:45, with nothing to decide until its first search.
fn open_before_first_search() -> BrowserTab {
  tab = open_at("09:45", morning: :mild)
  tab.click("Reopen street")
  tab
}

test "a clock that waits for a search goes on once the team is sent, by hand or not" {
  set_time_limit(120s)
  tab = open_before_first_search()
  tab.click("Run")
  wait(10s)
  expect clock(tab) == "09:52"
    and tab.has_text(css(".advice"), "1 runner has likely stopped there.")
  match each("button", "key", "habit") {
    "button" => tab.click("Send team")
    "key" => tab.press("a")
    else => tab.type("When there's a decision", "Decide for me")
  }

  expect tab.is_visible("Pause") and tab.count(css(".advice")) == 0
  tab.click("Log")
  expect text_of(tab, ".log .minute, .log .order")
    == "09:45 | Reopened Harbor Parade | 09:52 | Sent an aid team to search 10–15 km"
}

test "the console sends a team in the minute that it's advised, when it's left to decide" {
  set_time_limit(120s)
  tab = open_before_first_search()
  tab.type("When there's a decision", "Decide for me")
  run_to(tab, "09:59")
  tab.click("Log")
  expect text_of(tab, ".log .minute, .log .order")
    == "09:45 | Reopened Harbor Parade | 09:52 | Sent an aid team to search 10–15 km"
}

test "a search that was passed over stops the clock again once a team has gone elsewhere" {
  set_time_limit(120s)
  tab = open_before_first_search()
  tab.click("Run")
  pass_over_search(tab, "09:52", "10–15 km")
  pass_over_search(tab, "10:06", "15–20 km")
  tab.click("Runners")
  tab.click("Search 40 km–Finish")
  pass_over_search(tab, "10:06", "15–20 km")
}

test "a search is advised after the vans and streets, and says for how many" {
  set_time_limit(120s)
  tab = open_at("10:34")
  expect tab.texts(css(".advice button"))
    == ["Send van", "Reopen street", "Reopen street", "Send team"]
  expect text_of(tab, ".advice:last-child p")
    == "Search 15–20 km 3 runners have likely stopped there."
}

test "a leg that the closing vehicle will finish first is advised only once that's held" {
  set_time_limit(120s)
  tab = open_at("09:13", morning: :mild)
  expect tab.count(css(".advice")) == 0
  tab.click("Runners")
  expect tab.is_enabled("Search Start–5 km") and tab.texts(css(".legs .stopped"))[0] == "1"
  tab.click("Streets")
  tab.click("Hold")
  expect text_of(tab, ".advice strong") == "Search Start–5 km"
}

test "the box says how many items it cuts off, and opens out to show them" {
  set_time_limit(120s)
  tab = open_at("10:34")
  tab.resize(each(1440, 800), 900)
  expect tab.count(css(".advice")) == 4 and not is_uncut(tab, 4)
  tab.click("Show 2 more")
  expect is_uncut(tab, 4)
  tab.click("Show fewer")

  tab.click(css(".advice:nth-child(2) button"))
  expect text_of(tab, ".more") == "Show 1 more"
  tab.click(css(".advice:nth-child(2) button"))
  expect tab.count(css(".advice")) == 2 and tab.count(css(".more")) == 0 and is_uncut(tab, 2)
}

test "on a phone, the box cuts nothing off" {
  set_time_limit(120s)
  tab = open_at("10:34")
  tab.resize(390, 800)
  expect tab.count(css(".advice")) == 4 and is_uncut(tab, 4) and not tab.is_visible("Show 2 more")
}

test "the heat warning counts as one of the box's items" {
  set_time_limit(120s)
  tab = open_at("09:15", orders: List.filled(12, order_at("07:50", :delay(:gold))))
  expect tab.count(css(".heat-warning")) == 1 and tab.count(css(".advice")) == 2
  expect tab.is_visible("Show 1 more")
}

test "reminders keep course order, between a van and a search, and count as items" {
  set_time_limit(120s)
  tab = open_at("11:40")
  expect tab.texts(css(".advice strong")) == [
    "Observatory is running dry now",
    "Harbor Parade is 1 h 55 late",
    "Ropewalk is 1 h 15 late",
    "Chapel Hill is 30 min late",
    "North Bridge can reopen",
    "Search 20–25 km",
  ]
  expect text_of(tab, ".more") == "Show 4 more"

  tab.type("When there's a decision", "Keep running")
  run_to(tab, "11:45")
  expect tab.count(css(".advice")) == 6
  expect text_of(tab, ".advice:nth-child(5) strong") == "North Bridge is promised in 10 min"
}

test "the console reopens each street that it reminds of, once, when it's left to decide" {
  set_time_limit(120s)
  tab = open_at("11:40")
  tab.type("When there's a decision", "Decide for me")
  run_to(tab, "11:42")
  tab.click("Log")
  expect tab.texts(css(".log .minute, .log .order"))
      .chunks(2)
      .map(line => line.join(" "))
      .filter(line => line.contains("Reopened"))
    == [
      "11:40 Reopened Harbor Parade",
      "11:40 Reopened Ropewalk",
      "11:40 Reopened Chapel Hill",
      "11:40 Reopened North Bridge",
    ]
}

test "a reminder that can't be taken yet doesn't hold up the advice after it" {
  set_time_limit(120s)
  tab = open_at("09:52", morning: :mild, orders: vehicle_held())
  expect text_of(tab, ".advice strong") == "Harbor Parade is 7 min late | Search 10–15 km"
  if each("key", "habit") == "key" {
    tab.press("a")
  } else {
    tab.type("When there's a decision", "Decide for me")
    tab.click("Run")
  }

  tab.click("Log")
  expect tab.texts(css(".log .order"))[1] == "Sent an aid team to search 10–15 km"
  expect text_of(tab, ".reminder strong") == "Harbor Parade is 7 min late"
}

fn expect_wait(tab: BrowserTab, time: Str, items: Str) {
  wait(10s)
  expect clock(tab) == time and tab.is_visible("The clock is waiting for you")
  expect text_of(tab, ".advice strong") == items
}

// Runs the mild morning past Harbor Parade's advice, and waits at its reminder.
fn run_to_first_reminder() -> BrowserTab {
  tab = open_at("09:26", morning: :mild)
  tab.click("Run")
  expect_wait(tab, "09:27", "Harbor Parade can reopen")
  tab.click("Run")
  expect_wait(tab, "09:35", "Harbor Parade is promised in 10 min")
  tab
}

test "a reminder stops the clock once, though its street was passed over" {
  set_time_limit(120s)
  tab = run_to_first_reminder()
  tab.click("Run")
  expect_wait(tab, "09:52", "Harbor Parade is 7 min late | Search 10–15 km")
}

test "a clock that's told to keep running doesn't stop for a reminder" {
  set_time_limit(120s)
  tab = open_at("09:27", morning: :mild)
  tab.type("When there's a decision", "Keep running")
  run_to(tab, "09:53")
  expect text_of(tab, ".reminder strong") == "Harbor Parade is 8 min late"
}

test "taking a reminder gives the usual order, and going back or reloading brings it back" {
  set_time_limit(120s)
  tab = run_to_first_reminder()
  tab.click("Reopen street")
  expect tab.count(css(".advice")) == 0 and tab.is_visible("Pause")
  wait(1s)
  expect clock(tab) > "09:35"
  tab.click("Log")
  expect text_of(tab, ".log .minute, .log .order") == "09:35 | Reopened Harbor Parade"

  tab.click("Go back to before order 1")
  answer_dialog(tab, "Go back")
  expect text_of(tab, ".advice strong") == "Harbor Parade is promised in 10 min"
  tab.reload()
  expect text_of(tab, ".advice strong") == "Harbor Parade is promised in 10 min"
}

test "after going back, a reminder that was run past stops the clock again" {
  set_time_limit(120s)
  tab = open_at("09:30", morning: :mild)
  tab.click("Send a van to Guildhall, 10 min away")
  for _ in 0..2 {
    tab.click("Run")
    expect_wait(tab, "09:35", "Harbor Parade is promised in 10 min")
    tab.click("Run")
    tab.click("Log")
    tab.click("Go back to before order 1")
    answer_dialog(tab, "Go back")
    tab.click("Water")
    tab.click("Send a van to Guildhall, 10 min away")
  }
}

test "when a reminder comes before the closing vehicle, the clock stops for each" {
  set_time_limit(120s)
  tab = open_at("09:34", morning: :mild, orders: vehicle_held())
  tab.click("Run")
  expect_wait(tab, "09:35", "Harbor Parade is promised in 10 min")
  tab.click("Streets")
  tab.click("Fast")
  expect not tab.is_visible("Reopen street")
  tab.click("Run")
  expect_wait(tab, "09:49", "Harbor Parade is 4 min late")
  expect tab.is_visible("Reopen street")
  tab.click("Run")
  expect_wait(tab, "09:52", "Harbor Parade is 7 min late | Search 10–15 km")
}

test "the heat warning goes with the last gun" {
  (holds, before, gun) = each((0, "08:44", "08:45"), (1, "08:49", "08:50"))
  tab = open_at(before, orders: List.filled(holds, order_at("07:50", :delay(:gold))))
  tab.type("When there's a decision", "Keep running")
  expect tab.count(css(".heat-warning")) == 1
  run_to(tab, gun)
  expect tab.count(css(".heat-warning")) == 0
}

test "the mild morning has no heat warning" {
  tab = open_at("08:15", morning: :mild)
  expect tab.is_visible(css(".decisions")) and tab.count(css(".heat-warning")) == 0
}

test "a button that has the focus keeps it only while its item is of the same kind" {
  set_time_limit(120s)
  tab = open_at("10:34")
  tab.click("Log")
  tab.focus("Send van")
  for _ in 0..4 { tab.press("enter") }
  expect tab.texts(css(".log .order")).map(order => order[..10]) == List.filled(3, "Sent a van")
  expect tab.texts(css(".advice button"))[0] == "Reopen street"
  expect tab.is_focused(css(".decisions"))
}
