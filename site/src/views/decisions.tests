import random
import test_tabs { BrowserTab, becomes_true, css, open_tab, wait }
import ../helpers {
  answer_dialog, clock, minute_of, open_at, order_at, reopenings_at, run_to, text_of, vehicle_held,
}
import ../rules/race { Given }

with test_tabs

fn begin(morning: Str) -> BrowserTab {
  tab = open_tab("/")
  tab.set_frame_rate(4)
  tab.click(morning)
  tab.click("20 min/s")
  tab.click("Begin the rehearsal")
  tab
}

// Waits for the clock to stop for a search and nothing else, and runs it past that.
fn pass_over_search(tab: BrowserTab, time: Str, leg: Str) {
  wait(10s)
  expect clock(tab) == time and tab.is_visible("The clock is waiting for you")
  expect text_of(tab, ".advice strong") == "Search {leg}"
  tab.click("Run")
}

test "the heat warning pauses the clock, which stays paused while vans are sent" {
  tab = begin("Hot")
  wait(5s)
  expect clock(tab) == "08:10" and tab.is_visible("Heat warning: 31 °C by noon")
  expect tab.has_text(css(".advice"), "Ropery runs dry by 09:")
    and tab.has_text(css(".advice"), "A van sent now arrives at 08:44.")

  for _ in 0..3 { tab.click("Send van") }
  wait(5s)
  expect clock(tab) == "08:10"
    and text_of(tab, ".reason") == "Every van is out. The next is ready at 09:24."
  expect text_of(tab, ".coming") == "The Blue wave starts at 08:15."
  tab.click("See waves")
  expect tab.is_enabled("Hold Blue 5 min")
}

test "the clock waits at each decision, and goes on once it's made" {
  set_time_limit(120s)
  tab = begin("Mild")
  wait(10s)
  expect clock(tab) == "09:27" and tab.is_visible("The clock is waiting for you")
  expect text_of(tab, ".advice strong") == "Harbor Parade can reopen"

  tab.click("Reopen street")
  expect text_of(tab, ".reason") == "Nothing needs you. The water should last."
  expect text_of(tab, ".coming") == "Ropewalk will be clear at 10:08."
  pass_over_search(tab, "09:52", "10–15 km")
  pass_over_search(tab, "10:06", "15–20 km")
  wait(5s)
  expect clock(tab) == "10:08"
  expect text_of(tab, ".advice strong") == "Ropewalk can reopen | Search 15–20 km"

  // Advice that's passed over stays on offer, and stops the clock only when its reminder begins.
  tab.click("Run")
  wait(5s)
  expect clock(tab) == "10:15"
  expect text_of(tab, ".advice strong") == "Ropewalk is promised in 10 min | Search 15–20 km"
  tab.click("Run")
  wait(5s)
  expect clock(tab) == "10:54"
  expect text_of(tab, ".advice strong")
    == "Ropewalk is 29 min late | Chapel Hill can reopen | Search 15–20 km"
}

test "the console can be left to decide" {
  set_time_limit(120s)
  tab = begin("Warm")
  wait(2s)
  tab.type("When there's a decision", "Decide for me")
  expect text_of(tab, ".vans small") == "at the depot | at the depot | at the depot"
  run_to(tab, "09:30")
  expect tab.count(css(".vans .out")) == 3 and tab.count(css(".curb.open")) == 1
}

test "an order that's given before the morning is chosen still stands" {
  tab = open_tab("/")
  tab.click("Send a van to Ropery, 34 min away")
  tab.click("Scorching")
  expect tab.count(css(".vans .out")) == 1
}

test "a street that was passed over doesn't keep the clock waiting once a van is sent" {
  set_time_limit(120s)
  tab = begin("Hot")
  wait(2s)
  for _ in 0..3 { tab.click("Send van") }
  tab.click("Run")
  wait(10s)
  expect clock(tab) == "09:24"
  for _ in 0..2 { tab.click("Send van") }
  wait(1s)
  expect clock(tab) == "09:27"
  tab.click("Run")
  wait(1s)
  expect clock(tab) == "09:28" and tab.count(css(".advice")) == 2
  tab.click("Send van")
  expect tab.is_visible("Pause")
}

test "after starting over, advice that was passed over stops the clock again" {
  set_time_limit(120s)
  tab = begin("Mild")
  for _ in 0..2 {
    expect_wait(tab, "09:27", "Harbor Parade can reopen")
    tab.click("Run")
    tab.click("Streets")
    tab.click("Reopen Harbor Parade")
    pass_over_search(tab, "09:52", "10–15 km")
    tab.click("Start over")
    answer_dialog(tab, "Start over")
    tab.click("Begin the rehearsal")
  }
}

test "a clock that's waiting goes on when the console is left to decide" {
  set_time_limit(120s)
  tab = begin("Mild")
  wait(10s)
  expect tab.is_visible("The clock is waiting for you")
  tab.type("When there's a decision", "Decide for me")
  expect tab.count(css(".curb.open")) == 1 and tab.is_visible("Pause")
}

test "the clock waits at advice that came up during the briefing" {
  tab = open_tab("/")
  tab.set_frame_rate(4)
  tab.click("Mild")
  tab.click("Waves")
  for _ in 0..12 { tab.click("Hold Red 5 min") }
  tab.click("Begin the rehearsal")
  wait(2s)
  expect text_of(tab, ".advice strong") == "Ropery runs dry by 10:14"
  expect clock(tab) == "07:50" and tab.is_visible("The clock is waiting for you")
}

test "only advice that's on the screen can be passed over" {
  set_time_limit(120s)
  holds = List.filled(each(0, 6, 12), order_at("07:50", :delay(:red)))
  tab = open_at(each("07:50", "07:55"), orders: holds)
  shown = tab.count(css(".advice"))
  tab.press("p")
  wait(1s)
  expect tab.is_visible("The clock is waiting for you") == (tab.count(css(".advice")) > shown)
}

test "only advice that's on the screen can be taken" {
  set_time_limit(120s)
  holds = List.filled(each(0, 6, 12), order_at("07:50", :delay(:red)))
  tab = open_at(each("07:50", "07:55"), orders: holds)
  shown = tab.count(css(".advice"))
  tab.press("a")
  expect tab.count(css(".vans .out")) == shown
}

// The mild morning at 09:45, with nothing to decide until its first search.
fn open_before_first_search() -> BrowserTab {
  tab = open_at("09:45", morning: :mild)
  tab.click("Reopen street")
  tab
}

test "a clock that waits for a search goes on once the team is sent, by hand or not" {
  set_time_limit(120s)
  tab = open_before_first_search()
  tab.click("Run")
  wait(10s)
  expect clock(tab) == "09:52"
    and tab.has_text(css(".advice"), "1 runner has likely stopped there.")
  match each("button", "key", "habit") {
    "button" => tab.click("Send team")
    "key" => tab.press("a")
    else => tab.type("When there's a decision", "Decide for me")
  }

  expect tab.is_visible("Pause") and tab.count(css(".advice")) == 0
  tab.click("Log")
  expect text_of(tab, ".log .minute, .log .order")
    == "09:45 | Reopened Harbor Parade | 09:52 | Sent an aid team to search 10–15 km"
}

test "the console sends a team in the minute that it's advised, when it's left to decide" {
  set_time_limit(120s)
  tab = open_before_first_search()
  tab.type("When there's a decision", "Decide for me")
  run_to(tab, "09:59")
  tab.click("Log")
  expect text_of(tab, ".log .minute, .log .order")
    == "09:45 | Reopened Harbor Parade | 09:52 | Sent an aid team to search 10–15 km"
}

test "a search that was passed over stops the clock again once a team has gone elsewhere" {
  set_time_limit(120s)
  tab = open_before_first_search()
  tab.click("Run")
  pass_over_search(tab, "09:52", "10–15 km")
  pass_over_search(tab, "10:06", "15–20 km")
  tab.click("Runners")
  tab.click("Search 40 km–Finish")
  pass_over_search(tab, "10:06", "15–20 km")
}

test "a search is advised after the vans and streets, and says for how many" {
  set_time_limit(120s)
  tab = open_at("10:34")
  expect tab.texts(css(".advice button"))
    == ["Send van", "Reopen street", "Reopen street", "Send team"]
  expect text_of(tab, ".advice:last-child p")
    == "Search 15–20 km 3 runners have likely stopped there."
}

test "a leg that the closing vehicle will finish first is advised only once that's held" {
  set_time_limit(120s)
  tab = open_at("09:13", morning: :mild)
  expect tab.count(css(".advice")) == 0
  tab.click("Runners")
  expect tab.is_enabled("Search Start–5 km") and tab.texts(css(".legs .stopped"))[0] == "1"
  tab.click("Streets")
  tab.click("Hold")
  expect text_of(tab, ".advice strong") == "Search Start–5 km"
}

fn is_last_item_in_view(tab: BrowserTab) -> Bool {
  (list, item) =
    (tab.bounding_box(css(".decisions ul")), tab.bounding_box(css(".advice:last-child")))
  item.y + item.height <= list.y + list.height + 1.0
}

test "the box says how many items it cuts off, and opens out to show them" {
  set_time_limit(120s)
  tab = open_at("10:34")
  tab.resize(each(1440, 800), 900)
  expect tab.count(css(".advice")) == 4 and not is_last_item_in_view(tab)
  tab.click("Show 2 more")
  expect is_last_item_in_view(tab)
  tab.click("Show fewer")

  tab.click(css(".advice:nth-child(2) button"))
  expect text_of(tab, ".more") == "Show 1 more"
  tab.click(css(".advice:nth-child(2) button"))
  expect tab.count(css(".more")) == 0 and is_last_item_in_view(tab)
}

test "on a phone, the box cuts nothing off" {
  set_time_limit(120s)
  tab = open_at("10:34")
  tab.resize(390, 800)
  expect is_last_item_in_view(tab) and not tab.is_visible("Show 2 more")
}

test "the heat warning counts as one of the box's items" {
  set_time_limit(120s)
  tab = open_at("09:15", orders: List.filled(12, order_at("07:50", :delay(:gold))))
  expect tab.count(css(".heat-warning")) == 1 and tab.count(css(".advice")) == 2
  expect tab.is_visible("Show 1 more")
}

test "a reminder counts down in amber, and then up in red" {
  set_time_limit(120s)
  tab = open_at("09:34", morning: :mild)
  tab.type("When there's a decision", "Keep running")
  expect text_of(tab, ".advice.tone-clear strong") == "Harbor Parade can reopen"
  expect tab.count(css(".advice")) == 1
  for (time, tone, words) in [
    ("09:35", "caution", "is promised in 10 min"),
    ("09:44", "caution", "is promised in 1 min"),
    ("09:45", "caution", "is promised now"),
    ("09:46", "trouble", "is 1 min late"),
  ] {
    run_to(tab, time)
    expect text_of(tab, ".advice strong, .advice button") == "Harbor Parade {words} | Reopen street"
    expect tab.count(css(".advice.tone-{tone}")) == 1
    expect tab.count(css(".advice.tone-caution.tone-trouble")) == 0
  }
}

test "reminders keep course order, between a van and a search, and count as items" {
  set_time_limit(120s)
  tab = open_at("11:40")
  expect tab.texts(css(".advice strong")) == [
    "Observatory is running dry now",
    "Harbor Parade is 1 h 55 late",
    "Ropewalk is 1 h 15 late",
    "Chapel Hill is 30 min late",
    "North Bridge can reopen",
    "Search 20–25 km",
  ]
  expect text_of(tab, ".more") == "Show 4 more"

  tab.type("When there's a decision", "Keep running")
  run_to(tab, "11:45")
  expect tab.count(css(".advice")) == 6
  expect text_of(tab, ".advice:nth-child(5) strong") == "North Bridge is promised in 10 min"
}

test "the console reopens each street that it reminds of, once, when it's left to decide" {
  set_time_limit(120s)
  tab = open_at("11:40")
  tab.type("When there's a decision", "Decide for me")
  run_to(tab, "11:42")
  tab.click("Log")
  expect tab.texts(css(".log .minute, .log .order"))
      .chunks(2)
      .map(line => line.join(" "))
      .filter(line => line.contains("Reopened"))
    == [
      "11:40 Reopened Harbor Parade",
      "11:40 Reopened Ropewalk",
      "11:40 Reopened Chapel Hill",
      "11:40 Reopened North Bridge",
    ]
}

test "a street that the closing vehicle hasn't driven has its reminder, but isn't offered" {
  set_time_limit(120s)
  tab = open_at("09:45", morning: :mild, orders: vehicle_held())
  expect text_of(tab, ".reminder")
    == "Harbor Parade is promised now It can't reopen while the closing vehicle is on hold."
  tab.click("Streets")
  tab.click("Fast")
  tab.type("When there's a decision", "Keep running")
  run_to(tab, "09:58")
  expect text_of(tab, ".reminder p")
    == "Harbor Parade is 13 min late It can't reopen until the closing vehicle clears it, at 09:59."
  expect not tab.is_visible("Reopen street")

  run_to(tab, "09:59")
  expect text_of(tab, ".reminder p")
    == "Harbor Parade is 14 min late It's clear, and promised by 09:45."
  tab.click("Reopen street")
  expect tab.count(css(".reminder")) == 0 and tab.count(css(".curb.open")) == 1
}

test "a reminder that can't be taken yet doesn't hold up the advice after it" {
  set_time_limit(120s)
  tab = open_at("09:52", morning: :mild, orders: vehicle_held())
  expect text_of(tab, ".advice strong") == "Harbor Parade is 7 min late | Search 10–15 km"
  if each("key", "habit") == "key" {
    tab.press("a")
  } else {
    tab.type("When there's a decision", "Decide for me")
    tab.click("Run")
  }

  tab.click("Log")
  expect tab.texts(css(".log .order"))[1] == "Sent an aid team to search 10–15 km"
  expect text_of(tab, ".reminder strong") == "Harbor Parade is 7 min late"
}

fn expect_wait(tab: BrowserTab, time: Str, items: Str) {
  wait(10s)
  expect clock(tab) == time and tab.is_visible("The clock is waiting for you")
  expect text_of(tab, ".advice strong") == items
}

// Runs the mild morning past Harbor Parade's advice, and waits at its reminder.
fn run_to_first_reminder() -> BrowserTab {
  tab = open_at("09:26", morning: :mild)
  tab.click("Run")
  expect_wait(tab, "09:27", "Harbor Parade can reopen")
  tab.click("Run")
  expect_wait(tab, "09:35", "Harbor Parade is promised in 10 min")
  tab
}

test "a reminder stops the clock once, though its street was passed over" {
  set_time_limit(120s)
  tab = run_to_first_reminder()
  tab.click("Run")
  expect_wait(tab, "09:52", "Harbor Parade is 7 min late | Search 10–15 km")
}

test "a clock that's told to keep running doesn't stop for a reminder" {
  set_time_limit(120s)
  tab = open_at("09:27", morning: :mild)
  tab.type("When there's a decision", "Keep running")
  run_to(tab, "09:53")
  expect text_of(tab, ".reminder strong") == "Harbor Parade is 8 min late"
}

test "taking a reminder gives the usual order, and going back or reloading brings it back" {
  set_time_limit(120s)
  tab = run_to_first_reminder()
  tab.click("Reopen street")
  expect tab.count(css(".advice")) == 0 and tab.is_visible("Pause")
  wait(1s)
  expect clock(tab) > "09:35"
  tab.click("Log")
  expect text_of(tab, ".log .minute, .log .order") == "09:35 | Reopened Harbor Parade"

  tab.click("Go back to before order 1")
  answer_dialog(tab, "Go back")
  expect text_of(tab, ".advice strong") == "Harbor Parade is promised in 10 min"
  tab.reload()
  expect text_of(tab, ".advice strong") == "Harbor Parade is promised in 10 min"
}

test "after going back, a reminder that was run past stops the clock again" {
  set_time_limit(120s)
  tab = open_at("09:30", morning: :mild)
  tab.click("Send a van to Guildhall, 10 min away")
  for _ in 0..2 {
    tab.click("Run")
    expect_wait(tab, "09:35", "Harbor Parade is promised in 10 min")
    tab.click("Run")
    tab.click("Log")
    tab.click("Go back to before order 1")
    answer_dialog(tab, "Go back")
    tab.click("Water")
    tab.click("Send a van to Guildhall, 10 min away")
  }
}

test "when a reminder comes before the closing vehicle, the clock stops for each" {
  set_time_limit(120s)
  tab = open_at("09:34", morning: :mild, orders: vehicle_held())
  tab.click("Run")
  expect_wait(tab, "09:35", "Harbor Parade is promised in 10 min")
  tab.click("Streets")
  tab.click("Fast")
  expect not tab.is_visible("Reopen street")
  tab.click("Run")
  expect_wait(tab, "09:49", "Harbor Parade is 4 min late")
  expect tab.is_visible("Reopen street")
  tab.click("Run")
  expect_wait(tab, "09:52", "Harbor Parade is 7 min late | Search 10–15 km")
}

// The box shows all of the item with this number, and its button for more covers none of it.
fn is_uncut(tab: BrowserTab, number: Int) -> Bool {
  list = tab.bounding_box(css(".decisions ul"))
  item = tab.bounding_box(css(".decisions li:nth-child({number})"))
  list.y - 1.0 <= item.y
    and item.y + item.height <= list.y + list.height + 1.0
    and not (tab.is_visible(css(".more")) and tab.bounding_box(css(".more")).overlaps(item))
}

test "the item that stops the clock is marked and shown, in its usual place" {
  set_time_limit(120s)
  tab = open_at("11:44")
  tab.resize(1440, 900)
  tab.click("Run")
  wait(1s)
  expect clock(tab) == "11:45" and tab.count(css(".advice")) == 6
  expect text_of(tab, ".advice:nth-child(5) :is(strong, button)")
    == "North Bridge is promised in 10 min | Reopen street"
  expect is_uncut(tab, 5)
  expect text_of(tab, ".new") == "New" and tab.count(css(".advice:nth-child(5) .new")) == 1

  tab.click(each("Run", css(".advice:nth-child(5) button")))
  expect tab.is_visible("Pause") and tab.count(css(".new")) == 0 and is_uncut(tab, 1)
}

test "the key for advice shows an item that's cut off, and takes it only at the next press" {
  set_time_limit(120s)
  tab = open_at("10:30", morning: :mild, orders: vehicle_held())
  tab.resize(1440, 900)
  tab.click("Log")
  expect text_of(tab, ".advice:nth-child(3) strong") == "Search Start–5 km" and not is_uncut(tab, 3)
  tab.press("a")
  expect tab.count(css(".log .order")) == 1 and is_uncut(tab, 3)
  tab.press("a")
  expect tab.texts(css(".log .order"))[1..] == ["Sent an aid team to search Start–5 km"]
}

// The number of the first item that has a match for the selector.
fn first_item_with(tab: BrowserTab, selector: Str) -> Int? {
  for number in 1..=tab.count(css(".decisions li")) {
    if tab.count(css(".decisions li:nth-child({number}) {selector}")) > 0 { return number }
  }

  none
}

fn is_in_window(tab: BrowserTab, number: Int, window_height: Int) -> Bool {
  bar = tab.bounding_box(css(".app > header"))
  item = tab.bounding_box(css(".decisions li:nth-child({number})"))
  item.y + 1.0 >= bar.y + bar.height and item.y + item.height <= F64(window_height) + 1.0
}

fn expect_new_item_shown(tab: BrowserTab) {
  first = first_item_with(tab, ".new")
  expect (first is not none) == tab.is_visible("The clock is waiting for you")
  if first is some(number) { expect is_uncut(tab, number) }
}

// The key either gives one order from an item that was in full view, or shows that item.
fn press_key_for_advice(tab: BrowserTab) {
  number = first_item_with(tab, ".primary") else return
  (was_uncut, orders) = (is_uncut(tab, number), tab.count(css(".log li")))
  tab.press("a")
  expect tab.count(css(".log li")) == orders + (if was_uncut { 1 } else { 0 })
  if was_uncut { expect_new_item_shown(tab) } else { expect is_uncut(tab, number) }
}

test "on any screen, each stop shows what it's for, and the key takes nothing that's cut off" {
  set_time_limit(240s)
  (width, height) = each((1440, 900), (520, 900), (700, 400), (390, 800))
  tab = if each(true, false) {
    open_at("11:20")
  } else {
    open_at("10:30", morning: :mild, orders: vehicle_held())
  }

  tab.resize(width, height)
  for button in ["Log", "20 min/s"] { tab.click(button) }
  var rng = random.new(width)
  for _ in 0..6 {
    if tab.is_visible("Run") { tab.press("p") }
    expect becomes_true(10s, () => tab.is_visible("The clock is waiting for you"))
    expect_new_item_shown(tab)
    expect is_in_window(tab, first_item_with(tab, ".new") else panic("nothing is new"), height)

    if rng.below(3) == 0 and tab.is_visible(css(".more")) {
      tab.click(css(".more"))
      expect_new_item_shown(tab)
    }

    for _ in 0..rng.below(4) { press_key_for_advice(tab) }
  }
}

test "the new item stays in view when a phone is turned on its side" {
  set_time_limit(120s)
  tab = open_at("11:44")
  tab.resize(390, 800)
  tab.click("Run")
  wait(1s)
  tab.resize(800, 390)
  wait(1s)
  expect is_uncut(tab, 5)
}

test "on a phone, an order from the panels doesn't scroll the page while the clock waits" {
  set_time_limit(120s)
  tab = open_at("11:44")
  tab.resize(390, 800)
  tab.click("Run")
  wait(1s)
  tab.scroll_by(css(".app > header"), 0.0, 5000.0)
  van = "Send a van to Guildhall, 10 min away"
  tab.hover(van)
  before = tab.bounding_box(van)
  expect not is_in_window(tab, 1, 800)
  tab.click(van)
  wait(1s)
  expect tab.count(css(".advice:first-child .new")) == 1
  expect (tab.bounding_box(van).y - before.y).abs() < before.height
}

test "a director who has emptied the depot is told so" {
  set_time_limit(120s)
  vans = List.filled_by(20, i => Given {
    minute: minute_of("07:50") + i * 10,
    order: :send_van(:guildhall),
  })

  // With every team out, no search is advised either.
  searches = List.filled_by(3, i => order_at("11:00", :search(3 + i)))
  tab = open_at("11:00", orders: vans + reopenings_at("11:00") + searches)
  expect text_of(tab, ".reason") == "Water is short, and the depot is empty."
}

test "a van's advice is amber while the van would be in time, and then red" {
  set_time_limit(120s)
  (time, arrives, tone) = each(("09:56", "10:18", "caution"), ("09:57", "10:19", "trouble"))
  tab = open_at(time, morning: :warm)
  expect text_of(tab, ".decisions li:first-child.tone-{tone} p")
    == "Tannery runs dry by 10:18 A van sent now arrives at {arrives}."
  expect tab.count(css(".advice.tone-caution.tone-trouble")) == 0
}

test "the quiet box says when it's too late for a van" {
  set_time_limit(120s)
  tab = open_at("14:30", morning: :warm)
  for _ in 0..7 {
    tab.click(css(".advice:first-child button", text: "Reopen street"))
  }

  expect text_of(tab, ".advice strong") == "Search 40 km–Finish"
  tab.click("Send team")
  expect text_of(tab, ".reason") == "Water is short, but a van would make little difference now."
  expect text_of(tab, ".coming") == "Old Bridge will be clear at 14:45."
}

test "the quiet box says when the closing vehicle is on hold" {
  tab = open_at("09:00", morning: :mild, orders: vehicle_held())
  expect text_of(tab, ".reason") == "Nothing needs you. The water should last."
  expect text_of(tab, ".coming") == "The closing vehicle is on hold."
}

test "the heat warning goes with the last gun" {
  (holds, before, gun) = each((0, "08:44", "08:45"), (1, "08:49", "08:50"))
  tab = open_at(before, orders: List.filled(holds, order_at("07:50", :delay(:gold))))
  tab.type("When there's a decision", "Keep running")
  expect tab.count(css(".heat-warning")) == 1
  run_to(tab, gun)
  expect tab.count(css(".heat-warning")) == 0
}

test "the mild morning has no heat warning" {
  tab = open_at("08:15", morning: :mild)
  expect tab.is_visible(css(".decisions")) and tab.count(css(".heat-warning")) == 0
}

test "a button that has the focus keeps it only while its item is of the same kind" {
  set_time_limit(120s)
  tab = open_at("10:34")
  tab.click("Log")
  tab.focus("Send van")
  for _ in 0..4 { tab.press("enter") }
  expect tab.texts(css(".log .order")).map(order => order[..10]) == List.filled(3, "Sent a van")
  expect tab.texts(css(".advice button"))[0] == "Reopen street"
  expect tab.is_focused(css(".decisions"))
}
