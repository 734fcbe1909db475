// When the clock stops, and who decides.
import random
import test_tabs { BrowserTab, becomes_true, css, open_tab, wait }
import ./helpers {
  answer_dialog, clock, minute_of, open_at, open_console, order_at, race_at, run_to, text_of,
  vehicle_held,
}
import ./rules/closure { Gear }

with test_tabs

fn begin(morning: Str) -> BrowserTab {
  tab = open_tab("/")
  tab.set_frame_rate(4)
  tab.click(morning)
  tab.click("20 min/s")
  tab.click("Begin the rehearsal")
  tab
}

// The mild morning at 09:45, with nothing to decide until its first search.
fn open_before_first_search() -> BrowserTab {
  tab = open_at("09:45", morning: :mild)
  tab.click("Reopen street")
  tab
}

fn is_waiting(tab: BrowserTab) -> Bool { tab.is_visible("The clock is waiting for you") }

// Lets the clock run until it stops, and sees that it stays so. If it's waiting, this gives the
// time and the advice.
fn next_stop(tab: BrowserTab) -> Text {
  expect becomes_true(60s, () => not tab.is_visible("Pause"))
  time = clock(tab)
  wait(1s)
  expect clock(tab) == time
  "{time} {if is_waiting(tab) { text_of(tab, ".advice strong") } else { "paused" }}"
}

// Takes all the advice at each stop, until one at `time` or later. Returns the stops on the way.
fn follow_advice_until(tab: BrowserTab, time: Str) -> List<Text> {
  var stops = List<Text>()
  loop {
    stops.push(next_stop(tab))
    if clock(tab) >= time { return stops }
    while tab.count(css(".advice button")) > 0 {
      tab.click(css(".advice:nth-child(1 of .advice) button"))
    }

    if tab.is_visible("Run") { tab.click("Run") }
  }
}

// Running, pausing and waiting.

test "the clock runs at the speed that's chosen, and stands while it's paused" {
  tab = open_console()
  wait(5s)
  expect clock(tab) == "07:50"

  run_to(tab, "07:51")
  tab.click("2 min/s")
  tab.click("Run")
  wait(4300ms)
  tab.click("Pause")
  wait(5s)
  expect clock(tab) == "07:59"
}

test "the heat warning pauses the clock, which stays paused while vans are sent" {
  tab = begin("Hot")
  expect next_stop(tab) == "08:10 paused" and tab.is_visible(css(".heat-warning"))
  expect tab.has_text(css(".advice"), "Ropery runs dry by 09:")
    and tab.has_text(css(".advice"), "A van sent now arrives at 08:44.")

  for _ in 0..3 { tab.click("Send van") }
  wait(5s)
  expect clock(tab) == "08:10" and tab.count(css(".vans .out")) == 3
}

test "the clock waits at each decision, and goes on once it's made" {
  set_time_limit(120s)
  tab = begin("Mild")
  expect next_stop(tab) == "09:27 Harbor Parade can reopen"

  tab.click("Reopen street")
  expect next_stop(tab) == "09:52 Search 10–15 km"
  tab.click("Run")
  expect next_stop(tab) == "10:06 Search 15–20 km"
  tab.click("Run")
  expect next_stop(tab) == "10:08 Ropewalk can reopen | Search 15–20 km"

  // Advice that's passed over stays on offer, and stops the clock only when its reminder begins.
  tab.click("Run")
  expect next_stop(tab) == "10:15 Ropewalk is promised in 10 min | Search 15–20 km"
  tab.click("Run")
  expect next_stop(tab)
    == "10:54 Ropewalk is 29 min late | Chapel Hill can reopen | Search 15–20 km"
}

// The runner turns up at the next mat, so this search is advised at 09:52 alone.
test "advice that's there when the clock is told to wait stops it in that minute" {
  set_time_limit(120s)
  tab = open_at("09:51", morning: :mild)
  tab.type("When there's a decision", "Keep running")
  for button in ["Reopen street", "2 min/s", "Run"] { tab.click(button) }
  expect becomes_true(2s, () => clock(tab) == "09:52")
  tab.type("When there's a decision", "Wait for me")
  expect next_stop(tab) == "09:52 Search 10–15 km"
}

test "advice that an order brings up stops the clock in that minute" {
  set_time_limit(120s)
  tab = open_at("09:13", morning: :mild)
  for button in ["Streets", "Run", "Hold"] { tab.click(button) }
  expect next_stop(tab) == "09:13 Search Start–5 km"
}

// The briefing, which hides the advice.

test "the clock waits at advice that came up during the briefing" {
  tab = open_tab("/")
  tab.set_frame_rate(4)
  tab.click("Mild")
  tab.click("Waves")
  for _ in 0..12 { tab.click("Hold Red 5 min") }
  tab.click("Begin the rehearsal")
  expect next_stop(tab) == "07:50 Ropery runs dry by 10:14"
}

test "only advice that's on the screen can be passed over" {
  set_time_limit(120s)
  holds = List.filled(each(0, 6, 12), order_at("07:50", :delay(:red)))
  tab = open_at(each("07:50", "07:55"), orders: holds)
  shown = tab.count(css(".advice"))
  tab.press("p")
  wait(1s)
  expect is_waiting(tab) == (tab.count(css(".advice")) > shown)
}

test "only advice that's on the screen can be taken" {
  set_time_limit(120s)
  holds = List.filled(each(0, 6, 12), order_at("07:50", :delay(:red)))
  tab = open_at(each("07:50", "07:55"), orders: holds)
  shown = tab.count(css(".advice"))
  tab.press("a")
  expect tab.count(css(".vans .out")) == shown
}

// Advice that has been passed over, and when it becomes a new question.

test "a street that was passed over doesn't keep the clock waiting once a van is sent" {
  set_time_limit(120s)
  tab = begin("Hot")
  expect next_stop(tab) == "08:10 paused"
  for _ in 0..3 { tab.click("Send van") }
  tab.click("Run")
  expect next_stop(tab).starts_with("09:24 ")
  for _ in 0..2 { tab.click("Send van") }
  expect next_stop(tab) == "09:27 Harbor Parade can reopen"
  tab.click("Run")
  expect next_stop(tab) == "09:28 Brewery runs dry by 10:39 | Harbor Parade can reopen"
  tab.click("Send van")
  expect tab.is_visible("Pause")
}

test "a search that was passed over stops the clock again once a team has gone elsewhere" {
  set_time_limit(120s)
  tab = open_before_first_search()
  tab.click("Run")
  expect next_stop(tab) == "09:52 Search 10–15 km"
  tab.click("Run")
  expect next_stop(tab) == "10:06 Search 15–20 km"
  tab.click("Run")
  tab.click("Runners")
  tab.click("Search 40 km–Finish")
  expect next_stop(tab) == "10:06 Search 15–20 km"
}

fn hand_over_and_take_back(tab: BrowserTab) {
  for habit in ["Decide for me", "Wait for me"] { tab.type("When there's a decision", habit) }
}

test "the clock stops for the next van, whoever sent the last" {
  set_time_limit(240s)
  tab = open_at("08:00")
  for button in ["20 min/s", "Run"] { tab.click(button) }
  expect follow_advice_until(tab, "09:28").last() == "09:28 Brewery runs dry by 10:39"
  if each(true, false) { hand_over_and_take_back(tab) } else { tab.click("Send van") }

  stops = follow_advice_until(tab, "10:18")
  expect stops.map(stop => stop[..5]) == ["09:53", "10:07", "10:08", "10:18"]
  expect stops.last() == "10:18 Brewery runs dry by 10:59"

  _ = follow_advice_until(tab, "15:19")
  tab.click("Reopen street")
  expect text_of(tab, ".figure") == "628 | 9 of 9 | 5,492 | 306 | 20 | 58 | 2 h 12 | 20"
  expect tab.has_text(css(".sat-down"), "56 picked up by aid teams")
}

test "the clock stops for the next search after one that was handed over" {
  set_time_limit(240s)
  tab = open_at("08:00", morning: :mild)
  for button in ["20 min/s", "Run"] { tab.click(button) }
  _ = follow_advice_until(tab, "12:25")
  expect clock(tab) == "12:25"
  hand_over_and_take_back(tab)
  expect follow_advice_until(tab, "13:49")
    == ["13:10 Cliff Road can reopen", "13:38 Search 30–35 km", "13:49 Search 40 km–Finish"]
}

test "after starting over, advice that was passed over stops the clock again" {
  set_time_limit(120s)
  tab = begin("Mild")
  for _ in 0..2 {
    expect next_stop(tab) == "09:27 Harbor Parade can reopen"
    tab.click("Run")
    tab.click("Streets")
    tab.click("Reopen Harbor Parade")
    expect next_stop(tab) == "09:52 Search 10–15 km"
    tab.click("Run")
    tab.click("Start over")
    answer_dialog(tab, "Start over")
    tab.click("Begin the rehearsal")
  }
}

// Reminders.

// Runs the mild morning past Harbor Parade's advice, and waits at its reminder.
fn run_to_first_reminder() -> BrowserTab {
  tab = open_at("09:26", morning: :mild)
  tab.click("Run")
  expect next_stop(tab) == "09:27 Harbor Parade can reopen"
  tab.click("Run")
  expect next_stop(tab) == "09:35 Harbor Parade is promised in 10 min"
  tab
}

test "a reminder stops the clock once, though its street was passed over" {
  set_time_limit(120s)
  tab = run_to_first_reminder()
  tab.click("Run")
  expect next_stop(tab) == "09:52 Harbor Parade is 7 min late | Search 10–15 km"
}

test "a clock that's told to keep running doesn't stop for a reminder" {
  set_time_limit(120s)
  tab = open_at("09:27", morning: :mild)
  tab.type("When there's a decision", "Keep running")
  run_to(tab, "09:53")
  expect text_of(tab, ".reminder strong") == "Harbor Parade is 8 min late"
}

test "when a reminder comes before the closing vehicle, the clock stops for each" {
  set_time_limit(120s)
  tab = open_at("09:34", morning: :mild, orders: vehicle_held())
  tab.click("Run")
  expect next_stop(tab) == "09:35 Harbor Parade is promised in 10 min"
  tab.click("Streets")
  tab.click("Fast")
  expect not tab.is_visible("Reopen street")
  tab.click("Run")
  expect next_stop(tab) == "09:49 Harbor Parade is 4 min late"
  expect tab.is_visible("Reopen street")
  tab.click("Run")
  expect next_stop(tab) == "09:52 Harbor Parade is 7 min late | Search 10–15 km"
}

test "taking a reminder gives the usual order, and going back or reloading brings it back" {
  set_time_limit(120s)
  tab = run_to_first_reminder()
  tab.click("Reopen street")
  expect tab.count(css(".advice")) == 0 and tab.is_visible("Pause")
  wait(1s)
  expect clock(tab) > "09:35"
  tab.click("Log")
  expect text_of(tab, ".log .minute, .log .order") == "09:35 | Reopened Harbor Parade"

  tab.click("Go back to before order 1")
  answer_dialog(tab, "Go back")
  expect text_of(tab, ".advice strong") == "Harbor Parade is promised in 10 min"
  tab.reload()
  expect text_of(tab, ".advice strong") == "Harbor Parade is promised in 10 min"
}

test "after going back, a reminder that was run past stops the clock again" {
  set_time_limit(120s)
  tab = open_at("09:30", morning: :mild)
  tab.click("Send a van to Guildhall, 10 min away")
  for _ in 0..2 {
    tab.click("Run")
    expect next_stop(tab) == "09:35 Harbor Parade is promised in 10 min"
    tab.click("Run")
    tab.click("Log")
    tab.click("Go back to before order 1")
    answer_dialog(tab, "Go back")
    tab.click("Water")
    tab.click("Send a van to Guildhall, 10 min away")
  }
}

// Leaving it to the console to decide.

test "the console can be left to decide" {
  set_time_limit(120s)
  tab = begin("Warm")
  expect next_stop(tab) == "08:10 paused"
  tab.type("When there's a decision", "Decide for me")
  expect text_of(tab, ".vans small") == "at the depot | at the depot | at the depot"
  run_to(tab, "09:30")
  expect tab.count(css(".vans .out")) == 3 and tab.count(css(".curb.open")) == 1
}

test "a clock that's waiting goes on when the console is left to decide" {
  set_time_limit(120s)
  tab = begin("Mild")
  expect next_stop(tab) == "09:27 Harbor Parade can reopen"
  tab.type("When there's a decision", "Decide for me")
  expect tab.count(css(".curb.open")) == 1 and tab.is_visible("Pause")
}

test "a clock that waits for a search goes on once the team is sent, by hand or not" {
  set_time_limit(120s)
  tab = open_before_first_search()
  tab.click("Run")
  expect next_stop(tab) == "09:52 Search 10–15 km"
  expect tab.has_text(css(".advice"), "1 runner has likely stopped there.")
  match each("button", "key", "habit") {
    "button" => tab.click("Send team")
    "key" => tab.press("a")
    else => tab.type("When there's a decision", "Decide for me")
  }

  expect tab.is_visible("Pause") and tab.count(css(".advice")) == 0
  tab.click("Log")
  expect text_of(tab, ".log .minute, .log .order")
    == "09:45 | Reopened Harbor Parade | 09:52 | Sent an aid team to search 10–15 km"
}

test "the console sends a team in the minute that it's advised, when it's left to decide" {
  set_time_limit(120s)
  tab = open_before_first_search()
  tab.type("When there's a decision", "Decide for me")
  run_to(tab, "09:59")
  tab.click("Log")
  expect text_of(tab, ".log .minute, .log .order")
    == "09:45 | Reopened Harbor Parade | 09:52 | Sent an aid team to search 10–15 km"
}

test "the console reopens each street that it reminds of, once, when it's left to decide" {
  set_time_limit(120s)
  tab = open_at("11:40")
  tab.type("When there's a decision", "Decide for me")
  run_to(tab, "11:42")
  tab.click("Log")
  expect tab.texts(css(".log .minute, .log .order"))
      .chunks(2)
      .map(line => line.join(" "))
      .filter(line => line.contains("Reopened"))
    == [
      "11:40 Reopened Harbor Parade",
      "11:40 Reopened Ropewalk",
      "11:40 Reopened Chapel Hill",
      "11:40 Reopened North Bridge",
    ]
}

test "a reminder that can't be taken yet doesn't hold up the advice after it" {
  set_time_limit(120s)
  tab = open_at("09:52", morning: :mild, orders: vehicle_held())
  expect text_of(tab, ".advice strong") == "Harbor Parade is 7 min late | Search 10–15 km"
  if each("key", "habit") == "key" {
    tab.press("a")
  } else {
    tab.type("When there's a decision", "Decide for me")
    tab.click("Run")
  }

  tab.click("Log")
  expect tab.texts(css(".log .order"))[1] == "Sent an aid team to search 10–15 km"
  expect text_of(tab, ".reminder strong") == "Harbor Parade is 7 min late"
}

// Random directors, against a model of all of the above.

// A piece of advice that the clock was run past, and how many orders had been given by then.
data Pass { item: Advice, orders: Int }

// The same rehearsal, played apart from the page by someone who forgets nothing.
data Director { race: Race, habit: Habit = :wait, passes: List<Pass> = [] }

fn Director.advice(self) -> List<Advice> {
  advise(@race.desk, outlook.outlooks(@race.desk), survey(@race.desk).missing)
}

fn Director.has_passed_over(self, item: Advice) -> Bool {
  standing = @passes.filter(
    pass => not @race.orders[pass.orders..].any(
      since => (pass.item, since.order) is (:send_van(_, _), :send_van(_))
        | (:search(_, _), :search(_))
    )
  )

  if item is :remind(street, _)
      and not standing.any(pass => pass.item is :remind(same, _) and same == street) {
    return false
  }

  item.order() is none or standing.any(pass => pass.item.order() == item.order())
}

fn Director.unanswered(self) -> List<Advice> {
  @advice().filter(item => not @has_passed_over(item))
}

fn Director.run(edit self) {
  for item in @advice() { @passes.push(Pass { item, orders: @race.orders.size }) }
  @let_console_decide()
}

fn Director.let_console_decide(edit self) {
  while @habit == :take_advice and not @race.is_over() and first_order(@advice()) is some(order) {
    expect @race.give(order)
  }
}

fn Director.catch_up(edit self, tab: BrowserTab) {
  while clock.time_of_day(@race.desk.now) < clock(tab) {
    if @habit == :wait { expect @unanswered() == [] }
    @race.run_until(@race.desk.now + 1)
    @let_console_decide()
  }
}

fn Director.order_by_hand(edit self, tab: BrowserTab, panel: Str, button: Str, order: Order) {
  tab.click(panel)
  if @race.give(order) { tab.click(button) }
}

fn Director.take_a_step(edit self, tab: BrowserTab, edit rng: random.Rng) {
  match rng.below(12) {
    0..=2 => {
      chosen = if @habit == :wait { Habit.all[1 + rng.below(2)] } else { Habit.wait }
      was_waiting = is_waiting(tab)
      tab.type("When there's a decision", chosen.label)
      @habit = chosen
      if was_waiting { @run() }
    }
    3 | 4 if tab.is_visible("Run") => {
      tab.click("Run")
      @run()
    }
    5 if first_order(@advice()) is some(order) => {
      tab.click(css(".advice:nth-child(1 of :has(.primary)) button"))
      expect @race.give(order)
    }
    6 => match rng.below(4) {
      0 => @order_by_hand(
        tab,
        "Water",
        "Send a van to Guildhall, 10 min away",
        :send_van(:guildhall),
      )
      1 => @order_by_hand(tab, "Runners", "Search 40 km–Finish", :search(8))
      2 => {
        gear = Gear.all[rng.below(4)]
        @order_by_hand(tab, "Streets", gear.label, :change_gear(gear))
      }
      else => if tab.is_visible("Pause") { tab.click("Pause") }
    }
    else => wait(250ms)
  }
}

fn Director.expect_marks(self, tab: BrowserTab) {
  if not is_waiting(tab) {
    expect tab.count(css(".new")) == 0
    return
  }

  awaited = @unanswered()
  expect @habit == :wait and awaited != [] and tab.count(css(".new")) == awaited.size
  for i, item in @advice() {
    expect tab.is_visible(css(".advice:nth-child({i + 1} of .advice) .new")) == awaited.has(item)
  }
}

test "whoever gives the orders, the clock waits for and marks just what wasn't passed over" {
  set_time_limit(240s)
  (seed, opens) = each((1, "08:15"), (2, "09:20"), (3, "10:20"), (4, "12:00"))
  var rng = random.new(seed), director = Director { race: race_at(opens) }
  tab = open_at(opens)
  tab.click("20 min/s")
  for _ in 0..150 {
    director.take_a_step(tab, edit rng)
    director.catch_up(tab)
    if director.race.is_over() { break }
    director.expect_marks(tab)
  }

  // The review has the log too.
  if not director.race.is_over() { tab.click("Log") }
  expect tab.texts(css(".log .minute"))
    == director.race.orders.map(given => clock.time_of_day(given.minute))
  expect director.race.desk.now > minute_of(opens) + 60
}
