import random
import test_tabs { BrowserTab, becomes_true, css, wait }
import ./helpers { clock, minute_of, open_at, race_at, text_of }
import ./rules/closure { Gear }

with test_tabs

// Lets the clock run until it stops or the day ends, and says when that was and what's advised.
fn next_stop(tab: BrowserTab) -> Text {
  expect becomes_true(60s, () => not tab.is_visible("Pause"))
  "{clock(tab)} {text_of(tab, ".advice strong")}"
}

// Takes all the advice at each stop, until one at `time` or later. Returns the stops on the way.
fn follow_advice_until(tab: BrowserTab, time: Str) -> List<Text> {
  var stops = List<Text>()
  loop {
    stops.push(next_stop(tab))
    if clock(tab) >= time { return stops }
    while tab.count(css(".advice button")) > 0 {
      tab.click(css(".advice:nth-child(1 of .advice) button"))
    }

    if tab.is_visible("Run") { tab.click("Run") }
  }
}

fn hand_over_and_take_back(tab: BrowserTab) {
  for habit in ["Decide for me", "Wait for me"] { tab.type("When there's a decision", habit) }
}

test "the clock stops for the next van, whoever sent the last" {
  set_time_limit(240s)
  tab = open_at("08:00")
  for button in ["20 min/s", "Run"] { tab.click(button) }
  expect follow_advice_until(tab, "09:28").last() == "09:28 Brewery runs dry by 10:39"
  if each(true, false) { hand_over_and_take_back(tab) } else { tab.click("Send van") }

  stops = follow_advice_until(tab, "10:18")
  expect stops.map(stop => stop[..5]) == ["09:53", "10:07", "10:08", "10:18"]
  expect stops.last() == "10:18 Brewery runs dry by 10:59"

  _ = follow_advice_until(tab, "15:19")
  tab.click("Reopen street")
  expect text_of(tab, ".figure") == "628 | 9 of 9 | 5,492 | 306 | 20 | 58 | 2 h 12 | 20"
  expect tab.has_text(css(".sat-down"), "56 picked up by aid teams")
}

test "the clock stops for the next search after one that was handed over" {
  set_time_limit(240s)
  tab = open_at("08:00", morning: :mild)
  for button in ["20 min/s", "Run"] { tab.click(button) }
  _ = follow_advice_until(tab, "12:25")
  expect clock(tab) == "12:25"
  hand_over_and_take_back(tab)
  expect follow_advice_until(tab, "13:49")
    == ["13:10 Cliff Road can reopen", "13:38 Search 30–35 km", "13:49 Search 40 km–Finish"]
}

// The runner turns up at the next mat, so this search is advised at 09:52 alone.
test "advice that's there when the clock is told to wait stops it in that minute" {
  set_time_limit(120s)
  tab = open_at("09:51", morning: :mild)
  tab.type("When there's a decision", "Keep running")
  for button in ["Reopen street", "2 min/s", "Run"] { tab.click(button) }
  expect becomes_true(2s, () => clock(tab) == "09:52")
  tab.type("When there's a decision", "Wait for me")
  expect next_stop(tab) == "09:52 Search 10–15 km"
}

test "advice that an order brings up stops the clock in that minute" {
  set_time_limit(120s)
  tab = open_at("09:13", morning: :mild)
  for button in ["Streets", "Run", "Hold"] { tab.click(button) }
  expect next_stop(tab) == "09:13 Search Start–5 km"
}

// A piece of advice that the clock was run past, and how many orders had been given by then.
data Pass { item: Advice, orders: Int }

// The same rehearsal, played apart from the page by someone who forgets nothing.
data Director { race: Race, habit: Habit = :wait, passes: List<Pass> = [] }

fn Director.advice(self) -> List<Advice> {
  advise(@race.desk, outlook.outlooks(@race.desk), survey(@race.desk).missing)
}

fn Director.has_passed_over(self, item: Advice) -> Bool {
  standing = @passes.filter(
    pass => not @race.orders[pass.orders..].any(
      since => (pass.item, since.order) is (:send_van(_, _), :send_van(_))
        | (:search(_, _), :search(_))
    )
  )

  if item is :remind(street, _)
      and not standing.any(pass => pass.item is :remind(same, _) and same == street) {
    return false
  }

  item.order() is none or standing.any(pass => pass.item.order() == item.order())
}

fn Director.unanswered(self) -> List<Advice> {
  @advice().filter(item => not @has_passed_over(item))
}

fn Director.run(edit self) {
  for item in @advice() { @passes.push(Pass { item, orders: @race.orders.size }) }
  @let_console_decide()
}

fn Director.let_console_decide(edit self) {
  while @habit == :take_advice and not @race.is_over() and first_order(@advice()) is some(order) {
    expect @race.give(order)
  }
}

fn Director.catch_up(edit self, tab: BrowserTab) {
  while clock.time_of_day(@race.desk.now) < clock(tab) {
    if @habit == :wait { expect @unanswered() == [] }
    @race.run_until(@race.desk.now + 1)
    @let_console_decide()
  }
}

fn Director.order_by_hand(edit self, tab: BrowserTab, panel: Str, button: Str, order: Order) {
  tab.click(panel)
  if @race.give(order) { tab.click(button) }
}

fn is_waiting(tab: BrowserTab) -> Bool { tab.is_visible("The clock is waiting for you") }

fn Director.take_a_step(edit self, tab: BrowserTab, edit rng: random.Rng) {
  match rng.below(12) {
    0..=2 => {
      chosen = if @habit == :wait { Habit.all[1 + rng.below(2)] } else { Habit.wait }
      was_waiting = is_waiting(tab)
      tab.type("When there's a decision", chosen.label)
      @habit = chosen
      if was_waiting { @run() }
    }
    3 | 4 if tab.is_visible("Run") => {
      tab.click("Run")
      @run()
    }
    5 if first_order(@advice()) is some(order) => {
      tab.click(css(".advice:nth-child(1 of :has(.primary)) button"))
      expect @race.give(order)
    }
    6 => match rng.below(4) {
      0 => @order_by_hand(
        tab,
        "Water",
        "Send a van to Guildhall, 10 min away",
        :send_van(:guildhall),
      )
      1 => @order_by_hand(tab, "Runners", "Search 40 km–Finish", :search(8))
      2 => {
        gear = Gear.all[rng.below(4)]
        @order_by_hand(tab, "Streets", gear.label, :change_gear(gear))
      }
      else => if tab.is_visible("Pause") { tab.click("Pause") }
    }
    else => wait(250ms)
  }
}

fn Director.expect_marks(self, tab: BrowserTab) {
  if not is_waiting(tab) {
    expect tab.count(css(".new")) == 0
    return
  }

  awaited = @unanswered()
  expect @habit == :wait and awaited != [] and tab.count(css(".new")) == awaited.size
  for i, item in @advice() {
    expect tab.is_visible(css(".advice:nth-child({i + 1} of .advice) .new")) == awaited.has(item)
  }
}

test "whoever gives the orders, the clock waits for and marks just what wasn't passed over" {
  set_time_limit(240s)
  (seed, opens) = each((1, "08:15"), (2, "09:20"), (3, "10:20"), (4, "12:00"))
  var rng = random.new(seed), director = Director { race: race_at(opens) }
  tab = open_at(opens)
  tab.click("20 min/s")
  for _ in 0..150 {
    director.take_a_step(tab, edit rng)
    director.catch_up(tab)
    if director.race.is_over() { break }
    director.expect_marks(tab)
  }

  // The review has the log too.
  if not director.race.is_over() { tab.click("Log") }
  expect tab.texts(css(".log .minute"))
    == director.race.orders.map(given => clock.time_of_day(given.minute))
  expect director.race.desk.now > minute_of(opens) + 60
}
