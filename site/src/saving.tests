import random
import test_tabs { BrowserTab, TabStorageArea, becomes_true, css, open_tab, wait }
import ./helpers {
  answer_dialog, clock, open_at, open_console, open_saved_text, order_at, run_to, text_of,
}
import ./rules/closure { Gear }

with test_tabs

const figures = ".clock, .weather, .tally .count, .vans, .cups, .verdict"

test "a reload comes back to the same minute of the same race" {
  tab = open_console()
  tab.click("Scorching")
  run_to(tab, "08:12")
  tab.click("Send a van to Chapel, 32 min away")
  run_to(tab, "08:33")
  before = text_of(tab, figures)

  tab.reload()
  wait(2s)
  expect text_of(tab, figures) == before and tab.is_visible("forecast high 35 °C")
}

test "a reload while the clock runs doesn't take back a gun" {
  tab = open_console()
  run_to(tab, "08:10")
  tab.click("Run")
  expect becomes_true(10s, () => clock(tab) == "08:18")
  tab.reload()
  for opened in [tab, open_tab("/")] {
    wait(2s)
    opened.click("Waves")
    expect clock(opened) == "08:18" and opened.is_visible("Paused. Press Run to go on")
    expect opened.texts(css(".gun strong, .gun small"))[2..4] == ["08:15", "gone"]
  }
}

// Whether both this tab's save and the one for new tabs have the minute and the orders that it
// shows.
fn is_saved_as_shown(tab: BrowserTab) -> Bool {
  [TabStorageArea.session, TabStorageArea.local].all(area => {
    saved = json.try_decode<Saved>(tab.stored(area, "rehearsal") else "") else return false
    clock.time_of_day(saved.minute) == clock(tab) and saved.orders.size == tab.count(css(".log li"))
  })
}

test "after every frame, at any speed and whoever decides, what's saved is what's shown" {
  set_time_limit(120s)
  tab = open_at("09:21")
  tab.click("Log")
  tab.type("When there's a decision", each("Wait for me", "Keep running", "Decide for me"))
  tab.click(each("2 min/s", "5 min/s", "20 min/s"))
  always(
    () => is_saved_as_shown(tab),
    () => {
      for _ in 0..3 {
        if tab.is_visible("Run") { tab.click("Run") }
        wait(1100ms)
      }
    },
  )

  shown = text_of(tab, ".clock, .tally .count, .advice p, .log li")
  expect clock(tab) > "09:21"
  tab.reload()
  tab.click("Log")
  expect text_of(tab, ".clock, .tally .count, .advice p, .log li") == shown
}

test "saved text that makes no sense gives a fresh rehearsal" {
  tab = open_saved_text(each("nonsense", `{"minute": -5}`, `{"plan": {"morning": "icy"}}`))
  expect clock(tab) == "07:50" and tab.is_visible("Begin the rehearsal")
}

test "a save with only its minute is the first hot morning, with no orders" {
  tab = open_saved_text(`{"minute": 520}`)
  expect text_of(tab, figures) == text_of(open_at("08:40"), figures) and clock(tab) == "08:40"
}

test "a saved order that breaks a rule is dropped" {
  orders = [order_at("08:00", :reopen(:high)), order_at("08:01", :delay(:gold))]
  tab = open_at("08:10", orders: orders)
  tab.click("Log")
  expect text_of(tab, ".log .order") == "Held the Gold wave 5 min"
    and tab.count(css(".curb.open")) == 0
}

test "two tabs each run a rehearsal of their own, and the last to move is kept" {
  set_time_limit(120s)
  (first, second) = (open_console(), open_console())
  first.click("Send a van to Ropery, 34 min away")
  second.click("Run")
  run_to(first, "08:05")
  second.click("Pause")
  expect first.count(css(".vans .out")) == 1 and second.count(css(".vans .out")) == 0

  first.click("Send a van to Chapel, 32 min away")
  third = open_tab("/")
  expect clock(third) == "08:05" and third.count(css(".vans .out")) == 2
}

test "a reload keeps this tab's orders, though another tab has moved since" {
  (first, second) = (open_console(), open_console())
  first.click("Send a van to Ropery, 34 min away")
  second.click("Scorching")
  first.reload()
  expect first.count(css(".vans .out")) == 1
}

type Step = set_gear(Gear) | run_a_minute | start_and_pause | reload

// What a director remembers of one tab.
data Memory { minute: Minute = console_opens, gears: List<Gear> = [] }

fn take_step(tab: BrowserTab, edit memory: Memory, step: Step) {
  match step {
    :set_gear(gear) => {
      tab.click("Streets")
      tab.click(gear.label)
      if gear != (memory.gears.last() else :steady) { memory.gears.push(gear) }
    }
    :run_a_minute => {
      memory.minute += 1
      run_to(tab, clock.time_of_day(memory.minute))
    }
    :start_and_pause => for button in ["Run", "Pause"] { tab.click(button) }
    :reload => tab.reload()
  }
}

fn expect_to_show(tab: BrowserTab, memory: Memory) {
  tab.click("Log")
  expect clock(tab) == clock.time_of_day(memory.minute)
  expect tab.texts(css(".log .order"))
    == memory.gears.map(gear => "Set the closing vehicle to {gear.label}")
}

// Opening a page is slow, so this takes a few long runs and checks after each step.
test "whatever two tabs do, each keeps its own rehearsal, and a new one gets the last to move" {
  set_time_limit(240s)
  var rng = random.new(each(1, 2))
  tabs = [open_console(), open_console()]
  var memories = List.filled(2, Memory {}), latest = Memory {}
  for _ in 0..30 {
    i = rng.below(2)
    before = copy memories[i]
    gear = Gear.all[rng.below(Gear.all.size)]
    steps: List<Step> = [:set_gear(gear), :run_a_minute, :start_and_pause, :reload]
    take_step(tabs[i], edit memories[i], steps[rng.below(steps.size)])
    if memories[i] != before { latest = memories[i] }

    expect_to_show(tabs[i], memories[i])
    new_tab = open_tab("/")
    expect_to_show(new_tab, latest)
    new_tab.close()
  }
}

test "starting over is kept across a reload, however little had happened" {
  tab = open_console()
  run_to(tab, "07:57")
  tab.click("Start over")
  answer_dialog(tab, "Start over")
  tab.reload()
  expect clock(tab) == "07:50"
}

const first_release_save = `{"plan":{"morning":"scorching","seed":42},"minute":690,"orders":[`
  + `{"minute":490,"order":{"send_van":"chapel"}},{"minute":490,"order":{"delay":"blue"}},`
  + `{"minute":491,"order":{"delay":"green"}},{"minute":495,"order":{"bring_forward":"green"}},`
  + `{"minute":590,"order":{"reopen":"harbor"}},{"minute":600,"order":{"change_gear":"fast"}}]}`

// A save is played again, so a change to the simulation would rewrite what people have kept. The
// tally here was recorded from the first release.
test "a rehearsal that the first release saved comes back as it was" {
  set_time_limit(120s)
  tab = open_saved_text(first_release_save)
  expect text_of(tab, ".clock, .tally .count") == "11:30 | 5,819 | 350 | 2,925 | 2,544"

  // These were recorded just before the aid teams came. The other tables are packed up.
  expect text_of(tab, ".cups") == "3,832 | 6,429"
  tab.click("Streets")
  expect text_of(tab, ".when")
    == "open 09:50 | Reopen | Reopen | Reopen | Reopen | Reopen | due 11:50 | due 12:08 | due 12:23"

  tab.click("Log")
  expect tab.texts(css(".log .order")) == [
    "Sent a van to Chapel",
    "Held the Blue wave 5 min",
    "Held the Green wave 5 min",
    "Brought the Green wave forward 5 min",
    "Reopened Harbor Parade",
    "Set the closing vehicle to Fast",
  ]
}

test "a search is saved and logged like any other order" {
  tab = open_saved_text(`{"minute": 490, "orders": [{"minute": 480, "order": {"search": 3}}]}`)
  tab.reload()
  tab.click("Log")
  expect text_of(tab, ".log .minute, .log .order") == "08:00 | Sent an aid team to search 15–20 km"
}
