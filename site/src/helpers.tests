import test_tabs { BrowserTab, css, open_blank_tab, open_tab, wait }
import ./rules/race { Given, Plan, Race, replay }

// Begins a rehearsal and pauses it at 07:50. Its clock won't stop for decisions.
pub fn open_console() -> BrowserTab {
  tab = open_tab("/")
  tab.set_frame_rate(4)
  tab.click("Begin the rehearsal")
  tab.type("When there's a decision", "Keep running")
  tab.click("Pause")
  tab
}

// Opens the page in a browser where an earlier visit has left this text.
pub fn open_saved(text: Str) -> BrowserTab {
  tab = open_blank_tab()
  tab.set_frame_rate(4)
  tab.store(:local, "rehearsal", text)
  tab.visit("/")
  tab
}

// Opens the first hot morning at this minute, as if it had been saved with no orders given.
pub fn open_at(minute: Int) -> BrowserTab { open_saved("\{\"minute\": {minute}\}") }

pub fn open_mild_at(minute: Int) -> BrowserTab {
  open_saved("\{\"plan\": \{\"morning\": \"mild\", \"seed\": 1\}, \"minute\": {minute}\}")
}

pub fn text_of(tab: BrowserTab, selector: Str) -> Text { tab.texts(css(selector)).join(" | ") }

pub fn clock(tab: BrowserTab) -> Text { text_of(tab, ".clock") }

// Runs the clock up to this time, and pauses it there. It goes five minutes a frame while it can.
pub fn run_to(tab: BrowserTab, time: Str) {
  tab.click("20 min/s")
  tab.click("Run")
  wait_for_minute(tab, minute_of(time) - 5)
  tab.click("2 min/s")
  wait_for_minute(tab, minute_of(time))
  tab.click("Pause")
  expect clock(tab) == time
}

fn wait_for_minute(tab: BrowserTab, minute: Int) {
  for _ in 0..300 {
    if minute_of(clock(tab)) >= minute { return }
    wait(200ms)
  }
}

fn minute_of(time: Str) -> Int {
  (time[..2].to_int() else panic("no hour")) * 60 + (time[3..].to_int() else panic("no minute"))
}

// The race that the page opens with, played apart from the page.
pub fn race_at(minute: Int, orders: [Given] = []) -> Race {
  replay(Plan { morning: :hot, seed: 1 }, orders, minute)
}

pub fn attribute_of(tab: BrowserTab, selector: Str, name: Str) -> Text {
  tab.attribute(css(selector), name) else panic("{selector} has no {name}")
}
