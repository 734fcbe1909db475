import test_tabs { BrowserTab, css, open_tab, wait }
import ./rules/race { Given, Plan, Race, replay }

// At these rates the clock moves a minute in each frame.
pub fn open_console() -> BrowserTab {
  tab = open_tab("/")
  tab.set_frame_rate(5)
  tab
}

pub fn text_of(tab: BrowserTab, selector: Str) -> Text { tab.texts(css(selector)).join(" | ") }

pub fn clock(tab: BrowserTab) -> Text { text_of(tab, ".clock") }

// Runs the clock up to this time, and pauses it there.
pub fn run_to(tab: BrowserTab, time: Str) {
  tab.click("Run")
  for _ in 0..2000 {
    if clock(tab) >= time { break }
    wait(100ms)
  }

  tab.click("Pause")
  expect clock(tab) == time
}

// The race that the page opens with, played apart from the page.
pub fn race_at(minute: Int, orders: [Given] = []) -> Race {
  replay(Plan { morning: :hot, seed: 1 }, orders, minute)
}

pub fn attribute_of(tab: BrowserTab, selector: Str, name: Str) -> Text {
  tab.attribute(css(selector), name) else panic("{selector} has no {name}")
}
