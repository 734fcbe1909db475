import test_tabs { BrowserTab, css, open_tab, wait }

// At these rates the clock moves a minute in each frame.
pub fn open_console() -> BrowserTab {
  tab = open_tab("/")
  tab.set_frame_rate(5)
  tab
}

pub fn text_of(tab: BrowserTab, selector: Str) -> Text { tab.texts(css(selector)).join(" | ") }

pub fn clock(tab: BrowserTab) -> Text { text_of(tab, ".clock") }

// Runs the clock up to this time, and pauses it there.
pub fn run_to(tab: BrowserTab, time: Str) {
  tab.click("Run")
  for _ in 0..2000 {
    if clock(tab) >= time { break }
    wait(100ms)
  }

  tab.click("Pause")
  expect clock(tab) == time
}
