// What the page's tests share. They give a time as the clock shows it, such as "09:45".
import json
import test_tabs { BrowserTab, css, open_blank_tab, open_tab, wait }
import ./rules/clock { Minute }
import ./rules/course { Street }
import ./rules/desk { Order }
import ./rules/race { Given, Plan, Race, replay }
import ./rules/weather { Morning }
import ./saving { Saved }

// Begins a rehearsal and pauses it at 07:50. Its clock won't stop for decisions.
pub fn open_console() -> BrowserTab {
  tab = open_tab("/")
  tab.set_frame_rate(4)
  tab.click("Begin the rehearsal")
  tab.type("When there's a decision", "Keep running")
  tab.click("Pause")
  tab
}

// Opens a rehearsal with the first field of runners, as if it had been saved at this time.
pub fn open_at(
  time: Str,
  morning: Morning = :hot,
  orders: [Given] = [],
  has_touch: Bool = false,
) -> BrowserTab {
  saved = Saved { plan: Plan { morning, seed: 1 }, orders: orders.list(), minute: minute_of(time) }
  open_saved_text(json.encode(saved), has_touch: has_touch)
}

// Opens the page in a browser where an earlier visit has left this text. It's for tests of the
// saved form itself.
pub fn open_saved_text(text: Str, has_touch: Bool = false) -> BrowserTab {
  tab = open_blank_tab()
  tab.set_frame_rate(4)
  if has_touch { tab.add_touch_screen() }
  tab.store(:local, "rehearsal", text)
  tab.visit("/")
  tab
}

// The race that `open_at` shows on the hot morning, played apart from the page.
pub fn race_at(time: Str, orders: [Given] = []) -> Race {
  replay(Plan { morning: :hot, seed: 1 }, orders, minute_of(time))
}

pub fn order_at(time: Str, order: Order) -> Given { Given { minute: minute_of(time), order } }

// The order that keeps the closing vehicle at the start.
pub fn vehicle_held() -> List<Given> { [order_at("07:50", :change_gear(:hold))] }

pub fn reopenings_at(time: Str) -> List<Given> {
  Street.all.map(street => order_at(time, :reopen(street)))
}

pub fn minute_of(time: Str) -> Minute {
  (time[..2].to_int() else panic("no hour")) * 60 + (time[3..].to_int() else panic("no minute"))
}

pub fn text_of(tab: BrowserTab, selector: Str) -> Text { tab.texts(css(selector)).join(" | ") }

pub fn attribute_of(tab: BrowserTab, selector: Str, name: Str) -> Text {
  tab.attribute(css(selector), name) else panic("{selector} has no {name}")
}

pub fn clock(tab: BrowserTab) -> Text { text_of(tab, ".clock") }

pub fn answer_dialog(tab: BrowserTab, button: Str) { tab.click(css("dialog button", text: button)) }

// Runs the clock up to this time, and pauses it there. It goes five minutes a frame while it can.
pub fn run_to(tab: BrowserTab, time: Str) {
  tab.click("20 min/s")
  tab.click("Run")
  wait_for_minute(tab, minute_of(time) - 5)
  tab.click("2 min/s")
  wait_for_minute(tab, minute_of(time))
  tab.click("Pause")
  expect clock(tab) == time
}

fn wait_for_minute(tab: BrowserTab, minute: Minute) {
  for _ in 0..300 {
    if minute_of(clock(tab)) >= minute { return }
    wait(200ms)
  }
}

// The Decisions box shows all of the item with this number, and its button for more covers none of
// it.
pub fn is_uncut(tab: BrowserTab, number: Int) -> Bool {
  list = tab.bounding_box(css(".decisions ul"))
  item = tab.bounding_box(css(".decisions li:nth-child({number})"))
  list.y - 1.0 <= item.y
    and item.y + item.height <= list.y + list.height + 1.0
    and not (tab.is_visible(css(".more")) and tab.bounding_box(css(".more")).overlaps(item))
}
