import test_tabs { BrowserTab, css }
import ../helpers { answer_dialog, clock, open_at, order_at, run_to, text_of }

with test_tabs

fn open_runners(time: Str) -> BrowserTab {
  tab = open_at(time)
  tab.type("When there's a decision", "Keep running")
  tab.click("Runners")
  tab
}

fn result_of(tab: BrowserTab, leg: Str) -> Text {
  text_of(tab, "tr:has([aria-label='Search {leg}']) .result")
}

test "a search is followed from start to end, across a reload, and can be taken back" {
  set_time_limit(120s)
  tab = open_runners("09:40")
  expect text_of(tab, ".doing") == "Free | Free | Free"
  tab.click("Search 15–20 km")
  expect text_of(tab, ".doing") == "Going to 15–20 km, due 09:50 | Free | Free"
  run_to(tab, "10:00")

  tab.reload()
  tab.type("When there's a decision", "Keep running")
  tab.click("Runners")
  expect tab.texts(css(".doing"))[0] == "Searching 15–20 km, 2 aboard"
  expect result_of(tab, "15–20 km") == "–"
  run_to(tab, "10:06")
  expect text_of(tab, ".tally .count") == "5,818 | 0 | 20 | 5,798"
  expect tab.texts(css(".doing"))[0] == "Returning, free at 10:16"
  expect result_of(tab, "15–20 km") == "Picked up 4 full at 10:06"
  run_to(tab, "10:16")
  expect text_of(tab, ".doing") == "Free | Free | Free"

  // The result stands until the next search has one.
  tab.click("Search 15–20 km")
  expect result_of(tab, "15–20 km") == "Picked up 4 full at 10:06"

  tab.click("Log")
  tab.click("Go back to before order 1")
  answer_dialog(tab, "Go back")
  expect clock(tab) == "09:40"
  run_to(tab, "10:06")
  expect tab.texts(css(".tally .count"))[2] == "16"
}

test "a leg's button is off while its search would be refused" {
  tab = open_runners("08:00")
  tab.click("Search 40 km–Finish")
  expect tab.is_disabled("Search 40 km–Finish")
  tab.click("Search Start–5 km")
  tab.click("Search 5–10 km")
  expect tab.texts(css(".legs button"))[..3] == ["Team 2", "Team 3", "Search"]
  run_to(tab, "08:28")
  expect tab.is_disabled("Search 10–15 km")
  expect result_of(tab, "40 km–Finish") == "Found nobody ended at 08:19"
  run_to(tab, "08:29")
  expect tab.is_enabled("Search 10–15 km")
}

test "a leg that the closing vehicle has driven keeps its count, but can't be searched" {
  set_time_limit(120s)
  tab = open_runners("09:40")
  expect tab.is_enabled("Search Start–5 km")
  run_to(tab, "09:41")
  expect tab.is_disabled("Search Start–5 km") and tab.texts(css(".legs button"))[0] == "Cleared"
  run_to(tab, "10:07")
  expect text_of(tab, ".stopped") == "1 | 0 | 0 | 1 | 0 | 0 | 0 | 0 | 0"
}

test "on a phone, the legs' buttons and the marks are in view" {
  set_time_limit(120s)

  // A touch screen gets larger text.
  tab = open_at("13:00", orders: [order_at("10:28", :search(2))], has_touch: true)
  tab.resize(each(360, 390), 800)
  tab.click("Runners")
  expect tab.is_visible("Found nobody") and tab.texts(css(".mark")).has("Likely stopped")
  for part in ["html", "[role=tabpanel]", ".teams", ".legs", ".missing-list"] {
    expect not tab.overflows_horizontally(css(part))
  }
}
