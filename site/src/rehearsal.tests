import test_tabs { BrowserTab, becomes_true, css }
import ./helpers { clock, open_at, open_mild_at, text_of }

with test_tabs

// Lets the clock run until it stops or the day ends, and says when that was and what's advised.
fn next_stop(tab: BrowserTab) -> Text {
  expect becomes_true(60s, () => not tab.is_visible("Pause"))
  "{clock(tab)} {text_of(tab, ".advice strong")}"
}

// Takes all the advice at each stop, until one at `time` or later. Returns the stops on the way.
fn follow_advice_until(tab: BrowserTab, time: Str) -> List<Text> {
  var stops = List<Text>()
  loop {
    stops.push(next_stop(tab))
    if clock(tab) >= time { return stops }
    while tab.count(css(".advice button")) > 0 {
      tab.click(css(".advice:nth-child(1 of .advice) button"))
    }

    if tab.is_visible("Run") { tab.click("Run") }
  }
}

fn hand_over_and_take_back(tab: BrowserTab) {
  for habit in ["Decide for me", "Wait for me"] { tab.type("When there's a decision", habit) }
}

test "the clock stops for the next van, whoever sent the last" {
  set_time_limit(240s)
  tab = open_at(8 * 60)
  for button in ["20 min/s", "Run"] { tab.click(button) }
  expect follow_advice_until(tab, "09:28").last() == "09:28 Brewery runs dry by 10:39"
  if each(true, false) { hand_over_and_take_back(tab) } else { tab.click("Send van") }

  stops = follow_advice_until(tab, "10:18")
  expect stops.map(stop => stop[..5]) == ["09:53", "10:07", "10:08", "10:18"]
  expect stops.last() == "10:18 Brewery runs dry by 10:59"

  _ = follow_advice_until(tab, "15:19")
  tab.click("Reopen street")
  expect text_of(tab, ".figure") == "628 | 9 of 9 | 5,492 | 306 | 20 | 58 | 2 h 12 | 20"
  expect tab.has_text(css(".sat-down"), "56 picked up by aid teams")
}

test "the clock stops for the next search after one that was handed over" {
  set_time_limit(240s)
  tab = open_mild_at(8 * 60)
  for button in ["20 min/s", "Run"] { tab.click(button) }
  _ = follow_advice_until(tab, "12:25")
  expect clock(tab) == "12:25"
  hand_over_and_take_back(tab)
  expect follow_advice_until(tab, "13:49")
    == ["13:10 Cliff Road can reopen", "13:38 Search 30–35 km", "13:49 Search 40 km–Finish"]
}

// The runner turns up at the next mat, so this search is advised at 09:52 alone.
test "advice that's there when the clock is told to wait stops it in that minute" {
  set_time_limit(120s)
  tab = open_mild_at(9 * 60 + 51)
  tab.type("When there's a decision", "Keep running")
  for button in ["Reopen street", "2 min/s", "Run"] { tab.click(button) }
  expect becomes_true(2s, () => clock(tab) == "09:52")
  tab.type("When there's a decision", "Wait for me")
  expect next_stop(tab) == "09:52 Search 10–15 km"
}

test "advice that an order brings up stops the clock in that minute" {
  set_time_limit(120s)
  tab = open_mild_at(9 * 60 + 13)
  for button in ["Streets", "Run", "Hold"] { tab.click(button) }
  expect next_stop(tab) == "09:13 Search Start–5 km"
}
