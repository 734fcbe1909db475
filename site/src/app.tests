import test_tabs { becomes_true, css, open_tab, wait }
import ./helpers { attribute_of, clock, open_console, race_at, run_to, text_of }

with test_tabs

test "the first rehearsal in README.md goes just as it says" {
  set_time_limit(240s)
  tab = open_tab("/")
  tab.set_frame_rate(4)
  expect clock(tab) == "07:50" and tab.attribute("Hot", "aria-pressed") == "true"
  tab.click("Begin the rehearsal")
  wait(10s)
  expect text_of(tab, ".clock, .decisions strong")
    == "08:10 | Heat warning: 31 °C by noon | Ropery runs dry by 09:13"

  tab.click("Send van")
  expect text_of(tab, ".vans li:first-child") == "Ropery ready 09:28"
  expect text_of(tab, ".advice strong") == "Chapel runs dry by 09:42"

  tab.type("When there's a decision", "Decide for me")
  for button in ["20 min/s", "Run"] { tab.click(button) }
  expect becomes_true(30s, () => tab.is_visible("Rehearse again"))
  expect text_of(tab, ".clock, .review h2")
    == "15:19 | 628 runners found a table dry, but every street reopened on time."
  expect tab.texts(css(".results :is(dt, dd)")).chunks(3).map(row => row.join(" | ")) == [
    "Times a table turned a runner away | 628 | 12,080 if you'd given no orders",
    "Streets on time | 9 of 9 | 9 reopened by 15:19",
    "Finishers, of 5,818 starters | 5,492 | 4,705 if you'd given no orders",
    "Known withdrawals | 306 | 25 by the closing vehicle",
    "Not accounted for | 20 | 20 went home without a word",
    "Sat down by the road | 58 | 56 picked up by aid teams, 2 by the closing vehicle, and 0 never reached",
    "Longest wait | 2 h 12 | 3 h 53 without your searches",
    "Waited over an hour | 20 | 52 without your searches",
  ]
}

test "a wave leaves its pen at its gun, and shows on the map" {
  tab = open_console()
  expect tab.count(css(".pen")) == 4 and tab.attribute(css(".dots.wave-red"), "d") == ""
  run_to(tab, "08:05")

  // About 1,430 of its 1,500 entrants came and were read at the start, and a dot is 3 of them.
  dots = attribute_of(tab, ".dots.wave-red", "d").bytes.count(byte => byte == 'M')
  expect 460 <= dots <= 495
  expect tab.count(css(".pen")) == 3 and tab.attribute(css(".dots.wave-blue"), "d") == ""
}

fn numbers_in(text: Str) -> List<Int> {
  text.replace(",", "").words().list().filter_map(word => word.to_int())
}

test "the tally balances, and agrees with the real runners" {
  set_time_limit(120s)
  tab = open_console()
  expect text_of(tab, ".tally .count") == "0 | 0 | 0 | 0"
  expect text_of(tab, ".tally dt")
    == "Starters | Finishers | Known withdrawals | Not yet accounted for"
  run_to(tab, "11:00")
  expect text_of(tab, ".weather strong, .weather small") == "30 °C | forecast high 31 °C"
  [starters, finishers, withdrawals, unaccounted] =
    numbers_in(text_of(tab, ".tally .count")) else panic("four figures")
  expect starters == finishers + withdrawals + unaccounted
  expect numbers_in(text_of(tab, ".tally .detail")).sum() == unaccounted

  // The desk hears of a few finishers and of many dropouts only later.
  runners = race_at("11:00").truth().runners
  expect starters == runners.count(runner => runner.state != :absent)
  expect 0 <= runners.count(runner => runner.state == :finished) - finishers <= 3
  expect 0 < withdrawals < runners.count(runner => runner.state is :withdrawn | :swept)
}

// The height of each bar in one of the chart's paths.
fn bars(path: Str) -> List<Int> {
  path.split('V').list().filter_map(part => part.strip_suffix("h500")?.to_int()).map(y => -y)
}

test "the chart shows the estimated crowd, and the real one on request" {
  tab = open_console()
  expect text_of(tab, ".thickest") == "Nobody is on the course."
  run_to(tab, "08:40")
  estimate = bars(attribute_of(tab, ".layer.wave-gold", "d"))
  expect estimate.sum() == numbers_in(text_of(tab, ".tally .detail"))[0]

  // Green left ten minutes ago, so it's the thickest, and has gone 1 to 1.5 km.
  expect estimate.max() == estimate[2] and bars(attribute_of(tab, ".layer.wave-blue", "d"))[2] == 0
  expect text_of(tab, ".thickest")
    == "Thickest at 1.0 km, with {estimate[2].with_commas()} in 500 m"

  expect tab.count(css(".truth")) == 0
  tab.click("Compare with the real runners")
  runners = race_at("08:40").truth().runners
  expect bars(attribute_of(tab, ".truth", "d"))[8]
    == runners.count(runner => runner.state == :running and 4000 <= runner.meters < 4500)
  tab.click("Compare with the real runners")
  expect tab.count(css(".truth")) == 0
}

test "an order that's given before the morning is chosen still stands" {
  tab = open_tab("/")
  tab.click("Send a van to Ropery, 34 min away")
  tab.click("Scorching")
  expect tab.count(css(".vans .out")) == 1
}

test "once the clock has moved, the morning can't be changed, and isn't given away until 08:10" {
  tab = open_console()
  expect tab.is_visible("Scorching")
  run_to(tab, "07:51")
  expect not tab.is_visible("Scorching")
  run_to(tab, "08:09")
  expect text_of(tab, ".weather small") == "forecast high 20 °C"
    and tab.count(css(".heat-warning")) == 0
  run_to(tab, "08:10")
  expect text_of(tab, ".weather small") == "forecast high 31 °C"
    and tab.count(css(".heat-warning")) == 1
}

test "every panel fits a phone" {
  set_time_limit(120s)
  tab = open_console()
  tab.resize(390, 800)
  run_to(tab, "08:35")
  for subject in ["Water", "Waves", "Streets", "Runners", "Log"] {
    tab.click(subject)
    expect not tab.overflows_horizontally(css("html"))
    expect not tab.overflows_horizontally(css("[role=tabpanel]"))
  }
}

test "nothing that's pressed at random breaks the page, or unbalances the tally" {
  set_time_limit(240s)
  tab = open_console()
  run_to(tab, each("07:55", "09:30"))
  for _ in 0..6 {
    tab.run_random_steps(10)
    if numbers_in(text_of(tab, ".tally .count"))
        is [starters, finishers, withdrawals, unaccounted] {
      expect starters == finishers + withdrawals + unaccounted
    }
  }
}
