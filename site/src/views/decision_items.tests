import test_tabs { css }
import ../helpers { open_at, run_to, text_of, vehicle_held }

with test_tabs

test "the heat warning gives the forecast, and opens Waves" {
  tab = open_at("08:10")
  expect tab.is_visible("Heat warning: 31 °C by noon")
  tab.click("See waves")
  expect tab.is_enabled("Hold Blue 5 min")
}

test "a van's advice is amber while the van would be in time, and then red" {
  set_time_limit(120s)
  (time, arrives, tone) = each(("09:56", "10:18", "caution"), ("09:57", "10:19", "trouble"))
  tab = open_at(time, morning: :warm)
  expect text_of(tab, ".decisions li:first-child.tone-{tone} p")
    == "Tannery runs dry by 10:18 A van sent now arrives at {arrives}."
  expect tab.count(css(".advice.tone-caution.tone-trouble")) == 0
}

test "a reminder counts down in amber, and then up in red" {
  set_time_limit(120s)
  tab = open_at("09:34", morning: :mild)
  tab.type("When there's a decision", "Keep running")
  expect text_of(tab, ".advice.tone-clear strong") == "Harbor Parade can reopen"
  expect tab.count(css(".advice")) == 1
  for (time, tone, words) in [
    ("09:35", "caution", "is promised in 10 min"),
    ("09:44", "caution", "is promised in 1 min"),
    ("09:45", "caution", "is promised now"),
    ("09:46", "trouble", "is 1 min late"),
  ] {
    run_to(tab, time)
    expect text_of(tab, ".advice strong, .advice button") == "Harbor Parade {words} | Reopen street"
    expect tab.count(css(".advice.tone-{tone}")) == 1
    expect tab.count(css(".advice.tone-caution.tone-trouble")) == 0
  }
}

test "a street that the closing vehicle hasn't driven has its reminder, but isn't offered" {
  set_time_limit(120s)
  tab = open_at("09:45", morning: :mild, orders: vehicle_held())
  expect text_of(tab, ".reminder")
    == "Harbor Parade is promised now It can't reopen while the closing vehicle is on hold."
  tab.click("Streets")
  tab.click("Fast")
  tab.type("When there's a decision", "Keep running")
  run_to(tab, "09:58")
  expect text_of(tab, ".reminder p")
    == "Harbor Parade is 13 min late It can't reopen until the closing vehicle clears it, at 09:59."
  expect not tab.is_visible("Reopen street")

  run_to(tab, "09:59")
  expect text_of(tab, ".reminder p")
    == "Harbor Parade is 14 min late It's clear, and promised by 09:45."
  tab.click("Reopen street")
  expect tab.count(css(".reminder")) == 0 and tab.count(css(".curb.open")) == 1
}
