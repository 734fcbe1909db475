import test_tabs { css }
import ../helpers { open_at, open_console, run_to, text_of }

with test_tabs

test "holding a wave keeps it and those behind it in their pens" {
  tab = open_console()
  tab.click("Waves")
  expect tab.is_disabled("Bring Blue forward 5 min")
  for _ in 0..3 { tab.click("Hold Blue 5 min") }
  tab.click("Bring Blue forward 5 min")
  expect text_of(tab, ".gun strong") == "08:00 | 08:25 | 08:40 | 08:55"
  expect text_of(tab, ".vehicle-leaves") == "The closing vehicle is cleared to leave at 09:05."

  run_to(tab, "08:24")
  expect text_of(tab, ".gun small")
    == "gone | in 1 min, 10 min late | in 16 min, 10 min late | in 31 min, 10 min late"
  expect tab.count(css(".pen")) == 3 and tab.is_disabled("Bring Blue forward 5 min")
  expect tab.is_disabled("Hold Red 5 min") and tab.is_enabled("Hold Blue 5 min")

  run_to(tab, "08:25")
  expect tab.count(css(".pen")) == 2 and tab.is_disabled("Hold Blue 5 min")
}

test "no wave can be held once the delays add up to an hour" {
  tab = open_console()
  tab.click("Waves")
  for _ in 0..12 { tab.click("Hold Gold 5 min") }
  expect tab.is_disabled("Hold Gold 5 min") and tab.is_disabled("Hold Red 5 min")
  expect tab.has_text(
    css(".vehicle-leaves"),
    "09:55. At its present speed, 9 streets will reopen late.",
  )
}

test "a street that has already reopened isn't said to be going to reopen late" {
  set_time_limit(120s)
  tab = open_at("09:50")
  tab.click("Waves")
  expect tab.has_text(css(".vehicle-leaves"), "1 street will reopen late.")
  tab.click("Reopen street")
  expect text_of(tab, ".vehicle-leaves") == "The closing vehicle is cleared to leave at 08:55."
}
