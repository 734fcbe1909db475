import test_tabs { css, wait }
import ../helpers { answer_dialog, clock, open_console, run_to, text_of }

with test_tabs

test "going back undoes an order and all that followed, and the race then runs as it did" {
  tab = open_console()
  run_to(tab, "08:20")
  tab.click("Send a van to Ropery, 34 min away")
  as_it_was = text_of(tab, ".tally .count, .cups, .verdict")
  tab.click("Send a van to Chapel, 32 min away")
  run_to(tab, "08:40")
  tab.click("Waves")
  tab.click("Hold Gold 5 min")
  tab.click("Log")
  expect text_of(tab, ".log .minute") == "08:20 | 08:20 | 08:40"

  tab.click("Go back to before order 2")
  expect tab.is_visible("This takes back “Sent a van to Chapel”, and 1 later order.")
  answer_dialog(tab, "Go back")
  expect clock(tab) == "08:20" and text_of(tab, ".log .order") == "Sent a van to Ropery"
  tab.click("Water")
  expect text_of(tab, ".tally .count, .cups, .verdict") == as_it_was
}

test "the clock stands while the director is asked, and nothing is lost if they decline" {
  tab = open_console()
  run_to(tab, "08:00")
  tab.click("Send a van to Ropery, 34 min away")
  tab.click("Log")
  tab.click("Run")
  tab.click(each("Go back to before order 1", "Start over"))
  wait(5s)
  tab.press("escape")
  expect clock(tab) == "08:00" and text_of(tab, ".log .order") == "Sent a van to Ropery"
}

test "starting over clears the orders, and goes back to the briefing" {
  tab = open_console()
  run_to(tab, "08:05")
  tab.click("Send a van to Ropery, 34 min away")
  tab.click("Start over")
  answer_dialog(tab, "Start over")
  expect clock(tab) == "07:50" and tab.is_visible("Begin the rehearsal")
  expect tab.count(css(".vans .out")) == 0 and tab.count(css(".pen")) == 4
}
