import test_tabs { css }
import ../helpers { is_uncut, open_at, order_at, run_to, text_of }

with test_tabs

test "a search is advised after the vans and streets, and says for how many" {
  set_time_limit(120s)
  tab = open_at("10:34")
  expect tab.texts(css(".advice button"))
    == ["Send van", "Reopen street", "Reopen street", "Send team"]
  expect text_of(tab, ".advice:last-child p")
    == "Search 15–20 km 3 runners have likely stopped there."
}

test "reminders keep course order, between a van and a search, and count as items" {
  set_time_limit(120s)
  tab = open_at("11:40")
  expect tab.texts(css(".advice strong")) == [
    "Observatory is running dry now",
    "Harbor Parade is 1 h 55 late",
    "Ropewalk is 1 h 15 late",
    "Chapel Hill is 30 min late",
    "North Bridge can reopen",
    "Search 20–25 km",
  ]
  expect text_of(tab, ".more") == "Show 4 more"

  tab.type("When there's a decision", "Keep running")
  run_to(tab, "11:45")
  expect tab.count(css(".advice")) == 6
  expect text_of(tab, ".advice:nth-child(5) strong") == "North Bridge is promised in 10 min"
}

test "a leg that the closing vehicle will finish first is advised only once that's held" {
  set_time_limit(120s)
  tab = open_at("09:13", morning: :mild)
  expect tab.count(css(".advice")) == 0
  tab.click("Runners")
  expect tab.is_enabled("Search Start–5 km") and tab.texts(css(".legs .stopped"))[0] == "1"
  tab.click("Streets")
  tab.click("Hold")
  expect text_of(tab, ".advice strong") == "Search Start–5 km"
}

test "the heat warning goes with the last gun" {
  (holds, before, gun) = each((0, "08:44", "08:45"), (1, "08:49", "08:50"))
  tab = open_at(before, orders: List.filled(holds, order_at("07:50", :delay(:gold))))
  tab.type("When there's a decision", "Keep running")
  expect tab.count(css(".heat-warning")) == 1
  run_to(tab, gun)
  expect tab.count(css(".heat-warning")) == 0
}

test "the mild morning has no heat warning" {
  tab = open_at("08:15", morning: :mild)
  expect tab.is_visible(css(".decisions")) and tab.count(css(".heat-warning")) == 0
}

test "the heat warning counts as one of the box's items" {
  set_time_limit(120s)
  tab = open_at("09:15", orders: List.filled(12, order_at("07:50", :delay(:gold))))
  expect tab.count(css(".heat-warning")) == 1 and tab.count(css(".advice")) == 2
  expect tab.is_visible("Show 1 more")
}

test "the box says how many items it cuts off, and opens out to show them" {
  set_time_limit(120s)
  tab = open_at("10:34")
  tab.resize(each(1440, 800), 900)
  expect tab.count(css(".advice")) == 4 and not is_uncut(tab, 4)
  tab.click("Show 2 more")
  expect is_uncut(tab, 4)
  tab.click("Show fewer")

  tab.click(css(".advice:nth-child(2) button"))
  expect text_of(tab, ".more") == "Show 1 more"
  tab.click(css(".advice:nth-child(2) button"))
  expect tab.count(css(".advice")) == 2 and tab.count(css(".more")) == 0 and is_uncut(tab, 2)
}

test "on a phone, the box cuts nothing off" {
  set_time_limit(120s)
  tab = open_at("10:34")
  tab.resize(390, 800)
  expect tab.count(css(".advice")) == 4 and is_uncut(tab, 4) and not tab.is_visible("Show 2 more")
}

test "a button that has the focus keeps it only while its item is of the same kind" {
  set_time_limit(120s)
  tab = open_at("10:34")
  tab.click("Log")
  tab.focus("Send van")
  for _ in 0..4 { tab.press("enter") }
  expect tab.texts(css(".log .order")).map(order => order[..10]) == List.filled(3, "Sent a van")
  expect tab.texts(css(".advice button"))[0] == "Reopen street"
  expect tab.is_focused(css(".decisions"))
}
