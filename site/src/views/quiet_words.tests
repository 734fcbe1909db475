import test_tabs { css }
import ../helpers { minute_of, open_at, order_at, reopenings_at, text_of, vehicle_held }
import ../rules/race { Given }

with test_tabs

test "the quiet box says when the water should last, and which street will be clear next" {
  tab = open_at("09:27", morning: :mild)
  tab.click("Reopen street")
  expect text_of(tab, ".reason") == "Nothing needs you. The water should last."
  expect text_of(tab, ".coming") == "Ropewalk will be clear at 10:08."
}

test "the quiet box says when the closing vehicle is on hold" {
  tab = open_at("09:00", morning: :mild, orders: vehicle_held())
  expect text_of(tab, ".reason") == "Nothing needs you. The water should last."
  expect text_of(tab, ".coming") == "The closing vehicle is on hold."
}

test "the quiet box says when every van is out, and which wave starts next" {
  tab = open_at("08:10")
  for _ in 0..3 { tab.click("Send van") }
  expect text_of(tab, ".reason") == "Every van is out. The next is ready at 09:24."
  expect text_of(tab, ".coming") == "The Blue wave starts at 08:15."
}

test "the quiet box says when it's too late for a van" {
  set_time_limit(120s)
  tab = open_at("14:30", morning: :warm)
  for _ in 0..7 {
    tab.click(css(".advice:first-child button", text: "Reopen street"))
  }

  expect text_of(tab, ".advice strong") == "Search 40 km–Finish"
  tab.click("Send team")
  expect text_of(tab, ".reason") == "Water is short, but a van would make little difference now."
  expect text_of(tab, ".coming") == "Old Bridge will be clear at 14:45."
}

test "the quiet box says when the depot is empty" {
  set_time_limit(120s)
  vans = List.filled_by(20, i => Given {
    minute: minute_of("07:50") + i * 10,
    order: :send_van(:guildhall),
  })

  // With every team out, no search is advised either.
  searches = List.filled_by(3, i => order_at("11:00", :search(3 + i)))
  tab = open_at("11:00", orders: vans + reopenings_at("11:00") + searches)
  expect text_of(tab, ".reason") == "Water is short, and the depot is empty."
}
