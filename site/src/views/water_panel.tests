import test_tabs { css }
import ../helpers { attribute_of, open_at, open_console, race_at, run_to, text_of }
import ../rules/outlook { outlooks }

with test_tabs

const to_ropery = "Send a van to Ropery, 34 min away"
const to_guildhall = "Send a van to Guildhall, 10 min away"

test "every table will last until the forecast changes" {
  tab = open_console()
  expect text_of(tab, ".cups") == "7,000 | 7,500 | 8,000 | 8,500 | 9,000 | 9,000 | 9,000 | 9,000"
  expect tab.texts(css(".verdict strong")) == List.filled(8, "Will last")
  expect tab.texts(css(".verdict small")) == List.filled(8, "6,000 to come")

  run_to(tab, "08:10")
  expect tab.texts(css(".verdict strong")).all(words => words.starts_with("Dry by "))
  expect tab.texts(css(".gauge .words")) == tab.texts(css(".verdict strong"))
}

test "a van adds its load when it arrives, and can't be sent again until it's back" {
  tab = open_console()
  for _ in 0..2 { tab.click(to_ropery) }
  tab.click(to_guildhall)
  expect tab.is_disabled(to_guildhall)
  expect text_of(tab, ".depot.hint") == "The depot has 17 loads of 2,500 cups left."
  expect text_of(tab, ".vans small") == "ready 09:08 | ready 09:08 | ready 08:20"
  expect tab.texts(css(".verdict small"))[7] == "van due 08:00"

  run_to(tab, "07:59")
  expect tab.texts(css(".cups"))[7] == "9,000"
  run_to(tab, "08:00")
  expect tab.texts(css(".cups"))[7] == "11,500"
  expect tab.attribute(css(".van + .van + .van"), "transform")
    == tab.attribute(css(".at-guildhall"), "transform")
  run_to(tab, "08:19")
  expect tab.is_disabled(to_guildhall) and tab.count(css(".van.empty")) == 1
  run_to(tab, "08:20")
  expect tab.is_enabled(to_guildhall)
}

test "a table that's left alone drains as the real one does, reports dry, and is packed up" {
  tab = open_console()
  run_to(tab, "09:00")
  cups = tab.texts(css(".cups"))[0].replace(",", "").to_int() else 0
  expect (cups - race_at("09:00").truth().table_at(:ropery).cups).abs() < 100
  expect tab.attribute(css(".at-ropery .ring"), "stroke-dasharray") == "{cups / 70} 100"

  run_to(tab, "09:20")
  expect tab.texts(css(".verdict strong"))[0] == "Reports dry"
  run_to(tab, "09:32")
  expect tab.texts(css(".verdict strong"))[0] == "Packed up" and tab.is_disabled(to_ropery)
}

test "a table's figures and its little chart follow its outlook" {
  tab = open_console()
  run_to(tab, "08:20")
  tab.click(to_guildhall)
  desk = race_at("08:20").desk
  expect tab.texts(css(".verdict small"))[1] == "{outlooks(desk)[1].cups_short.with_commas()} short"

  // The van arrives 40 minutes after the console opened, and the chart has a point every three.
  charts = "tr:has([aria-label='{to_guildhall}'])"
  expect attribute_of(tab, "{charts} .level", "d").contains("L39 -9000L42 -11500")
  expect attribute_of(tab, "{charts} .present", "d") == "M30 0V-11500"
}

test "a table shows its estimated cups until it's packed up, and then no figure" {
  ropery = "tr:has([aria-label='{to_ropery}'])"
  tab = open_at("09:31")
  expect text_of(tab, "{ropery} .cups")
    == outlooks(race_at("09:31").desk)[0].cups_left.with_commas()

  run_to(tab, "09:32")
  expect text_of(tab, "{ropery} .stock") == "" and text_of(tab, "{ropery} .verdict") == "Packed up"
  expect tab.count(css(".cups")) == 7
}

test "the map shows no stock at a table that was packed up with cups to spare" {
  tab = open_at("09:31", morning: :mild)
  expect attribute_of(tab, ".at-ropery .ring", "stroke-dasharray") != "0 100"
  run_to(tab, "09:32")
  expect attribute_of(tab, ".at-ropery .ring", "stroke-dasharray") == "0 100"
}

test "a van shows its table until it has unloaded, and is then returning until it's ready" {
  tab = open_console()
  tab.click(to_guildhall)
  for (time, words) in [
    ("08:04", "Guildhall ready 08:20"),
    ("08:05", "Returning ready 08:20"),
    ("08:19", "Returning ready 08:20"),
    ("08:20", "Van 1 at the depot"),
  ] {
    run_to(tab, time)
    expect text_of(tab, ".vans li:first-child") == words
  }
}
