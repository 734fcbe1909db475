import random
import test_tabs { BrowserTab, becomes_true, css, wait }
import ../helpers { clock, is_uncut, open_at, text_of, vehicle_held }

with test_tabs

test "the item that stops the clock is marked and shown, in its usual place" {
  set_time_limit(120s)
  tab = open_at("11:44")
  tab.resize(1440, 900)
  tab.click("Run")
  wait(1s)
  expect clock(tab) == "11:45" and tab.count(css(".advice")) == 6
  expect text_of(tab, ".advice:nth-child(5) :is(strong, button)")
    == "North Bridge is promised in 10 min | Reopen street"
  expect is_uncut(tab, 5)
  expect text_of(tab, ".new") == "New" and tab.count(css(".advice:nth-child(5) .new")) == 1

  tab.click(each("Run", css(".advice:nth-child(5) button")))
  expect tab.is_visible("Pause") and tab.count(css(".new")) == 0 and is_uncut(tab, 1)
}

test "the new item stays in view when a phone is turned on its side" {
  set_time_limit(120s)
  tab = open_at("11:44")
  tab.resize(390, 800)
  tab.click("Run")
  wait(1s)
  tab.resize(800, 390)
  wait(1s)
  expect is_uncut(tab, 5)
}

test "on a phone, an order from the panels doesn't scroll the page while the clock waits" {
  set_time_limit(120s)
  tab = open_at("11:44")
  tab.resize(390, 800)
  tab.click("Run")
  wait(1s)
  tab.scroll_by(css(".app > header"), 0.0, 5000.0)
  van = "Send a van to Guildhall, 10 min away"
  tab.hover(van)
  before = tab.bounding_box(van)
  expect not is_in_window(tab, 1, 800)
  tab.click(van)
  wait(1s)
  expect tab.count(css(".advice:first-child .new")) == 1
  expect (tab.bounding_box(van).y - before.y).abs() < before.height
}

test "the key for advice shows an item that's cut off, and takes it only at the next press" {
  set_time_limit(120s)
  tab = open_at("10:30", morning: :mild, orders: vehicle_held())
  tab.resize(1440, 900)
  tab.click("Log")
  expect text_of(tab, ".advice:nth-child(3) strong") == "Search Start–5 km" and not is_uncut(tab, 3)
  tab.press("a")
  expect tab.count(css(".log .order")) == 1 and is_uncut(tab, 3)
  tab.press("a")
  expect tab.texts(css(".log .order"))[1..] == ["Sent an aid team to search Start–5 km"]
}

// The number of the first item that has a match for the selector.
fn first_item_with(tab: BrowserTab, selector: Str) -> Int? {
  for number in 1..=tab.count(css(".decisions li")) {
    if tab.count(css(".decisions li:nth-child({number}) {selector}")) > 0 { return number }
  }

  none
}

fn is_in_window(tab: BrowserTab, number: Int, window_height: Int) -> Bool {
  bar = tab.bounding_box(css(".app > header"))
  item = tab.bounding_box(css(".decisions li:nth-child({number})"))
  item.y + 1.0 >= bar.y + bar.height and item.y + item.height <= F64(window_height) + 1.0
}

fn expect_new_item_shown(tab: BrowserTab) {
  first = first_item_with(tab, ".new")
  expect (first is not none) == tab.is_visible("The clock is waiting for you")
  if first is some(number) { expect is_uncut(tab, number) }
}

// The key either gives one order from an item that was in full view, or shows that item.
fn press_key_for_advice(tab: BrowserTab) {
  number = first_item_with(tab, ".primary") else return
  (was_uncut, orders) = (is_uncut(tab, number), tab.count(css(".log li")))
  tab.press("a")
  expect tab.count(css(".log li")) == orders + (if was_uncut { 1 } else { 0 })
  if was_uncut { expect_new_item_shown(tab) } else { expect is_uncut(tab, number) }
}

test "on any screen, each stop shows what it's for, and the key takes nothing that's cut off" {
  set_time_limit(240s)
  (width, height) = each((1440, 900), (520, 900), (700, 400), (390, 800))
  tab = if each(true, false) {
    open_at("11:20")
  } else {
    open_at("10:30", morning: :mild, orders: vehicle_held())
  }

  tab.resize(width, height)
  for button in ["Log", "20 min/s"] { tab.click(button) }
  var rng = random.new(width)
  for _ in 0..6 {
    if tab.is_visible("Run") { tab.press("p") }
    expect becomes_true(10s, () => tab.is_visible("The clock is waiting for you"))
    expect_new_item_shown(tab)
    expect is_in_window(tab, first_item_with(tab, ".new") else panic("nothing is new"), height)

    if rng.below(3) == 0 and tab.is_visible(css(".more")) {
      tab.click(css(".more"))
      expect_new_item_shown(tab)
    }

    for _ in 0..rng.below(4) { press_key_for_advice(tab) }
  }
}
