import test_tabs { css, open_tab, wait }
import ../helpers { clock, open_at, text_of }

with test_tabs

test "a rehearsal can be run from the keyboard" {
  tab = open_tab("/")
  tab.set_frame_rate(4)
  for key in ["a", "3", "p"] { tab.press(key) }
  wait(2s)
  expect clock(tab) == "08:10" and tab.count(css(".vans .out")) == 0
  tab.press("a")
  expect text_of(tab, ".vans .out small") == "ready 09:28"
}

test "typing a bib doesn't change the speed" {
  tab = open_tab("/")
  tab.click("Runners")
  tab.press_in("Follow a bib", "3")
  expect tab.attribute("5 min/s", "aria-pressed") == "true"
}

test "the clock stands while the help is open" {
  tab = open_tab("/")
  tab.set_frame_rate(4)
  tab.click("Run")
  wait(1s)
  tab.click("How it works")
  stopped_at = clock(tab)
  tab.press("p")
  wait(2s)
  tab.click("Close")
  expect clock(tab) == stopped_at and tab.is_visible("Run")
}

test "holding the key for advice sends one van" {
  tab = open_at("08:10")
  tab.key_down("a")
  for _ in 0..2 { tab.key_repeat("a") }
  tab.key_up("a")
  expect tab.count(css(".vans .out")) == 1
}

test "no shortcut does more for being held down" {
  set_time_limit(120s)
  key = commands[each(0..commands.size)].keys
  tab = open_at("08:10")
  tab.key_down(key)
  after_one_press = tab.screen()
  for _ in 0..2 {
    tab.key_repeat(key)
    expect tab.screen() == after_one_press
  }
}

test "the help covers the reminders, the aid teams and the marks" {
  tab = open_tab("/")
  tab.click("How it works")
  for words in [
    "“New”", "A reminder", "Aid teams", "four seats", "“Likely stopped”", "“Not found”",
  ] {
    expect tab.has_text(css(".help"), words)
  }
}
