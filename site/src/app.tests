import test_tabs { css, wait }
import ./helpers { clock, open_console, run_to, text_of }

with test_tabs

test "the clock runs at the speed that's chosen, and stands while it's paused" {
  tab = open_console()
  wait(5s)
  expect clock(tab) == "07:50"

  run_to(tab, "07:51")
  tab.click("2 min/s")
  tab.click("Run")
  wait(4300ms)
  tab.click("Pause")
  wait(5s)
  expect clock(tab) == "07:59"
}

test "a wave leaves its pen at its gun, and shows on the map" {
  tab = open_console()
  expect tab.count(css(".pen")) == 4 and tab.attribute(css(".dots.wave-red"), "d") == ""
  run_to(tab, "08:05")

  // About 1,430 of its 1,500 entrants came and were read at the start, and a dot is 3 of them.
  dots = (tab.attribute(css(".dots.wave-red"), "d") else "").bytes.count(byte => byte == 'M')
  expect 460 <= dots <= 495
  expect tab.count(css(".pen")) == 3 and tab.attribute(css(".dots.wave-blue"), "d") == ""
}
