import test_tabs { BrowserTab, css }
import ../helpers { open_at, open_console, text_of }

with test_tabs

// The headings and the first row are inside the window and their panel, and clear of the top bar.
fn is_top_of_list_in_view(tab: BrowserTab, window_height: Int) -> Bool {
  bar = tab.bounding_box(css(".app > header"))
  panel = tab.bounding_box(css("[role=tabpanel]"))
  headings = tab.bounding_box(css(".missing-list thead"))
  row = tab.bounding_box(css(".missing-list tr:has([aria-label='Follow bib 2137'])"))
  headings.y + 1.0 >= max(max(bar.y + bar.height, panel.y), 0.0)
    and row.y + row.height <= min(panel.y + panel.height, F64(window_height))
}

test "the count of the missing opens Runners at the top of their list" {
  set_time_limit(240s)
  (width, height, has_touch) =
    each((1440, 900, false), (390, 800, false), (360, 800, true), (700, 400, true))
  tab = open_at("11:40", has_touch: has_touch)
  tab.resize(width, height)
  tab.click("Runners")
  expect not is_top_of_list_in_view(tab, height)

  tab.click("Water")
  tab.click("93 missing")
  expect tab.attribute("Runners", "aria-selected") == "true" and tab.is_focused(css("#missing"))
  expect is_top_of_list_in_view(tab, height)

  tab.click("Next page")
  expect not tab.is_visible("Follow bib 2137")
  tab.click("93 missing")
  expect is_top_of_list_in_view(tab, height)
}

test "the list keeps its order when it's turned back to its top" {
  set_time_limit(120s)
  tab = open_at("11:40")
  tab.click("Runners")
  tab.click("Bib")
  first_page = text_of(tab, ".missing-list .link")
  tab.click("Next page")
  tab.click("93 missing")
  expect text_of(tab, ".missing-list .link") == first_page
}

test "the count opens the list when nobody is missing, too" {
  tab = open_console()
  tab.click("0 missing")
  expect tab.is_visible("Nobody is missing.")
}
