import test_tabs { BrowserTab, css }
import ../helpers { open_console, race_at, run_to, text_of }

with test_tabs

fn splits(tab: BrowserTab) -> List<Text> { tab.texts(css("article dd")) }

test "a runner whom a mat missed is listed there, until the next mat sees them" {
  runners = race_at(470).truth().runners
  bib = 1
    + (runners.find_where(it => it.state == :waiting and it.unread_mats == [1])
      else panic("nobody is missed"))
  tab = open_console()
  tab.click("Runners")
  expect tab.is_visible("Nobody is missing.")

  run_to(tab, "08:32")
  tab.click("Follow bib {bib}")
  expect text_of(tab, ".standing").starts_with("Missing at 5 km, where they were due at 08:")
  expect splits(tab)[1..3] == ["missing", "–"] and tab.count(css(".followed")) == 0
  due = text_of(tab, ".standing").cut_last(':').1?.to_int() else 0
  expect tab.texts(css("tr:has([aria-label='Follow bib {bib}']) td"))
    == ["{bib}", name_of(bib - 1), "5 km", "{32 - due} min"]
  listed = tab.count(css(".missing-list .link"))
  expect text_of(tab, ".tally .missing") == "{listed} missing"

  run_to(tab, "08:45")
  expect not tab.is_visible("Follow bib {bib}") and tab.count(css(".followed")) == 1
  expect splits(tab)[1] == "unread" and splits(tab)[3].starts_with("~")
  expect splits(tab)[2] == exact_time(race_at(525).desk.ledger.tracks[bib - 1].reads[2] else 0)
}

test "a bib that nobody has is explained" {
  tab = open_console()
  tab.click("Runners")
  tab.type("Follow a bib", "6000")
  expect text_of(tab, ".standing") == "Not seen at any mat"
  tab.type("Follow a bib", each("6001", "0", "Ada"))
  expect tab.is_visible("Nobody has that bib. They run from 1 to 6000.") and splits(tab).is_empty()
}
