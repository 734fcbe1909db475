import test_tabs { css }
import ../helpers { attribute_of, open_console, race_at, run_to, text_of }

with test_tabs

// Reads "x y" as a point.
fn read_point(pair: Str) -> Point {
  numbers = pair.words().list().filter_map(word => word.to_float())
  point(numbers[0], numbers[1])
}

fn read_translation(transform: Str) -> Point {
  read_point(transform.replace("translate(", "").replace(")", ""))
}

test "the dots, a followed runner and the closing vehicle are drawn where they are" {
  set_time_limit(120s)
  tab = open_console()
  run_to(tab, "09:05")
  runners = race_at("09:05").truth().runners

  // The vehicle has gone 1,100 meters west from 330, and a kilometer is about 57 units.
  vehicle = read_translation(attribute_of(tab, ".closing-vehicle", "transform"))
  expect vehicle.distance_to(point(267.0, 440.0)) < 5.0

  // Gold left 20 minutes ago, so it's still in the southwest corner, and Red has long left that.
  for (wave, share_in_corner) in [("gold", 1), ("red", 0)] {
    path = attribute_of(tab, ".dots.wave-{wave}", "d")
    dots =
      path.replace("M", "").split_text("h0").list().filter(it => not it.is_empty()).map(read_point)
    expect dots.size > 450 and dots.count(dot => dot.y > 330.0) == dots.size * share_in_corner
  }

  tab.click("Runners")
  tab.type("Follow a bib", "1000")
  followed = read_translation(attribute_of(tab, ".followed", "transform"))
  expect followed.distance_to(on_course(F64(runners[999].meters))) < 15.0
}

test "a team is drawn from when it's sent until its search ends, where it has ridden to" {
  set_time_limit(120s)
  tab = open_console()
  tab.click("Runners")
  expect tab.count(css(".aid-team")) == 0
  tab.click("Search 40 km–Finish")
  tab.click("Search 5–10 km")
  expect text_of(tab, ".aid-team.on-its-way") == "1 | 2"

  // A frame may have carried the clock a part of a minute further.
  for (time, first, second) in [("07:55", 40_000, 5000), ("08:04", 41_000, 6000)] {
    run_to(tab, time)
    for (team, meters) in [("1", first), ("2", second)] {
      place = tab.attribute(css(".aid-team", text: team), "transform") else panic("no team {team}")
      expect read_translation(place).distance_to(on_course(F64(meters))) < 15.0
    }
  }

  run_to(tab, "08:08")
  expect text_of(tab, ".aid-team") == "1 | 2" and tab.count(css(".on-its-way")) == 0
  run_to(tab, "08:09")
  expect text_of(tab, ".aid-team") == "2"
}
