// The Port Alder Marathon's course. Every place on it is given in meters from the start line.
import ./clock { Minute }

pub const course_meters = 42_195

pub const mat_count = 10
pub type Mat = Int where 0 <= it < mat_count
pub const finish_mat: Mat = mat_count - 1

// There's a timing mat at the start, at every 5 km, and at the finish.
pub fn mat_meters(mat: Mat) -> Int {
  if mat == finish_mat { course_meters } else { mat * 5000 }
}

pub fn mat_label(mat: Mat) -> Text {
  if mat == 0 { "Start" } else if mat == finish_mat { "Finish" } else { "{mat * 5} km" }
}

// The road from the mat with this number up to, but not including, the next.
pub const leg_count = mat_count - 1
pub type Leg = Int where 0 <= it < leg_count

pub fn leg_label(leg: Leg) -> Text {
  shares_unit = 0 < leg < finish_mat - 1
  "{if shares_unit { "{leg * 5}" } else { mat_label(leg) }}–{mat_label(leg + 1)}"
}

// A water table. `drive` is the minutes that a van takes to reach it from the depot.
pub table Station | label: Str    | meters: Int | opening_cups: Int | drive: Int {
  ropery          | "Ropery"      | 4000        | 7000              | 34
  chapel          | "Chapel"      | 9000        | 7500              | 32
  tannery         | "Tannery"     | 14_000      | 8000              | 22
  brewery         | "Brewery"     | 19_000      | 8500              | 26
  observatory     | "Observatory" | 24_000      | 9000              | 32
  lighthouse      | "Lighthouse"  | 29_000      | 9000              | 28
  fish_market     | "Fish Market" | 33_000      | 9000              | 20
  guildhall       | "Guildhall"   | 38_000      | 9000              | 10
}

// `promised` is when the city has been told that the street will be open again.
pub table Street | label: Str      | from: Int | to: Int       | promised: Minute {
  harbor         | "Harbor Parade" | 0         | 3500          | 9 * 60 + 45
  ropewalk       | "Ropewalk"      | 3500      | 8000          | 10 * 60 + 25
  chapel         | "Chapel Hill"   | 8000      | 13_000        | 11 * 60 + 10
  north_bridge   | "North Bridge"  | 13_000    | 18_000        | 11 * 60 + 55
  park           | "Park Drive"    | 18_000    | 23_000        | 12 * 60 + 40
  cliff          | "Cliff Road"    | 23_000    | 28_000        | 13 * 60 + 25
  esplanade      | "The Esplanade" | 28_000    | 34_000        | 14 * 60 + 20
  old_bridge     | "Old Bridge"    | 34_000    | 38_500        | 15 * 60
  high           | "High Street"   | 38_500    | course_meters | 15 * 60 + 35
}

// Rounds down, so that nothing is shown as past a place that it hasn't reached.
pub fn kilometers(meters: Int) -> Text { "{meters / 1000}.{meters % 1000 / 100} km" }

expect kilometers(3499) == "3.4 km" and kilometers(course_meters) == "42.1 km"

expect List.filled_by(mat_count, mat => mat_meters(mat))
  == [0, 5000, 10_000, 15_000, 20_000, 25_000, 30_000, 35_000, 40_000, 42_195]

expect mat_label(0) == "Start" and mat_label(8) == "40 km" and mat_label(9) == "Finish"

expect [leg_label(0), leg_label(1), leg_label(7), leg_label(8)]
  == ["Start–5 km", "5–10 km", "35–40 km", "40 km–Finish"]

test "the streets cover the course from end to end" {
  var reached = 0
  for street in Street.all {
    expect street.from == reached and street.to > street.from
    reached = street.to
  }

  expect reached == course_meters
}

test "the water tables are listed in the order that runners reach them" {
  expect Station.all.is_sorted_by(station => station.meters)
}
