// The console's guess at how a runner will go on from where they were last read.
import ./course { Mat, mat_meters }
import ./desk { Desk }
import ./ledger { Sighting }
import ./waves { minutes_to_clear }
import ./weather { heat_stress }

// They were at `meters` at `minute`, and were taking `pace` minutes a meter. Each further meter
// lengthens their pace by the fraction `fade`.
pub data Projection { meters: F64, minute: F64, pace: F64, fade: F64 }

// The minute at which they'll reach a place that's ahead of them.
pub fn Projection.reaches(self, meters: Int) -> F64 {
  distance = F64(meters) - @meters
  @minute + @pace * distance * (1.0 + @fade * distance / 2.0)
}

// This is the inverse of `reaches`.
pub fn Projection.meters_at(self, minute: F64) -> F64 {
  unfaded = max(minute - @minute, 0.0) / @pace
  @meters + 2.0 * unfaded / (1.0 + (1.0 + 2.0 * @fade * unfaded).sqrt())
}

// It's none for a runner who has finished or withdrawn, or whose wave left without a sign of them.
pub fn project(desk: Desk, runner: Int) -> Projection? {
  track = desk.ledger.tracks[runner]
  if track.standing() is :finished | :withdrawn { return none }
  if track.last_seen() is some(seen) { return from_sighting(desk, runner, seen) }

  entry = desk.entries[runner]
  gun = desk.schedule.gun(entry.wave)
  if desk.now >= gun + minutes_to_clear { return none }
  minute = F64(gun) + F64(minutes_to_clear) / 2.0
  Projection { meters: 0.0, minute, pace: 1.0 / entry.speed, fade: fade_after(desk, gun) }
}

// The pace comes from the runner's last two reads. Until there are two, their entry form stands in.
pub fn from_sighting(desk: Desk, runner: Int, seen: Sighting) -> Projection {
  fade = fade_after(desk, seen.second / 60)
  var pace = 1.0 / desk.entries[runner].speed
  if desk.ledger.tracks[runner].seen_before(seen.mat) is some(earlier)
      and earlier.second < seen.second {
    leg = F64(mat_meters(seen.mat) - mat_meters(earlier.mat))

    // The leg's average is their pace at its middle, and they've faded since.
    pace = F64(seen.second - earlier.second) / 60.0 / leg * (1.0 + fade * leg / 2.0)
  }

  Projection { meters: F64(mat_meters(seen.mat)), minute: F64(seen.second) / 60.0, pace, fade }
}

// Once two mats have read a runner, one after the other, their entry form makes no difference.
pub proof fn two_reads_replace_the_entry_form(
  a: Desk,
  b: Desk,
  runner: Int,
  seen: Sighting,
  earlier: Mat,
) {
  require identical(a.ledger, b.ledger) and a.forecast == b.forecast
  require 0 <= runner < a.entries.size
    and earlier < seen.mat
    and a.ledger.tracks[runner].reads[earlier] is not none
  require every mat in 0..seen.mat {
    if a.ledger.tracks[runner].reads[mat] is some(second) { second < seen.second }
  }

  claim if from_sighting(a, runner, seen) returns first
      and from_sighting(b, runner, seen) returns second {
    identical(first, second)
  }
}

// A rule of thumb: pace lengthens by 0.2% a kilometer, and by more if the next hour will be hot.
fn fade_after(desk: Desk, minute: Int) -> F64 {
  (0.002 + 0.0008 * heat_stress(desk.forecast.celsius(minute + 60))) / 1000.0
}

test "a projection's times and places agree" (meters: u16) {
  projection = Projection { meters: 0.0, minute: 500.0, pace: 0.006, fade: 0.000008 }
  expect projection.meters_at(projection.reaches(meters)).is_near(F64(meters), 0.001)
}

// 10 km at 6 minutes each, with a pace that's 2% longer on average.
expect Projection { meters: 5000.0, minute: 500.0, pace: 0.006, fade: 0.000004 }.reaches(15_000)
  .is_near(561.2, 0.001)
