// The console's estimate of each table's water, past and future. Nobody counts the cups, so this is
// worked out from when runners passed the mats on either side.
import ./clock { Minute, console_opens, day_ends }
import ./course { Station, finish_mat, mat_meters }
import ./desk { Desk }
import ./projection { project }
import ./weather { cups_a_runner }

const minutes_in_play = day_ends - console_opens

pub data Outlook {
  station: Station,
  cups_left: Int,
  runners_to_come: Int,
  // The first minute from now on in which the table will have less than runners want.
  dry_at: Minute?,
  // The cups that it will be short from now on, and how many of those a van sent now is in time
  // for.
  cups_short: Int,
  cups_savable: Int,
  // The stock at the start of each minute, from when the console opens until the table is packed
  // up.
  stock: List<Int>,
}

// There's one for each Station, in the same order. Vans that are on their way are counted.
pub fn outlooks(desk: Desk) -> List<Outlook> {
  passing = runners_passing(desk)
  Station.all.map(station => outlook(desk, station, passing[Int(station)]))
}

// For each table, how many runners pass in each minute since the console opened.
fn runners_passing(desk: Desk) -> List<List<Int>> {
  var passing = List.filled(Station.all.size, List.filled(minutes_in_play, 0))
  for runner, track in desk.ledger.tracks {
    seen_meters = mat_meters(track.last_seen()?.mat else 0)
    projection = project(desk, runner)
    for station in Station.all {
      minute = if station.meters <= seen_meters {
        passed_at(desk, runner, station)
      } else {
        (projection else break).reaches(station.meters).to_int_clamped()
      }

      if console_opens <= minute < day_ends { passing[Int(station)][minute - console_opens] += 1 }
    }
  }

  passing
}

// Shares out the time between the nearest reads before and after a table, by distance.
fn passed_at(desk: Desk, runner: Int, station: Station) -> Minute {
  var from_meters = 0, from_second = desk.schedule.gun(desk.entries[runner].wave) * 60
  for mat in 0..=finish_mat {
    second = desk.ledger.tracks[runner].reads[mat] else continue
    meters = mat_meters(mat)
    if meters >= station.meters {
      elapsed = (second - from_second) * (station.meters - from_meters) / (meters - from_meters)
      return (from_second + elapsed) / 60
    }

    (from_meters, from_second) = (meters, second)
  }

  panic("the runner has been read beyond this table")
}

// Runs the table's stock down minute by minute.
fn outlook(desk: Desk, station: Station, passing: [Int]) -> Outlook {
  var found = Outlook {
    station,
    cups_left: 0,
    runners_to_come: 0,
    dry_at: none,
    cups_short: 0,
    cups_savable: 0,
    stock: [],
  }

  var cups = station.opening_cups
  for minute in console_opens..min(desk.vehicle_reaches(station.meters) else day_ends, day_ends) {
    cups += desk.fleet.cups_arriving(station, minute)
    found.stock.push(cups)

    runners = passing[minute - console_opens]
    wanted = (F64(runners) * cups_a_runner(desk.forecast.celsius(minute))).round().to_int_clamped()
    if minute >= desk.now { found.note(minute, runners, max(wanted - cups, 0), desk.now) }
    cups = max(cups - wanted, 0)
  }

  found.cups_left = found.stock.get(desk.now - console_opens) else cups
  found
}

fn Outlook.note(edit self, minute: Minute, runners: Int, short: Int, now: Minute) {
  @runners_to_come += runners
  @cups_short += short
  if short > 0 and @dry_at is none { @dry_at = minute }
  if minute >= now + @station.drive { @cups_savable += short }
}
