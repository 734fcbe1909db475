// Where the console believes each runner is, and whom it lists as missing.
import ./clock { Minute, Second }
import ./course { Mat, Street, course_meters, finish_mat, mat_count, mat_meters }
import ./desk { Desk }
import ./ledger { Sighting, Track }
import ./projection { from_sighting }

// `speed` is in meters a minute.
pub data Placed { runner: Int, meters: Int, speed: F64 }

// The runner should have crossed `mat` by `due`. Either they're well overdue, or the closing
// vehicle has come in without them.
pub data Missing { runner: Int, mat: Mat, due: Minute, last_seen: Sighting }

pub type Whereabouts = off_course | placed(Placed) | missing(Missing)

// Neither this mat nor any later one has read the runner.
spec fn is_unseen_from(track: Track, mat: Mat) -> Bool {
  every later in mat..mat_count { track.reads[later] is none }
}

pub fn locate(desk: Desk, runner: Int) -> Whereabouts {
  require 0 <= runner < desk.ledger.tracks.size
  claim match result {
    :off_course => desk.ledger.tracks[runner].standing() != :unaccounted
    :placed(placed) =>
      placed.runner == runner and desk.ledger.tracks[runner].standing() == :unaccounted
    :missing(missing) => missing.runner == runner
      and desk.ledger.tracks[runner].standing() == :unaccounted
      and is_unseen_from(desk.ledger.tracks[runner], missing.mat)
      and missing.due <= desk.now
      and missing.last_seen.mat == missing.mat - 1
      and desk.ledger.tracks[runner].reads[missing.mat - 1] == some(missing.last_seen.second)
  }

  // Nobody is drawn behind a mat that has read them, or on a street that the vehicle has cleared.
  claim if result is :placed(placed) {
    desk.closure.vehicle_meters <= placed.meters <= course_meters and every mat: Mat {
      if desk.ledger.tracks[runner].reads[mat] is not none { mat_meters(mat) <= placed.meters }
    }
  }

  track = desk.ledger.tracks[runner]
  if track.standing() != :unaccounted { return :off_course }
  seen = track.last_seen() else panic("a runner who's unaccounted for has been seen")
  projection = from_sighting(desk, runner, seen)
  mat = seen.mat + 1
  due = projection.reaches(mat_meters(mat))
  now = F64(desk.now)
  if desk.closure.is_at_finish() or now > due + grace(due - projection.minute) {
    return :missing(Missing {
      runner,
      mat,
      due: min(due.to_int_clamped(), desk.now),
      last_seen: seen,
    })
  }

  // The closing vehicle would have picked them up if they were behind it.
  least = max(mat_meters(seen.mat), desk.closure.vehicle_meters)
  meters = projection.meters_at(now).to_int_clamped(least, course_meters)
  :placed(Placed { runner, meters, speed: 1.0 / projection.pace })
}

// How late a runner may be at the end of a leg before they're listed as missing.
fn grace(leg_minutes: F64) -> F64 { 3.0 + leg_minutes / 5.0 }

pub data Survey { placed: List<Placed> = [], missing: List<Missing> = [] }

pub fn survey(desk: Desk) -> Survey {
  // A runner who was seen at a mat is never listed as missing at that one or an earlier one.
  claim every missing in result.missing {
    is_unseen_from(desk.ledger.tracks[missing.runner], missing.mat)
  }

  // Nobody is lost between the two lists.
  claim result.placed.size + result.missing.size == desk.ledger.tally().unaccounted

  // Both lists say just what each runner's card does, so nobody is in both, or in one twice.
  spec cards = range_list(0, desk.ledger.tracks.size).map(runner => locate(desk, runner))
  claim identical(result.placed, cards.filter_map(card => if card is :placed(it) {
    some(it)
  } else {
    none
  }))

  claim result.missing
    == cards.filter_map(card => if card is :missing(it) { some(it) } else { none })

  var found = Survey {}
  for runner in 0..desk.ledger.tracks.size {
    invariant every missing in found.missing {
      0 <= missing.runner < runner
        and is_unseen_from(desk.ledger.tracks[missing.runner], missing.mat)
    }

    match locate(desk, runner) {
      :placed(placed) => found.placed.push(placed)
      :missing(missing) => found.missing.push(missing)
      :off_course => continue
    }
  }

  found
}

// A runner whom the estimate has at the finish line is still on the last street.
pub fn Survey.runners_on(self, street: Street) -> Int {
  @placed.count(it => street.from <= min(it.meters, course_meters - 1) < street.to)
}

// The console never shows a runner on a street that it offers, or that's open to traffic.
pub proof fn cleared_streets_are_shown_empty(desk: Desk, street: Street) {
  require desk.closure.offered().has(street) or desk.closure.is_open(street)
  claim survey(desk).runners_on(street) == 0
}

// When the closing vehicle is in, everyone who's still unaccounted for is in the missing list.
pub proof fn the_last_list_is_whole(desk: Desk) {
  require desk.closure.vehicle_meters == course_meters
  claim survey(desk).missing.size == desk.ledger.tally().unaccounted
}

// What a runner's card says about one mat.
pub type Passage = read(Second) | passed_unread | missing | expected(Minute) | unknown

pub fn passage(desk: Desk, runner: Int, mat: Mat) -> Passage {
  require 0 <= runner < desk.ledger.tracks.size
  claim if result == :missing { is_unseen_from(desk.ledger.tracks[runner], mat) }
  claim if is_unseen_from(desk.ledger.tracks[runner], mat) {
    (result == :missing) == (locate(desk, runner) is :missing(missing) and missing.mat == mat)
  }

  claim match desk.ledger.tracks[runner].reads[mat] {
    some(second) => result == :read(second)
    none => result is not :read(_)
      and (result == :passed_unread) == not is_unseen_from(desk.ledger.tracks[runner], mat)
  }

  track = desk.ledger.tracks[runner]
  if track.reads[mat] is some(second) { return :read(second) }
  seen = track.last_seen() else return :unknown
  if seen.mat > mat { return :passed_unread }

  match locate(desk, runner) {
    :missing(missing) if missing.mat == mat => :missing
    :placed(_) =>
      :expected(from_sighting(desk, runner, seen).reaches(mat_meters(mat)).to_int_clamped())
    else => :unknown
  }
}

// How many of these places are in each stretch of the course. The finish is in the last.
pub fn crowd_by_stretch(places: [Int], stretch_meters: Int) -> List<Int> {
  var counts = List.filled(course_meters / stretch_meters + 1, 0)
  for meters in places { counts[meters / stretch_meters] += 1 }
  counts
}
