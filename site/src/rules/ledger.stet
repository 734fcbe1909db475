// All that the console has heard about each runner: mat reads, and reports of withdrawals. These
// can come late, twice or out of order, and a read may never come.
import ./clock { Second }
import ./course { Mat, finish_mat, mat_count }

pub type Standing = not_started | unaccounted | finished | withdrawn

// One runner's record, with a place for each mat's read.
pub type Track { pub readonly reads: List<Second?>, pub readonly has_withdrawn: Bool = false }
  claim @reads.size == mat_count

pub data Sighting { mat: Mat, second: Second }

pub fn Track.new() -> Track { Track { reads: List.filled(mat_count, none) } }

pub fn Track.was_read_at(self, mat: Mat) -> Bool { @reads[mat] is not none }

// The read that's furthest along the course, whichever was heard last.
pub fn Track.last_seen(self) -> Sighting? { @seen_before(mat_count) }

// The furthest read at a mat that's before `limit`.
pub fn Track.seen_before(self, limit: Int) -> Sighting? {
  require 0 <= limit <= mat_count
  claim match result {
    some(seen) => seen.mat < limit
      and @reads[seen.mat] == some(seen.second)
      and every mat in seen.mat + 1..limit { @reads[mat] is none }
    none => every mat in 0..limit { @reads[mat] is none }
  }

  for mat in reverse 0..limit {
    if @reads[mat] is some(second) { return Sighting { mat, second } }
  }

  none
}

// The start mat misses runners too, so any word of a runner makes them a starter.
pub fn Track.has_started(self) -> Bool {
  claim result == (@has_withdrawn or any mat in 0..mat_count { @reads[mat] is not none })

  @has_withdrawn or @last_seen() is not none
}

// A read at the finish outweighs a report of a withdrawal.
pub fn Track.standing(self) -> Standing {
  claim (result == :finished) == (@reads[finish_mat] is not none)
  claim (result == :withdrawn) == (@has_withdrawn and @reads[finish_mat] is none)
  claim (result == :not_started) == (not @has_withdrawn and every read in @reads { read is none })

  if @was_read_at(finish_mat) { return :finished }
  if @has_withdrawn { return :withdrawn }
  if @last_seen() is none { :not_started } else { :unaccounted }
}

// A runner is known by their place in `tracks`.
pub type Ledger { pub readonly tracks: List<Track> }

// No read has been lost or altered, and no withdrawal has been forgotten.
pub spec fn Ledger.can_follow(self, earlier: Ledger) -> Bool {
  @tracks.size == earlier.tracks.size and every i, track in earlier.tracks {
    (@tracks[i].has_withdrawn or not track.has_withdrawn) and every mat in 0..mat_count {
      track.reads[mat] is none or @tracks[i].reads[mat] == track.reads[mat]
    }
  }
}

pub fn Ledger.new(runners: Size) -> Ledger { Ledger { tracks: List.filled(runners, Track()) } }

// If a mat reads a runner twice, the first read stands.
pub fn Ledger.record_read(edit self, runner: Int, mat: Mat, second: Second) {
  require 0 <= runner < @tracks.size
  claim @tracks.size == old @tracks.size
  claim @tracks[runner].reads[mat] == some((old @tracks)[runner].reads[mat] else second)
  claim every i, track in old @tracks {
    @tracks[i].has_withdrawn == track.has_withdrawn and every other in 0..mat_count {
      (i == runner and other == mat) or @tracks[i].reads[other] == track.reads[other]
    }
  }

  if not @tracks[runner].was_read_at(mat) { @tracks[runner].reads[mat] = second }
}

pub fn Ledger.record_withdrawal(edit self, runner: Int) {
  require 0 <= runner < @tracks.size
  claim @tracks.size == old @tracks.size
  claim every i, track in old @tracks {
    @tracks[i].reads == track.reads
      and @tracks[i].has_withdrawn == (i == runner or track.has_withdrawn)
  }

  @tracks[runner].has_withdrawn = true
}

pub data Tally { starters: Int, finishers: Int, withdrawals: Int, unaccounted: Int }

// Each figure is counted by itself, and none is worked out from the others.
pub fn Ledger.tally(self) -> Tally {
  claim result.starters == result.finishers + result.withdrawals + result.unaccounted
  claim result.starters == @tracks.count(track => track.has_started())
  claim result.finishers == @tracks.count(track => track.reads[finish_mat] is not none)
  claim result.withdrawals
    == @tracks.count(track => track.has_withdrawn and track.reads[finish_mat] is none)

  var tally = Tally { starters: 0, finishers: 0, withdrawals: 0, unaccounted: 0 }
  for track in @tracks {
    if track.has_started() { tally.starters += 1 }
    match track.standing() {
      :finished => tally.finishers += 1
      :withdrawn => tally.withdrawals += 1
      :unaccounted => tally.unaccounted += 1
      :not_started => continue
    }
  }

  tally
}
