// What the console makes of a runner who is missing, from the clock and the teams' reports.
import ./course { Leg }
import ./desk { Desk }
import ./survey { Missing, locate }

const likely_stopped_after = 45

pub table Mark   | label: Str {
  likely_stopped | "Likely stopped"
  not_found      | "Not found"
}

// A runner's leg ends at the mat where they're missing.
fn is_on(missing: Missing, leg: Leg) -> Bool { missing.mat == leg + 1 }

pub fn mark_of(desk: Desk, missing: Missing) -> Mark? {
  spec was_searched_for = any search in desk.teams.searches {
    search.leg == missing.mat - 1
      and search.sent >= missing.due
      and search.ends <= desk.now
      and search.aboard < 4
  }

  claim (result == some(:not_found)) == was_searched_for
  claim (result == some(:likely_stopped)) == (not was_searched_for and desk.now >= missing.due + 45)

  if desk.teams.searches.any(
    search => is_on(missing, search.leg)
      and search.sent >= missing.due
      and search.has_ended(desk.now)
      and not search.is_full()
  ) {
    return :not_found
  }

  if desk.now - missing.due >= likely_stopped_after { :likely_stopped } else { none }
}

pub fn likely_stopped(desk: Desk, missing: [Missing], leg: Leg) -> Int {
  claim result == missing.count(it => it.mat - 1 == leg and mark_of(desk, it) == :likely_stopped)

  missing.count(it => is_on(it, leg) and mark_of(desk, it) == :likely_stopped)
}

// Whatever the teams report, and whatever the mark, it takes news of a runner to unlist them.
pub proof fn no_mark_unlists_anyone(desk: Desk, unsearched: Desk, runner: Int) {
  require desk.differs_only_in_teams(unsearched)
  require 0 <= runner < desk.ledger.tracks.size
  claim if locate(desk, runner) returns card and locate(unsearched, runner) returns other {
    identical(card, other)
  }
}
