// The aid teams, as the desk knows them. The list of searches is all that's stored.
import ./clock { Minute }
import ./course { Leg, mat_meters }

pub const team_count = 3
pub type Team = Int where 0 <= it < team_count

pub const seats = 4
pub const meters_a_minute = 250

// The minutes that a team takes to reach its leg, and to be free again after its search.
const transfer = 10

// `ends` is when the team will reach the next mat, unless it has filled its seats sooner.
pub data Search { team: Team, leg: Leg, sent: Minute, ends: Minute, aboard: Int = 0 }

// When the team is at the leg's first mat.
pub fn Search.starts(self) -> Minute { @sent + transfer }

pub fn Search.has_ended(self, now: Minute) -> Bool { @ends <= now }

pub fn Search.frees_team(self) -> Minute { @ends + transfer }

pub fn Search.is_full(self) -> Bool { @aboard == seats }

// Whether the team was riding in the minute that ended at `now`.
pub fn Search.has_just_ridden(self, now: Minute) -> Bool { @starts() < now <= @ends }

// Where the team is at a minute from when it starts until the search ends.
pub fn Search.meters_at(self, minute: Minute) -> Int {
  min(mat_meters(@leg) + meters_a_minute * (minute - @starts()), mat_meters(@leg + 1))
}

// The place is on the leg, in the 250 meters that the team rides in the minute up to `minute`.
pub spec fn Search.passes(self, meters: Int, minute: Minute) -> Bool {
  mat_meters(@leg) <= meters < mat_meters(@leg + 1)
    and minute == @sent + 10 + (meters - mat_meters(@leg)) / 250 + 1
    and minute <= @ends
}

// A team takes 10 minutes to reach its leg, and 20 to ride 5 km. The last leg is only 2,195 meters,
// so it's ridden in 9.
pub spec fn whole_search_minutes(leg: Leg) -> Int {
  10 + (if leg == 8 { 9 } else { 20 })
}

// The minutes from sending a team until it has ridden the whole leg.
pub fn minutes_to_search(leg: Leg) -> Int {
  claim result == whole_search_minutes(leg)

  transfer + (mat_meters(leg + 1) - mat_meters(leg)).ceil_div(meters_a_minute)
}

pub type Teams { pub readonly searches: List<Search> = [] }
  // Only a full team stops short of the next mat.
  claim every search in @searches {
    0 <= search.aboard <= 4
      and search.sent + 10 < search.ends <= search.sent + minutes_to_search(search.leg)
      and (search.aboard == 4 or search.ends == search.sent + minutes_to_search(search.leg))
  }
  // A team has 10 minutes between searches, and no leg has two searches at once.
  claim every later in 0..@searches.size {
    every earlier in 0..later {
      (@searches[earlier].team != @searches[later].team
          or @searches[earlier].ends + 10 <= @searches[later].sent)
        and (@searches[earlier].leg != @searches[later].leg
          or @searches[earlier].ends <= @searches[later].sent)
    }
  }

pub fn Teams.new() -> Teams { Teams {} }

// The search that keeps this team from being free.
pub fn Teams.search_by(self, team: Team, now: Minute) -> Search? {
  @searches.first_where(search => search.team == team and now < search.frees_team())
}

// The search of this leg that hasn't ended.
pub fn Teams.search_of(self, leg: Leg, now: Minute) -> Search? {
  @searches.first_where(search => search.leg == leg and not search.has_ended(now))
}

// The team that would make the next search. It's none if they're all out.
pub fn Teams.free_team(self, now: Minute) -> Team? {
  for team in 0..team_count {
    if @search_by(team, now) is none { return team }
  }

  none
}

// Some team is free, and every search of the leg has ended.
pub spec fn Teams.allows(self, leg: Leg, now: Minute) -> Bool {
  (any team in 0..3 {
    every search in @searches { search.team != team or search.ends + 10 <= now }
  }) and every search in @searches { search.leg != leg or search.ends <= now }
}

pub spec fn Teams.has_sent(self, leg: Leg, now: Minute, before: Teams) -> Bool {
  any team: Team {
    @searches
      == before.searches + [Search { team, leg, sent: now, ends: now + minutes_to_search(leg) }]
  }
}

pub fn Teams.can_send(self, leg: Leg, now: Minute) -> Bool {
  claim result == @allows(leg, now)

  @free_team(now) is not none and @search_of(leg, now) is none
}

pub fn Teams.send(edit self, leg: Leg, now: Minute) -> Bool {
  claim result == (old self).allows(leg, now)
  claim if result { @has_sent(leg, now, old self) } else { identical(self, old self) }

  if @search_of(leg, now) is not none { return false }
  team = @free_team(now) else return false
  @searches.push(Search { team, leg, sent: now, ends: now + minutes_to_search(leg) })
  true
}

// The team on this search has picked up `count` runners, in the minute that ended at `now`.
pub fn Teams.take_aboard(edit self, index: Int, count: Int, now: Minute) {
  proved require 0 <= index < @searches.size
    and @searches[index].has_just_ridden(now)
    and 0 <= count <= seats - @searches[index].aboard
  claim @searches.sum(it => it.aboard) == (old @searches).sum(it => it.aboard) + count
  claim @keeps_passes_of(old self, now)

  edit search = @searches[index]
  search.aboard += count
  if search.is_full() { search.ends = now }
}

pub spec fn Teams.has_passed(self, meters: Int, minute: Minute) -> Bool {
  any search in @searches { search.passes(meters, minute) }
}

// Where a team had ridden by `now`, it still has.
pub spec fn Teams.keeps_passes_of(self, before: Teams, now: Minute) -> Bool {
  every meters: Int {
    every minute: Minute {
      if minute <= now and before.has_passed(meters, minute) { @has_passed(meters, minute) }
    }
  }
}

// No search has been added or dropped, and none has changed its team, leg or time of sending.
pub spec fn Teams.has_same_searches_as(self, before: Teams) -> Bool {
  @searches.size == before.searches.size and @can_follow(before)
}

// No search is undone, and nobody gets off.
pub spec fn Teams.can_follow(self, earlier: Teams) -> Bool {
  @searches.size >= earlier.searches.size and every i, was in earlier.searches {
    @searches[i].team == was.team
      and @searches[i].leg == was.leg
      and @searches[i].sent == was.sent
      and @searches[i].aboard >= was.aboard
      and @searches[i].ends <= was.ends
  }
}
