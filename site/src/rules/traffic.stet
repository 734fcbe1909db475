// What the closing vehicle's gear will mean for the streets and for the last runners.
import ./clock { Minute }
import ./course { Street, course_meters }
import ./desk { Desk }
import ./projection { project }

// A street that's `due` is waiting for the vehicle, and has no time while that's held.
pub type StreetState = due(Minute?) | offered | open(Minute)

pub fn street_state(desk: Desk, street: Street) -> StreetState {
  claim (result == :offered) == desk.closure.offered().has(street)

  if desk.closure.reopened_at(street) is some(minute) { return :open(minute) }
  if desk.closure.is_offered(street) { return :offered }
  :due(desk.vehicle_reaches(street.to))
}

// How late the street was, or will be if it's reopened as soon as it can be.
pub fn minutes_late(desk: Desk, street: Street) -> Int? {
  opens = match street_state(desk, street) {
    :due(minute) => try minute
    :offered => desk.now
    :open(minute) => minute
  }

  max(opens - street.promised, 0)
}

// The streets that are still closed, and can't be reopened by their promised time in this gear.
pub fn late_streets(desk: Desk) -> Int {
  claim result == Street.all.count(
    street => desk.closure.reopened_at(street) is none and match desk.vehicle_reaches(street.to) {
      some(minute) => minute > street.promised
      none => true
    }
  )

  Street.all.count(street => not desk.closure.is_open(street) and minutes_late(desk, street) != 0)
}

// The runners whom the vehicle would beat to the finish, and so would have to pick up.
pub fn expected_pickups(desk: Desk) -> Int {
  arrives = desk.vehicle_reaches(course_meters) else return 0
  var count = 0
  for runner in 0..desk.entries.size {
    projection = project(desk, runner) else continue
    if projection.reaches(course_meters) > F64(arrives) { count += 1 }
  }

  count
}
