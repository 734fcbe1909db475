// The decisions that the console puts in front of the director.
import ./clock { Minute }
import ./course { Leg, Station, Street, course_meters, leg_count, mat_meters }
import ./desk { Desk, Order }
import ./marks { likely_stopped }
import ./outlook { Outlook }
import ./survey { Missing }
import ./teams { minutes_to_search, whole_search_minutes }

// A smaller shortage is within the estimate's error, and isn't worth a van.
const least_cups_to_save = 25

// A street's reminder begins this many minutes before its promised time.
const reminder_lead = 10

// A reminder's street `is_clear` once the closing vehicle has driven all of it.
pub type Advice =
  | send_van(station: Station, dry_at: Minute)
  | reopen(Street)
  | remind(street: Street, is_clear: Bool)
  | search(leg: Leg, stopped: Int)

// It's none for a reminder of a street that can't be reopened yet.
pub fn Advice.order(self) -> Order? {
  match self {
    :send_van(station, _) => some(:send_van(station))
    :reopen(street) | :remind(street, true) => some(:reopen(street))
    :remind(_, false) => none
    :search(leg, _) => some(:search(leg))
  }
}

// The place in the list of the first piece of advice that has an order, and that order.
pub fn first_to_take(advice: [Advice]) -> (Int, Order)? {
  for index, it in advice {
    if it.order() is some(order) { return (index, order) }
  }

  none
}

pub fn first_order(advice: [Advice]) -> Order? {
  // A reminder that can't be taken yet holds up nothing.
  claim (result is none) == (every it in advice { it is :remind(_, false) })

  first_to_take(advice)?.1
}

pub fn advise(desk: Desk, outlooks: [Outlook], missing: [Missing]) -> List<Advice> {
  // A street's reopening is advised just when it's on offer, with a reminder or without.
  claim every street: Street {
    (result.has(:reopen(street)) or result.has(:remind(street, true)))
      == desk.closure.offered().has(street)
  }

  // A street has a reminder from ten minutes before its promised time until it reopens.
  claim every street: Street {
    (result.has(:remind(street, true)) or result.has(:remind(street, false)))
      == (desk.closure.reopened_at(street) is none and desk.now >= street.promised - 10)
  }

  // A van comes first, then the streets in course order, and then a search. Nothing comes twice.
  claim every later in 0..result.size {
    every earlier in 0..later { rank(result[earlier]) < rank(result[later]) }
  }

  // Nobody is told to let traffic onto a street that the closing vehicle has still to drive.
  claim every it in result {
    if it.order() is some(:reopen(street)) { street.to <= desk.closure.vehicle_meters }
  }

  // Nothing is advised that the desk would refuse.
  claim every it in result {
    if it.order() is some(order) { desk.allows(order) }
  }

  // No search is advised for a leg that the closing vehicle would finish no later than the team.
  claim every it in result {
    if it is :search(leg, _) { is_ahead_at_far_mat(desk, leg) }
  }

  // A search is advised whenever a team could go in time to someone who has likely stopped.
  claim match result.last() {
    some(:search(leg, stopped)) => is_neediest(desk, missing, leg, stopped)
    else => every leg: Leg {
      not can_search_in_time(desk, leg) or likely_stopped(desk, missing, leg) == 0
    }
  }

  var advice = List<Advice>()
  if neediest_table(desk, outlooks) is some((station, dry_at)) {
    advice.push(:send_van(station, dry_at))
  }

  for street in Street.all {
    if street_advice(desk, street) is some(it) { advice.push(it) }
  }

  if neediest_leg(desk, missing) is some((leg, stopped)) { advice.push(:search(leg, stopped)) }
  advice
}

spec fn rank(advice: Advice) -> Int {
  match advice {
    :send_van(_, _) => -1
    :reopen(street) | :remind(street, _) => street.from
    :search(_, _) => course_meters
  }
}

fn street_advice(desk: Desk, street: Street) -> Advice? {
  if desk.closure.is_open(street) { return none }
  is_clear = desk.closure.is_offered(street)
  if desk.now >= street.promised - reminder_lead { return some(:remind(street, is_clear)) }
  if is_clear { some(:reopen(street)) } else { none }
}

// When a team that's sent now reaches the far mat, the closing vehicle is still short of it.
spec fn is_ahead_at_far_mat(desk: Desk, leg: Leg) -> Bool {
  team_arrives = desk.now + whole_search_minutes(leg)
  minutes_driven = max(team_arrives - max(desk.now, desk.schedule.gun(:gold) + 10), 0)
  desk.closure.vehicle_meters + desk.closure.gear.meters_a_minute * minutes_driven
    < mat_meters(leg + 1)
}

spec fn can_search_in_time(desk: Desk, leg: Leg) -> Bool {
  desk.allows(:search(leg)) and is_ahead_at_far_mat(desk, leg)
}

// No leg that can be searched in time has more who have likely stopped, and no earlier one as many.
spec fn is_neediest(desk: Desk, missing: [Missing], leg: Leg, stopped: Int) -> Bool {
  stopped > 0 and stopped == likely_stopped(desk, missing, leg) and every other: Leg {
    if can_search_in_time(desk, other) {
      likely_stopped(desk, missing, other) <= (if other < leg { stopped - 1 } else { stopped })
    }
  }
}

fn neediest_leg(desk: Desk, missing: [Missing]) -> (Leg, Int)? {
  var neediest: (Leg, Int)? = none
  for leg in 0..leg_count {
    if not desk.can_search(leg) or not would_beat_vehicle(desk, leg) { continue }
    stopped = likely_stopped(desk, missing, leg)
    if stopped > (neediest?.1 else 0) { neediest = some((leg, stopped)) }
  }

  neediest
}

fn would_beat_vehicle(desk: Desk, leg: Leg) -> Bool {
  claim result == is_ahead_at_far_mat(desk, leg)

  vehicle_arrives = desk.vehicle_reaches(mat_meters(leg + 1)) else return true
  desk.now + minutes_to_search(leg) < vehicle_arrives
}

// Of the tables that a van can still help, the one that it has to leave soonest for.
fn neediest_table(desk: Desk, outlooks: [Outlook]) -> (Station, Minute)? {
  needy = outlooks.filter_map(outlook => {
    if outlook.cups_savable < least_cups_to_save { return none }
    if not desk.can_send_van(outlook.station) { return none }
    some((outlook.station, try outlook.dry_at))
  })

  needy.min_by(((station, dry_at)) => dry_at - station.drive)
}
