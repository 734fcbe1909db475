// What the Decisions box says when it has no advice.
import ./water_status { status_of }
import ../rules/clock { time_of_day }
import ../rules/course { Street }
import ../rules/desk { Desk }
import ../rules/fleet { van_count }
import ../rules/outlook { Outlook }
import ../rules/waves { Wave }

pub fn why_nothing_is_advised(desk: Desk, outlooks: [Outlook]) -> Text {
  (fleet, now) = (desk.fleet, desk.now)
  if outlooks.all(it => status_of(desk, it) is :lasting | :packed_up) {
    return "Nothing needs you. The water should last."
  }

  if fleet.loads_left() == 0 { return "Water is short, and the depot is empty." }
  if fleet.ready_van(now) is not none {
    return "Water is short, but a van would make little difference now."
  }

  ready = List.filled_by(van_count, van => fleet.trip_of(van, now)?.ends() else now).min() else now
  "Every van is out. The next is ready at {time_of_day(ready)}."
}

pub fn coming_up(desk: Desk) -> Text {
  if Wave.all.first_where(wave => not desk.schedule.has_gone(wave, desk.now)) is some(wave) {
    return "The {wave.label} wave starts at {time_of_day(desk.schedule.gun(wave))}."
  }

  street = Street.all.first_where(it => it.to > desk.closure.vehicle_meters) else return ""
  clear_at = desk.vehicle_reaches(street.to) else return "The closing vehicle is on hold."
  "{street.label} will be clear at {time_of_day(clear_at)}."
}
