// The decisions that the console puts in front of the director.
import ./clock { Minute }
import ./course { Station, Street }
import ./desk { Desk, Order }
import ./outlook { Outlook }

// A smaller shortage is within the estimate's error, and isn't worth a van.
const least_cups_to_save = 25

pub type Advice = send_van(station: Station, dry_at: Minute) | reopen(Street)

pub fn Advice.order(self) -> Order {
  match self {
    :send_van(station, _) => :send_van(station)
    :reopen(street) => :reopen(street)
  }
}

pub fn advise(desk: Desk, outlooks: [Outlook]) -> List<Advice> {
  claim every street: Street {
    result.has(:reopen(street)) == desk.closure.offered().has(street)
  }

  // Nothing is advised that the desk would refuse.
  claim every it in result { desk.allows(it.order()) }

  var advice = List<Advice>()
  if neediest_table(desk, outlooks) is some((station, dry_at)) {
    advice.push(:send_van(station, dry_at))
  }

  for street in desk.closure.offered() { advice.push(:reopen(street)) }
  advice
}

// Of the tables that a van can still help, the one that it has to leave soonest for.
fn neediest_table(desk: Desk, outlooks: [Outlook]) -> (Station, Minute)? {
  needy = outlooks.filter_map(outlook => {
    if outlook.cups_savable < least_cups_to_save { return none }
    if not desk.can_send_van(outlook.station) { return none }
    some((outlook.station, try outlook.dry_at))
  })

  needy.min_by(((station, dry_at)) => dry_at - station.drive)
}
