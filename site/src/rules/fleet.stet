// The supply vans, and the depot that they load at. The list of trips is all that's stored.
import ./clock { Minute }
import ./course { Station }

pub const van_count = 3
pub type Van = Int where 0 <= it < van_count

pub const van_load = 2500
pub const depot_loads = 20

// The minutes that a van spends unloading, and loading again when it's back.
pub const turnaround = 5

pub data Trip { van: Van, station: Station, left: Minute }

pub fn Trip.arrives(self) -> Minute { @left + @station.drive }

pub fn Trip.starts_back(self) -> Minute { @arrives() + turnaround }

// When the van is loaded and ready for its next trip.
pub fn Trip.ends(self) -> Minute { @left + round_trip(@station) }

pub fn round_trip(station: Station) -> Int { 2 * (station.drive + turnaround) }

pub type Fleet { pub readonly trips: List<Trip> = [] }
  // The depot never sends water that it doesn't have.
  claim @trips.size <= depot_loads
  // No van is on two trips at once.
  claim every later in 0..@trips.size {
    every earlier in 0..later {
      @trips[earlier].van != @trips[later].van or @trips[earlier].ends() <= @trips[later].left
    }
  }

// A van never sets off before it has had time to drive out and back.
pub proof fn vans_come_back_first(fleet: Fleet, earlier: Int, later: Int) {
  require 0 <= earlier < later < fleet.trips.size
    and fleet.trips[earlier].van == fleet.trips[later].van
  claim fleet.trips[later].left > fleet.trips[earlier].left + 2 * fleet.trips[earlier].station.drive
}

pub fn Fleet.new() -> Fleet { Fleet {} }

pub fn Fleet.loads_left(self) -> Int { depot_loads - @trips.size }

pub fn Fleet.trip_of(self, van: Van, now: Minute) -> Trip? {
  @trips.first_where(trip => trip.van == van and now < trip.ends())
}

// The van that would take the next load. It's none if they're all out, or the depot is empty.
pub fn Fleet.ready_van(self, now: Minute) -> Van? {
  claim (result is none)
    == (@trips.size == depot_loads or every van in 0..van_count {
      any trip in @trips { trip.van == van and now < trip.ends() }
    })

  if @loads_left() == 0 { return none }
  for van in 0..van_count {
    if @trip_of(van, now) is none { return van }
  }

  none
}

pub fn Fleet.send(edit self, station: Station, now: Minute) -> Bool {
  claim result
    == (old @trips.size < depot_loads and any van in 0..van_count {
      every trip in old @trips { trip.van != van or trip.ends() <= now }
    })

  claim if result {
    any van: Van { @trips == old @trips + [Trip { van, station, left: now }] }
  }

  claim if not result { identical(self, old self) }

  van = @ready_van(now) else return false
  @trips.push(Trip { van, station, left: now })
  true
}

pub fn Fleet.trips_to(self, station: Station) -> List<Trip> {
  @trips.filter(trip => trip.station == station)
}

// How many vans reached this table in each minute that any did.
pub fn Fleet.arrivals(self, station: Station, by: Minute) -> Map<Minute, Int> {
  claim every minute: Minute {
    (result.get(minute) else 0) == @trips.count(
      trip => trip.station == station and trip.left + station.drive == minute and minute <= by
    )
  }

  claim every _, count in result { count > 0 }

  var vans = Map<Minute, Int>()
  for trip in @trips {
    if trip.station == station and trip.arrives() <= by {
      vans.get_or_insert(trip.arrives(), 0) += 1
    }
  }

  vans
}

pub spec fn Fleet.loads_delivered(self, station: Station, by: Minute) -> Int {
  @trips.count(trip => trip.station == station and trip.left + station.drive <= by)
}

pub fn Fleet.cups_arriving(self, station: Station, minute: Minute) -> Int {
  claim result
    == van_load * (@loads_delivered(station, minute) - @loads_delivered(station, minute - 1))

  van_load * @trips.count(trip => trip.station == station and trip.arrives() == minute)
}
