// The closing vehicle, which follows the last runners, and the streets that reopen behind it.
import ./clock { Minute }
import ./course { Street, course_meters }

pub table Gear | label: Str | meters_a_minute: Int {
  hold         | "Hold"     | 0
  slow         | "Slow"     | 90
  steady       | "Steady"   | 110
  brisk        | "Brisk"    | 135
  fast         | "Fast"     | 250
}

pub type Closure {
  pub readonly vehicle_meters: Int = 0,
  pub readonly gear: Gear = :steady,
  reopenings: Map<Street, Minute> = Map(),
}
  claim 0 <= @vehicle_meters <= course_meters
  // The closing vehicle has driven the whole of every street that's open.
  claim every street: Street {
    if @reopenings.has(street) { street.to <= @vehicle_meters }
  }
  claim every method { @can_follow(old self) }

// The vehicle never backs up, and a street that has reopened keeps its time.
pub spec fn Closure.can_follow(self, earlier: Closure) -> Bool {
  @vehicle_meters >= earlier.vehicle_meters and every street: Street {
    if earlier.reopenings.get(street) is some(minute) { @reopenings.get(street) == some(minute) }
  }
}

pub fn Closure.new() -> Closure { Closure {} }

pub fn Closure.reopened_at(self, street: Street) -> Minute? { @reopenings.get(street) }

pub fn Closure.is_open(self, street: Street) -> Bool { @reopenings.has(street) }

pub fn Closure.is_at_finish(self) -> Bool { @vehicle_meters == course_meters }

pub fn Closure.is_offered(self, street: Street) -> Bool {
  street.to <= @vehicle_meters and not @is_open(street)
}

// The streets that the director may reopen now.
pub fn Closure.offered(self) -> List<Street> {
  claim every street: Street {
    result.has(street) == (street.to <= @vehicle_meters and @reopened_at(street) is none)
  }

  Street.all.filter(street => @is_offered(street))
}

pub fn Closure.reopen(edit self, street: Street, now: Minute) -> Bool {
  claim result == (old self).is_offered(street)
  claim @vehicle_meters == old @vehicle_meters and @gear == old @gear
  claim every other: Street {
    @reopened_at(other)
      == (if result and other == street { some(now) } else { (old self).reopened_at(other) })
  }

  if not @is_offered(street) { return false }
  @reopenings[street] = now
  true
}

// Returns false if that would change nothing.
pub fn Closure.change_gear(edit self, gear: Gear) -> Bool {
  claim result == (gear != old @gear and @vehicle_meters < course_meters)
  claim identical(self, Closure { ..old self, gear: if result { gear } else { old @gear } })

  if gear == @gear or @is_at_finish() { return false }
  @gear = gear
  true
}

pub fn Closure.drive_a_minute(edit self) {
  claim @vehicle_meters == min(old @vehicle_meters + @gear.meters_a_minute, course_meters)
  claim identical(self, Closure { ..old self, vehicle_meters: @vehicle_meters })

  @vehicle_meters = min(@vehicle_meters + @gear.meters_a_minute, course_meters)
}

// How long the vehicle will take to reach a place in this gear. It's none if it never will.
pub fn Closure.minutes_to(self, meters: Int) -> Int? {
  if meters <= @vehicle_meters { return 0 }
  if @gear == :hold { return none }
  (meters - @vehicle_meters).ceil_div(@gear.meters_a_minute)
}
