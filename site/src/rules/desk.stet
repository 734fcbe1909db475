// All that the director's desk knows. Estimates are made from a Desk, which has no way to reach the
// simulated runners.
import ./clock { Minute, Second, console_opens }
import ./closure { Closure, Gear }
import ./course { Leg, Mat, Station, Street, course_meters, mat_meters }
import ./fleet { Fleet, Trip, Van }
import ./ledger { Ledger }
import ./radio { Radio }
import ./start_list { Entry }
import ./teams { Teams }
import ./waves { Schedule, Wave }
import ./weather { Morning, warning_comes }

pub type Order =
  | delay(Wave)
  | bring_forward(Wave)
  | send_van(Station)
  | change_gear(Gear)
  | reopen(Street)
  | search(Leg)

pub type Desk {
  pub readonly entries: List<Entry>,
  pub readonly ledger: Ledger,
  pub readonly now: Minute = console_opens,
  pub readonly forecast: Morning = :mild,
  pub readonly schedule: Schedule = Schedule(),
  pub readonly fleet: Fleet = Fleet(),
  pub readonly teams: Teams = Teams(),
  pub readonly closure: Closure = Closure(),
  pub readonly radio: Radio = Radio([]),
}
  claim @entries.size == @ledger.tracks.size and @now >= console_opens
  // The closing vehicle never sets off ahead of a wave, and gives the last a ten-minute start.
  claim @closure.vehicle_meters == 0 or every wave: Wave { @schedule.gun(wave) <= @now }
  claim @closure.vehicle_meters == 0 or @now > @schedule.gun(:gold) + 10
  claim every method { @can_follow(old self) }

// What has happened stays so: a reopening, a gun, a van's trip, a search, a read or a withdrawal.
pub spec fn Desk.can_follow(self, earlier: Desk) -> Bool {
  @now >= earlier.now
    and identical(@entries, earlier.entries)
    and @closure.can_follow(earlier.closure)
    and @ledger.can_follow(earlier.ledger)
    and @fleet.trips.starts_with(earlier.fleet.trips)
    and @teams.can_follow(earlier.teams)
    and every wave: Wave {
      if earlier.schedule.gun(wave) <= earlier.now {
        @schedule.gun(wave) == earlier.schedule.gun(wave)
      }
    }
}

pub fn Desk.new(take entries: List<Entry>) -> Desk {
  Desk { ledger: Ledger(entries.size), entries }
}

pub fn Desk.celsius(self) -> F64 { @forecast.celsius(@now) }

// The heat warning is the news that the morning won't be mild after all.
pub fn Desk.has_been_warned(self) -> Bool { @forecast != :mild }

pub fn Desk.has_just_been_warned(self) -> Bool { @has_been_warned() and @now == warning_comes }

// A table is packed up when the closing vehicle passes it.
pub fn Desk.is_packed_up(self, station: Station) -> Bool {
  @closure.vehicle_meters >= station.meters
}

pub fn Desk.can_send_van(self, station: Station) -> Bool {
  not @is_packed_up(station) and @fleet.ready_van(@now) is not none
}

pub fn Desk.has_driven(self, leg: Leg) -> Bool { @closure.vehicle_meters >= mat_meters(leg + 1) }

pub fn Desk.can_search(self, leg: Leg) -> Bool {
  claim result == @allows(:search(leg))

  not @has_driven(leg) and @teams.can_send(leg, @now)
}

// When the closing vehicle will reach a place if its gear isn't changed, or none if it's held.
pub fn Desk.vehicle_reaches(self, meters: Int) -> Minute? {
  max(@now, @schedule.vehicle_leaves()) + (try @closure.minutes_to(meters))
}

// Returns false, and changes nothing, if the order can't be carried out now.
pub fn Desk.obey(edit self, order: Order) -> Bool {
  claim result == (old self).allows(order)
  claim if result { @has_obeyed(order, old self) } else { identical(self, old self) }
  claim @closure.vehicle_meters == old @closure.vehicle_meters

  match order {
    :delay(wave) => @schedule.delay(wave, @now)
    :bring_forward(wave) => @schedule.bring_forward(wave, @now)
    :send_van(station) => @can_send_van(station) and @fleet.send(station, @now)
    :change_gear(gear) => @closure.change_gear(gear)
    :reopen(street) => @closure.reopen(street, @now)
    :search(leg) => not @has_driven(leg) and @teams.send(leg, @now)
  }
}

pub spec fn Desk.allows(self, order: Order) -> Bool {
  match order {
    :delay(wave) => @schedule.can_delay(wave, @now)
    :bring_forward(wave) => @schedule.can_bring_forward(wave, @now)
    :send_van(station) =>
      @closure.vehicle_meters < station.meters and @fleet.ready_van(@now) is not none
    :change_gear(gear) => gear != @closure.gear and @closure.vehicle_meters < course_meters
    :reopen(street) => street.to <= @closure.vehicle_meters and @closure.reopened_at(street) is none
    :search(leg) => @closure.vehicle_meters < mat_meters(leg + 1) and @teams.allows(leg, @now)
  }
}

// The order has done what it says, and nothing else has changed.
pub spec fn Desk.has_obeyed(self, order: Order, before: Desk) -> Bool {
  is_schedule_kept = identical(@schedule, before.schedule)
  is_fleet_kept = identical(@fleet, before.fleet)
  is_closure_kept = identical(@closure, before.closure)
  identical(self, Desk {
    ..before,
    schedule: @schedule,
    fleet: @fleet,
    teams: @teams,
    closure: @closure,
  })
    and (order is :search(_) or identical(@teams, before.teams))
    and match order {
      :delay(wave) =>
        is_fleet_kept and is_closure_kept and @schedule.is_shift_of(before.schedule, wave, 5)
      :bring_forward(wave) =>
        is_fleet_kept and is_closure_kept and @schedule.is_shift_of(before.schedule, wave, -5)
      :send_van(station) => is_schedule_kept and is_closure_kept and any van: Van {
        @fleet.trips == before.fleet.trips + [Trip { van, station, left: @now }]
      }
      :change_gear(gear) => is_schedule_kept
        and is_fleet_kept
        and @closure.gear == gear
        and @closure.vehicle_meters == before.closure.vehicle_meters
        and every street: Street {
          @closure.reopened_at(street) == before.closure.reopened_at(street)
        }
      :reopen(opened) => is_schedule_kept
        and is_fleet_kept
        and @closure.gear == before.closure.gear
        and @closure.vehicle_meters == before.closure.vehicle_meters
        and every street: Street {
          @closure.reopened_at(street)
            == (if street == opened { some(@now) } else { before.closure.reopened_at(street) })
        }
      :search(leg) => is_schedule_kept
        and is_fleet_kept
        and is_closure_kept
        and @teams.has_sent(leg, @now, before.teams)
    }
}

// All that an order can change is as it was.
pub spec fn Desk.has_same_orders_as(self, before: Desk) -> Bool {
  identical(@schedule, before.schedule)
    and identical(@fleet, before.fleet)
    and @teams.has_same_searches_as(before.teams)
    and @closure.gear == before.closure.gear
    and every street: Street {
      @closure.reopened_at(street) == before.closure.reopened_at(street)
    }
}

pub fn Desk.pass_a_minute(edit self, morning: Morning) {
  claim identical(self, Desk {
    ..old self,
    now: old @now + 1,
    forecast: @forecast,
    closure: @closure,
  })

  // The forecast doesn't give the morning away before the warning.
  claim @forecast == (if @now < warning_comes { old @forecast } else { morning })

  // The vehicle sets off 10 minutes after the last gun. It goes as far as its gear says, and
  // reopens nothing.
  claim @closure.vehicle_meters
    == if old @now < @schedule.gun(:gold) + 10 {
      old @closure.vehicle_meters
    } else {
      min(old @closure.vehicle_meters + @closure.gear.meters_a_minute, course_meters)
    }

  claim @closure.gear == old @closure.gear
  claim every street: Street {
    @closure.reopened_at(street) == (old @closure).reopened_at(street)
  }

  if @now >= @schedule.vehicle_leaves() { @closure.drive_a_minute() }
  @now += 1
  if @now >= warning_comes { @forecast = morning }
}

pub spec fn Desk.has_only_listened(self, before: Desk) -> Bool {
  identical(self, Desk { ..before, ledger: @ledger, radio: @radio })
}

pub fn Desk.hear_read(edit self, runner: Int, mat: Mat, second: Second) {
  @ledger.record_read(runner, mat, second)
}

pub fn Desk.hear_withdrawal(edit self, runner: Int) { @ledger.record_withdrawal(runner) }

pub spec fn Desk.differs_only_in_teams(self, other: Desk) -> Bool {
  identical(self, Desk { ..other, teams: @teams })
}

// The team on this search reports how many it has just picked up.
pub fn Desk.hear_team(edit self, index: Int, count: Int) {
  proved require 0 <= index < @teams.searches.size
    and @teams.searches[index].has_just_ridden(@now)
    and 0 <= count <= teams.seats - @teams.searches[index].aboard

  @teams.take_aboard(index, count, @now)
}

pub fn Desk.hear_tables(edit self, take dry: List<Station>) { @radio = Radio(dry) }
