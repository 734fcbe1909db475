// All that the director's desk knows. Estimates are made from a Desk, which has no way to reach the
// simulated runners.
import ./clock { Minute, Second, console_opens }
import ./closure { Closure, Gear }
import ./course { Mat, Station, Street }
import ./fleet { Fleet }
import ./ledger { Ledger }
import ./start_list { Entry }
import ./waves { Schedule, Wave }
import ./weather { Morning, warning_comes }

pub type Order =
  | delay(Wave)
  | bring_forward(Wave)
  | send_van(Station)
  | change_gear(Gear)
  | reopen(Street)

pub type Desk {
  pub readonly entries: List<Entry>,
  pub readonly ledger: Ledger,
  pub readonly now: Minute = console_opens,
  pub readonly forecast: Morning = :mild,
  pub readonly schedule: Schedule = Schedule(),
  pub readonly fleet: Fleet = Fleet(),
  pub readonly closure: Closure = Closure(),
  // The tables that have radioed that they're turning runners away. No estimate uses this.
  pub readonly radioed_dry: List<Station> = [],
}
  claim @entries.size == @ledger.tracks.size
  // The closing vehicle never sets off ahead of a wave.
  claim @closure.vehicle_meters == 0 or every wave: Wave { @schedule.gun(wave) <= @now }

pub fn Desk.new(take entries: List<Entry>) -> Desk {
  Desk { ledger: Ledger(entries.size), entries }
}

pub fn Desk.celsius(self) -> F64 { @forecast.celsius(@now) }

// A table is packed up when the closing vehicle passes it.
pub fn Desk.is_packed_up(self, station: Station) -> Bool {
  @closure.vehicle_meters >= station.meters
}

pub fn Desk.can_send_van(self, station: Station) -> Bool {
  not @is_packed_up(station) and @fleet.ready_van(@now) is not none
}

// When the closing vehicle will reach a place if its gear isn't changed, or none if it's held.
pub fn Desk.vehicle_reaches(self, meters: Int) -> Minute? {
  max(@now, @schedule.vehicle_leaves()) + (try @closure.minutes_to(meters))
}

// Returns false, and changes nothing, if the order can't be carried out now.
pub fn Desk.obey(edit self, order: Order) -> Bool {
  claim result or identical(self, old self)
  claim @closure.vehicle_meters == old @closure.vehicle_meters
  claim every wave: Wave {
    if (old @schedule).gun(wave) <= @now { @schedule.gun(wave) == (old @schedule).gun(wave) }
  }

  match order {
    :delay(wave) => @schedule.delay(wave, @now)
    :bring_forward(wave) => @schedule.bring_forward(wave, @now)
    :send_van(station) => @can_send_van(station) and @fleet.send(station, @now)
    :change_gear(gear) => @closure.change_gear(gear)
    :reopen(street) => @closure.reopen(street, @now)
  }
}

pub fn Desk.pass_a_minute(edit self, morning: Morning) {
  if @now >= @schedule.vehicle_leaves() { @closure.drive_a_minute() }
  @now += 1
  if @now >= warning_comes { @forecast = morning }
}

pub fn Desk.hear_read(edit self, runner: Int, mat: Mat, second: Second) {
  @ledger.record_read(runner, mat, second)
}

pub fn Desk.hear_withdrawal(edit self, runner: Int) { @ledger.record_withdrawal(runner) }

pub fn Desk.hear_tables(edit self, take dry: List<Station>) { @radioed_dry = dry }
