// One rehearsal: the real runners, and the desk that hears of them. It follows wholly from its plan
// and the director's orders, so it can be played again up to any minute.
import random
import ./clock { Minute, day_ends }
import ./course { Station, Street }
import ./desk { Desk, Order }
import ./field { Field }
import ./start_list
import ./waves { minutes_to_clear }
import ./weather { Morning }

// `seed` picks the field of runners.
pub data Plan { morning: Morning, seed: Int }

pub data Given { minute: Minute, order: Order }

pub type Race {
  pub readonly plan: Plan,
  pub readonly desk: Desk,
  pub readonly field: Field,
  pub readonly orders: List<Given> = [],
  // Where the closing vehicle was at each minute since the console opened.
  pub readonly vehicle_trail: List<Int> = [0],
}
  claim @field.is_clear_behind(@desk.closure.vehicle_meters)
  // The closing vehicle takes nobody whom it hasn't overtaken.
  claim every runner in @field.runners {
    if runner.state == :picked_up { runner.meters < @desk.closure.vehicle_meters }
  }
  // Nobody is left in a pen once their wave has had time to clear the start.
  claim every runner in @field.runners {
    if runner.state == :waiting {
      @desk.now < @desk.schedule.gun(runner.wave) + minutes_to_clear
    }
  }
  claim every method { @desk.can_follow(old @desk) and @plan == old @plan }

// Whatever the console believes, nobody is really on a street that's offered or open to traffic,
// or has still to run it.
pub proof fn nobody_meets_traffic(race: Race, street: Street) {
  require race.desk.closure.offered().has(street) or race.desk.closure.is_open(street)
  claim every runner in race.field.runners {
    if runner.state is :running | :resting { runner.meters >= street.to }
  }

  claim every runner in race.field.runners { runner.state != :waiting }
}

pub fn Race.new(plan: Plan, size: Size = start_list.field_size) -> Race {
  var rng = random.new(plan.seed)
  entries = start_list.draw(size, edit rng)
  Race { plan, field: Field(entries, edit rng), desk: Desk(entries) }
}

// Plays a race up to `until`, with the orders that had been given by then.
pub fn replay(
  plan: Plan,
  orders: [Given],
  until: Minute,
  size: Size = start_list.field_size,
) -> Race {
  var race = Race(plan, size: size)
  for given in orders {
    if given.minute > until { break }
    race.run_until(given.minute)
    _ = race.give(given.order)
  }

  race.run_until(until)
  race
}

pub fn Race.is_over(self) -> Bool {
  @desk.now >= day_ends or Street.all.all(street => @desk.closure.is_open(street))
}

pub fn Race.give(edit self, order: Order) -> Bool {
  claim result == (not (old self).is_over() and (old @desk).allows(order))
  claim if result {
    @desk.has_obeyed(order, old @desk)
      and @orders == old @orders + [Given { minute: @desk.now, order }]
      and identical(@field, old @field)
      and @vehicle_trail == old @vehicle_trail
  } else {
    identical(self, old self)
  }

  if @is_over() or not @desk.obey(order) { return false }
  @orders.push(Given { minute: @desk.now, order })
  true
}

pub fn Race.run_until(edit self, minute: Minute) {
  while @desk.now < minute and not @is_over() { @run_a_minute() }
}

fn Race.run_a_minute(edit self) {
  minute = copy @desk.now
  @field.run_a_minute(minute, @desk.schedule, @plan.morning.celsius(minute))
  @desk.pass_a_minute(@plan.morning)
  @field.sweep(@desk.closure.vehicle_meters, minute)
  @vehicle_trail.push(@desk.closure.vehicle_meters)
  for station in Station.all {
    @field.restock(station, @desk.fleet.cups_arriving(station, @desk.now))
  }

  @pass_on_news(minute)
}

fn Race.pass_on_news(edit self, minute: Minute) {
  // Marshals hand in their last reports when the closing vehicle comes in.
  due_by = if @desk.closure.is_at_finish() { Int.max_value() } else { minute }
  for signal in @field.take_signals(due_by) {
    match signal.news {
      :read(mat, second) => @desk.hear_read(signal.runner, mat, second)
      :withdrawal => @desk.hear_withdrawal(signal.runner)
    }
  }

  @desk.hear_tables(Station.all.filter(station => @field.table_at(station).is_turning_away))
}
