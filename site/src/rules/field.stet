// Where the runners really are. The console never looks here, and hears only the signals.
import random
import ./clock { Minute, Second }
import ./course { Mat, Station, course_meters, finish_mat, mat_meters }
import ./runner { Runner }
import ./start_list { Entry }
import ./water_table { WaterTable }
import ./waves { Schedule }

// Marshals at the finish copy down bibs by hand, which covers for that mat this many minutes later.
const hand_count_delay = 20

pub type News = read(mat: Mat, second: Second) | withdrawal

// News of a runner, which reaches the console at the end of the minute that it's `due`.
pub data Signal { runner: Int, news: News, due: Minute }

pub type Field {
  pub readonly runners: List<Runner>,
  // There's one for each Station, in the same order.
  pub readonly tables: List<WaterTable>,
  signals: List<Signal> = [],
}

pub fn Field.new(entries: [Entry], edit rng: random.Rng) -> Field {
  Field {
    runners: entries.map(entry => Runner(entry, edit rng)),
    tables: Station.all.map(station => WaterTable(station.opening_cups)),
  }
}

pub fn Field.table_at(self, station: Station) -> read WaterTable { @tables[Int(station)] }

pub fn Field.picked_up(self) -> Int { @runners.count(runner => runner.state == :picked_up) }

pub fn Field.restock(edit self, station: Station, cups: Int) { @tables[Int(station)].restock(cups) }

// Plays out the minute that begins at `now`.
pub fn Field.run_a_minute(edit self, now: Minute, schedule: Schedule, celsius: F64) {
  for i in 0..@runners.size {
    match @runners[i].state {
      :waiting => @start(i, now, schedule, celsius)
      :running => if @runners[i].endure(celsius) {
        @run(i, now * 60, celsius)
      } else {
        @drop_out(i, now)
      }
      else => continue
    }
  }
}

fn Field.start(edit self, i: Int, now: Minute, schedule: Schedule, celsius: F64) {
  second = schedule.gun(@runners[i].wave) * 60 + @runners[i].seconds_behind_gun
  if second / 60 > now { return }
  @runners[i].state = :running
  @cross_mat(i, 0, second)
  @run(i, second, celsius)
}

// Moves a runner from this second to the end of its minute.
fn Field.run(edit self, i: Int, second: Second, celsius: F64) {
  seconds = 60 - second % 60
  stride = (@runners[i].speed(celsius) * F64(seconds) / 60.0).round().to_int_clamped(1, 1000)
  from = @runners[i].meters
  to = min(from + stride, course_meters)
  @runners[i].meters = to
  if to == course_meters { @runners[i].state = :finished }

  for mat in 1..=finish_mat {
    if from < mat_meters(mat) <= to {
      @cross_mat(i, mat, second + (mat_meters(mat) - from - 1) * seconds / stride)
    }
  }

  for station in Station.all {
    if from < station.meters <= to { @drink(i, station, second / 60, celsius) }
  }
}

fn Field.cross_mat(edit self, i: Int, mat: Mat, second: Second) {
  is_unread = @runners[i].unread_mats.has(mat)
  if is_unread and mat != finish_mat { return }
  due = second / 60 + (if is_unread { hand_count_delay } else { 0 })
  @signals.push(Signal { runner: i, news: :read(mat, second), due })
}

fn Field.drink(edit self, i: Int, station: Station, now: Minute, celsius: F64) {
  edit runner = @runners[i]
  if not @tables[Int(station)].serve(runner.cups_wanted(celsius), now) { runner.dry_tables += 1 }
}

fn Field.drop_out(edit self, i: Int, now: Minute) {
  edit runner = @runners[i]
  match runner.exit {
    :tells_a_marshal(minutes_later) => {
      runner.state = :withdrawn
      @signals.push(Signal { runner: i, news: :withdrawal, due: now + minutes_later })
    }
    :sits_down => runner.state = :resting
    :slips_away => runner.state = :went_home
  }
}

// The closing vehicle takes aboard everyone whom it has overtaken, and reports them.
pub fn Field.sweep(edit self, vehicle_meters: Int, now: Minute) {
  claim @is_clear_behind(vehicle_meters)
  claim @runners.size == old @runners.size and identical(@tables, old @tables)
  claim every i, was in old @runners {
    is_overtaken = was.state is :running | :resting and was.meters < vehicle_meters
    identical(@runners[i], if is_overtaken { Runner { ..was, state: :picked_up } } else { was })
  }

  for i, edit runner in @runners {
    if runner.is_on_the_road() and runner.meters < vehicle_meters {
      runner.state = :picked_up
      @signals.push(Signal { runner: i, news: :withdrawal, due: now })
    }
  }
}

pub spec fn Field.is_clear_behind(self, meters: Int) -> Bool {
  every runner in @runners {
    if runner.state is :running | :resting { runner.meters >= meters }
  }
}

pub fn Field.take_signals(edit self, now: Minute) -> List<Signal> {
  due = @signals.filter(signal => signal.due <= now)
  @signals.retain(signal => signal.due > now)
  due
}
