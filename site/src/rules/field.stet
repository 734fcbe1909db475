// Where the runners really are. The console never looks here, and hears only the signals.
// A minute is played up to `now`, so that's the time that the desk's clock shows afterward.
import random
import ./clock { Minute, Second }
import ./course { Mat, Station, course_meters, finish_mat, mat_meters }
import ./runner { Runner }
import ./start_list { Entry }
import ./water_table { WaterTable }
import ./waves { Schedule }

// Marshals at the finish copy down bibs by hand, which covers for that mat this many minutes later.
const hand_count_delay = 20

pub type News = read(mat: Mat, second: Second) | withdrawal

// News of a runner, which reaches the console when its clock gets to `due`.
pub data Signal { runner: Int, news: News, due: Minute }

pub type Field {
  pub readonly runners: List<Runner>,
  // There's one for each Station, in the same order.
  pub readonly tables: List<WaterTable>,
  pub readonly signals: List<Signal> = [],
}
  claim @tables.size == Station.all.size
  // Only a van adds to a table's supply.
  claim every method except [restock] {
    every station: Station {
      @table_at(station).supplied == (old self).table_at(station).supplied
    }
  }
  // A runner's place agrees with their state.
  claim every runner in @runners {
    0 <= runner.meters <= course_meters
      and (runner.state == :finished) == (runner.meters == course_meters)
      and (runner.state is not :absent | :waiting or runner.meters == 0)
  }
  // So do their times. Only the closing vehicle takes someone who never sat down.
  claim every runner in @runners {
    (runner.boarded is not none) == (runner.state is :swept | :aided)
      and (runner.state == :swept
        or (runner.sat_down is not none) == (runner.state is :sitting | :aided))
  }
  // No signal tells of something that hasn't happened.
  claim every signal in @signals {
    0 <= signal.runner < @runners.size and match signal.news {
      :read(mat, _) => can_be_read(@runners[signal.runner], mat)
      :withdrawal => @runners[signal.runner].state is :withdrawn | :swept | :aided
    }
  }

// The mat saw them, or else it's the finish, where marshals did.
pub spec fn can_be_read(runner: Runner, mat: Mat) -> Bool {
  runner.was_seen_by(mat) or (mat == finish_mat and runner.state == :finished)
}

pub spec fn Field.has_read_due(self, runner: Int, mat: Mat, by: Minute) -> Bool {
  any signal in @signals {
    signal.runner == runner and signal.due <= by and signal.news is :read(at, _) and at == mat
  }
}

pub spec fn Field.has_withdrawal_to_report(self, runner: Int) -> Bool {
  any signal in @signals { signal.runner == runner and signal.news == :withdrawal }
}

// There's a signal for all that the console should hear of this runner, since they were as `was`.
pub spec fn Field.has_news_of(self, i: Int, was: Runner, now: Minute) -> Bool {
  0 <= i < @runners.size
    and @runners[i].has_run_on_from(was)
    and (every mat: Mat {
      if @runners[i].was_seen_by(mat) and not was.was_seen_by(mat) { @has_read_due(i, mat, now) }
    })
    and (if @runners[i].state == :finished and was.state != :finished {
      @has_read_due(i, finish_mat, now + 20)
    })
    and (if @runners[i].state == :withdrawn and was.state != :withdrawn {
      @has_withdrawal_to_report(i)
    })
}

pub spec fn Field.keeps_signals_of(self, before: Field) -> Bool {
  every signal in before.signals { @signals.has(signal) }
}

// No other runner has changed, and no signal is lost.
spec fn Field.has_moved_only(self, i: Int, before: Field) -> Bool {
  @keeps_signals_of(before)
    and @runners.size == before.runners.size
    and every other, was in before.runners { other == i or identical(@runners[other], was) }
}

pub fn Field.new(entries: [Entry], edit rng: random.Rng) -> Field {
  claim result.runners.size == entries.size and result.signals.is_empty()
  claim every runner in result.runners { runner.state is :absent | :waiting }

  Field {
    runners: entries.map(entry => Runner(entry, edit rng)),
    tables: Station.all.map(station => WaterTable(station.opening_cups)),
  }
}

pub fn Field.table_at(self, station: Station) -> read WaterTable { @tables[Int(station)] }

pub fn Field.swept(self) -> Int { @runners.count(runner => runner.state == :swept) }

pub fn Field.aided(self) -> Int { @runners.count(runner => runner.state == :aided) }

pub fn Field.restock(edit self, station: Station, cups: Int) { @tables[Int(station)].restock(cups) }

// Plays out the minute that ends at `now`.
pub fn Field.run_a_minute(edit self, now: Minute, schedule: Schedule, celsius: F64) {
  proved require now >= 1
  claim @runners.size == old @runners.size and @keeps_signals_of(old self)
  claim every i, was in old @runners { @has_news_of(i, was, now) }
  claim @aided() == (old self).aided()

  // Each runner starts in the minute that they reach the line.
  claim every runner in @runners {
    if runner.state == :waiting {
      schedule.gun(runner.wave) * 60 + runner.seconds_behind_gun >= now * 60
    }
  }

  for i in 0..@runners.size {
    // Those who have moved have their signals, and the rest are as they were.
    invariant every done in 0..i { @has_news_of(done, (old @runners)[done], now) }
    invariant every later in i..@runners.size { identical(@runners[later], (old @runners)[later]) }

    match @runners[i].state {
      :waiting => @start(i, now, schedule, celsius)
      :running => if @runners[i].endure(celsius) {
        @run(i, (now - 1) * 60, celsius)
      } else {
        @drop_out(i, now)
      }
      else => continue
    }
  }
}

fn Field.start(edit self, i: Int, now: Minute, schedule: Schedule, celsius: F64) {
  proved require 0 <= i < @runners.size and @runners[i].state == :waiting
  claim @has_moved_only(i, old self) and @has_news_of(i, (old @runners)[i], now)
  claim if @runners[i].state == :waiting {
    schedule.gun(@runners[i].wave) * 60 + @runners[i].seconds_behind_gun >= now * 60
  }

  second = schedule.gun(@runners[i].wave) * 60 + @runners[i].seconds_behind_gun
  if second >= now * 60 { return }
  @runners[i].state = :running
  @cross_mat(i, 0, second)
  @run(i, second, celsius)
}

fn end_of_minute(second: Second) -> Minute { second / 60 + 1 }

// Moves a runner from this second to the end of its minute.
fn Field.run(edit self, i: Int, second: Second, celsius: F64) {
  proved require 0 <= i < @runners.size and @runners[i].state == :running and second >= 0
  claim @has_moved_only(i, old self) and @has_news_of(i, (old @runners)[i], end_of_minute(second))

  seconds = 60 - second % 60
  stride = (@runners[i].speed(celsius) * F64(seconds) / 60.0).round().to_int_clamped(1, 1000)
  from = @runners[i].meters
  to = min(from + stride, course_meters)
  @runners[i].meters = to
  if to == course_meters { @runners[i].state = :finished }

  for mat in 1..=finish_mat {
    invariant every passed in 1..mat {
      if from < mat_meters(passed) and @runners[i].was_seen_by(passed) {
        @has_read_due(i, passed, end_of_minute(second))
      }
    }

    if from < mat_meters(mat) <= to {
      @cross_mat(i, mat, second + (mat_meters(mat) - from - 1) * seconds / stride)
    }
  }

  for station in Station.all {
    if from < station.meters <= to { @drink(i, station, second / 60, celsius) }
  }
}

fn Field.cross_mat(edit self, i: Int, mat: Mat, second: Second) {
  proved require 0 <= i < @runners.size and @runners[i].has_crossed(mat)
  claim identical(@runners, old @runners)
    and identical(@tables, old @tables)
    and @keeps_signals_of(old self)
  claim if @runners[i].was_seen_by(mat) { @has_read_due(i, mat, end_of_minute(second)) }
  claim if mat == finish_mat { @has_read_due(i, mat, end_of_minute(second) + 20) }

  is_unread = @runners[i].unread_mats.has(mat)
  if is_unread and mat != finish_mat { return }
  due = end_of_minute(second) + (if is_unread { hand_count_delay } else { 0 })
  @signals.push(Signal { runner: i, news: :read(mat, second), due })
}

fn Field.drink(edit self, i: Int, station: Station, minute: Minute, celsius: F64) {
  edit runner = @runners[i]
  if not @tables[Int(station)].serve(runner.cups_wanted(celsius), minute) { runner.dry_tables += 1 }
}

fn Field.drop_out(edit self, i: Int, now: Minute) {
  proved require 0 <= i < @runners.size and @runners[i].state == :running
  claim @has_moved_only(i, old self) and @has_news_of(i, (old @runners)[i], now)

  edit runner = @runners[i]
  match runner.exit {
    :tells_a_marshal(minutes_later) => {
      runner.state = :withdrawn
      @signals.push(Signal { runner: i, news: :withdrawal, due: now + minutes_later })
    }
    :sits_down => {
      runner.state = :sitting
      runner.sat_down = now
    }
    :slips_away => runner.state = :went_home
  }
}

// The closing vehicle takes aboard everyone whom it has overtaken, and reports them.
pub fn Field.sweep(edit self, vehicle_meters: Int, now: Minute) {
  claim @is_clear_behind(vehicle_meters) and @aided() == (old self).aided()
  claim @runners.size == old @runners.size and identical(@tables, old @tables)
  claim every i, was in old @runners {
    is_overtaken = was.state is :running | :sitting and was.meters < vehicle_meters
    identical(
      @runners[i],
      if is_overtaken { Runner { ..was, state: :swept, boarded: now } } else { was },
    )
  }

  claim @keeps_signals_of(old self)
  claim every i, was in old @runners {
    if was.state != @runners[i].state {
      @signals.has(Signal { runner: i, news: :withdrawal, due: now })
    }
  }

  for i, edit runner in @runners {
    if runner.is_on_the_road() and runner.meters < vehicle_meters {
      runner.state = :swept
      runner.boarded = now
      @signals.push(Signal { runner: i, news: :withdrawal, due: now })
    }
  }
}

pub spec fn Field.is_clear_behind(self, meters: Int) -> Bool {
  every runner in @runners {
    if runner.state is :running | :sitting { runner.meters >= meters }
  }
}

// An aid team takes aboard those who are sitting from `from` up to `to`, and reports them. Returns
// how many it took.
pub fn Field.aid(edit self, from: Int, to: Int, seats: Int, now: Minute) -> Int {
  proved require seats >= 0
  claim 0 <= result <= seats and @aided() == (old self).aided() + result
  claim @has_only_aided(old self, now)
  claim every i, was in old @runners {
    if was.state != @runners[i].state { was.state == :sitting and from <= was.meters < to }
  }

  // It leaves someone only when it's full, of those who were nearer or else had a lower bib.
  claim every left, runner in @runners {
    if runner.state == :sitting and from <= runner.meters < to {
      result == seats and every i, was in old @runners {
        if was.state != @runners[i].state {
          was.meters < runner.meters or (was.meters == runner.meters and i < left)
        }
      }
    }
  }

  var taken = 0
  while taken < seats and @nearest_sitting(from, to) is some(i) {
    invariant @has_only_aided(old self, now) and @aided() == (old self).aided() + taken

    @runners[i].state = :aided
    @runners[i].boarded = now
    @signals.push(Signal { runner: i, news: :withdrawal, due: now })
    taken += 1
  }

  taken
}

// All that has changed is that teams have picked up and reported some who were sitting.
pub spec fn Field.has_only_aided(self, before: Field, now: Minute) -> Bool {
  identical(@tables, before.tables)
    and @keeps_signals_of(before)
    and @runners.size == before.runners.size
    and every i, was in before.runners {
      identical(@runners[i], was)
        or (was.state == :sitting
          and identical(@runners[i], Runner { ..was, state: :aided, boarded: now })
          and @signals.has(Signal { runner: i, news: :withdrawal, due: now }))
    }
}

fn Field.nearest_sitting(self, from: Int, to: Int) -> Int? {
  claim if result is some(i) {
    0 <= i < @runners.size and @runners[i].sits_between(from, to)
  }

  claim every other, runner in @runners {
    if runner.sits_between(from, to) {
      result is some(i) and (@runners[i].meters, i) <= (runner.meters, other)
    }
  }

  var nearest: Int? = none
  for i, runner in @runners {
    if not runner.sits_between(from, to) { continue }
    if nearest is some(other) and @runners[other].meters <= runner.meters { continue }
    nearest = i
  }

  nearest
}

pub fn Field.take_signals(edit self, now: Minute) -> List<Signal> {
  claim result == (old @signals).filter(signal => signal.due <= now)
  claim @signals == (old @signals).filter(signal => signal.due > now)
  claim identical(@runners, old @runners) and identical(@tables, old @tables)

  due = @signals.filter(signal => signal.due <= now)
  @signals.retain(signal => signal.due > now)
  due
}
