// The rehearsal that's on the screen, and the clock that drives it.
import ./rules/advice { Advice, advise, first_order }
import ./rules/clock { console_opens }
import ./rules/desk { Order }
import ./rules/outlook
import ./rules/passed_over { PassedOver }
import ./rules/race { Plan, Race, replay }
import ./rules/survey { survey }
import ./rules/weather { Morning }
import ./saving

pub table Speed | minutes_a_second: Int {
  slow          | 2
  normal        | 5
  fast          | 20
}

// What the clock does when there's a decision to make.
pub table Habit | label: Str {
  wait          | "Wait for me"
  carry_on      | "Keep running"
  take_advice   | "Decide for me"
}

// A clock that's `waiting` goes on by itself once there's nothing left to decide.
pub type ClockState = paused | running | waiting

pub var race = saving.restore()
var is_paused = true
pub var speed = Speed.normal
pub var habit = Habit.wait

// The race moves a minute at a time. This is how much of the next has gone by, for smooth drawing.
pub var part_minute = 0.0

var passed_over = PassedOver()
var prefers_console = false

pub live desk = @race.desk
pub live now = @race.desk.now
pub live has_begun = @now > console_opens or not @is_paused
pub live is_over = @race.is_over()
pub live shows_review = @is_over and not @prefers_console
pub live crowd = survey(@race.desk)
pub live outlooks = outlook.outlooks(@race.desk)

// The briefing takes the advice's place on the screen, so there's none to take or pass over.
pub live advice: List<Advice> = if @has_begun {
  advise(@race.desk, @outlooks, @crowd.missing)
} else {
  []
}

// This follows from the advice, so however that comes up, the clock can't be running past it.
pub live clock: ClockState = if @is_paused {
  :paused
} else if @habit == :wait and @advice.any(is_new) {
  :waiting
} else {
  :running
}

pub fn is_waiting_for(item: Advice) -> Bool { @clock == :waiting and is_new(item) }

fn is_new(item: Advice) -> Bool { not @passed_over.has(item) }

pub fn give(order: Order) {
  if @race.give(order) { @passed_over.ask_again_after(order) }
}

pub fn pause() { @is_paused = true }

pub fn toggle_clock() {
  if @clock == :running { pause() } else { run() }
}

fn run() {
  for seen in @advice { @passed_over.add(seen) }
  @is_paused = false
  if @habit == :take_advice { take_all_advice() }
}

pub fn set_speed(chosen: Speed) { @speed = chosen }

pub fn set_habit(chosen: Habit) {
  was_waiting = @clock == :waiting
  @habit = chosen
  if was_waiting { run() }
}

pub fn set_morning(morning: Morning) {
  @race = replay(Plan { ..@race.plan, morning }, @race.orders, @now)
}

pub fn show_review(is_shown: Bool) { @prefers_console = not is_shown }

pub fn start_over(seed: Int) { switch_to(Race(Plan { ..@race.plan, seed })) }

// Goes back to the moment before the order at this place in the log.
pub fn rewind(index: Int) {
  switch_to(replay(@race.plan, @race.orders[..index], @race.orders[index].minute))
}

fn switch_to(take other: Race) {
  @race = other
  @passed_over = PassedOver()
  @prefers_console = false
  @part_minute = 0.0
  pause()
}

// A reload can come at any moment, so this saves at each order and at each minute.
task keep_saved {
  restart on @race.plan, @race.orders.size, @now

  saving.save(@race)
}

task run_clock {
  run while @clock == :running and not @is_over

  var last_frame = await Window.next_frame()
  loop {
    frame = await Window.next_frame()

    // A hidden tab gets no frames, so a long gap counts as a short one.
    seconds = min(frame - last_frame, 250.0) / 1000.0
    last_frame = frame
    @part_minute += seconds * F64(@speed.minutes_a_second)
    while @part_minute >= 1.0 {
      @part_minute -= 1.0
      pass_a_minute()
    }
  }
}

fn pass_a_minute() {
  @race.run_until(@now + 1)
  match @habit {
    // The warning is the director's cue to hold a wave. That's never advised, so there's no order
    // to wait for, and the clock stays paused until they press Run.
    :wait => if @race.desk.has_just_been_warned() { pause() }
    :carry_on => {}
    :take_advice => take_all_advice()
  }

  if @clock != :running { @part_minute = 0.0 }
}

fn take_all_advice() {
  // Until the rehearsal is over, no advice is refused.
  while not @is_over and first_order(@advice) is some(order) { give(order) }
}
