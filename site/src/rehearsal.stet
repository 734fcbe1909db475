// The rehearsal that's on the screen, and the clock that drives it.
import ./rules/desk { Order }
import ./rules/outlook
import ./rules/race { Plan, Race }
import ./rules/survey { survey }

pub table Speed | minutes_a_second: Int {
  slow          | 2
  normal        | 5
  fast          | 20
}

pub var race = Race(Plan { morning: :hot, seed: 1 })
pub var is_running = false
pub var speed = Speed.normal

// The race moves a minute at a time. This is how much of the next has gone by, for smooth drawing.
pub var part_minute = 0.0

pub live desk = @race.desk
pub live now = @race.desk.now
pub live crowd = survey(@race.desk)
pub live outlooks = outlook.outlooks(@race.desk)

pub fn give(order: Order) { _ = @race.give(order) }

pub fn toggle_clock() { @is_running = not @is_running }

pub fn set_speed(chosen: Speed) { @speed = chosen }

task run_clock {
  run while @is_running and not @race.is_over()

  var last_frame = await Window.next_frame()
  loop {
    frame = await Window.next_frame()

    // A hidden tab gets no frames, so a long gap counts as a short one.
    seconds = min(frame - last_frame, 250.0) / 1000.0
    last_frame = frame
    @part_minute += seconds * F64(@speed.minutes_a_second)
    while @part_minute >= 1.0 {
      @part_minute -= 1.0
      @race.run_until(@race.desk.now + 1)
    }
  }
}
