// When each wave's gun goes. The director can hold a wave that hasn't gone.
import ./clock { Minute }

pub table Wave | label: Str | planned: Minute {
  red          | "Red"      | 8 * 60
  blue         | "Blue"     | 8 * 60 + 15
  green        | "Green"    | 8 * 60 + 30
  gold         | "Gold"     | 8 * 60 + 45
}

pub const delay_step = 5
pub const longest_delay = 60
const least_gap = 15

// A wave takes this many minutes to cross the start line.
pub const minutes_to_clear = 4

pub type Schedule { guns: List<Minute> }
  claim @guns.size == 4
  // No wave goes early, or more than an hour late.
  claim every wave: Wave { 0 <= @guns[Int(wave)] - wave.planned <= 60 }
  // Waves keep their order, and never bunch up.
  claim every i in 1..4 { @guns[i] - @guns[i - 1] >= 15 }

pub fn Schedule.new() -> Schedule { Schedule { guns: Wave.all.map(wave => wave.planned) } }

pub fn Schedule.gun(self, wave: Wave) -> Minute { @guns[Int(wave)] }

pub fn Schedule.delay_of(self, wave: Wave) -> Int { @gun(wave) - wave.planned }

pub fn Schedule.has_gone(self, wave: Wave, now: Minute) -> Bool { now >= @gun(wave) }

// The closing vehicle gives the last wave a ten-minute start.
pub fn Schedule.vehicle_leaves(self) -> Minute { @gun(:gold) + 10 }

pub fn Schedule.can_delay(self, wave: Wave, now: Minute) -> Bool {
  claim result == (now < @guns[Int(wave)] and @guns[3] + 5 <= Wave.gold.planned + 60)

  not @has_gone(wave, now) and @delay_of(:gold) + delay_step <= longest_delay
}

// A wave can only give back time that it was itself held for.
pub fn Schedule.can_bring_forward(self, wave: Wave, now: Minute) -> Bool {
  claim result
    == (@guns[Int(wave)] - 5 > now
      and @guns[Int(wave)] - 5 >= wave.planned
      and (wave == :red or @guns[Int(wave)] - 5 >= @guns[Int(wave) - 1] + 15))

  earliest = if wave == :red { wave.planned } else { @guns[Int(wave) - 1] + least_gap }
  sooner = @gun(wave) - delay_step
  sooner >= earliest and sooner > now
}

// Holds this wave, and so all those behind it.
pub fn Schedule.delay(edit self, wave: Wave, now: Minute) -> Bool {
  claim result == (old self).can_delay(wave, now)
  claim @is_shift_of(old self, wave, if result { delay_step } else { 0 })
  claim keeps_the_past(old self, self, now)

  if not @can_delay(wave, now) { return false }
  @guns = shifted(@guns, wave, delay_step)
  true
}

pub fn Schedule.bring_forward(edit self, wave: Wave, now: Minute) -> Bool {
  claim result == (old self).can_bring_forward(wave, now)
  claim @is_shift_of(old self, wave, if result { -delay_step } else { 0 })
  claim keeps_the_past(old self, self, now)

  if not @can_bring_forward(wave, now) { return false }
  @guns = shifted(@guns, wave, -delay_step)
  true
}

fn shifted(guns: [Minute], first: Wave, minutes: Int) -> List<Minute> {
  List.filled_by(guns.size, i => guns[i] + (if i >= Int(first) { minutes } else { 0 }))
}

// This wave and those behind it have moved by these minutes, and those ahead of it haven't.
pub spec fn Schedule.is_shift_of(self, before: Schedule, first: Wave, minutes: Int) -> Bool {
  every wave: Wave {
    @gun(wave) == before.gun(wave) + (if Int(wave) >= Int(first) { minutes } else { 0 })
  }
}

// A gun that has gone isn't moved, and one that hasn't isn't moved into the past.
spec fn keeps_the_past(before: Schedule, after: Schedule, now: Minute) -> Bool {
  every wave: Wave {
    if before.gun(wave) <= now {
      after.gun(wave) == before.gun(wave)
    } else {
      after.gun(wave) > now
    }
  }
}
