// One simulated runner. All their luck is drawn before the start, so two rehearsals with the same
// field differ only by what the director did.
import random
import ./clock { Minute }
import ./course { Mat, course_meters, mat_count, mat_meters }
import ./start_list { Entry }
import ./waves { Wave, minutes_to_clear }
import ./weather { cups_a_runner, heat_stress }

const absent_share = 0.03
const unread_share = 0.015
const walking_speed = 80.0

// A runner who is `sitting` has dropped out, and waits by the road to be picked up. One who is
// `swept` was picked up by the closing vehicle, and one who is `aided` by a team. One who is
// `withdrawn` dropped out and told a marshal, and one who `went_home` told nobody.
pub type State =
  | absent
  | waiting
  | running
  | sitting
  | finished
  | withdrawn
  | swept
  | aided
  | went_home

type StartDelay = Int where 0 <= it < minutes_to_clear * 60

// What a runner does after dropping out.
pub type Exit = tells_a_marshal(minutes_later: Int) | sits_down | slips_away

pub data Runner {
  wave: Wave,
  state: State,
  seconds_behind_gun: StartDelay,
  fresh_speed: F64,
  // How much distance and heat slow them, where 1 is average.
  frailty: F64,
  // They drop out when their strain reaches this.
  stamina: F64,
  // From 0 to 1. It decides whether they round a part of a cup up or down.
  appetite: F64,
  unread_mats: List<Mat>,
  exit: Exit,
  meters: Int = 0,
  strain: F64 = 0.0,
  dry_tables: Int = 0,
  // The first clock minutes that found them sitting, and aboard the closing vehicle or with a team.
  sat_down: Minute? = none,
  boarded: Minute? = none,
}

pub fn Runner.new(entry: Entry, edit rng: random.Rng) -> Runner {
  claim result.state is :absent | :waiting and result.meters == 0
  claim result.sat_down is none and result.boarded is none

  var unread_mats = List<Mat>()
  for mat in 0..mat_count {
    if rng.chance(unread_share) { unread_mats.push(mat) }
  }

  Runner {
    wave: entry.wave,
    state: if rng.chance(absent_share) { :absent } else { :waiting },
    seconds_behind_gun: rng.below(minutes_to_clear * 60),
    fresh_speed: entry.speed * (0.97 + 0.12 * rng.float()),
    frailty: 0.2 + 0.8 * (rng.float() + rng.float()),
    stamina: rng.float(),
    appetite: rng.float(),
    unread_mats,
    exit: draw_exit(edit rng),
  }
}

fn draw_exit(edit rng: random.Rng) -> Exit {
  match rng.below(20) {
    0 => :slips_away
    1..=4 => :sits_down
    else => :tells_a_marshal(rng.between(5, 40))
  }
}

pub fn Runner.is_on_the_road(self) -> Bool { @state is :running | :sitting }

pub fn Runner.sits_between(self, from: Int, to: Int) -> Bool {
  @state == :sitting and from <= @meters < to
}

pub spec fn Runner.has_crossed(self, mat: Mat) -> Bool {
  @state is not :absent | :waiting and mat_meters(mat) <= @meters
}

pub spec fn Runner.was_seen_by(self, mat: Mat) -> Bool {
  @has_crossed(mat) and not @unread_mats.has(mat)
}

// Nobody goes backward, or comes back once they've stopped, and running gets nobody picked up.
pub spec fn Runner.has_run_on_from(self, was: Runner) -> Bool {
  identical(self, was)
    or (was.state is :waiting | :running
      and @state is not :absent | :waiting | :swept | :aided
      and @meters >= was.meters
      and @unread_mats == was.unread_mats)
}

fn Runner.progress(self) -> F64 { F64(@meters) / F64(course_meters) }

// In meters a minute.
pub fn Runner.speed(self, celsius: F64) -> F64 {
  fade = (0.08 + 0.013 * heat_stress(celsius)) * @frailty * @progress()
  max(@fresh_speed * (1.0 - fade - 0.03 * F64(@dry_tables)), walking_speed)
}

// Adds a minute's strain, and returns whether they can go on.
pub fn Runner.endure(edit self, celsius: F64) -> Bool {
  rate = 0.0001 + 0.00002 * heat_stress(celsius) + 0.0003 * F64(@dry_tables)
  @strain += rate * @progress()
  @strain < @stamina
}

pub fn Runner.cups_wanted(self, celsius: F64) -> Int {
  (cups_a_runner(celsius) + @appetite).floor().to_int_clamped(1, 9)
}

test "distance, heat and a dry table each slow a runner" {
  var rng = random.new(1)
  fresh = Runner(Entry { wave: :red, speed: 200.0 }, edit rng)
  tired = Runner { ..fresh, meters: 30_000 }
  thirsty = Runner { ..tired, dry_tables: 1 }

  expect fresh.speed(15.0) > tired.speed(15.0) > tired.speed(30.0) > thirsty.speed(30.0)
}
