// Who entered the race. The console may read this, since runners gave it when they signed up.
import random
import ./course { course_meters }
import ./waves { Wave }

pub const field_size = 6000

// `speed` is in meters a minute, and comes from the time on the runner's entry form.
pub data Entry { wave: Wave, speed: F64 }

// Quicker entrants tend to be in earlier waves, but plenty are seeded by a time that's out of date.
pub fn draw(size: Size, edit rng: random.Rng) -> List<Entry> {
  var seeded = List.filled_by(size, _ => {
    minutes = hoped_for_minutes(edit rng)
    (minutes.to_int_clamped() + rng.below(70), minutes)
  })

  seeded.sort_by(((seeding, _)) => seeding)
  List.filled_by(size, i => Entry {
    wave: Wave.all[i * Wave.all.size / size],
    speed: F64(course_meters) / seeded[i].1,
  })
}

fn hoped_for_minutes(edit rng: random.Rng) -> F64 {
  135.0 + 220.0 * (rng.float() + rng.float() + rng.float()) / 3.0
}

test "the waves are equal in size, and the quickest go first" {
  var rng = random.new(1)
  entries = draw(400, edit rng)
  expect Wave.all.all(wave => entries.count(entry => entry.wave == wave) == 100)
  expect entries.is_sorted_by(entry => Int(entry.wave))
  expect entries[0].speed > entries[399].speed
}
