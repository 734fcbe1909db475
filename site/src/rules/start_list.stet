// Who entered the race. The console may read this, since runners gave it when they signed up.
import random
import ./course { course_meters }
import ./waves { Wave }

pub const field_size = 6000

// `speed` is in meters a minute, and comes from the time on the runner's entry form.
pub data Entry { wave: Wave, speed: F64 }

// The quickest quarter of the entrants are in the first wave, and so on.
pub fn draw(size: Size, edit rng: random.Rng) -> List<Entry> {
  var times = List.filled_by(size, _ => hoped_for_minutes(edit rng))
  times.sort_with((a, b) => a < b)
  List.filled_by(size, i => Entry {
    wave: Wave.all[i * Wave.all.size / size],
    speed: F64(course_meters) / times[i],
  })
}

fn hoped_for_minutes(edit rng: random.Rng) -> F64 {
  135.0 + 220.0 * (rng.float() + rng.float() + rng.float()) / 3.0
}

test "the waves are equal in size, and the quickest go first" {
  var rng = random.new(1)
  entries = draw(400, edit rng)
  expect Wave.all.all(wave => entries.count(entry => entry.wave == wave) == 100)
  expect entries.is_sorted_by(entry => Int(entry.wave))
  expect entries[0].speed > entries[399].speed
}
