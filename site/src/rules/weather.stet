// The mornings that can be rehearsed. They all begin alike, and the race was planned for a mild
// one.
import ./clock { Minute }

pub table Morning | label: Str  | peak: Int {
  mild            | "Mild"      | 20
  warm            | "Warm"      | 26
  hot             | "Hot"       | 31
  scorching       | "Scorching" | 35
}

// The mornings part ways here, and the weather office revises its forecast.
pub const warning_comes: Minute = 8 * 60 + 10

const dawn_celsius = 15.0
const hottest: Minute = 12 * 60 + 10

pub fn Morning.celsius(self, minute: Minute) -> F64 {
  progress = (F64(minute - warning_comes) / F64(hottest - warning_comes)).clamp(0.0, 1.0)

  // The air warms fastest at first, and levels off at its peak.
  dawn_celsius + (F64(@peak) - dawn_celsius) * progress * (2.0 - progress)
}

// What the average runner takes from each table.
pub fn cups_a_runner(celsius: F64) -> F64 { 1.0 + 0.1 * (celsius - dawn_celsius) }

// The degrees above those at which the heat begins to tell on a runner.
pub fn heat_stress(celsius: F64) -> F64 { max(celsius - 18.0, 0.0) }

expect Morning.scorching.celsius(warning_comes) == 15.0
expect Morning.hot.celsius(10 * 60 + 10) == 27.0
expect Morning.hot.celsius(16 * 60) == 31.0
expect cups_a_runner(25.0) == 2.0
