// The whole day in one picture, with time across and distance up.
import ./geography { Point, outline, point }
import ../rules/clock { Minute, console_opens, time_of_day }
import ../rules/course { Station, Street, course_meters }
import ../rules/race { Race }
import ../rules/review { crossings }
import ../rules/waves { Wave }

const left = 130.0
const right = 1270.0
const top = 14.0
const bottom = 374.0

// The drawing is stretched so that the rehearsal fills it, whenever that ended.
fn x_of(race: Race, minute: Minute) -> F64 {
  (
    left + (right - left) * F64(minute - console_opens) / F64(race.desk.now - console_opens)
  ).round_to(1)
}

fn y_of(meters: Int) -> F64 {
  (bottom - (bottom - top) * F64(meters) / F64(course_meters)).round_to(1)
}

fn place(race: Race, minute: Minute, meters: Int) -> Point {
  point(x_of(race, minute), y_of(meters))
}

pub view Timeline(race: Race) {
  live trail = List.filled_by(
    race.vehicle_trail.size,
    i => place(race, console_opens + i, race.vehicle_trail[i]),
  )

  <div class="scroller" tabindex="0" role="group" aria-label="Timeline">
    <svg
      viewBox="0 0 1380 400"
      role="img"
      aria-label="Runners, shortages and closures, by time and distance"
    >
      for street in Street.all { <StreetBand race={race} street={street}/> }
      for hour in 8..=race.desk.now / 60 {
        <path class="grid" d="M{x_of(race, hour * 60)} {top}V{bottom}"/>
        <text class="hour" x={x_of(race, hour * 60)} y={bottom + 16.0}>
          {time_of_day(hour * 60)}
        </text>
      }
      for wave in Wave.all { <path class="band wave-{wave.name}" d={band(race, wave)}/> }
      <path class="vehicle" d={outline(@trail)}/>
      for station in Station.all { <TableLine race={race} station={station}/> }
    </svg>
  </div>
  <ul class="legend">
    <li class="key-band">"Nine tenths of each wave"</li>
    <li class="key-shortage">"Table dry"</li>
    <li class="key-delivery">"Van arrives (×2 for two at once)"</li>
    <li class="key-vehicle">"Closing vehicle"</li>
    <li class="key-open">"Street open"</li>
    <li class="key-late">"Closed past its promised time"</li>
  </ul>
}

// It goes up by the front of the wave, and comes back down by its tail.
fn band(race: Race, wave: Wave) -> Text {
  mats = crossings(race, wave)
  if mats.is_empty() { return "" }
  outline(
    mats.map(it => place(race, it.first, it.meters))
      + mats.reversed().map(it => place(race, it.last, it.meters))
  )
}

view StreetBand(race: Race, street: Street) {
  live reopened = race.desk.closure.reopened_at(street) else race.desk.now

  fn box(from: Minute, until: Minute) -> Text {
    "M{x_of(race, from)} {y_of(street.from)}H{x_of(race, until)}V{y_of(street.to)}H{x_of(race, from)}z"
  }

  <path class="open" d={box(@reopened, race.desk.now)}/>
  if @reopened > street.promised { <path class="late" d={box(street.promised, @reopened)}/> }
  <text x={right + 8.0} y={y_of((street.from + street.to) / 2)}>{street.label}</text>
}

view TableLine(race: Race, station: Station) {
  live y = y_of(station.meters)

  <path class="table-line" d="M{left} {@y}H{right}"/>
  <text class="table-name" x={left - 8.0} y={@y}>
    "{station.label} · {station.meters / 1000} km"
  </text>
  for shortage in race.truth().table_at(station).shortages key shortage.from {
    <path class="shortage" d="M{x_of(race, shortage.from)} {@y}H{x_of(race, shortage.until)}"/>
  }
  for minute, vans in race.desk.fleet.arrivals(station, race.desk.now) {
    <circle class="delivery" cx={x_of(race, minute)} cy={@y} r="5"/>
    if vans > 1 {
      <text class="van-count" x={x_of(race, minute)} y={@y} dy="-13">"×{vans}"</text>
    }
  }
}
