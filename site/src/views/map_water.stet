// The water on the map: the tables, the depot, and the vans between them.
import ./geography { Point, along, depot, point, table_site, van_road }
import ./water_status { status_of }
import ../rehearsal
import ../rules/course { Station }
import ../rules/fleet { Trip, van_count }
import ../rules/outlook { Outlook }

const gauge_radius = 11.0

// Where the middle of a table's label is, from its gauge.
table label_offset(station: Station) -> Point {
  :ropery      => point(62.0, 2.0)
  :chapel      => point(60.0, -8.0)
  :tannery     => point(-58.0, 6.0)
  :brewery     => point(58.0, 14.0)
  :observatory => point(-16.0, 34.0)
  :lighthouse  => point(-22.0, -34.0)
  :fish_market => point(4.0, -34.0)
  :guildhall   => point(-66.0, -6.0)
}

pub view Water() {
  <g transform={depot.translation()}>
    <rect class="depot" x="-40" y="-13" width="80" height="26" rx="6"/>
    <text class="name" y="-24">"Depot"</text>
  </g>
  for outlook in rehearsal.outlooks key outlook.station { <Gauge outlook={outlook}/> }
  for van in 0..van_count {
    trip = rehearsal.desk.fleet.trip_of(van, rehearsal.now)
    <g
      class="van"
      class.empty={trip is some(it) and rehearsal.now >= it.starts_back()}
      transform={van_place(van, trip).translation()}
    >
      <path d="M-10-6h13v3h4l3 4v5h-20z"/>
      <circle cx="-5" cy="6" r="2.5"/>
      <circle cx="5" cy="6" r="2.5"/>
    </g>
  }
}

// The ring is full when the table has as much as it opened with, and empty once it's packed up.
view Gauge(outlook: Outlook) {
  live status = status_of(rehearsal.desk, outlook)
  live cups = if @status == :packed_up { 0 } else { outlook.cups_left }
  live percent = min(@cups * 100 / outlook.station.opening_cups, 100)

  <g
    class="gauge at-{outlook.station.name} {@status.tone()}"
    transform={table_site(outlook.station).translation()}
  >
    if @status == :dry { <circle class="alarm" r={gauge_radius}/> }
    <circle class="dial" r={gauge_radius}/>
    <circle
      class="ring"
      r={gauge_radius}
      pathLength="100"
      stroke-dasharray="{@percent} 100"
      transform="rotate(-90)"
    />
    <path class="drop" d="M0-6C2-3 4-1 4 1.5A4 4 0 0 1-4 1.5C-4-1-2-3 0-6z"/>
    <g transform={label_offset(outlook.station).translation()}>
      <text class="name" y="-8">{outlook.station.label}</text>
      <text class="words" y="8">{@status.words()}</text>
    </g>
  </g>
}

fn van_place(van: Int, trip: Trip?) -> Point {
  parked = point(depot.x + 24.0 * F64(van - 1), depot.y)
  out = trip else return parked
  now = F64(rehearsal.now) + rehearsal.part_minute
  minutes_out = min(now - F64(out.left), F64(out.starts_back() + out.station.drive) - now)
  if minutes_out <= 0.0 { return parked }
  along([parked] + van_road(out.station)[1..], min(minutes_out / F64(out.station.drive), 1.0))
}
