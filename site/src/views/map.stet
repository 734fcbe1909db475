// The map of the course, with the crowd as the console believes it to be.
import extra/zoomable { Zoomable }
import ./geography { Point, on_course, point, stretch }
import ./map_water { Water }
import ./runners_panel
import ./scenery { Mats, Scenery }
import ../rehearsal
import ../rules/bibs { bib_of }
import ../rules/course { Street }
import ../rules/survey { Placed, locate }
import ../rules/teams { Search }
import ../rules/waves { Wave }

const runners_a_dot = 3

pub view CourseMap() {
  <div class="map">
    <Zoomable label="Course map" most={4.0} fills={true}>
      <svg
        viewBox="0 0 {geography.width} {geography.height}"
        role="img"
        aria-label="The course through Port Alder"
      >
        <Scenery/>
        for street in Street.all { <Road street={street}/> }
        for wave in Wave.all { <Pen wave={wave}/> <Dots wave={wave}/> }
        <Mats/>
        <Water/>
        <ClosingVehicle/>
        for i, search in rehearsal.desk.teams.searches key i {
          if not search.has_ended(rehearsal.now) { <AidTeam search={search}/> }
        }
        if runners_panel.followed is some(runner) { <Followed runner={runner}/> }
      </svg>
    </Zoomable>
    <ul class="legend">
      <li class="key-dot">"{runners_a_dot} runners, estimated"</li>
      <li class="key-mat">"Timing mat"</li>
      <li class="key-table">"Water table"</li>
      <li class="key-vehicle">"Closing vehicle"</li>
      <li class="key-team">"Aid team"</li>
    </ul>
  </div>
}

view Road(street: Street) {
  live closure = rehearsal.desk.closure
  live shape = stretch(street.from, street.to)

  <path
    class="curb"
    class.offered={@closure.is_offered(street)}
    class.open={@closure.is_open(street)}
    d={@shape}
  />
  <path class="road" d={@shape}/>
  if @closure.is_open(street) { <path class="traffic" d={@shape}/> }
}

view ClosingVehicle() {
  live closure = rehearsal.desk.closure
  live is_rolling = rehearsal.now >= rehearsal.desk.schedule.vehicle_leaves()
  live meters =
    F64(@closure.vehicle_meters) + F64(@closure.gear.meters_a_minute) * rehearsal.part_minute

  // Until it leaves, it waits behind the last pen.
  <g
    class="closing-vehicle"
    transform={(if @is_rolling { on_course(@meters) } else { point(540.0, 440.0) }).translation()}
  >
    <circle class="glow" r="17"/>
    <circle r="10"/>
    <path d="M-5 0H5"/>
    if not @is_rolling { <text y="-24">"Closing vehicle"</text> }
  </g>
}

// Until a team reaches its leg, it's drawn hollow at the first mat.
view AidTeam(search: Search) {
  live from = F64(search.meters_at(max(rehearsal.now, search.starts())))
  live to = F64(search.meters_at(max(rehearsal.now + 1, search.starts())))

  <g
    class="aid-team"
    class.on-its-way={rehearsal.now < search.starts()}
    transform={on_course(@from + (@to - @from) * rehearsal.part_minute).translation()}
  >
    <rect x="-10" y="-10" width="20" height="20" rx="5"/>
    <text>"{search.team + 1}"</text>
  </g>
}

// A wave waits in its pen behind the start line until its gun.
view Pen(wave: Wave) {
  live left = 346 + 46 * Int(wave)
  live rows = [430, 435, 440, 445, 450].map(y => "M{@left} {y}h36").join("")

  if not rehearsal.desk.schedule.has_gone(wave, rehearsal.now) {
    <path class="pen wave-{wave.name}" d={@rows}/>
  }
}

// A wave's dots are all one path, of strokes that have no length.
view Dots(wave: Wave) {
  live shown = rehearsal.crowd.placed.filter(
    placed => placed.runner % runners_a_dot == 0
      and rehearsal.desk.entries[placed.runner].wave == wave
  )
  live dots = @shown.map(placed => "M{place_of(placed).pair()}h0").join("")

  <path class="dots wave-{wave.name}" d={@dots}/>
}

view Followed(runner: Int) {
  if locate(rehearsal.desk, runner) is :placed(placed) {
    <g class="followed" transform={place_of(placed).translation()}>
      <circle r="6"/>
      <text y="-13">"{bib_of(runner)}"</text>
    </g>
  }
}

fn place_of(placed: Placed) -> Point {
  // This scatters runners across the road, and keeps each on the same line all the way.
  aside = (F64(placed.runner) * 0.618034).floor_mod(1.0) * 15.0 - 7.5
  on_course(F64(placed.meters) + placed.speed * rehearsal.part_minute, aside: aside)
}
