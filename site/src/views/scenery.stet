// The parts of the map that never change.
import ./geography { on_course, outline, van_road }
import ../rules/course { Station, Street, finish_mat, mat_meters }

// These run far past the drawing's edges, to fill a frame of any shape.
const coast = "M-900 482H0C90 470 150 492 250 480S420 488 520 482 640 490 740 480 860 474 884 424"
  + "S890 350 936 312 962 200 958 130 944 40 968 0 1010-200 990-900H1900V1400H-900Z"

const river = "M380-900C480-300 430-90 452-10S520 90 506 160 560 230 588 280 596 400 566 500"

const parks = "M548 20h92q14 0 14 16v78q0 18-18 18h-74q-16 0-16-18z"
  + "M712 96q0-16 18-16h46v110q0 20-22 22h-70q-14-2-6-18l34-44z"
  + "M178 112h92q12 0 12 12v62q0 12-12 12h-60l-32-36z"
  + "M236 352h190q12 0 12 12v22q0 12-12 12H236q-12 0-12-12v-22q0-12 12-12z"

// Where a street's name goes: how far along the course, and how far to the side of it.
table name_place(street: Street) -> (F64, F64) {
  :harbor       => (1900.0, -21.0)
  :ropewalk     => (5900.0, -21.0)
  :chapel       => (12_300.0, -21.0)
  :north_bridge => (16_700.0, -21.0)
  :park         => (22_700.0, -21.0)
  :cliff        => (27_000.0, -21.0)
  :esplanade    => (33_000.0, -21.0)
  :old_bridge   => (37_300.0, -21.0)
  :high         => (40_800.0, 21.0)
}

// Lays text along the course, the right way up.
fn name_placement(street: Street) -> Text {
  (meters, aside) = name_place(street)
  (from, to) = (on_course(meters - 200.0), on_course(meters + 200.0))
  degrees = (to.y - from.y).atan2(to.x - from.x).to_degrees().round()
  upright = if degrees.abs() > 90.0 { degrees - 180.0 } else { degrees }
  "{on_course(meters, aside: aside).translation()} rotate({upright})"
}

pub view Scenery() {
  <defs>
    <pattern
      id="blocks"
      width="96"
      height="72"
      patternUnits="userSpaceOnUse"
      patternTransform="rotate(-12)"
    >
      <path
        class="blocks"
        d="M2 2h28v20H2zM34 2h36v20H34zM74 2h20v44H74zM2 26h44v20H2zM50 26h20v20H50zM2 50h20v20H2zM26 50h36v20H26zM66 50h28v20H66z"
      />
    </pattern>
  </defs>
  <rect x="-900" y="-900" width="2800" height="2300" fill="url(#blocks)"/>
  <path class="park" d={parks}/>
  <path class="river" d={river}/>
  <path class="sea" d={coast}/>
  <text class="sea-name" x="830" y="500">"Alder Bay"</text>
  for station in Station.all { <path class="van-road" d={outline(van_road(station))}/> }
  for street in Street.all {
    <text class="street-name" transform={name_placement(street)}>{street.label}</text>
  }
}

pub view Mats() {
  for mat in 0..=finish_mat {
    meters = F64(mat_meters(mat))
    <path
      class="mat"
      d={outline([on_course(meters, aside: -11.0), on_course(meters, aside: 11.0)])}
    />
    if mat == finish_mat {
      <text class="line-name" transform={on_course(meters).translation()} x="-32">"Finish"</text>
    } else if mat == 0 {
      <text class="line-name" transform={on_course(meters, aside: 23.0).translation()}>
        "Start"
      </text>
    } else {
      <text class="mat-name" transform={on_course(meters, aside: -20.0).translation()}>
        "{mat * 5}"
      </text>
    }
  }
}
