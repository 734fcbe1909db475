// How many runners are in each half kilometer, with the course laid out straight.
import ../rehearsal
import ../rules/course { Station, course_meters, finish_mat, kilometers, mat_label, mat_meters }
import ../rules/survey { crowd_by_stretch }
import ../rules/waves { Wave }

const stretch_meters = 500

var shows_truth = false

// The estimate for this wave and all the earlier ones, so that the waves stack up.
fn crowd_through(wave: Wave) -> List<Int> {
  placed =
    rehearsal.crowd.placed.filter(it => Int(rehearsal.desk.entries[it.runner].wave) <= Int(wave))
  crowd_by_stretch(placed.map(it => it.meters), stretch_meters)
}

fn real_crowd() -> List<Int> {
  running = rehearsal.race.truth().runners
    .filter_map(it => if it.state == :running { some(it.meters) } else { none })

  crowd_by_stretch(running, stretch_meters)
}

// The chart's units are meters across and runners up, so its paths hold the figures themselves.
fn skyline(counts: [Int]) -> Text {
  "M0 0" + counts.map(count => "V{-count}h{stretch_meters}").join("") + "V0"
}

// The scale doubles or halves, so that it isn't forever shifting.
fn scale_for(peak: Int) -> Int {
  var top = 100
  while top < peak { top *= 2 }
  top
}

fn percent_along(meters: Int) -> F64 { (F64(meters) * 100.0 / F64(course_meters)).round_to(2) }

pub view RealCrowd() {
  <path class="truth" d={skyline(real_crowd())}/>
}

pub view CrowdChart() {
  live crowd = crowd_through(:gold)
  live peak = @crowd.max() else 0
  live top = scale_for(@peak)

  <section aria-label="Crowd along the course">
    <header>
      <h2>"Estimated crowd"</h2>
      <p class="thickest">
        if @peak == 0 {
          "Nobody is on the course."
        } else {
          "Thickest at {kilometers((@crowd.find(@peak) else 0) * stretch_meters)}, with {@peak.with_commas()} in 500 m"
        }
      </p>
      <label>
        <input type="checkbox" role="switch" checked={edit @shows_truth}/>
        "Compare with the real runners"
      </label>
    </header>
    <div class="plot">
      <svg
        viewBox="0 {-@top} {course_meters} {@top}"
        preserveAspectRatio="none"
        role="img"
        aria-label="Runners in each 500 m"
      >
        for station in Station.all { <path class="table-line" d="M{station.meters} 0V{-@top}"/> }
        for wave in Wave.all.reversed() {
          <path class="layer wave-{wave.name}" d={skyline(crowd_through(wave))}/>
        }
        if @shows_truth { <RealCrowd/> }
      </svg>
      <span class="scale">{@top.with_commas()}</span>
      for station in Station.all {
        <span class="table-name" style.left="{percent_along(station.meters)}%">
          {station.label}
        </span>
      }
      for mat in 0..=finish_mat {
        <span
          class="mat-name"
          class.last={mat == finish_mat}
          style.left="{percent_along(mat_meters(mat))}%"
        >
          {mat_label(mat)}
        </span>
      }
    </div>
  </section>
}
