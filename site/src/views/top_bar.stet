// The race clock, the temperature, and the controls for time.
import icons { Icon }
import widgets/dialog
import ./help { Help }
import ../rehearsal { Speed }
import ../rules/clock { time_of_day }

pub view TopBar() {
  <header>
    <hgroup>
      <h1>"Race Day Course Control"</h1>
      <p>"Port Alder Marathon · rehearsal"</p>
    </hgroup>
    <p class="clock" role="timer" aria-label="Race clock">{time_of_day(rehearsal.now)}</p>
    <Thermometer/>
    <div class="controls">
      if rehearsal.is_over { <ScreenChoice/> } else { <ClockControls/> }
      <Help/>
    </div>
  </header>
}

view Thermometer() {
  live celsius = rehearsal.desk.celsius()

  <p class="weather" class.hot={@celsius >= 25.0}>
    <Icon name={icons.thermometer_sun}/>
    <strong>"{@celsius.to_fixed(0)} °C"</strong>
    <small>"forecast high {rehearsal.desk.forecast.peak} °C"</small>
  </p>
}

view ClockControls() {
  <button
    class="play"
    class.primary={rehearsal.has_begun and rehearsal.clock == :paused}
    on.click={rehearsal.toggle_clock()}
  >
    if rehearsal.clock == :running {
      <Icon name={icons.pause}/>"Pause"
    } else {
      <Icon name={icons.play}/>"Run"
    }
  </button>
  <div class="segmented" role="group" aria-label="Speed">
    for speed in Speed.all {
      <button aria-pressed={rehearsal.speed == speed} on.click={rehearsal.set_speed(speed)}>
        "{speed.minutes_a_second} min/s"
      </button>
    }
  </div>
  <button
    class="ghost"
    aria-label="Start over"
    disabled={not rehearsal.has_begun and rehearsal.race.orders.is_empty()}
    on.click={ask_to_start_over(rehearsal.race.plan.seed)}
  >
    <Icon name={icons.rotate_ccw}/><span class="wide-only">"Start over"</span>
  </button>
}

// `seed` picks the next rehearsal's runners.
pub action ask_to_start_over(seed: Int) {
  skip if running

  rehearsal.pause()
  if await dialog.confirm(
    "Start over?",
    detail: "This rehearsal's orders will be lost.",
    accept: "Start over",
    is_destructive: true,
  ) {
    rehearsal.start_over(seed)
  }
}

view ScreenChoice() {
  <div class="segmented" role="group" aria-label="Screen">
    <button aria-pressed={not rehearsal.shows_review} on.click={rehearsal.show_review(false)}>
      "Console"
    </button>
    <button aria-pressed={rehearsal.shows_review} on.click={rehearsal.show_review(true)}>
      "Review"
    </button>
  </div>
}
