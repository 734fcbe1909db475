// What a newcomer needs to know, and the choice of morning.
import ../rehearsal
import ../rules/weather { Morning }

pub view Briefing() {
  <section class="briefing" aria-label="Briefing">
    <h2>"You're the race director"</h2>
    <p>
      "{rehearsal.desk.entries.size.with_commas()} runners are waiting, and you'll only ever see them at the timing mats. "
      "The water tables are stocked for a mild day. Keep them from running dry, and give the streets back on time."
    </p>
    <div class="segmented choices" role="group" aria-label="How the morning turns out">
      for morning in Morning.all {
        <button
          aria-label={morning.label}
          aria-pressed={rehearsal.race.plan.morning == morning}
          on.click={rehearsal.set_morning(morning)}
        >
          <span class="two-lines">{morning.label}<small>"up to {morning.peak} °C"</small></span>
        </button>
      }
    </div>
    <button class="primary" on.click={rehearsal.toggle_clock()}>"Begin the rehearsal"</button>
  </section>
}
