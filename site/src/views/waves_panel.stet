// The start: when each wave goes, and the buttons that hold it.
import fields
import extra/data_table
import ../rehearsal
import ../rules/clock { span, time_of_day }
import ../rules/traffic { late_streets }
import ../rules/waves { Wave, delay_step, longest_delay }

data Row { wave: Wave }
Row is fields.Fields

pub view WavesPanel() {
  live late = late_streets(rehearsal.desk)
  live schedule = rehearsal.desk.schedule
  live columns = [
    data_table.column("wave", "Wave", sortable: false),
    data_table.column("gun", "Gun", has_data: false),
    data_table.column("hold", "Hold", numeric: true, has_data: false),
  ]
  live table = data_table.table(Wave.all.map(wave => Row { wave }), row => row.wave.name, @columns)

  <data_table.Table table={@table} label="Waves" cards={false} class="compact">
    view cell(row, field) {
      match field {
        "wave" => <Name wave={row.wave}/>
        "gun" => <Gun wave={row.wave}/>
        else => <Hold wave={row.wave}/>
      }
    }
  </data_table.Table>
  <p class="hint">
    "Holding a wave holds those behind it too, by up to {longest_delay} minutes in all. "
    "That buys the vans time, but sends runners into more heat and keeps streets closed for longer."
  </p>
  <p class="hint vehicle-leaves">
    "The closing vehicle is cleared to leave at {time_of_day(@schedule.vehicle_leaves())}."
    if @late > 0 {
      " At its present speed, {@late.with_noun("street", "streets")} will reopen late."
    }
  </p>
}

view Name(wave: Wave) {
  live entrants = rehearsal.desk.entries.count(entry => entry.wave == wave)

  <div class="two-lines">
    <strong class="wave-name wave-{wave.name}">{wave.label}</strong>
    <small>"{@entrants.with_commas()} entered"</small>
  </div>
}

view Gun(wave: Wave) {
  live gun = rehearsal.desk.schedule.gun(wave)
  live delay = rehearsal.desk.schedule.delay_of(wave)

  <div class="two-lines gun">
    <strong>{time_of_day(@gun)}</strong>
    <small>
      if @gun > rehearsal.now { "in {span(@gun - rehearsal.now)}" } else { "gone" }
      if @delay > 0 { ", {@delay} min late" }
    </small>
  </div>
}

view Hold(wave: Wave) {
  live schedule = rehearsal.desk.schedule

  <div class="button-pair">
    <button
      class="small"
      aria-label="Bring {wave.label} forward {delay_step} min"
      disabled={not @schedule.can_bring_forward(wave, rehearsal.now)}
      on.click={rehearsal.give(:bring_forward(wave))}
    >
      "−{delay_step}"
    </button>
    <button
      class="small"
      aria-label="Hold {wave.label} {delay_step} min"
      disabled={not @schedule.can_delay(wave, rehearsal.now)}
      on.click={rehearsal.give(:delay(wave))}
    >
      "+{delay_step} min"
    </button>
  </div>
}
