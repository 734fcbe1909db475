// The closing vehicle, and the streets that are waiting for it.
import fields
import extra/data_table
import ../rehearsal
import ../rules/clock { span, time_of_day }
import ../rules/closure { Gear }
import ../rules/course { Street, course_meters, kilometers }
import ../rules/traffic { expected_pickups, minutes_late, street_state }

data Row { street: Street }
Row is fields.Fields

pub view StreetsPanel() {
  live columns = [
    data_table.column("street", "Street", sortable: false),
    data_table.column("runners", "Runners", numeric: true, has_data: false),
    data_table.column("promised", "Promised", numeric: true, has_data: false),
    data_table.column("reopens", "Reopens", numeric: true, has_data: false),
  ]
  live table =
    data_table.table(Street.all.map(street => Row { street }), row => row.street.name, @columns)

  <Vehicle/>
  <data_table.Table table={@table} label="Streets" cards={false} class="compact streets">
    view cell(row, field) {
      match field {
        "street" => "{row.street.label}"
        "runners" => <span class="on-street">
          {rehearsal.crowd.runners_on(row.street).with_commas()}
        </span>
        "promised" => "{time_of_day(row.street.promised)}"
        else => <Reopening street={row.street}/>
      }
    }
  </data_table.Table>
}

view Vehicle() {
  live closure = rehearsal.desk.closure

  <div class="vehicle">
    <div class="segmented choices" role="group" aria-label="Closing vehicle's speed">
      for gear in Gear.all {
        <button
          aria-label={gear.label}
          aria-pressed={@closure.gear == gear}
          disabled={@closure.is_at_finish() or rehearsal.is_over}
          on.click={rehearsal.give(:change_gear(gear))}
        >
          <span class="two-lines">
            {gear.label}<small>"{(F64(gear.meters_a_minute) * 0.06).round_to(1)} km/h"</small>
          </span>
        </button>
      }
    </div>
    <p class="hint">{vehicle_report()}</p>
  </div>
}

fn vehicle_report() -> Text {
  closure = rehearsal.desk.closure
  if closure.is_at_finish() { return "The closing vehicle has reached the finish." }
  place = if closure.vehicle_meters == 0 { "the start" } else { kilometers(closure.vehicle_meters) }
  arrives = rehearsal.desk.vehicle_reaches(course_meters)
    else return "The closing vehicle is held at {place}. No street ahead of it can reopen."

  pickups = expected_pickups(rehearsal.desk).with_noun("runner", "runners")
  "The closing vehicle is at {place}. At this speed it finishes at {time_of_day(arrives)}, and about {pickups} would be overtaken and have to withdraw. That's a rough guess, which can't foresee who will stop, or slow down after a dry table."
}

view Reopening(street: Street) {
  <div class="reopening">
    if minutes_late(rehearsal.desk, street) is some(late) and late > 0 {
      <small class="late">"{span(late)} late"</small>
    }
    match street_state(rehearsal.desk, street) {
      :due(some(minute)) => <span class="when">"due {time_of_day(minute)}"</span>
      :due(none) => <span class="when">"on hold"</span>
      :offered => <button
        class="small when"
        aria-label="Reopen {street.label}"
        disabled={rehearsal.is_over}
        on.click={rehearsal.give(:reopen(street))}
      >
        "Reopen"
      </button>
      :open(minute) => <strong class="when tone-clear">"open {time_of_day(minute)}"</strong>
    }
  </div>
}
