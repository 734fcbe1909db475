// Each table's outlook, and the vans that can be sent to it.
import fields
import icons { Icon }
import extra/data_table
import ./water_status { status_of }
import ../rehearsal
import ../rules/clock { console_opens, time_of_day }
import ../rules/course { Station }
import ../rules/fleet { Van, van_count, van_load }
import ../rules/outlook { Outlook }

data Row { station: Station }
Row is fields.Fields

pub view WaterPanel() {
  live columns = [
    data_table.column("station", "Table", sortable: false),
    data_table.column("stock", "Est. cups", has_data: false),
    data_table.column("outlook", "Outlook", has_data: false),
    data_table.column("van", "Send van", numeric: true, has_data: false),
  ]
  live table =
    data_table.table(Station.all.map(station => Row { station }), row => row.station.name, @columns)

  <ul class="vans" aria-label="Vans">
    for van in 0..van_count { <VanChip van={van}/> }
  </ul>
  <data_table.Table table={@table} label="Water tables" cards={false} class="compact water">
    view cell(row, field) {
      outlook = rehearsal.outlooks[Int(row.station)]
      match field {
        "station" => <div class="two-lines">
          {row.station.label}<small>"{row.station.meters / 1000} km"</small>
        </div>
        "stock" => <Stock outlook={outlook}/>
        "outlook" => <Verdict outlook={outlook}/>
        else => <SendButton station={row.station}/>
      }
    }
  </data_table.Table>
  <p class="hint depot">
    "The depot has {rehearsal.desk.fleet.loads_left().with_noun("load", "loads")} of {van_load.with_commas()} cups left."
  </p>
}

view VanChip(van: Van) {
  live trip = rehearsal.desk.fleet.trip_of(van, rehearsal.now)

  <li class.out={@trip is not none}>
    <Icon name={icons.truck}/>
    <div class="two-lines">
      if @trip is some(trip) {
        if rehearsal.now < trip.starts_back() { {trip.station.label} } else { "Returning" }
        <small>"ready {time_of_day(trip.ends())}"</small>
      } else {
        "Van {van + 1}"
        <small>"at the depot"</small>
      }
    </div>
  </li>
}

// The stock through the day, in minutes across and cups up. A line marks the present.
view Stock(outlook: Outlook) {
  live top = outlook.stock.max() else 1
  live levels =
    List.filled_by(outlook.stock.size.ceil_div(3), i => "L{i * 3} {-outlook.stock[i * 3]}").join("")

  <div class="stock {status_of(rehearsal.desk, outlook).tone()}">
    <svg
      viewBox="0 {-@top} {outlook.stock.size} {@top}"
      preserveAspectRatio="none"
      aria-hidden="true"
    >
      <path class="level" d="M0 0{@levels}V0"/>
      <path class="present" d="M{rehearsal.now - console_opens} 0V{-@top}"/>
    </svg>
    // The estimate can creep upward once the table has gone.
    if not rehearsal.desk.is_packed_up(outlook.station) {
      <span class="cups">{outlook.cups_left.with_commas()}</span>
    }
  </div>
}

view Verdict(outlook: Outlook) {
  live status = status_of(rehearsal.desk, outlook)
  live next_van = rehearsal.desk.fleet.trips_to(outlook.station)
    .first_where(trip => trip.arrives() > rehearsal.now)

  <div class="two-lines verdict">
    <strong class={@status.tone()}>{@status.words()}</strong>
    if @status != :packed_up {
      <small>
        if @next_van is some(trip) {
          "van due {time_of_day(trip.arrives())}"
        } else if outlook.cups_short > 0 {
          "{outlook.cups_short.with_commas()} short"
        } else {
          "{outlook.runners_to_come.with_commas()} to come"
        }
      </small>
    }
  </div>
}

view SendButton(station: Station) {
  <button
    class="small"
    aria-label="Send a van to {station.label}, {station.drive} min away"
    disabled={rehearsal.is_over or not rehearsal.desk.can_send_van(station)}
    on.click={rehearsal.give(:send_van(station))}
  >
    <Icon name={icons.truck}/>"{station.drive} min"
  </button>
}
