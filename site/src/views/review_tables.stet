// The review's two lists: what happened at each water table, and on each street.
import fields
import extra/data_table
import ../rules/clock { Minute, span, time_of_day }
import ../rules/course { Station, Street }
import ../rules/race { Race }
import ../rules/review { closing_of }

data WaterRow { name: Text, loads: Int, cups_left: Int, spells: Text, turned_away: Int }
WaterRow is fields.Fields

fn water_row(race: Race, station: Station) -> WaterRow {
  water = race.truth().table_at(station)
  WaterRow {
    name: station.label,
    loads: race.desk.fleet.trips_to(station).size,
    cups_left: water.cups,
    spells: water.shortages.map(it => "{time_of_day(it.from)}–{time_of_day(it.until)}").join(", "),
    turned_away: water.turned_away(),
  }
}

pub view Shortages(race: Race) {
  live columns = [
    data_table.column("name", "Table"),
    data_table.column("loads", "Vans sent"),
    data_table.column("cups_left", "Cups left"),
    data_table.column("spells", "Dry", numeric: true),
    data_table.column("turned_away", "Turned away"),
  ]
  live table = data_table.table(
    Station.all.map(station => water_row(race, station)),
    row => row.name,
    @columns,
  )

  <data_table.Table
    table={@table}
    label="Shortages"
    cards={false}
    class="compact pin-first shortages"
  >
    view cell(row, field) {
      match field {
        "spells" if row.spells.is_empty() => <span class="muted">"never"</span>
        "turned_away" if row.turned_away > 0 => <strong class="tone-trouble">
          {row.turned_away.with_commas()}
        </strong>
        "cups_left" => "{row.cups_left.with_commas()}"
        else => "{@table.cell_text(row, field)}"
      }
    }
  </data_table.Table>
}

data StreetRow { name: Text, cleared: Minute?, reopened: Minute?, closed: Int, late: Int }
StreetRow is fields.Fields

fn street_row(race: Race, street: Street) -> StreetRow {
  closing = closing_of(race, street)
  StreetRow {
    name: street.label,
    cleared: closing.cleared,
    reopened: closing.reopened,
    closed: closing.minutes_closed,
    late: closing.minutes_late,
  }
}

pub view Closures(race: Race) {
  live columns = [
    data_table.column("name", "Street"),
    data_table.column("cleared", "Vehicle passed"),
    data_table.column("reopened", "Reopened"),
    data_table.column("closed", "Closed for"),
    data_table.column("late", "Late by"),
  ]
  live table =
    data_table.table(Street.all.map(street => street_row(race, street)), row => row.name, @columns)

  <data_table.Table
    table={@table}
    label="Street closures"
    cards={false}
    class="compact pin-first closures"
  >
    view cell(row, field) {
      match field {
        "name" => "{row.name}"
        "cleared" => "{time_or_never(row.cleared)}"
        "reopened" => "{time_or_never(row.reopened)}"
        "closed" => "{span(row.closed)}"
        "late" if row.late > 0 => <strong class="tone-caution">{span(row.late)}</strong>
        else => <span class="muted">"on time"</span>
      }
    }
  </data_table.Table>
}

fn time_or_never(minute: Minute?) -> Text { time_of_day(minute else return "never") }
