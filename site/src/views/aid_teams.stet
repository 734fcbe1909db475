// What each aid team is doing, and the legs that one can be sent to.
import fields
import extra/data_table
import ../rehearsal
import ../rules/clock { time_of_day }
import ../rules/course { Leg, leg_count, leg_label }
import ../rules/marks { likely_stopped }
import ../rules/teams { Team, team_count }

data Row { leg: Leg }
Row is fields.Fields

pub view AidTeams() {
  live columns = [
    data_table.column("leg", "Leg", sortable: false),
    data_table.column("stopped", "Likely stopped", numeric: true, has_data: false),
    data_table.column("result", "Last search", has_data: false),
    data_table.column("team", "Aid team", numeric: true, has_data: false),
  ]
  live table =
    data_table.table(List.filled_by(leg_count, leg => Row { leg }), row => "{row.leg}", @columns)

  <ul class="teams" aria-label="Aid teams">
    for team in 0..team_count {
      <li class.out={rehearsal.desk.teams.search_by(team, rehearsal.now) is not none}>
        <strong>"Team {team + 1}"</strong><span class="doing">{doing(team)}</span>
      </li>
    }
  </ul>
  <data_table.Table table={@table} label="Legs" cards={false} class="compact legs">
    view cell(row, field) {
      match field {
        "leg" => "{leg_label(row.leg)}"
        "stopped" => <Stopped leg={row.leg}/>
        "result" => <LastSearch leg={row.leg}/>
        else => <SendButton leg={row.leg}/>
      }
    }
  </data_table.Table>
}

fn doing(team: Team) -> Text {
  search = rehearsal.desk.teams.search_by(team, rehearsal.now) else return "Free"
  if rehearsal.now < search.starts() {
    "Going to {leg_label(search.leg)}, due {time_of_day(search.starts())}"
  } else if search.has_ended(rehearsal.now) {
    "Returning, free at {time_of_day(search.frees_team())}"
  } else {
    "Searching {leg_label(search.leg)}, {search.aboard} aboard"
  }
}

view Stopped(leg: Leg) {
  live count = likely_stopped(rehearsal.desk, rehearsal.crowd.missing, leg)

  <span class="stopped" class.some={@count > 0}>{@count.with_commas()}</span>
}

// A search that's still going has no result yet, so the one before it stays.
view LastSearch(leg: Leg) {
  live last = rehearsal.desk.teams.searches.last_where(
    search => search.leg == leg and search.has_ended(rehearsal.now)
  )

  <div class="two-lines result">
    if @last is some(search) {
      if search.aboard == 0 { "Found nobody" } else { "Picked up {search.aboard}" }
      <small>
        "{if search.is_full() { "full" } else { "ended" }} at {time_of_day(search.ends)}"
      </small>
    } else {
      <span class="muted">"–"</span>
    }
  </div>
}

view SendButton(leg: Leg) {
  <button
    class="small"
    aria-label="Search {leg_label(leg)}"
    disabled={rehearsal.is_over or not rehearsal.desk.can_search(leg)}
    on.click={rehearsal.give(:search(leg))}
  >
    if rehearsal.desk.teams.search_of(leg, rehearsal.now) is some(search) {
      "Team {search.team + 1}"
    } else if rehearsal.desk.has_driven(leg) {
      "Cleared"
    } else {
      "Search"
    }
  </button>
}
