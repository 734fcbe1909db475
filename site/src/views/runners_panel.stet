// The aid teams, who is missing, and what the mats know of any one runner.
import fields
import extra/data_table
import ./aid_teams { AidTeams }
import ../rehearsal
import ../rules/bibs { bib_of, name_of, runner_with }
import ../rules/clock { exact_time, span, time_of_day }
import ../rules/course { Mat, finish_mat, kilometers, mat_label }
import ../rules/marks { Mark, mark_of }
import ../rules/survey { locate, passage }

var typed_bib = ""

// Each time that the missing list is asked for, it turns back to its first page.
var times_asked = 0

// The runner whose card is open, and who is ringed on the map.
pub live followed = runner_with(@typed_bib, rehearsal.desk.entries.size)

pub view RunnersPanel() {
  <AidTeams/>
  <label class="lookup">
    "Follow a bib"
    <input
      type="search"
      id="bib"
      inputmode="numeric"
      placeholder="1 to {rehearsal.desk.entries.size}"
      value={edit @typed_bib}
    />
  </label>
  if @followed is some(runner) {
    <RunnerCard runner={runner}/>
  } else if not @typed_bib.is_blank() {
    <p class="hint" role="status">
      "Nobody has that bib. They run from 1 to {rehearsal.desk.entries.size}."
    </p>
  }
  <MissingList/>
}

view RunnerCard(runner: Int) {
  live wave = rehearsal.desk.entries[runner].wave

  <article aria-label="Bib {bib_of(runner)}">
    <h3>
      {name_of(runner)} <small class="wave-name wave-{@wave.name}">"{@wave.label} wave"</small>
    </h3>
    <p class="standing">{standing(runner)}</p>
    if locate(rehearsal.desk, runner) is :missing(missing)
        and mark_of(rehearsal.desk, missing) is some(mark) {
      <p class="marked"><MarkName mark={mark}/></p>
    }
    <dl>
      for mat in 0..=finish_mat {
        <div><dt>{mat_label(mat)}</dt><Split runner={runner} mat={mat}/></div>
      }
    </dl>
  </article>
}

view MarkName(mark: Mark) {
  <strong
    class="mark"
    class.tone-caution={mark == :likely_stopped}
    class.tone-trouble={mark == :not_found}
  >
    {mark.label}
  </strong>
}

fn standing(runner: Int) -> Text {
  match locate(rehearsal.desk, runner) {
    :placed(placed) => "Estimated at {kilometers(placed.meters)}"
    :missing(missing) =>
      "Missing at {mat_label(missing.mat)}, where they were due at {time_of_day(missing.due)}"
    :off_course => match rehearsal.desk.ledger.tracks[runner].standing() {
      :finished => "Finished"
      :withdrawn => "Known to have withdrawn"
      else => "Not seen at any mat"
    }
  }
}

view Split(runner: Int, mat: Mat) {
  match passage(rehearsal.desk, runner, mat) {
    :read(second) => <dd>{exact_time(second)}</dd>
    :passed_unread => <dd class="unread">"unread"</dd>
    :missing => <dd class="missing">"missing"</dd>
    :expected(minute) => <dd class="guess">"~{time_of_day(minute)}"</dd>
    :unknown => <dd class="guess">"–"</dd>
  }
}

data Row { bib: Int, name: Text, mat: Mat, overdue: Int, mark: Mark? }
Row is fields.Fields

view MissingList() {
  live rows = rehearsal.crowd.missing.map(missing => Row {
    bib: bib_of(missing.runner),
    name: name_of(missing.runner),
    mat: missing.mat,
    overdue: rehearsal.now - missing.due,
    mark: mark_of(rehearsal.desk, missing),
  })

  live columns = [
    data_table.column("bib", "Bib"),
    data_table.column("name", "Name"),
    data_table.column("mat", "Missing at"),
    data_table.column("overdue", "Overdue"),
    data_table.column("mark", "Mark"),
  ]
  live table = data_table.table(@rows, row => "{row.bib}", @columns, default_sort: "-overdue")

  task turn_to_first_page {
    restart on @times_asked

    if @table.page_number > 1 { @table.show(@table.shown_query.with_page(1)) }
  }

  <p class="hint">
    "A runner is missing when they're well overdue at their next mat, or the closing vehicle is in. "
    "They may have dropped out, slowed badly or passed the mat unread. They leave this list when a mat sees them, or their withdrawal is reported."
  </p>
  <div id="missing" class="list-frame" tabindex="-1">
    <data_table.Table
      table={@table}
      label="Missing runners"
      empty="Nobody is missing."
      cards={false}
      class="compact missing-list"
    >
      view cell(row, field) {
        match field {
          "bib" => <button
            class="link"
            aria-label="Follow bib {row.bib}"
            on.click={follow(row.bib)}
          >
            "{row.bib}"
          </button>
          "name" => "{row.name}"
          "mat" => "{mat_label(row.mat)}"
          "mark" => if row.mark is some(mark) { <MarkName mark={mark}/> }
          else => "{span(row.overdue)}"
        }
      }
    </data_table.Table>
  </div>
  if @table.page_count > 1 { <data_table.Footer table={@table}/> }
}

pub fn show_missing_list() {
  @times_asked += 1
  Window.focus("missing")
  Window.scroll_to("missing")
}

// Moving the focus scrolls the card into view.
fn follow(bib: Int) {
  @typed_bib = "{bib}"
  Window.focus("bib")
}
