// The sum that always has to balance.
import ./desk_tabs
import ./runners_panel
import ../rehearsal

pub view TallyStrip() {
  live tally = rehearsal.desk.ledger.tally()
  live missing = rehearsal.crowd.missing.size

  <dl class="tally" aria-label="Runners accounted for">
    <Figure label="Starters" count={@tally.starters}/>
    <Figure label="Finishers" count={@tally.finishers}/>
    <Figure label="Known withdrawals" count={@tally.withdrawals}/>
    <Figure label="Not yet accounted for" count={@tally.unaccounted}>
      <dd class="detail">
        "{rehearsal.crowd.placed.size.with_commas()} on the map, "
        <button class="link" class.missing={@missing > 0} on.click={open_missing_list()}>
          "{@missing.with_commas()} missing"
        </button>
      </dd>
    </Figure>
  </dl>
}

fn open_missing_list() {
  desk_tabs.open(:runners)
  runners_panel.show_missing_list()
}

view Figure(label: Str, count: Int, children: view()) {
  <div>
    <dt>{label}</dt>
    <dd class="count">{count.with_commas()}</dd>
    children()
  </div>
}
