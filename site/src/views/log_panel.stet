// The orders given so far. The director can go back to just before any of them.
import icons { Icon }
import widgets/dialog
import ../rehearsal
import ../rules/clock { time_of_day }
import ../rules/course { leg_label }
import ../rules/desk { Order }
import ../rules/waves { delay_step }

fn describe(order: Order) -> Text {
  match order {
    :delay(wave) => "Held the {wave.label} wave {delay_step} min"
    :bring_forward(wave) => "Brought the {wave.label} wave forward {delay_step} min"
    :send_van(station) => "Sent a van to {station.label}"
    :change_gear(gear) => "Set the closing vehicle to {gear.label}"
    :reopen(street) => "Reopened {street.label}"
    :search(leg) => "Sent an aid team to search {leg_label(leg)}"
  }
}

// The clock stands while the question is open, so the list that it speaks of can't change.
action go_back(index: Int) {
  skip if running

  rehearsal.pause()
  given = copy rehearsal.race.orders[index]
  later = rehearsal.race.orders.size - index - 1
  detail = "This takes back “{describe(given.order)}”"
    + (if later == 0 { "." } else { ", and {later.with_noun("later order", "later orders")}." })
  if await dialog.confirm(
    "Go back to {time_of_day(given.minute)}?",
    detail: detail,
    accept: "Go back",
  ) {
    rehearsal.rewind(index)
  }
}

pub view LogPanel() {
  if rehearsal.race.orders.is_empty() {
    <p class="hint">
      "Your orders will be listed here. You can go back to any of them, and decide differently."
    </p>
  }
  <ol class="log" aria-label="Orders">
    for index, given in rehearsal.race.orders key index {
      <li>
        <span class="minute">{time_of_day(given.minute)}</span>
        <span class="order">{describe(given.order)}</span>
        <button
          class="small ghost"
          aria-label="Go back to before order {index + 1}"
          on.click={go_back(index)}
        >
          <Icon name={icons.undo_2}/>"Go back"
        </button>
      </li>
    }
  </ol>
}
