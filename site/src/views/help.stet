// How the console works, and its keyboard shortcuts.
import icons { Icon }
import widgets/dialog
import widgets/shortcuts { Command }
import ./decision_scrolling { is_cut_off, scroll_to_item }
import ../rehearsal { Speed }
import ../rules/advice { first_to_take }

type Action = toggle_clock | take_advice | set_speed(Speed) | show_help

const commands: List<Command<Action>> = [
  Command { id: :toggle_clock, label: "Run or pause", keys: "p" },
  Command {
    id: :take_advice,
    label: "Take the first piece of advice, or show it if it's cut off",
    keys: "a",
  },
  Command { id: :set_speed(:slow), label: "2 minutes a second", keys: "1" },
  Command { id: :set_speed(:normal), label: "5 minutes a second", keys: "2" },
  Command { id: :set_speed(:fast), label: "20 minutes a second", keys: "3" },
  Command { id: :show_help, label: "Show this help", keys: "?" },
]

var is_open = false
var listener = shortcuts.Listener()

pub fn hear_key(event: KeyEvent) {
  if event.repeat { return }
  match (@listener.press(event, commands) else return) {
    :toggle_clock => rehearsal.toggle_clock()
    :take_advice => show_or_take_advice()
    :set_speed(speed) => rehearsal.set_speed(speed)
    :show_help => open()
  }
}

// The key gives no order that the Decisions box is hiding.
fn show_or_take_advice() {
  (index, order) = first_to_take(rehearsal.advice) else return
  if is_cut_off(index) { scroll_to_item(index) } else { rehearsal.give(order) }
}

fn open() {
  rehearsal.pause()
  @is_open = true
}

pub view Help() {
  <button class="ghost icon" aria-label="How it works" on.click={open()}>
    <Icon name={icons.circle_help}/>
  </button>
  if @is_open {
    <dialog.Dialog class="help" aria-label="How it works" on.close={@is_open = false}>
      <h2 tabindex="-1" autofocus>"How it works"</h2>
      <p>
        <strong>"The crowd is an estimate. "</strong>
        "A timing mat reads bibs every 5 km, and misses about one in seventy. Between mats, each runner is carried forward at their last pace, a little slower for the distance and the heat."
      </p>
      <p>
        <strong>"So is the water. "</strong>
        "Nobody counts the cups. The console works out who has passed each table and who is coming, and runners drink more as it warms up. Those who find a table dry slow down, and are likelier to drop out."
      </p>
      <p>
        <strong>"The vans are slow. "</strong>
        "The console advises one van at a time, and never looks further ahead. When they can't keep up, holding a wave spreads the crowd out."
      </p>
      <p>
        <strong>"Streets reopen behind the closing vehicle. "</strong>
        "It picks up everyone whom it overtakes, so speeding it up costs finishers. The review comes when the last street is open, or at 17:00."
      </p>
      <p>
        <strong>"“New” is what the clock is waiting for. "</strong>
        "Decisions shows the first such item. Press Run to pass over all that's there."
      </p>
      <p>
        <strong>"A reminder keeps a street's promised time in view. "</strong>
        "It's in Decisions from 10 minutes before that time until the street reopens, and turns red once the street is late. Its “Reopen street” button comes when the closing vehicle has passed."
      </p>
      <p>
        <strong>"Aid teams fetch runners who have stopped. "</strong>
        "From Runners, send one of the three to a leg between two mats. It gets there in 10 minutes, rides 250 meters a minute, and picks up those sitting by the road. It stops when its four seats are full or it reaches the next mat, and is free 10 minutes later."
      </p>
      <p>
        <strong>"A mark is only a guess. "</strong>
        "A missing runner is “Likely stopped” once they're 45 minutes overdue, and the console advises searching the leg with the most of them, of those that a team would finish before the closing vehicle. They're “Not found” if a team that was sent once they were due has ridden their leg with a seat to spare. Either way, they're still missing."
      </p>
      <shortcuts.Sheet commands={commands}/>
      <footer><button on.click={@is_open = false}>"Close"</button></footer>
    </dialog.Dialog>
  }
}
