// What needs the director now.
import icons { Icon }
import ./decision_items { AdviceItem, HeatWarning, QuietItem, kind_of }
import ./decision_scrolling { FollowTheClock, item_id, list_id }
import ../rehearsal { Habit }

// How many items the box has room for, until it's opened out.
const items_in_view = 2

pub view Decisions() {
  var shows_all = false
  live is_warned =
    rehearsal.desk.has_been_warned() and not rehearsal.desk.schedule.has_gone(:gold, rehearsal.now)
  live more = rehearsal.advice.size + (if @is_warned { 1 } else { 0 }) - items_in_view

  <FollowTheClock shows_all={@shows_all}/>
  <section
    class="decisions"
    class.pressing={not rehearsal.advice.is_empty()}
    class.opened-out={@shows_all and @more > 0}
    aria-label="Decisions"
    tabindex="-1"
  >
    <header>
      <h2 role="status">
        match rehearsal.clock {
          :waiting => "The clock is waiting for you"
          :paused => "Paused. Press Run to go on"
          :running => "Decisions"
        }
      </h2>
      <select
        aria-label="When there's a decision"
        value={rehearsal.habit}
        on.change={rehearsal.set_habit(value)}
      >
        for habit in Habit.all { <option value={habit.name}>{habit.label}</option> }
      </select>
    </header>
    <ul id={list_id}>
      if @is_warned { <HeatWarning/> }
      for i, advice in rehearsal.advice key i {
        // Another kind of advice gets a new button, so a press that was meant for the last can't
        // take it.
        <AdviceItem key={kind_of(advice)} advice={advice} id={item_id(i)}/>
      }
      if rehearsal.advice.is_empty() { <QuietItem/> }
    </ul>
    if @more > 0 {
      <button class="more" aria-expanded={@shows_all} on.click={@shows_all = not @shows_all}>
        if @shows_all {
          "Show fewer"<Icon name={icons.chevron_up}/>
        } else {
          "Show {@more} more"<Icon name={icons.chevron_down}/>
        }
      </button>
    }
  </section>
}
