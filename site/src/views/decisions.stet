// What needs the director now.
import icons { Icon }
import page
import ./decision_items { AdviceItem, HeatWarning, QuietItem, kind_of }
import ../rehearsal { Habit }
import ../rules/advice { first_order }

// How many items the box has room for, until it's opened out.
const items_in_view = 2

live first_new = rehearsal.advice.find_where(item => rehearsal.is_waiting_for(item))

fn item_id(index: Int) -> HtmlName { "advice-{index}" }

// Whether the box could show more of this item than it does. Scrolling rounds by up to a pixel.
fn is_cut_off(index: Int) -> Bool {
  list = page.rect("#decision-list") else return false
  item = page.rect("#{item_id(index)}") else return false
  shown = min(item.y + item.height, list.y + list.height) - max(item.y, list.y)
  shown < min(item.height, list.height) - 1.0
}

// What the key for advice does. It gives no order that the box is hiding.
pub fn show_or_take_advice() {
  order = first_order(rehearsal.advice) else return
  index = rehearsal.advice.find_where(item => item.order() == order) else panic("it was advised")
  if is_cut_off(index) { Window.scroll_into_view(item_id(index)) } else { rehearsal.give(order) }
}

pub view Decisions() {
  var shows_all = false
  live is_warned =
    rehearsal.desk.forecast != :mild and not rehearsal.desk.schedule.has_gone(:gold, rehearsal.now)
  live more = rehearsal.advice.size + (if @is_warned { 1 } else { 0 }) - items_in_view

  // At a stop, this scrolls the page too if it has to.
  task show_stop {
    run while rehearsal.clock == :waiting
    restart on rehearsal.now

    await next_draw()
    if @first_new is some(index) { Window.scroll_into_view(item_id(index)) }
  }

  // After that, only an item that's cut off is scrolled to, since the director may be using the
  // panels below.
  task keep_new_item_in_view {
    run while rehearsal.clock == :waiting
    restart on rehearsal.race.orders.size, @shows_all

    await next_draw()
    loop {
      if @first_new is some(index) and is_cut_off(index) { Window.scroll_into_view(item_id(index)) }
      await Window.wait_for(["resize"])
    }
  }

  // A stop may have scrolled the most urgent items out of the box.
  task turn_back_to_top {
    run while rehearsal.clock == :running

    Window.scroll("decision-list", 0, 0)
  }

  <section
    class="decisions"
    class.pressing={not rehearsal.advice.is_empty()}
    class.opened-out={@shows_all and @more > 0}
    aria-label="Decisions"
    tabindex="-1"
  >
    <header>
      <h2 role="status">
        match rehearsal.clock {
          :waiting => "The clock is waiting for you"
          :paused => "Paused. Press Run to go on"
          :running => "Decisions"
        }
      </h2>
      <select
        aria-label="When there's a decision"
        value={rehearsal.habit}
        on.change={rehearsal.set_habit(value)}
      >
        for habit in Habit.all { <option value={habit.name}>{habit.label}</option> }
      </select>
    </header>
    <ul id="decision-list">
      if @is_warned { <HeatWarning/> }
      for i, advice in rehearsal.advice key i {
        // Another kind of advice gets a new button, so a press that was meant for the last can't
        // take it.
        <AdviceItem key={kind_of(advice)} advice={advice} id={item_id(i)}/>
      }
      if rehearsal.advice.is_empty() { <QuietItem/> }
    </ul>
    if @more > 0 {
      <button class="more" aria-expanded={@shows_all} on.click={@shows_all = not @shows_all}>
        if @shows_all {
          "Show fewer"<Icon name={icons.chevron_up}/>
        } else {
          "Show {@more} more"<Icon name={icons.chevron_down}/>
        }
      </button>
    }
  </section>
}
