// What needs the director now.
import icons { Drawing, Icon }
import page
import ./desk_tabs
import ./water_status { status_of }
import ../rehearsal { Habit }
import ../rules/advice { first_order }
import ../rules/clock { Minute, span, time_of_day }
import ../rules/course { Leg, Station, Street, leg_label }
import ../rules/fleet { van_count }
import ../rules/waves { Wave }

// How many items the box has room for, until it's opened out.
const items_in_view = 2

live first_new = rehearsal.advice.find_where(item => rehearsal.is_waiting_for(item))

fn item_id(index: Int) -> HtmlName { "advice-{index}" }

// Whether the box could show more of this item than it does. Scrolling rounds by up to a pixel.
fn is_cut_off(index: Int) -> Bool {
  list = page.rect("#decision-list") else return false
  item = page.rect("#{item_id(index)}") else return false
  shown = min(item.y + item.height, list.y + list.height) - max(item.y, list.y)
  shown < min(item.height, list.height) - 1.0
}

// What the key for advice does. It gives no order that the box is hiding.
pub fn show_or_take_advice() {
  order = first_order(rehearsal.advice) else return
  index = rehearsal.advice.find_where(item => item.order() == order) else panic("it was advised")
  if is_cut_off(index) { Window.scroll_into_view(item_id(index)) } else { rehearsal.give(order) }
}

pub view Decisions() {
  var shows_all = false
  live is_warned =
    rehearsal.desk.forecast != :mild and not rehearsal.desk.schedule.has_gone(:gold, rehearsal.now)
  live more = rehearsal.advice.size + (if @is_warned { 1 } else { 0 }) - items_in_view

  // At a stop, this scrolls the page too if it has to.
  task show_stop {
    run while rehearsal.clock == :waiting
    restart on rehearsal.now

    await next_draw()
    if @first_new is some(index) { Window.scroll_into_view(item_id(index)) }
  }

  // After that, only an item that's cut off is scrolled to, since the director may be using the
  // panels below.
  task keep_new_item_in_view {
    run while rehearsal.clock == :waiting
    restart on rehearsal.race.orders.size, @shows_all

    await next_draw()
    loop {
      if @first_new is some(index) and is_cut_off(index) { Window.scroll_into_view(item_id(index)) }
      await Window.wait_for(["resize"])
    }
  }

  // A stop may have scrolled the most urgent items out of the box.
  task turn_back_to_top {
    run while rehearsal.clock == :running

    Window.scroll("decision-list", 0, 0)
  }

  <section
    class="decisions"
    class.pressing={not rehearsal.advice.is_empty()}
    class.opened-out={@shows_all and @more > 0}
    aria-label="Decisions"
    tabindex="-1"
  >
    <header>
      <h2 role="status">
        match rehearsal.clock {
          :waiting => "The clock is waiting for you"
          :paused => "Paused. Press Run to go on"
          :running => "Decisions"
        }
      </h2>
      <select
        aria-label="When there's a decision"
        value={rehearsal.habit}
        on.change={rehearsal.set_habit(value)}
      >
        for habit in Habit.all { <option value={habit.name}>{habit.label}</option> }
      </select>
    </header>
    <ul id="decision-list">
      if @is_warned { <HeatWarning/> }
      for i, advice in rehearsal.advice key i {
        (id, is_new) = (item_id(i), rehearsal.is_waiting_for(advice))
        match advice {
          :send_van(station, dry_at) => <VanAdvice
            station={station}
            dry_at={dry_at}
            is_new={is_new}
            id={id}
          />
          :reopen(street) => <StreetAdvice street={street} is_new={is_new} id={id}/>
          :remind(street, is_clear) => <Reminder
            street={street}
            is_clear={is_clear}
            is_new={is_new}
            id={id}
          />
          :search(leg, stopped) => <SearchAdvice
            leg={leg}
            stopped={stopped}
            is_new={is_new}
            id={id}
          />
        }
      }
      if rehearsal.advice.is_empty() {
        <li class="quiet">
          <span class="reason">{why_nothing_is_advised()}</span>
          <small class="coming">{coming_up()}</small>
        </li>
      }
    </ul>
    if @more > 0 {
      <button class="more" aria-expanded={@shows_all} on.click={@shows_all = not @shows_all}>
        if @shows_all {
          "Show fewer"<Icon name={icons.chevron_up}/>
        } else {
          "Show {@more} more"<Icon name={icons.chevron_down}/>
        }
      </button>
    }
  </section>
}

view HeatWarning() {
  <li class="heat-warning">
    <Icon name={icons.sun}/>
    <p>
      <strong>"Heat warning: {rehearsal.desk.forecast.peak} °C by noon"</strong>
      "Holding a wave buys the vans time."
    </p>
    <button on.click={desk_tabs.open(:waves)}>"See waves"</button>
  </li>
}

// The mark takes the icon's place, where it costs the words least room.
view Sign(icon: Drawing, is_new: Bool) {
  if is_new { <span class="new">"New"</span> } else { <Icon name={icon}/> }
}

view VanAdvice(station: Station, dry_at: Minute, is_new: Bool, ...li) {
  live arrives = rehearsal.now + station.drive

  <li
    class="advice"
    class.tone-caution={@arrives <= dry_at}
    class.tone-trouble={@arrives > dry_at}
    ...
  >
    <Sign icon={icons.droplet} is_new={is_new}/>
    <p>
      <strong>
        if dry_at > rehearsal.now {
          "{station.label} runs dry by {time_of_day(dry_at)}"
        } else {
          "{station.label} is running dry now"
        }
      </strong>
      "A van sent now arrives at {time_of_day(@arrives)}."
    </p>
    <button class="primary" on.click={rehearsal.give(:send_van(station))}>"Send van"</button>
  </li>
}

view StreetAdvice(street: Street, is_new: Bool, ...li) {
  <li class="advice tone-clear" ...>
    <Sign icon={icons.traffic_cone} is_new={is_new}/>
    <p>
      <strong>"{street.label} can reopen"</strong>
      "It's clear, and promised by {time_of_day(street.promised)}."
    </p>
    <button class="primary" on.click={rehearsal.give(:reopen(street))}>"Reopen street"</button>
  </li>
}

view Reminder(street: Street, is_clear: Bool, is_new: Bool, ...li) {
  live late = rehearsal.now - street.promised

  <li class="advice reminder" class.tone-caution={@late <= 0} class.tone-trouble={@late > 0} ...>
    <Sign icon={icons.alarm_clock} is_new={is_new}/>
    <p>
      <strong>
        if @late < 0 {
          "{street.label} is promised in "<span class="unbroken">{span(-@late)}</span>
        } else if @late == 0 {
          "{street.label} is promised now"
        } else {
          "{street.label} is "<span class="unbroken">"{span(@late)} late"</span>
        }
      </strong>
      if is_clear {
        "It's clear, and promised by {time_of_day(street.promised)}."
      } else if rehearsal.desk.vehicle_reaches(street.to) is some(minute) {
        "It can't reopen until the closing vehicle clears it, at {time_of_day(minute)}."
      } else {
        "It can't reopen while the closing vehicle is on hold."
      }
    </p>
    if is_clear {
      <button class="primary" on.click={rehearsal.give(:reopen(street))}>"Reopen street"</button>
    }
  </li>
}

view SearchAdvice(leg: Leg, stopped: Int, is_new: Bool, ...li) {
  <li class="advice search" ...>
    <Sign icon={icons.ambulance} is_new={is_new}/>
    <p>
      <strong>"Search {leg_label(leg)}"</strong>
      "{stopped.with_noun("runner has", "runners have")} likely stopped there."
    </p>
    <button class="primary" on.click={rehearsal.give(:search(leg))}>"Send team"</button>
  </li>
}

fn why_nothing_is_advised() -> Text {
  (fleet, now) = (rehearsal.desk.fleet, rehearsal.now)
  if rehearsal.outlooks.all(it => status_of(rehearsal.desk, it) is :lasting | :packed_up) {
    return "Nothing needs you. The water should last."
  }

  if fleet.loads_left() == 0 { return "Water is short, and the depot is empty." }
  if fleet.ready_van(now) is not none {
    return "Water is short, but a van would make little difference now."
  }

  ready = List.filled_by(van_count, van => fleet.trip_of(van, now)?.ends() else now).min() else now
  "Every van is out. The next is ready at {time_of_day(ready)}."
}

fn coming_up() -> Text {
  desk = rehearsal.desk
  if Wave.all.first_where(wave => not desk.schedule.has_gone(wave, desk.now)) is some(wave) {
    return "The {wave.label} wave starts at {time_of_day(desk.schedule.gun(wave))}."
  }

  street = Street.all.first_where(it => it.to > desk.closure.vehicle_meters) else return ""
  clear_at = desk.vehicle_reaches(street.to) else return "The closing vehicle is on hold."
  "{street.label} will be clear at {time_of_day(clear_at)}."
}
