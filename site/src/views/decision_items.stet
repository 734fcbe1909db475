// Each kind of item in the Decisions box.
import icons { Drawing, Icon }
import ./desk_tabs
import ./quiet_words { coming_up, why_nothing_is_advised }
import ../rehearsal
import ../rules/advice { Advice }
import ../rules/clock { Minute, span, time_of_day }
import ../rules/course { Station, Street, leg_label }

pub table Kind | icon: Drawing      | button: Str {
  van          | icons.droplet      | "Send van"
  street       | icons.traffic_cone | "Reopen street"
  reminder     | icons.alarm_clock  | "Reopen street"
  search       | icons.ambulance    | "Send team"
}

pub fn kind_of(advice: Advice) -> Kind {
  match advice {
    :send_van(_, _) => :van
    :reopen(_) => :street
    :remind(_, _) => :reminder
    :search(_, _) => :search
  }
}

fn van_arrives(station: Station) -> Minute { rehearsal.now + station.drive }

fn tone_of(advice: Advice) -> Literal {
  match advice {
    :send_van(station, dry_at) if van_arrives(station) > dry_at => "tone-trouble"
    :remind(street, _) if rehearsal.now > street.promised => "tone-trouble"
    :send_van(_, _) | :remind(_, _) => "tone-caution"
    :reopen(_) => "tone-clear"
    :search(_, _) => "tone-aid"
  }
}

pub view AdviceItem(advice: Advice, ...li) {
  live kind = kind_of(advice)

  <li class="advice {tone_of(advice)}" class.reminder={@kind == :reminder} ...>
    // The mark takes the icon's place, where it costs the words least room.
    if rehearsal.is_waiting_for(advice) {
      <span class="new">"New"</span>
    } else {
      <Icon name={@kind.icon}/>
    }
    <p><strong><Headline advice={advice}/></strong>{detail_of(advice)}</p>
    if advice.order() is some(order) {
      <button class="primary" on.click={rehearsal.give(order)}>{@kind.button}</button>
    }
  </li>
}

view Headline(advice: Advice) {
  match advice {
    :send_van(station, dry_at) => if dry_at > rehearsal.now {
      "{station.label} runs dry by {time_of_day(dry_at)}"
    } else {
      "{station.label} is running dry now"
    }
    :reopen(street) => "{street.label} can reopen"
    :remind(street, _) => <Countdown street={street}/>
    :search(leg, _) => "Search {leg_label(leg)}"
  }
}

view Countdown(street: Street) {
  live late = rehearsal.now - street.promised

  if @late < 0 {
    "{street.label} is promised in "<span class="unbroken">{span(-@late)}</span>
  } else if @late == 0 {
    "{street.label} is promised now"
  } else {
    "{street.label} is "<span class="unbroken">"{span(@late)} late"</span>
  }
}

fn detail_of(advice: Advice) -> Text {
  match advice {
    :send_van(station, _) => "A van sent now arrives at {time_of_day(van_arrives(station))}."
    :reopen(street) | :remind(street, true) =>
      "It's clear, and promised by {time_of_day(street.promised)}."
    :remind(street, false) => if rehearsal.desk.vehicle_reaches(street.to) is some(minute) {
      "It can't reopen until the closing vehicle clears it, at {time_of_day(minute)}."
    } else {
      "It can't reopen while the closing vehicle is on hold."
    }
    :search(_, stopped) => "{stopped.with_noun("runner has", "runners have")} likely stopped there."
  }
}

pub view HeatWarning() {
  <li class="heat-warning">
    <Icon name={icons.sun}/>
    <p>
      <strong>"Heat warning: {rehearsal.desk.forecast.peak} °C by noon"</strong>
      "Holding a wave buys the vans time."
    </p>
    <button on.click={desk_tabs.open(:waves)}>"See waves"</button>
  </li>
}

pub view QuietItem() {
  <li class="quiet">
    <span class="reason">{why_nothing_is_advised(rehearsal.desk, rehearsal.outlooks)}</span>
    <small class="coming">{coming_up(rehearsal.desk)}</small>
  </li>
}
