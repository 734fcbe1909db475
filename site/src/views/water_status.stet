// A table's state in a word, which the map and the list both use.
import ../rules/clock { Minute, time_of_day }
import ../rules/desk { Desk }
import ../rules/outlook { Outlook }

// `dry` is the table's own word, and `probably_dry` is the estimate's.
pub type Status = lasting | running_out(Minute) | probably_dry | dry | packed_up

pub fn status_of(desk: Desk, outlook: Outlook) -> Status {
  if desk.is_packed_up(outlook.station) { return :packed_up }
  if desk.radio.says_dry(outlook.station) { return :dry }
  dry_at = outlook.dry_at else return :lasting
  if outlook.cups_left == 0 { :probably_dry } else { :running_out(dry_at) }
}

pub fn Status.words(self) -> Text {
  match self {
    :lasting => "Will last"
    :running_out(minute) => "Dry by {time_of_day(minute)}"
    :probably_dry => "Likely dry"
    :dry => "Reports dry"
    :packed_up => "Packed up"
  }
}

pub fn Status.tone(self) -> Literal {
  match self {
    :lasting => "tone-water"
    :running_out(_) => "tone-caution"
    :probably_dry | :dry => "tone-trouble"
    :packed_up => "tone-done"
  }
}
