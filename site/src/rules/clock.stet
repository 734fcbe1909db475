// Times on race day. Each is counted from midnight.

pub type Minute = Int
pub type Second = Int

pub const streets_close: Minute = 7 * 60
pub const console_opens: Minute = 7 * 60 + 50

// A rehearsal stops here, even if the closing vehicle was left standing.
pub const day_ends: Minute = 17 * 60

pub fn time_of_day(minute: Minute) -> Text {
  "{(minute / 60).zero_pad(2)}:{(minute % 60).zero_pad(2)}"
}

pub fn exact_time(second: Second) -> Text {
  "{time_of_day(second / 60)}:{(second % 60).zero_pad(2)}"
}

pub fn span(minutes: Int) -> Text {
  if minutes < 60 { "{minutes} min" } else { "{minutes / 60} h {(minutes % 60).zero_pad(2)}" }
}

expect time_of_day(console_opens) == "07:50"
expect exact_time(13 * 3600 + 5 * 60 + 9) == "13:05:09"
expect span(59) == "59 min" and span(60) == "1 h 00" and span(425) == "7 h 05"
