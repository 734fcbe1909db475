import ./clock { Minute }
import ./desk { Desk }
import ./start_list { Entry }

// A desk whose runners are all in the 08:00 wave, and all entered at five minutes a kilometer.
pub fn desk_of(runners: Size) -> Desk {
  Desk(List.filled(runners, Entry { wave: :red, speed: 200.0 }))
}

pub fn wait_until(edit desk: Desk, minute: Minute) {
  while desk.now < minute { desk.pass_a_minute(:mild) }
}
