// The tables that have radioed that they're turning runners away. This is shown, but no estimate
// may use it. The list is private so that app.stet can say who asks.
import ./course { Station }

pub type Radio { dry: List<Station> }

pub fn Radio.new(take dry: List<Station>) -> Radio { Radio { dry } }

pub fn Radio.says_dry(self, station: Station) -> Bool { @dry.has(station) }
