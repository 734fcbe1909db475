// Keeps the rehearsal across a reload. Only its plan, orders and time are saved, since the rest
// follows from them. So whatever is found in storage, the race that's restored keeps every rule.
import json { Json }
import storage
import ./rules/clock { Minute, console_opens }
import ./rules/race { Given, Plan, Race, replay }

pub data Saved {
  plan: Plan = Plan { morning: :hot, seed: 1 },
  orders: List<Given> = [],
  minute: Minute = console_opens,
}

Saved is Json

// Each open tab runs a rehearsal of its own. A new tab begins from whichever moved last.
live this_tab = storage.slot("rehearsal", Saved {}, area: :session)
live last_to_move = storage.slot("rehearsal", Saved {})

pub fn restore() -> Race {
  saved = @this_tab.found else @last_to_move.value
  replay(saved.plan, saved.orders, saved.minute)
}

pub fn save(race: Race) {
  saved = Saved { plan: race.plan, orders: race.orders, minute: race.desk.now }

  // A tab that was only reloaded or paused hasn't moved, so it leaves the others' work alone.
  if @this_tab.found == saved { return }
  @this_tab.set(saved)
  @last_to_move.set(saved)
}
