// Keeps the rehearsal across a reload. Only its plan, orders and time are saved, since the rest
// follows from them. So whatever is found in storage, the race that's restored keeps every rule.
import json { Json }
import storage
import ./rules/clock { Minute, console_opens }
import ./rules/race { Given, Plan, Race, replay }

data Saved {
  plan: Plan = Plan { morning: :hot, seed: 1 },
  orders: List<Given> = [],
  minute: Minute = console_opens,
}

Saved is Json

// Each open tab runs a rehearsal of its own, and the last to move is the one that's kept.
live slot = storage.slot("rehearsal", Saved {})

pub fn restore() -> Race {
  replay(@slot.value.plan, @slot.value.orders, @slot.value.minute)
}

pub fn save(race: Race) {
  @slot.set(Saved { plan: race.plan, orders: race.orders, minute: race.desk.now })
}
