// What really happens at a water table. The console has to estimate this, and the review reveals
// it.
import ./clock { Minute }

// A spell in which runners found the table dry, from the first of them to just after the last.
pub data Shortage { from: Minute, until: Minute, runners: Int }

pub type WaterTable {
  pub readonly cups: Int,
  pub readonly supplied: Int,
  pub readonly poured: Int = 0,
  pub readonly shortages: List<Shortage> = [],
  // A runner has been turned away, and no van has come since.
  pub readonly is_turning_away: Bool = false,
}
  claim @cups >= 0 and @cups + @poured == @supplied
  claim if @is_turning_away { @cups == 0 and not @shortages.is_empty() }

pub fn WaterTable.new(cups: Int) -> WaterTable {
  require cups >= 0

  WaterTable { cups, supplied: cups }
}

pub fn WaterTable.restock(edit self, cups: Int) {
  claim @supplied == old @supplied + max(cups, 0) and @poured == old @poured

  if cups <= 0 { return }
  @cups += cups
  @supplied += cups
  @is_turning_away = false
}

// Gives a runner who comes during `minute` what they want, or what's left. Returns false if there
// was nothing.
pub fn WaterTable.serve(edit self, wanted: Int, minute: Minute) -> Bool {
  require wanted >= 1
  claim result == (old @cups > 0)
  claim @cups == max(old @cups - wanted, 0) and @supplied == old @supplied
  claim @shortages.sum(it => it.runners)
    == (old @shortages).sum(it => it.runners) + (if result { 0 } else { 1 })

  if @cups == 0 {
    @turn_away(minute)
    return false
  }

  given = min(wanted, @cups)
  @cups -= given
  @poured += given
  true
}

fn WaterTable.turn_away(edit self, minute: Minute) {
  require @cups == 0

  if not @is_turning_away {
    @shortages.push(Shortage { from: minute, until: minute, runners: 0 })
  }

  @is_turning_away = true
  edit shortage = @shortages[@shortages.size - 1]
  shortage.until = minute + 1
  shortage.runners += 1
}

pub fn WaterTable.turned_away(self) -> Int { @shortages.sum(shortage => shortage.runners) }

test "a shortage lasts from the first runner turned away to the last before a van" {
  var water = WaterTable(3)
  expect water.serve(2, 600) and water.serve(2, 601)
  expect not water.serve(1, 603) and not water.serve(3, 607)
  water.restock(1)
  expect water.serve(1, 615) and not water.serve(1, 615)

  expect water.shortages == [
    Shortage { from: 603, until: 608, runners: 2 },
    Shortage { from: 615, until: 616, runners: 1 },
  ]
  expect water.turned_away() == 3 and water.poured == 4
}
