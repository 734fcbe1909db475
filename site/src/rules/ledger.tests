test "each starter is counted once, however they were heard of" {
  var ledger = Ledger(6)

  // Runner 0 finishes, and so does runner 1, whom every other mat missed.
  ledger.record_read(0, 0, 100)
  ledger.record_read(0, finish_mat, 9000)
  ledger.record_read(1, finish_mat, 9500)

  // Runner 2 is reported as withdrawn twice, and was never read.
  ledger.record_withdrawal(2)
  ledger.record_withdrawal(2)

  // Runner 3 is still out, runner 4 was reported by mistake, and runner 5 stayed in bed.
  ledger.record_read(3, 2, 3000)
  ledger.record_withdrawal(4)
  ledger.record_read(4, finish_mat, 9900)

  expect ledger.tally() == Tally { starters: 5, finishers: 3, withdrawals: 1, unaccounted: 1 }
}

test "a late read from an earlier mat doesn't move a runner back" {
  var ledger = Ledger(1)
  ledger.record_read(0, 3, 5000)
  ledger.record_read(0, 1, 1700)
  ledger.record_read(0, 3, 5002)

  expect ledger.tracks[0].last_seen() == Sighting { mat: 3, second: 5000 }
  expect ledger.tracks[0].seen_before(3) == Sighting { mat: 1, second: 1700 }
  expect ledger.tracks[0].seen_before(1) is none
}

expect Ledger(0).tally() == Tally { starters: 0, finishers: 0, withdrawals: 0, unaccounted: 0 }
