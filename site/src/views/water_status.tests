import ../rules/course { Station }
import ../rules/outlook { outlooks }

test "a table's own word outweighs the estimate" {
  var desk = Desk([])
  expect status_of(desk, outlooks(desk)[1]) == :lasting
  desk.hear_tables([Station.chapel])
  expect status_of(desk, outlooks(desk)[1]) == :dry
    and status_of(desk, outlooks(desk)[0]) == :lasting
}

test "a table that's estimated to be empty is likely dry, until it says so itself" {
  desk = Desk([])
  short = Outlook { ..outlooks(desk)[1], dry_at: 600 }
  expect status_of(desk, Outlook { ..short, cups_left: 1 }).words() == "Dry by 10:00"
  expect status_of(desk, Outlook { ..short, cups_left: 0 }).words() == "Likely dry"
}
