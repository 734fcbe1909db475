import ../rules/course { Station }
import ../rules/outlook { outlooks }

test "a table's own word outweighs the estimate" {
  var desk = Desk([])
  expect status_of(desk, outlooks(desk)[1]) == :lasting
  desk.hear_tables([Station.chapel])
  expect status_of(desk, outlooks(desk)[1]) == :dry
    and status_of(desk, outlooks(desk)[0]) == :lasting
}
