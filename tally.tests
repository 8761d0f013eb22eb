fn expect_totals(tally: Tally, messages: [Summary]) {
  var room: Ticks = 0
  for index, each in messages {
    expect tally.room_before(index) == room
    room = min(room + each.room, most_room)
  }

  expect tally.whole().room == room
  expect messages[tally.find_earliest()].deadline == messages.map(each => each.deadline).min()
  expect messages[tally.find_fewest_trips()].trips == messages.map(each => each.trips).min()
}

type Messages = List<Summary> where it.size > 0

test "a tally agrees with a plain list as messages leave" (start: Messages, indexes: List<u8>) {
  var messages: List<Summary> = copy start, tally = Tally.new(start)
  expect_totals(tally, messages)
  for index in indexes {
    tally.remove(index % messages.size)
    messages[index % messages.size] = nothing
    expect_totals(tally, messages)
  }
}

test "a line of any size is added up in order" {
  messages = List.filled_by(each(1..=33), n => Summary { room: 1 << n, deadline: n % 5, trips: -n })
  expect_totals(Tally.new(messages), messages)
}
