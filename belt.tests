import random

fn message(id: Int, length: Int, lead: Int = 0, trips: Int? = 1) -> Message<Bool> {
  Message { id, length, lead, trips_left: trips.map(count => TripCount(count)), content: true }
}

type FewTrips = Int where 1 <= it <= 12

// A lane of 100 ticks, with 5 between messages.
fn belt_of(messages: [Message<Bool>]) -> Belt<Bool> {
  var belt = Belt<Bool>.new(100, 5)
  for each in messages { belt.add(each) }
  belt
}

// Moves the belt that far in one field. A field's number only matters to deadlines, so a belt that
// has none can be given field 0 every time.
fn Belt.move_by(edit self, distance: Int) {
  require @waiting.all(each => each.deadline == no_deadline)

  @pass_fields(0, 1, distance)
}

fn Belt.positions(self) -> List<(Int, Int)> {
  @trips.map(trip => (trip.message.id, Int(trip.travelled)))
}

test "messages cross in order, a gap apart, and leave when their tails do" {
  var belt = belt_of([message(1, 20), message(2, 30)])
  belt.move_by(25)
  expect belt.positions() == [(1, 25)] and belt.is_waiting(2)
  belt.move_by(94)
  expect belt.positions() == [(1, 119), (2, 94)]
  belt.move_by(1)
  expect belt.positions() == [(2, 95)] and belt.position(1) is none
}

test "a message added to an idle belt starts from the edge" {
  var belt = belt_of([])
  belt.move_by(1000)
  belt.add(message(1, 20))
  belt.move_by(3)
  expect belt.position(1) == 3
}

test "a message added just behind another keeps its distance" {
  var belt = belt_of([message(1, 20)])
  belt.move_by(22)
  belt.add(message(2, 20))
  belt.move_by(4)
  expect belt.positions() == [(1, 26), (2, 1)]
}

test "a message is waiting until its blank front has passed the edge" {
  var belt = belt_of([message(1, 20, lead: 8)])
  belt.move_by(8)
  expect belt.is_waiting(1) and belt.position(1) is none
  belt.move_by(1)
  expect not belt.is_waiting(1) and belt.position(1) == 9
}

test "a message that repeats goes to the back of the line as it enters" {
  var belt = belt_of([message(1, 20, trips: none), message(2, 10)])
  belt.move_by(70)
  expect belt.positions() == [(1, 70), (2, 45), (1, 30), (1, 5)]
}

test "a message rejoins the line until it has started its trips" {
  var belt = belt_of([message(1, 20, trips: 3), message(2, 10, trips: 2)])
  belt.move_by(110)
  expect belt.positions() == [(1, 110), (2, 85), (1, 70), (2, 45), (1, 30)]
  expect belt.waiting.is_empty()
}

test "one long move equals many short ones" (
  shapes: List<(u8, u8, FewTrips?)>,
  distances: List<u8>,
) {
  messages = List.filled_by(shapes.size, id => {
    (lead, rest, trips) = shapes[id]
    message(id, Int(lead) + rest, lead, trips)
  })

  var stepped = belt_of(messages), jumped = belt_of(messages)
  for distance in distances { stepped.move_by(distance) }
  jumped.move_by(distances.sum(distance => Int(distance)))
  expect stepped == jumped
}

type Short = Int where 0 <= it <= 40

// Steps of one tick never hold a whole round, so they check the leap's arithmetic.
test "a leap of many rounds equals going a tick at a time" (
  shapes: [(Short, Short, FewTrips?); 3],
  start: u8,
  rest: u8,
) {
  messages = List.filled_by(each(1..=3), id => {
    (lead, ink, trips) = shapes[id]
    message(id, lead + ink, lead, trips)
  })

  var stepped = belt_of(messages)
  stepped.move_by(start)
  var leaped = copy stepped
  distance = 4 * Int(rest)
  leaped.move_by(distance)
  for _ in 0..distance { stepped.move_by(1) }
  expect leaped == stepped
}

test "a withdrawn message that's waiting leaves no hole" {
  var belt = belt_of([message(1, 20), message(2, 30), message(3, 10)])
  belt.move_by(10)
  belt.withdraw(2)
  belt.move_by(50)
  expect belt.positions() == [(1, 60), (3, 35)] and not belt.is_waiting(2)
}

test "a withdrawn message that's visible finishes its trips, and starts no more" {
  var belt = belt_of([message(1, 20, trips: none)])
  belt.move_by(30)
  belt.withdraw(1)
  belt.move_by(89)
  expect belt.positions() == [(1, 119), (1, 94)]
  belt.move_by(26)
  expect belt.positions() == []
}

test "a message doesn't jump in when a blank front is withdrawn ahead of it" {
  var belt = belt_of([message(1, 20, lead: 15), message(2, 20)])
  belt.move_by(12)
  belt.withdraw(1)
  belt.move_by(1)
  expect belt.positions() == [(2, 1)]
}

test "withdrawing a message further back doesn't disturb the first" {
  var belt = belt_of([message(1, 20, lead: 15), message(2, 20)])
  belt.move_by(12)
  belt.withdraw(2)
  belt.move_by(4)
  expect belt.positions() == [(1, 16)]
}

// A message's lead, the rest of its length, its trips and its deadline.
type Limits = (Short, Short, FewTrips?, Short?)

test "one long skip equals passing each field" (shapes: List<Limits>, step: u8, count: Short) {
  messages = List.filled_by(shapes.size, id => {
    (lead, ink, trips, deadline) = shapes[id]
    Message { ..message(id, lead + ink, lead, trips), deadline: deadline else no_deadline }
  })

  var stepped = belt_of(messages), skipped = belt_of(messages)
  for field in 0..count { stepped.pass_fields(field, 1, step) }
  skipped.pass_fields(0, u32(count), step)
  expect skipped.trips == stepped.trips and skipped.waiting == stepped.waiting
  expect skipped.next_position == stepped.next_position
}

// Generated lists seldom have many deadlines and many rounds in the same skip. These lines do, and
// now and then a message that's longer than all the rest together.
test "a skip past many deadlines equals passing each field" (seed: u64) {
  var rng = random.new(seed)
  var stepped = Belt<Bool>.new(rng.below(60) + 1, rng.below(3) + 1)
  for id in 0..rng.below(24) {
    length = rng.below(if rng.below(8) == 0 { 400 } else { 8 })
    trips = if rng.below(2) == 0 { rng.below(20) + 1 } else { none }
    deadline = if rng.below(6) == 0 { no_deadline } else { rng.below(70) }
    stepped.add(Message { ..message(id, length, rng.below(length + 1), trips), deadline })
    if rng.below(8) == 0 { stepped.send_next(id) }
  }

  var skipped = copy stepped
  (step, pause, end) = (rng.below(1 << rng.below(10)), rng.below(20), 20 + rng.below(60))
  for field in 0..end { stepped.pass_fields(field, 1, step) }
  skipped.pass_fields(0, u32(pause), step)
  skipped.pass_fields(pause, u32(end - pause), step)
  expect skipped.trips == stepped.trips and skipped.waiting == stepped.waiting
  expect skipped.next_position == stepped.next_position
}
