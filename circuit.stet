// Takes a line past many deadlines in one skip, without going through it for each of them.

part of belt

// A line whose messages stay in their places while it goes around. Every trip that it starts will
// have left the lane by the skip's end, so it only counts them.
type Circuit<T: Owned + Copy> {
  length: Length,
  gap: Length,
  skip: Skip,
  // A message leaves its place at its deadline, or after the round of its last trip.
  places: List<Message<T>?>,
  totals: Tally,
  // Every message has had this many turns, and those before the place `next` have had one more.
  rounds: Ticks = 0,
  next: Size = 0,
  // Where this round starts, after the skip's whole move.
  start: Ticks,
}

fn Circuit.new(
  take line: Deque<Message<T>>,
  front: Ticks,
  length: Length,
  gap: Length,
  skip: Skip,
) -> Circuit<T> {
  places = line.map(message => some(message))
  totals = Tally.new(places.map(place => summary(place, gap)))
  Circuit { length, gap, skip, places, totals, start: front }
}

fn summary<T: Owned + Copy>(place: Message<T>?, gap: Length) -> Summary {
  message = place else return tally.nothing
  trips = message.trips_left else tally.unlimited
  Summary { room: message.length + gap, deadline: message.deadline, trips }
}

// Takes, in order, the deadlines that go by a lane's length or more before the skip's end. It stops
// early at a message whose last trip will still be visible.
fn Circuit.pass_deadlines(edit self) {
  while @skip.since(@totals.whole().deadline) >= @length {
    @go_around()
    if @has_spent_message() {
      @remove(@totals.find_fewest_trips())
    } else if not @expire(@totals.find_earliest()) {
      return
    }
  }
}

// Finishes as many rounds as it can before the next deadline, or until a message's trips run out.
fn Circuit.go_around(edit self) {
  Summary { room, deadline, trips } = @totals.whole()
  var rounds = (@start - @skip.since(deadline)) / room
  if trips != tally.unlimited { rounds = min(rounds, trips - @rounds) }
  if rounds <= 0 { return }

  @rounds += rounds
  @next = 0
  @start -= rounds * room
}

fn Circuit.has_spent_message(self) -> Bool {
  trips = @totals.whole().trips
  trips != tally.unlimited and trips == @rounds
}

// Takes out the message that has the next deadline, which falls in this round. Returns false, and
// changes nothing, if its last trip will still be visible.
fn Circuit.expire(edit self, place: Size) -> Bool {
  message = @places[place] else panic("a message has this deadline")
  position = @start - @totals.room_before(place)
  at_deadline = position - @skip.since(message.deadline)
  if place >= @next and at_deadline > message.lead {
    if position < @length + message.length { return false }
    @next = place + 1
  }

  // If it had started, it keeps its room in this round. If not, those behind it move up, but no
  // further than the edge.
  @start -= if place < @next { message.length + @gap } else { max(at_deadline, 0) }
  @remove(place)
  true
}

fn Circuit.remove(edit self, place: Size) {
  @places[place] = none
  @totals.remove(place)
}

// Returns the position of the first in line.
fn Circuit.front(self) -> Ticks { @start - @totals.room_before(@next) }

fn Circuit.line(self) -> Deque<Message<T>> {
  var line = Deque<Message<T>>()
  rejoin(edit line, @places[@next..], @rounds)
  rejoin(edit line, @places[..@next], @rounds + 1)
  line
}

fn rejoin<T: Owned + Copy>(edit line: Deque<Message<T>>, places: [Message<T>?], turns: Ticks) {
  for place in places {
    if place is some(message) and message.after_trips(turns) is some(again) {
      line.push_back(again)
    }
  }
}
