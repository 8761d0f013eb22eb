// What a belt does, said slowly: a field at a time, and a trip at a time. The belt is proved to
// agree with this. None of it is built.

part of belt

// A belt's messages at one moment, which may be partway through a move.
pub spec data State<T: Owned + Copy> {
  length: Length,
  gap: Length,
  trips: List<Trip<T>>,
  line: List<Message<T>>,
  // The position of the first in line.
  front: Int,
}

pub spec fn Belt.state(self) -> State<T> {
  State { length: @length, gap: @gap, trips: @trips, line: @waiting.items(), front: @next_position }
}

// In each field from `first` up to `end`, everything moves by `step`. Then the messages whose
// deadline it was are withdrawn.
pub spec fn State.after_fields(self, first: Int, end: Int, step: Int) -> State<T> {
  opaque

  decreases max(end - first, 0)

  if end <= first { return self }
  @after_fields(first, end - 1, step).advanced(step).expired(end - 1)
}

pub spec fn State.advanced(self, distance: Int) -> State<T> { @moved(distance).settled() }

spec fn State.moved(self, distance: Int) -> State<T> {
  trips = @trips
    .map(trip => trip.moved(distance))
    .filter(trip => trip.travelled < @length + trip.message.length)
  State { ..self, trips, front: @front + distance }
}

// The limits make the answer fit its type. Any lane has ended long before the upper one.
spec fn Trip.moved(self, distance: Int) -> Trip<T> {
  Trip { message: @message, travelled: min(max(@travelled + distance, 0), 1 << 102) }
}

// Messages start their trips in turn, until the first in line has no ink past the edge.
spec fn State.settled(self) -> State<T> {
  opaque

  decreases max(@front, 0)

  if @is_due() { return @after_turn().settled() }
  if @line.size == 0 { State { ..self, front: min(@front, 0) } } else { self }
}

spec fn State.is_due(self) -> Bool { @gap > 0 and @line.size > 0 and @front > @line[0].lead }

// The first in line starts a trip, and goes to the back if it has another.
spec fn State.after_turn(self) -> State<T> {
  message = @line.first() else return self
  State {
    ..self,
    trips: if @shows(message, @front) {
      @trips + [Trip { message, travelled: @front }]
    } else {
      @trips
    },
    line: @line[1..] + message.rejoined(1),
    front: @front - message.length - @gap,
  }
}

// What's left of a message once it has had that many turns, which may be nothing.
spec fn Message.rejoined(self, turns: Int) -> [Message<T>] {
  if turns == 0 { return [self] }
  left = @trips_left else return [Message { ..self, is_sent_next: false }]
  if not 0 <= turns < left { return [] }
  [Message { ..self, trips_left: left - turns, is_sent_next: false }]
}

pub spec fn State.expired(self, field: Int) -> State<T> {
  @without(message => message.deadline <= field)
}

// If the first in line leaves, the next starts from the edge, or from further back.
pub spec fn State.without(self, leaves: fn(Message<T>) -> Bool) -> State<T> {
  State {
    ..self,
    line: @line.filter(message => not leaves(message)),
    front: if @line.first() is some(first) and leaves(first) { min(@front, 0) } else { @front },
  }
}

// The claims are written in the terms below. These say what is on a belt.

pub spec fn State.is_waiting(self, id: Int) -> Bool {
  any message in @line { message.id == id }
}

pub spec fn State.is_visible(self, id: Int) -> Bool {
  any trip in @trips { trip.message.id == id }
}

pub spec fn State.holds(self, id: Int) -> Bool { @is_visible(id) or @is_waiting(id) }

pub spec fn State.has_no_deadline_before(self, field: Int) -> Bool {
  every message in @line { message.deadline >= field }
}

// These hold at every moment, even partway through a move.
spec fn State.is_sound(self) -> Bool {
  @gap > 0
    and @front >= -(1 << 101)
    and @keeps_gaps()
    and @has_no_stray_copies()
    and has_sent_next_first(@line)
    and every trip in @trips { @shows(trip.message, trip.travelled) }
}

// No ink of a waiting message has passed the edge.
spec fn State.is_settled(self) -> Bool {
  @front <= if @line.first() is some(next) { next.lead } else { 0 }
}

// No message runs into the one ahead, and nor will the next one to enter.
spec fn State.keeps_gaps(self) -> Bool {
  (every trip in @trips { trip.tail() - @front >= @gap }) and every later in 0..@trips.size {
    every earlier in 0..later { @trips[earlier].tail() - @trips[later].travelled >= @gap }
  }
}

spec fn Trip.tail(self) -> Int { @travelled - @message.length }

// A message is in line at most once. Unless it has no limit, each of its copies has used up a trip
// of its own, so nothing follows the copy that used its last.
spec fn State.has_no_stray_copies(self) -> Bool {
  has_distinct_ids(@line)
    and (every trip in @trips {
      every each in @line { each.can_follow(trip.message) }
    })
    and every later in 0..@trips.size {
      every earlier in 0..later { @trips[later].message.can_follow(@trips[earlier].message) }
    }
}

spec fn has_distinct_ids<T: Owned + Copy>(line: [Message<T>]) -> Bool {
  every later in 0..line.size {
    every earlier in 0..later { line[earlier].id != line[later].id }
  }
}

spec fn Message.can_follow(self, earlier: Message<T>) -> Bool {
  if @id != earlier.id { return true }
  limit = earlier.trips_left else return @trips_left is none
  @trips_left is some(left) and left < limit
}

spec fn has_sent_next_first<T: Owned + Copy>(line: [Message<T>]) -> Bool {
  every later in 0..line.size {
    every earlier in 0..later { line[earlier].is_sent_next or not line[later].is_sent_next }
  }
}

// It's the same message, with the same words and deadline, and it hasn't gained any trips.
pub spec fn Message.continues(self, earlier: Message<T>) -> Bool {
  @id == earlier.id
    and @length == earlier.length
    and @lead == earlier.lead
    and @deadline == earlier.deadline
    and identical(@content, earlier.content)
    and if earlier.trips_left is some(limit) {
      @trips_left is some(left) and left <= limit
    } else {
      @trips_left is none
    }
}

pub spec fn State.has_in_line(self, message: Message<T>) -> Bool {
  any each in @line { message.continues(each) }
}

// These say where a message is.

pub spec fn State.is_at(self, message: Message<T>, position: Int) -> Bool {
  if position <= message.lead {
    @is_in_line(message, position)
  } else {
    @has_entered(message, position)
  }
}

spec fn State.is_in_line(self, message: Message<T>, position: Int) -> Bool {
  @position_in_line(message.id) == position and any each in @line { identical(each, message) }
}

// It's on a trip at that position, unless that's past the end of the lane. If that was its last
// trip, it's then gone.
spec fn State.has_entered(self, message: Message<T>, position: Int) -> Bool {
  if position >= @length + message.length {
    return message.trips_left != 1 or not @holds(message.id)
  }

  position > message.lead and any trip in @trips {
    identical(trip.message, message) and trip.travelled == position
  }
}

// At that position, the message's ink has passed the edge and its tail hasn't left the lane.
pub spec fn State.shows(self, message: Message<T>, position: Int) -> Bool {
  message.lead < position < @length + message.length
}

// The position of a waiting message. It's behind the first in line by the length and the gap of
// each one that's ahead of it.
pub spec fn State.position_in_line(self, id: Int) -> Int { @front - room_ahead(@line, id, @gap) }

spec fn room_ahead<T: Owned + Copy>(line: [Message<T>], id: Int, gap: Length) -> Int {
  claim result >= 0
  claim if every message in line { message.id != id } { result == room(line, gap) }

  first = line.first() else return 0
  if first.id == id { 0 } else { first.length + gap + room_ahead(line[1..], id, gap) }
}

spec fn room<T: Owned + Copy>(line: [Message<T>], gap: Length) -> Int {
  line.sum(message => message.length + gap)
}

spec fn State.round(self) -> Int { room(@line, @gap) }

// The room for all the trips still to start, of the messages that have a limit.
spec fn State.backlog(self) -> Int {
  @line.sum(message => (message.trips_left else 0) * (message.length + @gap))
}

// These say how a call changed the belt.

// One message has joined the back of the line, and the others are where they were.
pub spec fn State.has_one_more(self, before: State<T>) -> Bool {
  @line.size == before.line.size + 1
    and identical(@line[..before.line.size], before.line)
    and every message in @line {
      @position_in_line(message.id) == before.position_in_line(message.id)
    }
}

// Nothing that's still in line is further back.
pub spec fn State.delays_nobody(self, before: State<T>) -> Bool {
  every message in @line {
    @position_in_line(message.id) >= before.position_in_line(message.id)
  }
}

// The rest of the line keeps its order, and none of it is further back.
pub spec fn State.has_dropped(self, before: State<T>, id: Int) -> Bool {
  identical(self, before.without(message => message.id == id)) and @delays_nobody(before)
}

// The message is behind those that were sent next before it, and ahead of the rest. A new first in
// line starts from the edge, or from further back. Sending it again changes nothing.
pub spec fn State.has_sent_next(self, before: State<T>, id: Int) -> Bool {
  any message in before.line {
    ahead = before.line.filter(each => each.is_sent_next)
    behind = before.line.filter(each => not each.is_sent_next and each.id != id)
    line = ahead + [Message { ..message, is_sent_next: true }] + behind
    front = if line[0].id == before.line[0].id { before.front } else { min(before.front, 0) }
    message.id == id
      and identical(
        self,
        if message.is_sent_next { before } else { State { ..before, line, front } },
      )
  }
}

// Only the words of the message that has that index have changed. The first in line is where it
// was, or else as far forward as keeps its ink from being past the edge.
pub spec fn State.has_corrected(self, before: State<T>, index: Int) -> Bool {
  if not (0 <= index < @line.size and @line.size == before.line.size) { return false }
  new = @line[index]
  message = Message {
    ..before.line[index],
    length: new.length,
    lead: new.lead,
    content: new.content,
  }

  front = min(before.front, @line[0].lead)
  identical(self, State { ..before, line: before.line.with_item_at(index, message), front })
}

// The fields from `first` up to `end` have gone by, just as they would one at a time. Unless a
// deadline was among them, each waiting message has moved up by `step` in each.
pub spec fn State.is_after_fields(self, before: State<T>, first: Int, end: Int, step: Int) -> Bool {
  identical(self, before.after_fields(first, end, step))
    and @has_kept_the_rules(before, first, end, step)
    and if before.has_no_deadline_before(end) { @has_fed_line(before, step * (end - first)) }
}

// Each visible message has moved by `step` in each field, and none has jumped in or started late.
spec fn State.has_kept_the_rules(self, before: State<T>, first: Int, end: Int, step: Int) -> Bool {
  @length == before.length
    and @has_moved_trips(before, step * (end - first))
    and @has_nothing_new(before, step * (end - first))
    and @has_no_late_trips(before, first, end, step)
}

// Each trip has gone exactly `distance` further, and is only over if that took its tail out of the
// lane.
pub spec fn State.has_moved_trips(self, before: State<T>, distance: Int) -> Bool {
  every earlier in before.trips { @has_entered(earlier.message, earlier.travelled + distance) }
}

// All that's in line was in line before. Each trip was under way already, or else its message was
// in line with those words and that trip to spare, and has slid in from the edge.
pub spec fn State.has_nothing_new(self, before: State<T>, distance: Int) -> Bool {
  (every message in @line { before.has_in_line(message) })
    and every trip in @trips { before.leads_to(trip, distance) }
}

pub spec fn State.leads_to(self, trip: Trip<T>, distance: Int) -> Bool {
  (@has_in_line(trip.message) and trip.travelled <= trip.message.lead + distance)
    or @has_under_way(trip, distance)
}

pub spec fn State.has_under_way(self, trip: Trip<T>, distance: Int) -> Bool {
  any earlier in @trips {
    identical(trip.message, earlier.message) and trip.travelled == earlier.travelled + distance
  }
}

// The ink of each new trip had passed the edge by the time that its deadline went by.
pub spec fn State.has_no_late_trips(
  self,
  before: State<T>,
  first: Int,
  end: Int,
  step: Int,
) -> Bool {
  every trip in @trips {
    before.has_under_way(trip, step * (end - first))
      or trip.travelled - step * max(end - 1 - trip.message.deadline, 0) > trip.message.lead
  }
}

// The line has moved up by `distance`, and nothing else has happened to it.
pub spec fn State.has_fed_line(self, before: State<T>, distance: Int) -> Bool {
  @has_moved_line(before, distance)
    and @has_gone_around(before, distance)
    and @has_no_holes(before, distance)
    and @is_ready_if_empty(before, distance)
}

// Each message that was waiting is exactly `distance` further along. It has started a trip if that
// took its ink past the edge, and otherwise it's still waiting. One with no limit stays in line.
pub spec fn State.has_moved_line(self, before: State<T>, distance: Int) -> Bool {
  every message in before.line {
    @is_at(message, before.position_in_line(message.id) + distance)
      and if message.trips_left is none { @is_waiting(message.id) }
  }
}

// If no message in line has a limit, each has gone exactly `distance` further, less a whole number
// of rounds. So a ticker doesn't drift from one round to the next.
pub spec fn State.has_gone_around(self, before: State<T>, distance: Int) -> Bool {
  if before.round() <= 0 or any message in before.line { message.trips_left is not none } {
    return true
  }

  before.is_in_step(@line, @front, @gap, distance)
}

spec fn State.is_in_step(self, line: [Message<T>], front: Int, gap: Length, distance: Int) -> Bool {
  opaque

  @round() > 0 and room(line, gap) == @round() and every message in line {
    position = front - room_ahead(line, message.id, gap)
    message.trips_left is none
      and (@position_in_line(message.id) + distance - position) % @round() == 0
  }
}

// Behind the message that was first in line, each one is exactly the gap behind another, or else
// that one is past the end of the lane. So no copy of a message that repeats is missing.
pub spec fn State.has_no_holes(self, before: State<T>, distance: Int) -> Bool {
  (every trip in @trips { before.is_close_behind(@trips, trip.travelled, distance) })
    and (@line.size == 0 or before.is_close_behind(@trips, @front, distance))
}

spec fn State.is_close_behind(self, trips: [Trip<T>], position: Int, distance: Int) -> Bool {
  position >= @front + distance
    or position + @gap >= @length
    or any ahead in trips { ahead.tail() == position + @gap }
}

// If the line has run out, every trip has been made, and the next message will start from the edge,
// or exactly the gap behind the last one if that's further back.
pub spec fn State.is_ready_if_empty(self, before: State<T>, distance: Int) -> Bool {
  @line.size > 0 or @front == min(before.front + distance - before.backlog(), 0)
}
