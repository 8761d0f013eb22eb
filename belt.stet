// The order and the positions of one lane's messages, with no pixels.
//
// Messages wait in line outside the lane, and cross it one behind another, as on a conveyor belt. A
// message's position is how far its front has travelled past the edge where it enters.

part proofs/belt

import ./motion { Length, Ticks }

pub type TripCount = Int where 1 <= it <= 1_000_000_000

// No screen gets as far as this field.
pub const no_deadline: Int = Int.max_value()

pub data Message<T: Owned + Copy> {
  id: Int,
  length: Length,
  // The blank stretch at its front. Nobody can see the message until it has travelled further.
  lead: Length,
  // How many trips it has still to start, or none if it has no limit.
  trips_left: TripCount?,
  // The last field in which it may start a trip.
  deadline: Int = no_deadline,
  // It has been sent next, and hasn't started that trip.
  is_sent_next: Bool = false,
  content: T,
} where lead <= length

// Returns the message as it rejoins the line after that many trips, or none if it has made its
// last.
fn Message.after_trips(take self, count: Ticks) -> Message<T>? {
  require count > 0

  left = @trips_left else return Message { ..self, is_sent_next: false }
  if left <= count { return none }
  Message { ..self, trips_left: TripCount(left - count), is_sent_next: false }
}

// The message has no trip still to start.
pub data NotInLine {}

NotInLine is Shown {
  fn text(self) -> Text {
    "the message isn't in line, since it has no trip still to start"
  }
}

// One crossing of the lane, with the message as it was at the start. A message that repeats can be
// on several at once.
pub data Trip<T: Owned + Copy> { message: Message<T>, travelled: Ticks }

pub type Belt<T: Owned + Copy> {
  pub readonly length: Length,
  pub readonly gap: Length,
  // The visible messages, oldest first.
  pub readonly trips: List<Trip<T>>,
  pub readonly waiting: Deque<Message<T>>,
  // The position of the first message that's waiting, or of the next one to be added. It's negative
  // until the one before has left enough room.
  next_position: Ticks,
  // No message in line has an earlier deadline, so most fields needn't look through the line. The
  // one that had this deadline may have left.
  earliest_deadline: Int = no_deadline,
} where length > 0 and gap > 0
  claim @keeps_gaps()
  claim @has_no_stray_copies()
  claim every trip in @trips { @shows(trip.message, trip.travelled) }
  // No ink of a waiting message has passed the edge.
  claim @next_position <= if @waiting.first() is some(next) { next.lead } else { 0 }
  claim @next_position >= -(1 << 101)
  claim every message in @waiting { message.deadline >= @earliest_deadline }

pub fn Belt.new(length: Length, gap: Length) -> Belt<T> {
  require length > 0, gap > 0

  Belt { length, gap, trips: [], waiting: Deque(), next_position: 0 }
}

pub fn Belt.add(edit self, take message: Message<T>) {
  proved require not @holds(message.id)

  claim identical(@trips, old @trips)
  claim @has_one_more(old self) and identical(@waiting.last(), some(old message))
  claim every id: Int {
    @is_waiting(id) == ((old self).is_waiting(id) or id == (old message).id)
  }

  proof joining_delays_nobody(@waiting.items(), message, @gap)
  @earliest_deadline = min(@earliest_deadline, message.deadline)
  @waiting.push_back(message)
}

pub fn Belt.is_waiting(self, id: Int) -> Bool {
  claim result == any message in @waiting { message.id == id }

  @waiting.any(message => message.id == id)
}

// Returns the position of a visible message, on its oldest trip.
pub fn Belt.position(self, id: Int) -> Ticks? {
  claim (result is not none) == @is_visible(id)
  claim if result is some(position) {
    any trip in @trips { trip.message.id == id and trip.travelled == position }
  }

  claim every trip in @trips {
    if trip.message.id == id { result is some(position) and position >= trip.travelled }
  }

  @trips.first_where(trip => trip.message.id == id)?.travelled
}

// Lets `count` fields go by, starting with the one numbered `first`, and moves by `step` in each.
// It only stops at the fields that are a message's deadline.
pub fn Belt.pass_fields(edit self, first: Size, count: u32, step: Ticks) {
  require 0 <= step <= 1 << 68

  end = first + count
  var field = first
  while @deadline_before(end) is some(deadline) {
    @advance(step * (deadline + 1 - field))
    @remove_where(message => message.deadline <= deadline)
    field = deadline + 1
  }

  @advance(step * (end - field))
}

// Returns the earliest deadline of a message in line, if that's before the field `end`.
fn Belt.deadline_before(edit self, end: Int) -> Int? {
  if @earliest_deadline >= end { return none }

  var earliest = no_deadline
  for message in @waiting { earliest = min(earliest, message.deadline) }
  @earliest_deadline = earliest
  if earliest < end { earliest } else { none }
}

// Moves everything along. The cost depends on what's on the belt, and not on the distance.
pub fn Belt.advance(edit self, distance: Length) {
  claim @has_moved(old self, distance)
  claim @has_moved_line(old self, distance)
  claim @has_gone_around(old self, distance)
  claim @has_no_holes(old self, distance) and @is_ready_if_empty(old self, distance)
  claim every trip in @trips { (old self).leads_to(trip, distance) }
  claim every id: Int {
    if @holds(id) { (old self).holds(id) }
  }

  claim every id: Int {
    if @is_waiting(id) { (old self).is_waiting(id) }
  }

  claim every message: Message<T> {
    if @carries(message) { (old self).carries(message) }
  }

  length = @length
  for edit trip in @trips { trip.travelled += distance }
  @trips.retain(trip => not trip.has_crossed(length))

  @next_position += distance
  @next_position -= skip_rounds(edit @waiting, @gap, @next_position - length)
  proof each_has_room(old @waiting.items(), @gap)
  prove @has_gone_around(old self, distance) by {
    skipping_keeps_in_step(old self, distance, old @next_position + distance - @next_position)
  }

  // Only what's left of this round can cross unseen. Each turn after that adds a trip.
  spec var unseen = @waiting.size
  spec var turns = 0
  prove is_within_turns(@next_position - length, @waiting.items(), unseen, @gap) by {
    unfold is_within_turns(@next_position - length, @waiting.items(), unseen, @gap) 1
  }

  while @waiting.first() is some(next) and @next_position > next.lead {
    invariant @next_position
      <= distance + if @waiting.first() is some(first) { first.lead } else { 0 }

    // Starting a trip leaves the others as they are.
    invariant @keeps_gaps() and @has_moved(old self, distance)

    // The first invariant limits how far in a new trip can start.
    invariant every each in @trips { (old self).leads_to(each, distance) }
    invariant every each in @waiting { (old self).is_waiting(each.id) }

    invariant @next_position >= -(1 << 101) and @has_no_stray_copies()
    invariant every each in @trips { @shows(each.message, each.travelled) }
    invariant every each in @trips { (old self).carries(each.message) }
    invariant every each in @waiting { (old self).carries(each) }

    // Leaving the line doesn't change a message's position.
    invariant every each in old @waiting {
      position = (old self).place(each.id) + distance
      (@is_in_line(each, position) or @has_entered(each, position))
        and if each.repeats() { @is_in_line(each, @place(each.id)) }
    }

    invariant @has_gone_around(old self, distance)

    // Each message enters right behind the one before, until the line runs out.
    invariant (old self).is_closed_up(@trips, @next_position, distance)
    invariant (old self).keeps_its_end(@waiting.items(), @next_position, distance)

    invariant unseen >= 0
      and is_within_turns(@next_position - length, @waiting.items(), unseen, @gap)
    invariant turns + unseen <= old @waiting.size + @trips.size

    decreases @next_position

    spec turns += 1
    spec line = @waiting.items()
    spec front = @next_position
    spec under_way = @trips
    message = @waiting.pop_front() else panic("a message is waiting")
    trip = Trip { message, travelled: @next_position }
    @next_position -= message.length + @gap
    if message.after_trips(1) is some(again) { @waiting.push_back(again) }
    if not trip.has_crossed(length) { @trips.push(trip) }

    // These two keep the search for a proof of the invariants short.
    prove @has_entered(line[0], front)
    prove every earlier in under_way {
      any each in @trips { identical(each, earlier) }
    }

    proof one_turn_less(front - length, line, unseen, @gap, @waiting.items())
    proof entering_leaves_no_hole(old self, under_way, line[0], front, @trips, distance)
    proof entering_keeps_the_end(old self, line, front, @waiting.items(), distance)
    spec unseen = max(unseen - 1, 0)

    prove every each in line[1..] {
      @is_in_line(each, front - room_ahead(line, each.id, @gap))
    } by {
      joining_delays_nobody(line[1..], line[0], @gap)
    }

    prove @has_gone_around(old self, distance) by {
      rejoining_costs_a_round(line, front, @gap, old self, distance)
    }
  }

  // However far the belt goes, the loop runs once at most for each message and each visible trip.
  prove turns <= old @waiting.size + @trips.size

  // An idle belt doesn't save up distance, or its next message would appear in mid-screen.
  if @waiting.is_empty() { @next_position = min(@next_position, 0) }
}

// The front of the line is `beyond` past the far end of the lane. This takes the line through each
// whole round that fits in that stretch, where nobody could see it, and returns their length.
fn skip_rounds<T: Owned + Copy>(edit line: Deque<Message<T>>, gap: Length, beyond: Ticks) -> Ticks {
  require gap > 0, beyond <= 1 << 102

  // Each pass leaves either a round of half the length or three quarters of the stretch, at most.
  // So there are few, however many messages run out of trips on the way.
  var skipped: Ticks = 0
  while round_within(line, gap, beyond - skipped) is some(round) {
    skipped += go_around(edit line, gap, (beyond - skipped) / round)
  }

  skipped
}

// Returns the length of the line's next round, if it has one and that's no more than `limit`.
fn round_within<T: Owned + Copy>(line: Deque<Message<T>>, gap: Length, limit: Ticks) -> Ticks? {
  require gap > 0, limit <= 1 << 102

  var round: Ticks = 0
  for message in line {
    round += message.length + gap
    if round > limit { return none }
  }

  if line.is_empty() { none } else { round }
}

// Takes the line through that many rounds, and returns their length. A message is only in as many
// of them as it has trips left.
fn go_around<T: Owned + Copy>(edit line: Deque<Message<T>>, gap: Length, rounds: Ticks) -> Ticks {
  require rounds > 0

  var distance: Ticks = 0
  for _ in 0..line.size {
    message = line.pop_front() else panic("a message is waiting")
    trips = if message.trips_left is some(left) { min(left, rounds) } else { rounds }
    distance += trips * (message.length + gap)
    if message.after_trips(rounds) is some(again) { line.push_back(again) }
  }

  distance
}

fn Trip.has_crossed(self, lane_length: Length) -> Bool {
  @travelled >= lane_length + @message.length
}

// Takes a message out of the line, and those behind it move up. Trips that have started carry on.
pub fn Belt.withdraw(edit self, id: Int) {
  claim identical(@trips, old @trips)
  claim every other: Int {
    @is_waiting(other) == ((old self).is_waiting(other) and other != id)
  }

  claim @has_dropped(old self, id)

  proof leaving_delays_nobody(@waiting.items(), id, @gap)

  @remove_where(message => message.id == id)
}

inline fn Belt.remove_where(edit self, leaves: pure fn(Message<T>) -> Bool) {
  // Its blank front may have passed the edge already, and the next message mustn't inherit that.
  if @waiting.first() is some(next) and leaves(next) { @next_position = min(@next_position, 0) }
  @waiting.retain(message => not leaves(message))
}

// Moves a message ahead of all the others in line, except those that were sent next before it.
pub fn Belt.send_next(edit self, id: Int) fails NotInLine {
  from = @turn_of(id)
  if @waiting[from].is_sent_next { return }

  to = find_where(@waiting, message => not message.is_sent_next) else panic("this one isn't")
  if to == 0 and from > 0 { @next_position = min(@next_position, 0) }
  message = @waiting.remove(from)
  @waiting.insert(to, Message { ..message, is_sent_next: true })
}

// Gives the message that has this turn new words. Its trips that have started keep the old ones.
pub fn Belt.correct(edit self, turn: Size, length: Length, lead: Length, take content: T) {
  require turn < @waiting.size, lead <= length

  // Going back to the edge could keep a message that's often corrected from ever getting on.
  if turn == 0 { @next_position = min(@next_position, lead) }
  @waiting.set(turn, Message { ..@waiting[turn], length, lead, content })
}

// Returns how many messages are ahead of this one in line.
pub fn Belt.turn_of(self, id: Int) -> Size fails NotInLine {
  find_where(@waiting, message => message.id == id) else fail NotInLine {}
}

inline fn find_where<T: Owned + Copy>(
  line: Deque<Message<T>>,
  matches: pure fn(Message<T>) -> Bool,
) -> Size? {
  for at, message in line {
    if matches(message) { return at }
  }

  none
}

// Each waiting message is exactly the gap behind the tail of the one before, so they enter in turn.
pub proof fn waits_its_turn<T: Owned + Copy>(belt: Belt<T>, turn: Size) {
  require turn + 1 < belt.waiting.size

  spec ahead = belt.waiting[turn]
  claim belt.place(belt.waiting[turn + 1].id) == belt.place(ahead.id) - ahead.length - belt.gap

  neighbors_are_a_gap_apart(belt.waiting.items(), turn, belt.gap)
}

// The claims are written in the terms below. These say what is on a belt.

// It has no messages, and the next one starts from the edge.
pub spec fn Belt.is_idle(self) -> Bool {
  @trips.size == 0 and @waiting.size == 0 and @next_position == 0
}

pub spec fn Belt.is_visible(self, id: Int) -> Bool {
  any trip in @trips { trip.message.id == id }
}

pub spec fn Belt.holds(self, id: Int) -> Bool {
  @is_visible(id) or any message in @waiting { message.id == id }
}

pub spec fn Belt.carries(self, message: Message<T>) -> Bool {
  (any each in @waiting { identical(each, message) })
    or any trip in @trips { identical(trip.message, message) }
}

// A message is in line at most once, and only one that repeats can be in two places.
spec fn Belt.has_no_stray_copies(self) -> Bool {
  (every i, a in @waiting.items() {
    every j, b in @waiting.items() { i == j or a.id != b.id }
  })
    and every i, trip in @trips {
      (every each in @waiting { trip.message.can_be_beside(each) })
        and every j, other in @trips { i == j or trip.message.can_be_beside(other.message) }
    }
}

pub spec fn Message.repeats(self) -> Bool { @trips_left != 1 }

spec fn Message.can_be_beside(self, other: Message<T>) -> Bool {
  @id != other.id or (@repeats() and identical(self, other))
}

// These say where a message is.

pub spec fn Belt.is_at(self, message: Message<T>, position: Int) -> Bool {
  if position <= message.lead {
    @is_in_line(message, position)
  } else {
    @has_entered(message, position)
  }
}

spec fn Belt.is_in_line(self, message: Message<T>, position: Int) -> Bool {
  @place(message.id) == position and any each in @waiting { identical(each, message) }
}

// It's on a trip at that position, unless that's past the end of the lane.
spec fn Belt.has_entered(self, message: Message<T>, position: Int) -> Bool {
  if position >= @length + message.length { return message.repeats() or not @holds(message.id) }
  position > message.lead and any trip in @trips {
    identical(trip.message, message) and trip.travelled == position
  }
}

// At that position, the message's ink has passed the edge and its tail hasn't left the lane.
pub spec fn Belt.shows(self, message: Message<T>, position: Int) -> Bool {
  message.lead < position < @length + message.length
}

// The position of a waiting message. It's behind the first in line by the length and the gap of
// each one that's ahead of it.
pub spec fn Belt.place(self, id: Int) -> Int {
  @next_position - room_ahead(@waiting.items(), id, @gap)
}

spec fn room_ahead<T: Owned + Copy>(line: [Message<T>], id: Int, gap: Length) -> Int {
  claim result >= 0
  claim if every message in line { message.id != id } { result == room(line, gap) }

  first = line.first() else return 0
  if first.id == id { 0 } else { first.length + gap + room_ahead(line[1..], id, gap) }
}

spec fn room<T: Owned + Copy>(line: [Message<T>], gap: Length) -> Int {
  line.sum(message => message.length + gap)
}

spec fn repeating<T: Owned + Copy>(line: [Message<T>]) -> [Message<T>] {
  line.filter(message => message.repeats())
}

spec fn is_whole_rounds(distance: Int, round: Int) -> Bool {
  if round > 0 { distance % round == 0 } else { distance == 0 }
}

spec fn Belt.round(self) -> Int { room(@waiting.items(), @gap) }

// No message runs into the one ahead, and nor will the next one to enter.
spec fn Belt.keeps_gaps(self) -> Bool {
  (every trip in @trips { trip.tail() - @next_position >= @gap })
    and every later in 0..@trips.size {
      every earlier in 0..later { @trips[earlier].tail() - @trips[later].travelled >= @gap }
    }
}

spec fn Trip.tail(self) -> Int { @travelled - @message.length }

// These say how a call changed the belt.

// One message has joined the back of the line, and the others are where they were.
pub spec fn Belt.has_one_more(self, before: Belt<T>) -> Bool {
  @waiting.size == before.waiting.size + 1
    and identical(@waiting.items()[..before.waiting.size], before.waiting.items())
    and every message in @waiting { @place(message.id) == before.place(message.id) }
}

// The rest of the line keeps its order, and none of it is further back.
pub spec fn Belt.has_dropped(self, before: Belt<T>, id: Int) -> Bool {
  identical(@waiting.items(), before.waiting.items().filter(message => message.id != id))
    and every message in @waiting { @place(message.id) >= before.place(message.id) }
}

// Each trip has gone exactly `distance` further, and is only over if that took its tail out of the
// lane.
pub spec fn Belt.has_moved(self, before: Belt<T>, distance: Int) -> Bool {
  every earlier in before.trips { @has_entered(earlier.message, earlier.travelled + distance) }
}

// Each message that was waiting is exactly `distance` further along. It has started a trip if that
// took its ink past the edge, and otherwise it's still waiting. One that repeats stays in line.
pub spec fn Belt.has_moved_line(self, before: Belt<T>, distance: Int) -> Bool {
  every message in before.waiting {
    @is_at(message, before.place(message.id) + distance)
      and if message.repeats() { @is_in_line(message, @place(message.id)) }
  }
}

// If all the messages in line repeat, each has gone exactly `distance` further, less a whole number
// of rounds. So a ticker doesn't drift from one round to the next.
pub spec fn Belt.has_gone_around(self, before: Belt<T>, distance: Int) -> Bool {
  if before.round() <= 0 or any message in before.waiting { not message.repeats() } { return true }
  before.is_in_step(@waiting.items(), @next_position, @gap, distance)
}

spec fn Belt.is_in_step(self, line: [Message<T>], front: Int, gap: Length, distance: Int) -> Bool {
  opaque

  @round() > 0 and room(line, gap) == @round() and every message in line {
    position = front - room_ahead(line, message.id, gap)
    message.repeats() and (@place(message.id) + distance - position) % @round() == 0
  }
}

// Behind the message that was first in line, each one is exactly the gap behind another, or else
// that one's place is past the end of the lane. So no copy of a message that repeats is missing.
pub spec fn Belt.has_no_holes(self, before: Belt<T>, distance: Int) -> Bool {
  (every trip in @trips { before.is_close_behind(@trips, trip.travelled, distance) })
    and (@waiting.size == 0 or before.is_close_behind(@trips, @next_position, distance))
}

spec fn Belt.is_close_behind(self, trips: [Trip<T>], position: Int, distance: Int) -> Bool {
  position >= @next_position + distance
    or position + @gap >= @length
    or any ahead in trips { ahead.tail() == position + @gap }
}

// If the line has run out, the next message will start from the edge, or exactly the gap behind the
// last one if that's further back.
pub spec fn Belt.is_ready_if_empty(self, before: Belt<T>, distance: Int) -> Bool {
  @waiting.size > 0 or @next_position == min(before.next_position + distance - before.round(), 0)
}

// A trip was under way already, or else its message was waiting and has slid in from the edge.
pub spec fn Belt.leads_to(self, trip: Trip<T>, distance: Int) -> Bool {
  (@is_waiting(trip.message.id) and trip.travelled <= trip.message.lead + distance)
    or any earlier in @trips { trip.follows(earlier, distance) }
}

spec fn Trip.follows(self, earlier: Trip<T>, distance: Int) -> Bool {
  identical(@message, earlier.message) and @travelled == earlier.travelled + distance
}
