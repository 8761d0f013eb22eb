// The order and the positions of one lane's messages, with no pixels.
//
// Messages wait in line outside the lane, and cross it one behind another, as on a conveyor belt.
// - A message's position is how far its front has travelled past the edge where it enters.
// - Its index is where it's kept in a list, such as the line.
// - It has its turn when it comes to the front of the line and starts a trip.
// - In a round, each message in line has one turn.
//
// This file has the edits. sweep.stet lets fields go by.

part belt_state
part sweep
part circuit
part skip_state
part proofs/belt
part proofs/moving
part proofs/fields
part proofs/rounds
part proofs/sweeping
part proofs/circuit

import ./motion { Length, Ticks, no_deadline }
import ./tally { Summary, Tally }

pub type TripCount = Int where 1 <= it <= 1_000_000_000

pub data Message<T: Owned + Copy> {
  id: Int,
  length: Length,
  // The blank stretch at its front. Nobody can see the message until it has travelled further.
  lead: Length,
  // How many trips it has still to start, or none if it has no limit.
  trips_left: TripCount?,
  // The last field in which it may start a trip.
  deadline: Int = no_deadline,
  // It has been sent next, and hasn't started that trip.
  is_sent_next: Bool = false,
  content: T,
} where lead <= length

// Returns the message as it's in line after that many trips, or none if it has made its last.
fn Message.after_trips(take self, count: Ticks) -> Message<T>? {
  require count >= 0

  claim identical((old self).rejoined(count), if result is some(again) { [again] } else { [] })

  if count == 0 { return self }
  left = @trips_left else return Message { ..self, is_sent_next: false }
  if left <= count { return none }
  Message { ..self, trips_left: TripCount(left - count), is_sent_next: false }
}

// The message has no trip still to start.
pub data NotInLine {}

NotInLine is Shown {
  fn text(self) -> Text {
    "the message isn't in line, since it has no trip still to start"
  }
}

// One crossing of the lane, with the message as it was at the start. A message that repeats can be
// on several at once.
pub data Trip<T: Owned + Copy> { message: Message<T>, travelled: Ticks }

fn Trip.has_crossed(self, lane_length: Length) -> Bool {
  @travelled >= lane_length + @message.length
}

pub type Belt<T: Owned + Copy> {
  pub readonly length: Length,
  pub readonly gap: Length,
  // The visible messages, oldest first.
  pub readonly trips: List<Trip<T>>,
  pub readonly waiting: Deque<Message<T>>,
  // The position of the first message that's waiting, or of the next one to be added. It's negative
  // until the one before has left enough room.
  next_position: Ticks,
  // No message in line has an earlier deadline, so most fields needn't look through the line. The
  // one that had this deadline may have left.
  earliest_deadline: Int = no_deadline,
  // It has been cleared, and no message has been added since.
  pub readonly is_cleared: Bool = false,
} where length > 0 and gap > 0
  claim @state().is_sound() and @state().is_settled()
  claim @state().has_no_deadline_before(@earliest_deadline)
  claim if @is_cleared { @waiting.size == 0 }

pub fn Belt.new(length: Length, gap: Length) -> Belt<T> {
  require length > 0, gap > 0

  Belt { length, gap, trips: [], waiting: Deque(), next_position: 0 }
}

pub fn Belt.add(edit self, take message: Message<T>) {
  proved require not @holds(message.id) and not message.is_sent_next

  claim identical(@trips, old @trips)
  claim @has_added(old self) and identical(@waiting.last(), some(old message))
  claim every id: Int {
    @is_waiting(id) == ((old self).is_waiting(id) or id == (old message).id)
  }

  // A fresh start keeps no gap behind a message that has left. That's decided here, since the last
  // trip may have ended after the belt was cleared.
  if @is_cleared and @trips.is_empty() { @next_position = 0 }
  @is_cleared = false

  proof joining_delays_nobody(@waiting.items(), message, @gap)
  @earliest_deadline = min(@earliest_deadline, message.deadline)
  @waiting.push_back(message)
}

pub fn Belt.is_waiting(self, id: Int) -> Bool {
  claim result == any message in @waiting { message.id == id }

  @waiting.any(message => message.id == id)
}

// Returns the position of a visible message, on its oldest trip.
pub fn Belt.position(self, id: Int) -> Ticks? {
  claim (result is not none) == @is_visible(id)
  claim if result is some(position) {
    any trip in @trips { trip.message.id == id and trip.travelled == position }
  }

  claim every trip in @trips {
    if trip.message.id == id { result is some(position) and position >= trip.travelled }
  }

  @trips.first_where(trip => trip.message.id == id)?.travelled
}

// Takes a message out of the line, and those behind it move up. Trips that have started carry on.
pub fn Belt.withdraw(edit self, id: Int) {
  claim identical(@trips, old @trips)
  claim every other: Int {
    @is_waiting(other) == ((old self).is_waiting(other) and other != id)
  }

  claim @state().has_dropped((old self).state(), id)

  proof leaving_is_sound(@state(), message => message.id == id)
  @remove_where(message => message.id == id)
}

// Withdraws every message. Trips that have started carry on.
pub fn Belt.clear(edit self) {
  claim @has_cleared(old self)

  @remove_where(_ => true)
  @is_cleared = true
}

inline fn Belt.remove_where(edit self, leaves: pure fn(Message<T>) -> Bool) {
  // Its blank front may have passed the edge already, and the next message mustn't inherit that.
  if @waiting.first() is some(next) and leaves(next) { @next_position = min(@next_position, 0) }
  @waiting.retain(message => not leaves(message))
}

// Moves a message ahead of all the others in line, except those that were sent next before it.
pub fn Belt.send_next(edit self, id: Int) fails NotInLine {
  claim never panics
  claim fails == not (old self).is_waiting(id)
  claim if fails {
    identical(self, old self)
  } else {
    @state().has_sent_next((old self).state(), id)
  }

  from = @index_of(id)
  if @waiting[from].is_sent_next { return }

  to = find_where(@waiting, message => not message.is_sent_next)
    else panic("the message itself hasn't been sent next")
  if to == 0 and from > 0 { @next_position = min(@next_position, 0) }
  proof sent_next_are_a_prefix(@waiting.items(), to, from)
  message = @waiting.remove(from)
  @waiting.insert(to, Message { ..message, is_sent_next: true })
}

// Gives the message at this index new words. Its trips that have started keep the old ones.
pub fn Belt.correct(edit self, index: Size, length: Length, lead: Length, take content: T) {
  require index < @waiting.size, lead <= length

  claim @state().has_corrected((old self).state(), index)
  claim @waiting.get(index) is some(message)
    and message.length == length
    and message.lead == lead
    and identical(message.content, old content)

  // Going back to the edge could keep a message that's often corrected from ever getting on.
  if index == 0 { @next_position = min(@next_position, lead) }
  @waiting.set(index, Message { ..@waiting[index], length, lead, content })
}

// Returns how many messages are ahead of this one in line.
pub fn Belt.index_of(self, id: Int) -> Size fails NotInLine {
  find_where(@waiting, message => message.id == id) else fail NotInLine {}
}

inline fn find_where<T: Owned + Copy>(
  line: Deque<Message<T>>,
  matches: pure fn(Message<T>) -> Bool,
) -> Size? {
  for at, message in line {
    if matches(message) { return at }
  }

  none
}

// Each waiting message is exactly the gap behind the tail of the one before, so they enter in turn.
pub proof fn waits_its_turn<T: Owned + Copy>(belt: Belt<T>, index: Size) {
  require index + 1 < belt.waiting.size

  spec (state, ahead) = (belt.state(), belt.waiting[index])
  claim state.position_in_line(belt.waiting[index + 1].id)
    == state.position_in_line(ahead.id) - ahead.length - belt.gap

  neighbors_are_a_gap_apart(belt.waiting.items(), index, belt.gap)
}

// When a field's deadlines go by, nothing that stays in line is further back for it.
pub proof fn deadlines_delay_nobody<T: Owned + Copy>(belt: Belt<T>, step: Length, field: Int) {
  spec moved = belt.state().advanced(step)
  claim belt.state().after_fields(field, field + 1, step).delays_nobody(moved)

  advancing_is_sound(belt.state(), step)
  leaving_is_sound(moved, message => message.deadline <= field)
}

// Claims are written in these terms, and those of belt_state.stet.

// It has no messages, and the next one starts from the edge.
pub spec fn Belt.is_idle(self) -> Bool {
  @trips.size == 0 and @waiting.size == 0 and @next_position == 0
}

// One message has joined the back of the line. If it's the first since a clear, and nothing is
// visible, it's at the edge.
pub spec fn Belt.has_added(self, before: Belt<T>) -> Bool {
  not @is_cleared
    and if before.is_cleared and before.trips.size == 0 {
      @waiting.size == 1 and @next_position == 0
    } else {
      @state().has_one_more(before.state())
    }
}

// It's as if every message had been withdrawn.
pub spec fn Belt.has_cleared(self, before: Belt<T>) -> Bool {
  @is_cleared
    and @waiting.size == 0
    and identical(@trips, before.trips)
    and @next_position == min(before.next_position, 0)
}

pub spec fn Belt.is_visible(self, id: Int) -> Bool { @state().is_visible(id) }
pub spec fn Belt.holds(self, id: Int) -> Bool { @state().holds(id) }
