// The order and the positions of one lane's messages, with no pixels.
//
// Messages wait in line outside the lane, and cross it one behind another, as on a conveyor belt.
// - A message's position is how far its front has travelled past the edge where it enters.
// - Its index is where it's kept in a list, such as the line.
// - It has its turn when it comes to the front of the line and starts a trip.
// - In a round, each message in line has one turn.

part belt_state
part circuit
part skip_state
part proofs/belt
part proofs/moving
part proofs/fields
part proofs/rounds
part proofs/sweeping
part proofs/circuit

import ./motion { Length, Ticks, no_deadline }
import ./tally { Summary, Tally }

pub type TripCount = Int where 1 <= it <= 1_000_000_000

pub data Message<T: Owned + Copy> {
  id: Int,
  length: Length,
  // The blank stretch at its front. Nobody can see the message until it has travelled further.
  lead: Length,
  // How many trips it has still to start, or none if it has no limit.
  trips_left: TripCount?,
  // The last field in which it may start a trip.
  deadline: Int = no_deadline,
  // It has been sent next, and hasn't started that trip.
  is_sent_next: Bool = false,
  content: T,
} where lead <= length

// Returns the message as it's in line after that many trips, or none if it has made its last.
fn Message.after_trips(take self, count: Ticks) -> Message<T>? {
  require count >= 0

  claim identical((old self).rejoined(count), if result is some(again) { [again] } else { [] })

  if count == 0 { return self }
  left = @trips_left else return Message { ..self, is_sent_next: false }
  if left <= count { return none }
  Message { ..self, trips_left: TripCount(left - count), is_sent_next: false }
}

// The message has no trip still to start.
pub data NotInLine {}

NotInLine is Shown {
  fn text(self) -> Text {
    "the message isn't in line, since it has no trip still to start"
  }
}

// One crossing of the lane, with the message as it was at the start. A message that repeats can be
// on several at once.
pub data Trip<T: Owned + Copy> { message: Message<T>, travelled: Ticks }

pub type Belt<T: Owned + Copy> {
  pub readonly length: Length,
  pub readonly gap: Length,
  // The visible messages, oldest first.
  pub readonly trips: List<Trip<T>>,
  pub readonly waiting: Deque<Message<T>>,
  // The position of the first message that's waiting, or of the next one to be added. It's negative
  // until the one before has left enough room.
  next_position: Ticks,
  // No message in line has an earlier deadline, so most fields needn't look through the line. The
  // one that had this deadline may have left.
  earliest_deadline: Int = no_deadline,
  // It has been cleared, and no message has been added since.
  pub readonly is_cleared: Bool = false,
} where length > 0 and gap > 0
  claim @state().is_sound() and @state().is_settled()
  claim @state().has_no_deadline_before(@earliest_deadline)
  claim if @is_cleared { @waiting.size == 0 }

pub fn Belt.new(length: Length, gap: Length) -> Belt<T> {
  require length > 0, gap > 0

  Belt { length, gap, trips: [], waiting: Deque(), next_position: 0 }
}

pub fn Belt.add(edit self, take message: Message<T>) {
  proved require not @holds(message.id) and not message.is_sent_next

  claim identical(@trips, old @trips)
  claim @has_added(old self) and identical(@waiting.last(), some(old message))
  claim every id: Int {
    @is_waiting(id) == ((old self).is_waiting(id) or id == (old message).id)
  }

  // A fresh start keeps no gap behind a message that has left. That's decided here, since the last
  // trip may have ended after the belt was cleared.
  if @is_cleared and @trips.is_empty() { @next_position = 0 }
  @is_cleared = false

  proof joining_delays_nobody(@waiting.items(), message, @gap)
  @earliest_deadline = min(@earliest_deadline, message.deadline)
  @waiting.push_back(message)
}

pub fn Belt.is_waiting(self, id: Int) -> Bool {
  claim result == any message in @waiting { message.id == id }

  @waiting.any(message => message.id == id)
}

// Returns the position of a visible message, on its oldest trip.
pub fn Belt.position(self, id: Int) -> Ticks? {
  claim (result is not none) == @is_visible(id)
  claim if result is some(position) {
    any trip in @trips { trip.message.id == id and trip.travelled == position }
  }

  claim every trip in @trips {
    if trip.message.id == id { result is some(position) and position >= trip.travelled }
  }

  @trips.first_where(trip => trip.message.id == id)?.travelled
}

// Lets `count` fields go by, starting with the one numbered `first`, and moves by `step` in each.
// The cost depends on what's on the belt, and not on the distance.
//
// It makes the whole move at once, and then works out who started a trip on the way.
pub fn Belt.pass_fields(edit self, first: Size, count: u32, step: Ticks) {
  require 0 <= step <= 1 << 68
  proved require @state().has_no_deadline_before(first)

  spec start = (old self).state()
  claim identical(@state(), start.after_fields(first, first + count, step))
  claim @state().has_moved(start, step * count) and @state().has_nothing_new(start, step * count)
  claim @state().has_no_late_trips(start, first, first + count, step)
  claim @state().has_no_deadline_before(first + count)
  claim if start.has_no_deadline_before(first + count) {
    @state().has_fed_line(start, step * count)
  }

  skip = Skip { first, end: first + count, step }
  earliest = @deadline_before(skip.end)
  spec safe = if earliest is none { skip.end } else { Int(first) }
  spec goal = start.after_fields(first, skip.end, step)
  proof fields_keep_the_rules(start, first, skip.end, step)
  proof quiet_fields_feed_the_line(start, first, skip.end, step)
  proof sweeping_takes_each_field(start, skip)

  (length, distance) = (@length, step * count)
  for edit trip in @trips { trip.travelled += distance }
  prove identical(@trips, start.trips.map(trip => trip.moved(distance)))
  @trips.retain(trip => not trip.has_crossed(length))
  @next_position += distance
  prove identical(@state(), start.moved(distance))

  // Deadlines cut the rounds short. That needs a circuit, unless the move is too short to give
  // every message a turn.
  if earliest is some(deadline)
      and skip.since(deadline) >= length
      and (@next_position - length) / @gap >= @waiting.size {
    var circuit = Circuit.new(replace(edit @waiting, Deque()), @next_position, length, @gap, skip)
    proof trips_play_no_part(circuit.state(), skip, @trips)
    circuit.pass_deadlines()
    proof trips_play_no_part(circuit.state(), skip, @trips)
    (@waiting, @next_position) = (circuit.line(), circuit.front())
    prove identical(@state(), State { ..circuit.state(), trips: @trips })
  } else {
    proof no_circuit_is_needed(@state(), skip, earliest else skip.end)
  }

  // Nobody could see the whole rounds that fit between the lane's far end and the line's front.
  // Each pass halves the round or takes a quarter off that stretch, so there are only a few.
  while round_within(@waiting, @gap, @next_position - length) is some(round) {
    invariant identical(@state().swept(skip), goal)
    invariant @state().has_no_deadline_before(safe) and @state().is_past_early_deadlines(skip)
    invariant -(1 << 101) <= @next_position <= 1 << 101 and @waiting.size <= old @waiting.size
    decreases @next_position

    rounds = (@next_position - length) / round
    proof rounds_only_get_shorter(@waiting.items(), @gap, rounds)
    proof rounds_keep_deadlines(@waiting.items(), rounds)
    proof rounds_go_unseen(@state(), skip, length, rounds)
    spec next = @state().after_unseen(rounds)
    @next_position -= go_around(edit @waiting, @gap, rounds)
    prove identical(@state(), next)
  }

  // Only what's left of this round can cross unseen. Each turn after that adds a trip.
  proof the_last_round_is_short(@state(), skip)
  spec var turns = 0
  while @waiting.first() is some(next) {
    invariant identical(@state().swept(skip), goal) and @state().has_no_deadline_before(safe)
    invariant turns + @state().unseen_turns(skip) <= old @waiting.size + @trips.size
    decreases (max(@next_position, 0), @waiting.size)

    since = skip.since(next.deadline)
    is_in_time = @next_position - since > next.lead
    if not is_in_time and next.deadline >= skip.end { break }

    spec now = @state()
    proof one_step_less(now, skip)
    message = @waiting.pop_front() else panic("a message is waiting")
    if is_in_time {
      trip = Trip { message, travelled: @next_position }
      @next_position -= message.length + @gap
      if message.after_trips(1) is some(again) { @waiting.push_back(again) }
      if not trip.has_crossed(length) { @trips.push(trip) }
      prove identical(@state(), now.after_turn())
      spec turns += 1
    } else {
      // At its deadline, the next in line went on from the edge, or from further back.
      @next_position = min(@next_position, since)
      prove identical(@state(), now.after_missing(skip))
    }
  }

  // However far the belt goes, it takes one turn at most for each message and each visible trip.
  prove turns <= old @waiting.size + @trips.size

  spec last = @state()
  if earliest is not none { @waiting.retain(message => message.deadline >= skip.end) }
  prove identical(@state(), last.keeping(skip.end))

  // An idle belt doesn't save up distance, or its next message would appear in mid-screen.
  if @waiting.is_empty() { @next_position = min(@next_position, 0) }
}

// The fields from `first` up to `end`, in each of which the belt moves by `step`.
type Skip { first: Size, end: Int, step: Ticks }
  where 0 <= end - first < 1 << 32 and 0 <= step <= 1 << 68

// Returns how far the belt moves after the field of a deadline.
fn Skip.since(self, deadline: Int) -> Length {
  proved require deadline >= @first

  claim result == @distance_after(deadline)

  if deadline < @end { @step * (@end - 1 - deadline) } else { 0 }
}

// Returns the earliest deadline of a message in line, if that's before the field `end`.
fn Belt.deadline_before(edit self, end: Int) -> Int? {
  claim identical(@state(), (old self).state())
  claim @state().has_no_deadline_before(result else end)
  claim if result is some(field) {
    field < end and any each in @waiting { each.deadline == field }
  }

  if @earliest_deadline >= end { return none }

  var earliest = no_deadline
  for message in @waiting { earliest = min(earliest, message.deadline) }
  @earliest_deadline = earliest
  if earliest < end { earliest } else { none }
}

// Returns the length of the line's next round, if it has one and that's no more than `limit`.
fn round_within<T: Owned + Copy>(line: Deque<Message<T>>, gap: Length, limit: Ticks) -> Ticks? {
  require gap > 0, limit <= 1 << 102

  spec length = room(line.items(), gap)
  claim if result is some(round) {
    round == length and 0 < round <= limit
  } else {
    line.size == 0 or length > limit
  }

  var round: Ticks = 0
  for done, message in line {
    invariant done <= round <= max(limit, 0) and round + room(line.items()[done..], gap) == length

    round += message.length + gap
    if round > limit { return none }
  }

  if line.is_empty() { none } else { round }
}

// Takes the line through that many rounds, and returns their length. A message is only in as many
// of them as it has trips left.
fn go_around<T: Owned + Copy>(edit line: Deque<Message<T>>, gap: Length, rounds: Ticks) -> Ticks {
  require rounds > 0
  proved require room_for_rounds(line.items(), gap, rounds) <= 1 << 102

  spec before = (old line).items()
  claim identical(line.items(), after_rounds(before, rounds))
  claim result == room_for_rounds(before, gap, rounds)

  var distance: Ticks = 0
  for _done in 0..line.size {
    invariant identical(line.items(), before[_done..] + after_rounds(before[.._done], rounds))
    invariant distance >= 0
      and distance + room_for_rounds(before[_done..], gap, rounds)
        == room_for_rounds(before, gap, rounds)

    proof rounds_only_get_shorter(before[_done + 1..], gap, rounds)
    message = line.pop_front() else panic("a message is waiting")
    trips = if message.trips_left is some(left) { min(left, rounds) } else { rounds }
    distance += trips * (message.length + gap)
    if message.after_trips(rounds) is some(again) { line.push_back(again) }
  }

  distance
}

fn Trip.has_crossed(self, lane_length: Length) -> Bool {
  @travelled >= lane_length + @message.length
}

// Takes a message out of the line, and those behind it move up. Trips that have started carry on.
pub fn Belt.withdraw(edit self, id: Int) {
  claim identical(@trips, old @trips)
  claim every other: Int {
    @is_waiting(other) == ((old self).is_waiting(other) and other != id)
  }

  claim @state().has_dropped((old self).state(), id)

  proof leaving_is_sound(@state(), message => message.id == id)
  @remove_where(message => message.id == id)
}

// Withdraws every message. Trips that have started carry on.
pub fn Belt.clear(edit self) {
  claim @has_cleared(old self)

  @remove_where(_ => true)
  @is_cleared = true
}

inline fn Belt.remove_where(edit self, leaves: pure fn(Message<T>) -> Bool) {
  // Its blank front may have passed the edge already, and the next message mustn't inherit that.
  if @waiting.first() is some(next) and leaves(next) { @next_position = min(@next_position, 0) }
  @waiting.retain(message => not leaves(message))
}

// Moves a message ahead of all the others in line, except those that were sent next before it.
pub fn Belt.send_next(edit self, id: Int) fails NotInLine {
  claim never panics
  claim fails == not (old self).is_waiting(id)
  claim if fails {
    identical(self, old self)
  } else {
    @state().has_sent_next((old self).state(), id)
  }

  from = @index_of(id)
  if @waiting[from].is_sent_next { return }

  to = find_where(@waiting, message => not message.is_sent_next)
    else panic("the message itself hasn't been sent next")
  if to == 0 and from > 0 { @next_position = min(@next_position, 0) }
  proof sent_next_are_a_prefix(@waiting.items(), to, from)
  message = @waiting.remove(from)
  @waiting.insert(to, Message { ..message, is_sent_next: true })
}

// Gives the message at this index new words. Its trips that have started keep the old ones.
pub fn Belt.correct(edit self, index: Size, length: Length, lead: Length, take content: T) {
  require index < @waiting.size, lead <= length

  claim @state().has_corrected((old self).state(), index)
  claim @waiting.get(index) is some(message)
    and message.length == length
    and message.lead == lead
    and identical(message.content, old content)

  // Going back to the edge could keep a message that's often corrected from ever getting on.
  if index == 0 { @next_position = min(@next_position, lead) }
  @waiting.set(index, Message { ..@waiting[index], length, lead, content })
}

// Returns how many messages are ahead of this one in line.
pub fn Belt.index_of(self, id: Int) -> Size fails NotInLine {
  find_where(@waiting, message => message.id == id) else fail NotInLine {}
}

inline fn find_where<T: Owned + Copy>(
  line: Deque<Message<T>>,
  matches: pure fn(Message<T>) -> Bool,
) -> Size? {
  for at, message in line {
    if matches(message) { return at }
  }

  none
}

// Each waiting message is exactly the gap behind the tail of the one before, so they enter in turn.
pub proof fn waits_its_turn<T: Owned + Copy>(belt: Belt<T>, index: Size) {
  require index + 1 < belt.waiting.size

  spec (state, ahead) = (belt.state(), belt.waiting[index])
  claim state.position_in_line(belt.waiting[index + 1].id)
    == state.position_in_line(ahead.id) - ahead.length - belt.gap

  neighbors_are_a_gap_apart(belt.waiting.items(), index, belt.gap)
}

// When a field's deadlines go by, nothing that stays in line is further back for it.
pub proof fn deadlines_delay_nobody<T: Owned + Copy>(belt: Belt<T>, step: Length, field: Int) {
  spec moved = belt.state().advanced(step)
  claim belt.state().after_fields(field, field + 1, step).delays_nobody(moved)

  advancing_is_sound(belt.state(), step)
  leaving_is_sound(moved, message => message.deadline <= field)
}

// Claims are written in these terms, and those of belt_state.stet and skip_state.stet.

// It has no messages, and the next one starts from the edge.
pub spec fn Belt.is_idle(self) -> Bool {
  @trips.size == 0 and @waiting.size == 0 and @next_position == 0
}

// One message has joined the back of the line. If it's the first since a clear, and nothing is
// visible, it's at the edge.
pub spec fn Belt.has_added(self, before: Belt<T>) -> Bool {
  not @is_cleared
    and if before.is_cleared and before.trips.size == 0 {
      @waiting.size == 1 and @next_position == 0
    } else {
      @state().has_one_more(before.state())
    }
}

// It's as if every message had been withdrawn.
pub spec fn Belt.has_cleared(self, before: Belt<T>) -> Bool {
  @is_cleared
    and @waiting.size == 0
    and identical(@trips, before.trips)
    and @next_position == min(before.next_position, 0)
}

pub spec fn Belt.is_visible(self, id: Int) -> Bool { @state().is_visible(id) }
pub spec fn Belt.holds(self, id: Int) -> Bool { @state().holds(id) }
