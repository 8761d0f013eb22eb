// Takes a line past many deadlines in one skip, without going through it for each of them.
// sweep.stet says where that fits in.

part of belt

// A round is at least a tick long, so no skip has more than this.
type RoundCount = Ticks where 0 <= it <= 1 << 102

// A line whose messages stay in their slots while it goes around. Every trip that it starts will
// have left the lane by the skip's end, so it only counts them.
type Circuit<T: Owned + Copy> {
  length: Length,
  gap: Length,
  skip: Skip,
  // A message leaves its slot at its deadline, or after the round of its last trip.
  slots: List<Message<T>?>,
  totals: Tally,
  // Every message has had this many turns, and those before the slot `next` have had one more.
  rounds: RoundCount = 0,
  next: Size = 0,
  // Where this round starts, after the skip's whole move.
  start: Ticks,
} where length > 0 and gap > 0
  claim @next <= @slots.size and @totals.size == @slots.size
  claim every i, slot in @slots { @totals.items()[i] == summary(slot, @gap) }
  claim have_no_deadline_before(@slots, @skip.first)
  claim have_trips(@slots, if @next > 0 { @rounds + 1 } else { @rounds })
  claim @start + @rounds <= 1 << 101 and @state().front >= -(1 << 101)

fn Circuit.new(
  take line: Deque<Message<T>>,
  front: Ticks,
  length: Length,
  gap: Length,
  skip: Skip,
) -> Circuit<T> {
  proved require line.size > 0, length > 0, gap > 0, -(1 << 101) <= front <= 1 << 101
  proved require every message in line { message.deadline >= skip.first }

  claim result.skip == skip and result.slots.size == (old line).size
  claim identical(result.state(), State { length, gap, trips: [], line: (old line).items(), front })

  slots = line.map(message => some(message))
  totals = Tally.new(slots.map(slot => summary(slot, gap)))
  Circuit { length, gap, skip, slots, totals, start: front }
}

fn summary<T: Owned + Copy>(slot: Message<T>?, gap: Length) -> Summary {
  message = slot else return tally.nothing
  trips = message.trips_left else tally.no_trip_limit
  Summary { room: message.length + gap, deadline: message.deadline, trips }
}

// Takes, in order, the deadlines that go by a lane's length or more before the skip's end. It stops
// early at a message whose last trip will still be visible.
fn Circuit.pass_deadlines(edit self) {
  claim @ends_like(old self) and @state().is_past_early_deadlines(@skip)

  while @since_next_deadline() >= @length {
    // Each pass takes one message out, and none changes how the skip will end.
    invariant @ends_like(old self)
    decreases @messages_left()

    @count_rounds()
    if @has_spent_message() {
      @remove_spent_message()
      continue
    }

    is_removed = @expire_next()
    if not is_removed { return }
  }

  proof none_has_an_earlier_deadline(self)
}

fn Circuit.since_next_deadline(self) -> Length {
  claim result == @skip.distance_after(@totals.whole().deadline)

  proof totals_are_right(self)
  @skip.since(@totals.whole().deadline)
}

// Finishes as many rounds as it can before the next deadline, or until a message's trips run out.
fn Circuit.count_rounds(edit self) {
  proved require @since_next_deadline() >= @length

  claim @ends_like(old self) and identical(@slots, old @slots) and identical(@totals, old @totals)
  claim @has_spent_message() or @start - @since_next_deadline() < room_in(@slots, @gap)

  proof totals_are_right(self)
  Summary { room, trips, .. } = @totals.whole()
  var rounds = (@start - @since_next_deadline()) / room
  if trips != tally.no_trip_limit { rounds = min(rounds, trips - @rounds) }
  if rounds <= 0 { return }

  proof rounds_are_only_counted(self, rounds)
  @rounds += rounds
  @next = 0
  @start -= rounds * room
}

fn Circuit.has_spent_message(self) -> Bool {
  trips = @totals.whole().trips
  trips != tally.no_trip_limit and trips == @rounds
}

fn Circuit.remove_spent_message(edit self) {
  proved require @has_spent_message()

  claim @ends_like(old self) and @messages_left() < (old self).messages_left()

  index = @totals.find_fewest_trips()
  proof one_slot_less(@slots, index, @gap, @rounds)
  @slots[index] = none
  @totals.remove(index)
}

// Takes out the message that has the next deadline, which falls in this round. Returns false, and
// changes nothing, if its last trip will still be visible.
fn Circuit.expire_next(edit self) -> Bool {
  proved require @since_next_deadline() >= @length, not @has_spent_message()
  proved require @start - @since_next_deadline() < room_in(@slots, @gap)

  claim @ends_like(old self)
  claim if result {
    @messages_left() < (old self).messages_left()
  } else {
    @state().is_past_early_deadlines(@skip)
  }

  proof totals_are_right(self)
  index = @totals.find_earliest()
  message = @slots[index] else panic("a message has this deadline")
  proof rooms_are_right(self, index)
  position = @start - @totals.room_before(index)
  at_deadline = position - @since_next_deadline()
  if index >= @next and at_deadline > message.lead {
    proof its_turn_comes_in_time(self, index, message)
    if position < @length + message.length { return false }
    @next = index + 1
  }

  // If it had started, it keeps its room in this round. If not, those behind it move up, but no
  // further than the edge.
  lost = if index < @next { message.length + @gap } else { max(at_deadline, 0) }
  proof it_has_no_more_turns(self, index, message, lost)
  @start -= lost
  @slots[index] = none
  @totals.remove(index)
  true
}

// Returns the position of the first in line.
fn Circuit.front(self) -> Ticks {
  claim result == @state().front

  proof rooms_are_right(self, @next)
  @start - @totals.room_before(@next)
}

fn Circuit.line(self) -> Deque<Message<T>> {
  claim identical(result.items(), @state().line) and result.size <= @slots.size
  claim every message in result { message.deadline >= @skip.first }

  proof line_has_no_deadline_before(self, @skip.first)
  var line = Deque<Message<T>>()
  rejoin(edit line, @slots[@next..], @rounds)
  rejoin(edit line, @slots[..@next], @rounds + 1)
  line
}

fn rejoin<T: Owned + Copy>(edit line: Deque<Message<T>>, slots: [Message<T>?], turns: Ticks) {
  proved require turns >= 0

  claim identical(line.items(), (old line).items() + in_line(slots, turns))
  claim line.size <= old line.size + slots.size

  for slot in slots {
    if slot is some(message) and message.after_trips(turns) is some(again) { line.push_back(again) }
  }
}

// The claims are written in these terms, and those of skip_state.stet.

spec fn Circuit.state(self) -> State<T> { @state_with(@slots, @rounds, @next, @start) }

spec fn Circuit.state_with(
  self,
  slots: [Message<T>?],
  rounds: Int,
  next: Int,
  start: Int,
) -> State<T> {
  split = min(max(next, 0), slots.size)
  State {
    length: @length,
    gap: @gap,
    trips: [],
    line: in_line(slots[split..], rounds) + in_line(slots[..split], rounds + 1),
    front: start - room_in(slots[..split], @gap),
  }
}

// The skip will end just as it would have from `before`.
spec fn Circuit.ends_like(self, before: Circuit<T>) -> Bool {
  @skip == before.skip
    and @length == before.length
    and @gap == before.gap
    and @slots.size == before.slots.size
    and identical(@state().swept(@skip), before.state().swept(@skip))
}

spec fn Circuit.messages_left(self) -> Int { @slots.count(slot => slot is not none) }

spec fn in_line<T: Owned + Copy>(slots: [Message<T>?], turns: Int) -> [Message<T>] {
  slots.flat_map(slot => if slot is some(message) { message.rejoined(turns) } else { [] })
}

spec fn room_in<T: Owned + Copy>(slots: [Message<T>?], gap: Length) -> Int {
  claim result >= 0

  slots.sum(slot => if slot is some(message) { message.length + gap } else { 0 })
}

spec fn have_no_deadline_before<T: Owned + Copy>(slots: [Message<T>?], field: Int) -> Bool {
  every slot in slots {
    if slot is some(message) { message.deadline >= field }
  }
}

spec fn have_trips<T: Owned + Copy>(slots: [Message<T>?], count: Int) -> Bool {
  every slot in slots {
    if slot is some(message) and message.trips_left is some(left) { left >= count }
  }
}
