// Lets any number of fields go by on a belt, at a cost that depends on what's on it, and not on the
// distance. That's a skip. A field that's drawn is a skip of one.
//
// A skip makes its whole move at once, which leaves the line far past the edge. It then sweeps the
// line: each message that comes to the front starts a trip if it would have by its deadline, and
// leaves if that went by first. It stops at one that's still waiting at the skip's end.
// skip_state.stet says that slowly.
//
// A long skip has too many turns to take one at a time. But most of their trips are over by its
// end, so they only have to be counted:
// 1. While deadlines cut the rounds short, a circuit (circuit.stet) counts the rounds from one
//    deadline to the next. Its tally (tally.stet) finds that deadline and the length of a round,
//    without going through the line.
// 2. The rounds after that are whole, and the sweep counts them itself.
// 3. That leaves less than a round, and the trips that are still visible. Those are taken in turn.

part of belt

// Lets `count` fields go by, starting with the one numbered `first`, and moves by `step` in each.
pub fn Belt.pass_fields(edit self, first: Size, count: u32, step: Ticks) {
  require 0 <= step <= 1 << 68
  proved require @state().has_no_deadline_before(first)

  spec start = (old self).state()
  claim @state().is_after_fields(start, first, first + count, step)
  claim @state().has_no_deadline_before(first + count)

  skip = Skip { first, end: first + count, step }
  proof fields_keep_the_rules(start, first, skip.end, step)
  proof quiet_fields_feed_the_line(start, first, skip.end, step)
  proof sweeping_takes_each_field(start, skip)
  @refresh_earliest_deadline(skip.end)
  sweep = Sweep { length: @length, gap: @gap, skip, earliest_deadline: @earliest_deadline }

  move_trips(edit @trips, step * count, @length)
  @next_position += step * count
  prove identical(@state(), start.moved(step * count))

  // No turn goes unseen unless the line has got past the lane's far end.
  if @next_position >= @length {
    proof trips_play_no_part(sweep.state(@waiting, @next_position), skip, @trips)
    if sweep.needs_circuit(@waiting, @next_position) {
      sweep.run_circuit(edit @waiting, edit @next_position)
    }

    sweep.count_unseen_rounds(edit @waiting, edit @next_position)
    proof trips_play_no_part(sweep.state(@waiting, @next_position), skip, @trips)
  }

  // With the limit in `take_turns`, this limits the turns of the whole skip.
  prove @waiting.size <= old @waiting.size
  sweep.take_turns(edit @waiting, edit @next_position, edit @trips)
  proof trips_play_no_part(sweep.state(@waiting, @next_position), skip, @trips)
  sweep.finish(edit @waiting, edit @next_position)
}

// Makes `earliest_deadline` exact, if it's before the field `end`.
fn Belt.refresh_earliest_deadline(edit self, end: Int) {
  claim identical(@state(), (old self).state())
  claim @earliest_deadline >= end or any each in @waiting { each.deadline == @earliest_deadline }

  if @earliest_deadline >= end { return }

  var earliest = no_deadline
  for message in @waiting { earliest = min(earliest, message.deadline) }
  @earliest_deadline = earliest
}

// The fields from `first` up to `end`, in each of which the belt moves by `step`.
type Skip { first: Size, end: Int, step: Ticks }
  where 0 <= end - first < 1 << 32 and 0 <= step <= 1 << 68

// Returns how far the belt moves after the field of a deadline.
fn Skip.since(self, deadline: Int) -> Length {
  proved require deadline >= @first

  claim result == @distance_after(deadline)

  if deadline < @end { @step * (@end - 1 - deadline) } else { 0 }
}

// Moves each trip on, and drops those that are then over.
fn move_trips<T: Owned + Copy>(edit trips: List<Trip<T>>, distance: Length, lane_length: Length) {
  proved require every trip in trips { 0 <= trip.travelled <= 1 << 101 }

  spec moved = (old trips).map(trip => trip.moved(distance))
  claim identical(trips, moved.filter(trip => trip.travelled < lane_length + trip.message.length))

  for edit trip in trips { trip.travelled += distance }
  prove identical(trips, moved)
  trips.retain(trip => not trip.has_crossed(lane_length))
}

// What the steps of a sweep need to know. They can't be given the belt, whose claims don't hold
// partway through a skip, so each takes its `line`, and in `front` the position of the first in it.
type Sweep {
  length: Length,
  gap: Length,
  skip: Skip,
  // The first deadline that goes by in the skip. If none does, it's the skip's end or later.
  earliest_deadline: Int,
} where length > 0 and gap > 0
  claim @earliest_deadline >= @skip.first

fn Sweep.needs_circuit<T: Owned + Copy>(self, line: Deque<Message<T>>, front: Ticks) -> Bool {
  spec now = @state(line, front)

  proved require @can_take(now), now.has_no_deadline_before(@earliest_deadline)

  claim if result { @earliest_deadline < @skip.end } else { now.is_past_early_deadlines(@skip) }

  // A trip that's over by the skip's end started a lane's length or more before it. So a deadline
  // that's later than that can't cut short a round that's only counted.
  has_early_deadline = @skip.since(@earliest_deadline) >= @length

  // Each turn takes at least a gap. If there's no room for a turn each, it's quicker to take them
  // one at a time than to build a circuit.
  if has_early_deadline and (front - @length) / @gap >= line.size { return true }

  proof no_circuit_is_needed(now, @skip, @earliest_deadline)
  false
}

// Takes the line past the deadlines that would cut its rounds short.
fn Sweep.run_circuit<T: Owned + Copy>(self, edit line: Deque<Message<T>>, edit front: Ticks) {
  proved require @can_take(@state(line, front)), line.size > 0, @earliest_deadline < @skip.end

  claim @ends_alike(@state(line, front), @state(old line, old front))
  claim @state(line, front).is_past_early_deadlines(@skip)

  var circuit = Circuit.new(replace(edit line, Deque()), front, @length, @gap, @skip)
  circuit.pass_deadlines()
  (line, front) = (circuit.line(), circuit.front())
}

// Nobody could see the whole rounds that fit between the lane's far end and the line's front.
fn Sweep.count_unseen_rounds<T: Owned + Copy>(
  self,
  edit line: Deque<Message<T>>,
  edit front: Ticks,
) {
  proved require @can_take(@state(line, front)), @state(line, front).is_past_early_deadlines(@skip)

  spec before = @state(old line, old front)
  claim @ends_alike(@state(line, front), before)
  claim @state(line, front).unseen_turns(@skip) <= line.size

  // Each pass halves the round or takes a quarter off that stretch, so there are only a few.
  while round_within(line, @gap, front - @length) is some(round) {
    // No pass changes how the skip will end.
    invariant @ends_alike(@state(line, front), before)
    invariant @state(line, front).is_past_early_deadlines(@skip)
    decreases front

    rounds = (front - @length) / round
    spec now = @state(line, front)
    proof rounds_only_get_shorter(now.line, @gap, rounds)
    proof rounds_keep_deadlines(now.line, rounds)
    proof rounds_go_unseen(now, @skip, @length, rounds)
    front -= take_rounds(edit line, @gap, rounds)
  }

  proof the_last_round_is_short(@state(line, front), @skip)
}

// Returns the length of the line's next round, if it has one and that's no more than `limit`.
fn round_within<T: Owned + Copy>(line: Deque<Message<T>>, gap: Length, limit: Ticks) -> Ticks? {
  require gap > 0, limit <= 1 << 102

  spec length = room(line.items(), gap)
  claim if result is some(round) {
    round == length and 0 < round <= limit
  } else {
    line.size == 0 or length > limit
  }

  var round: Ticks = 0
  for done, message in line {
    invariant done <= round <= max(limit, 0) and round + room(line.items()[done..], gap) == length

    round += message.length + gap
    if round > limit { return none }
  }

  if line.is_empty() { none } else { round }
}

// Takes the line through that many rounds, and returns their length. A message is only in as many
// of them as it has trips left.
fn take_rounds<T: Owned + Copy>(edit line: Deque<Message<T>>, gap: Length, rounds: Ticks) -> Ticks {
  require rounds > 0
  proved require room_for_rounds(line.items(), gap, rounds) <= 1 << 102

  spec before = (old line).items()
  claim identical(line.items(), after_rounds(before, rounds))
  claim result == room_for_rounds(before, gap, rounds)

  var distance: Ticks = 0
  for _done in 0..line.size {
    invariant identical(line.items(), before[_done..] + after_rounds(before[.._done], rounds))
    invariant distance >= 0
      and distance + room_for_rounds(before[_done..], gap, rounds)
        == room_for_rounds(before, gap, rounds)

    proof rounds_only_get_shorter(before[_done + 1..], gap, rounds)
    message = line.pop_front() else panic("a message is waiting")
    trips = if message.trips_left is some(left) { min(left, rounds) } else { rounds }
    distance += trips * (message.length + gap)
    if message.after_trips(rounds) is some(again) { line.push_back(again) }
  }

  distance
}

// Sweeps a message at a time, until the first in line is still waiting at the skip's end. It's
// inline because every field comes through here.
inline fn Sweep.take_turns<T: Owned + Copy>(
  self,
  edit line: Deque<Message<T>>,
  edit front: Ticks,
  edit trips: List<Trip<T>>,
) {
  proved require @can_take(@state(line, front).with_trips(trips))
  proved require @state(line, front).with_trips(trips).unseen_turns(@skip) <= line.size

  spec before = @state(old line, old front).with_trips(old trips)
  claim @ends_alike(@state(line, front).with_trips(trips), before)
    and @state(line, front).is_swept(@skip)

  spec var turns = 0
  while line.first() is some(next) {
    invariant @ends_alike(@state(line, front).with_trips(trips), before)
    invariant turns + @state(line, front).with_trips(trips).unseen_turns(@skip)
      <= old line.size + trips.size
    decreases (max(front, 0), line.size)

    since = @skip.since(next.deadline)
    is_in_time = front - since > next.lead
    if not is_in_time and next.deadline >= @skip.end { break }

    spec now = @state(line, front).with_trips(trips)
    proof one_step_less(now, @skip)
    message = line.pop_front() else panic("a message is waiting")
    if is_in_time {
      trip = Trip { message, travelled: front }
      front -= message.length + @gap
      if message.after_trips(1) is some(again) { line.push_back(again) }
      if not trip.has_crossed(@length) { trips.push(trip) }

      // That's one turn of the slow description.
      prove identical(@state(line, front).with_trips(trips), now.after_turn())
      spec turns += 1
    } else {
      // At its deadline, the next in line went on from the edge, or from further back.
      front = min(front, since)
    }
  }

  // However far the belt goes, it takes one turn at most for each message and each visible trip.
  prove turns <= old line.size + trips.size
}

// Drops the messages whose deadlines went by while they were further back in line.
fn Sweep.finish<T: Owned + Copy>(self, edit line: Deque<Message<T>>, edit front: Ticks) {
  proved require @can_take(@state(line, front)), @state(line, front).is_swept(@skip)

  spec before = @state(old line, old front)
  claim identical(@state(line, front), before.swept(@skip))

  if @earliest_deadline < @skip.end { line.retain(message => message.deadline >= @skip.end) }

  // An idle belt doesn't save up distance, or its next message would appear in mid-screen.
  if line.is_empty() { front = min(front, 0) }
}

// The claims are written in these terms, and those of skip_state.stet.

// The trips under way play no part in what happens to the line, so this leaves them out.
spec fn Sweep.state<T: Owned + Copy>(self, line: Deque<Message<T>>, front: Int) -> State<T> {
  State { length: @length, gap: @gap, trips: [], line: line.items(), front }
}

spec fn State.with_trips(self, trips: [Trip<T>]) -> State<T> { State { ..self, trips } }

// No deadline in the line was before the skip, and none is in it unless the sweep expects one.
spec fn Sweep.can_take<T: Owned + Copy>(self, now: State<T>) -> Bool {
  -(1 << 101) <= now.front <= 1 << 101
    and now.has_no_deadline_before(
      if @earliest_deadline < @skip.end { @skip.first } else { @skip.end }
    )
}

// The skip will end from `now` just as it would have from `before`, and the line is no longer.
spec fn Sweep.ends_alike<T: Owned + Copy>(self, now: State<T>, before: State<T>) -> Bool {
  @can_take(now)
    and now.line.size <= before.line.size
    and identical(now.swept(@skip), before.swept(@skip))
}
