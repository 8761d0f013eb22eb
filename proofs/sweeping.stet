// What a skip does once it has made its whole move, and why that's the same as taking each field.

part of belt

spec fn Skip.distance_after(self, deadline: Int) -> Int {
  claim result >= 0

  @step * max(@end - 1 - deadline, 0)
}

// A message that gets past `position` by the skip's end has started in time for its deadline.
spec fn Skip.spares<T: Owned + Copy>(self, line: [Message<T>], position: Int) -> Bool {
  every message in line { @distance_after(message.deadline) <= position }
}

// Each message that comes to the front starts a trip if it would have by its deadline, and leaves
// if that has gone by.
spec fn State.swept(self, skip: Skip) -> State<T> {
  opaque

  decreases (max(@front, 0), @line.size)

  next = @line.first() else return State { ..self, front: min(@front, 0) }
  if @is_in_time(skip) { return @after_turn().swept(skip) }
  if next.deadline < skip.end { return @after_missing(skip).swept(skip) }
  @keeping(skip.end)
}

spec fn State.is_in_time(self, skip: Skip) -> Bool {
  @gap > 0 and @line.size > 0 and @front - skip.distance_after(@line[0].deadline) > @line[0].lead
}

spec fn State.after_missing(self, skip: Skip) -> State<T> {
  next = @line.first() else return self
  State { ..self, line: @line[1..], front: min(@front, skip.distance_after(next.deadline)) }
}

// The line has only the messages that may start a trip in that field.
spec fn State.keeping(self, field: Int) -> State<T> {
  State { ..self, line: @line.filter(message => message.deadline >= field) }
}

proof fn sweeping_takes_each_field<T: Owned + Copy>(start: State<T>, skip: Skip) {
  require start.is_sound(), start.is_settled(), start.has_no_deadline_before(skip.first)
  decreases skip.end - skip.first

  spec distance = skip.step * (skip.end - skip.first)
  claim identical(
    start.moved(distance).swept(skip),
    start.after_fields(skip.first, skip.end, skip.step),
  )

  if skip.first < skip.end {
    spec shorter = Skip { ..skip, end: skip.end - 1 }
    spec so_far = skip.step * (skip.end - 1 - skip.first)
    sweeping_takes_each_field(start, shorter)
    one_more_field(start.moved(so_far), shorter, skip)
    moves_add_up(start, so_far, skip.step)
  }
}

proof fn one_more_field<T: Owned + Copy>(now: State<T>, shorter: Skip, skip: Skip) {
  require now.gap > 0, skip.step == shorter.step, skip.end == shorter.end + 1
  decreases (max(now.front, 0), now.line.size)

  spec moved = now.moved(skip.step)
  claim identical(moved.swept(skip), now.swept(shorter).advanced(skip.step).expired(shorter.end))

  if now.line.first() is some(next) {
    prove skip.distance_after(next.deadline)
      == shorter.distance_after(next.deadline)
        + if next.deadline < shorter.end { skip.step } else { 0 }
    if now.is_in_time(shorter) {
      prove identical(moved.after_turn(), now.after_turn().moved(skip.step))
      one_more_field(now.after_turn(), shorter, skip)
    } else if next.deadline < shorter.end {
      one_more_field(now.after_missing(shorter), shorter, skip)
    } else {
      the_last_field(moved, skip)
    }
  }
}

// No message whose deadline was before the last field had reached the edge by then.
proof fn the_last_field<T: Owned + Copy>(now: State<T>, skip: Skip) {
  spec last = skip.end - 1

  require now.gap > 0
  require now.front
    <= skip.step
      + if now.line.first() is some(next) and next.deadline >= last { next.lead } else { 0 }
  decreases (max(now.front, 0), now.line.size)

  claim identical(now.swept(skip), now.keeping(last).settled().expired(last))

  if now.line.first() is some(next) {
    if next.deadline < last {
      prove skip.distance_after(next.deadline) >= skip.step
      the_last_field(now.after_missing(skip), skip)
    } else {
      prove skip.distance_after(next.deadline) == 0
      prove identical(
        now.keeping(last).line,
        [next] + now.line[1..].filter(message => message.deadline >= last),
      )
      if now.is_due() {
        prove identical(now.after_turn().keeping(last), now.keeping(last).after_turn())
        the_last_field(now.after_turn(), skip)
      } else {
        prove identical(now.keeping(last).settled(), now.keeping(last))
        deadlines_add_up(now, last)
      }
    }
  }
}

proof fn deadlines_add_up<T: Owned + Copy>(now: State<T>, field: Int) {
  decreases now.line.size

  claim identical(now.keeping(field).expired(field).line, now.keeping(field + 1).line)

  if now.line.size > 0 {
    deadlines_add_up(State { ..now, line: now.line[1..] }, field)
  }
}

// Sweeping only adds to the trips that are under way.
proof fn trips_play_no_part<T: Owned + Copy>(now: State<T>, skip: Skip, earlier: [Trip<T>]) {
  decreases (max(now.front, 0), now.line.size)

  spec (both, end) = (State { ..now, trips: earlier + now.trips }, now.swept(skip))
  claim identical(both.swept(skip), State { ..end, trips: earlier + end.trips })
  claim both.unseen_turns(skip) == now.unseen_turns(skip)

  if now.is_in_time(skip) {
    trips_play_no_part(now.after_turn(), skip, earlier)
    prove identical(both.after_turn(), State {
      ..now.after_turn(),
      trips: earlier + now.after_turn().trips,
    })
  } else if now.line.size > 0 {
    trips_play_no_part(now.after_missing(skip), skip, earlier)
  }
}

// How many turns sweeping takes before the front of the line is short of the lane's far end. Each
// turn after those adds a trip.
spec fn State.unseen_turns(self, skip: Skip) -> Int {
  opaque

  decreases (max(@front, 0), @line.size)

  claim result >= 0

  next = @line.first() else return 0
  if @front < @length { return 0 }
  if @is_in_time(skip) { return 1 + @after_turn().unseen_turns(skip) }
  if next.deadline < skip.end { @after_missing(skip).unseen_turns(skip) } else { 0 }
}

// Either no deadline can cut an unseen round short, or there's less than one round to go.
spec fn State.is_past_early_deadlines(self, skip: Skip) -> Bool {
  skip.spares(@line, @length - 1)
    or (@front - @length < @round() and @unseen_turns(skip) <= @line.size)
}

proof fn under_a_round_goes_unseen<T: Owned + Copy>(now: State<T>, skip: Skip, turns: Int) {
  require 0 <= turns <= now.line.size, skip.spares(now.line[..turns], now.length - 1)
  require now.line.size == 0 or now.front - now.length < room(now.line[..turns], now.gap)
  decreases turns

  claim now.unseen_turns(skip) <= turns

  if turns > 0 and now.front >= now.length {
    if now.is_in_time(skip) {
      prove room(now.line[..turns], now.gap)
        == now.line[0].length + now.gap + room(now.line[1..turns], now.gap)
      under_a_round_goes_unseen(now.after_turn(), skip, turns - 1)
    }
  }
}

proof fn the_last_round_is_short<T: Owned + Copy>(now: State<T>, skip: Skip) {
  require now.is_past_early_deadlines(skip),
    now.line.size == 0 or now.front - now.length < now.round()

  claim now.unseen_turns(skip) <= now.line.size

  if skip.spares(now.line, now.length - 1) { under_a_round_goes_unseen(now, skip, now.line.size) }
}

proof fn one_step_less<T: Owned + Copy>(now: State<T>, skip: Skip) {
  require now.line.size > 0, now.is_in_time(skip) or now.line[0].deadline < skip.end

  spec next = if now.is_in_time(skip) { now.after_turn() } else { now.after_missing(skip) }
  claim identical(next.swept(skip), now.swept(skip))
  claim next.unseen_turns(skip) + Int(now.is_in_time(skip))
    <= now.unseen_turns(skip) + next.trips.size - now.trips.size
}

proof fn no_circuit_is_needed<T: Owned + Copy>(now: State<T>, skip: Skip, earliest: Int) {
  require now.gap > 0, now.has_no_deadline_before(earliest)
  require skip.distance_after(earliest) < now.length
    or (now.front - now.length) / now.gap < now.line.size

  claim now.is_past_early_deadlines(skip)

  if skip.distance_after(earliest) >= now.length {
    a_short_move_has_few_turns(now, skip, now.line.size)
  }
}

// Each turn takes at least a gap.
proof fn a_short_move_has_few_turns<T: Owned + Copy>(now: State<T>, skip: Skip, turns: Int) {
  require turns >= 0, now.front - now.length < turns * now.gap
  decreases (max(now.front, 0), now.line.size)

  claim now.unseen_turns(skip) <= turns

  if now.line.size > 0 and now.front >= now.length {
    if now.is_in_time(skip) {
      a_short_move_has_few_turns(now.after_turn(), skip, turns - 1)
    } else {
      a_short_move_has_few_turns(now.after_missing(skip), skip, turns)
    }
  }
}

// A message that's short of the edge at its deadline may as well leave now, if none of those ahead
// of it has an earlier one.
proof fn leaving_can_come_early<T: Owned + Copy>(
  now: State<T>,
  skip: Skip,
  ahead: [Message<T>],
  message: Message<T>,
  behind: [Message<T>],
) {
  spec since = skip.distance_after(message.deadline)

  require now.gap > 0, identical(now.line, ahead + [message] + behind), message.deadline < skip.end
  require skip.spares(ahead, since), now.front - room(ahead, now.gap) <= since
  decreases ahead.size

  spec sooner = State { ..now, line: ahead + behind }
  claim identical(now.swept(skip), sooner.swept(skip))

  if ahead.size > 0 {
    if now.is_in_time(skip) {
      leaving_can_come_early(
        now.after_turn(),
        skip,
        ahead[1..],
        message,
        behind + ahead[0].rejoined(1),
      )
    } else if ahead[0].deadline < skip.end {
      leaving_can_come_early(now.after_missing(skip), skip, ahead[1..], message, behind)
    }
  }
}

// If its blank front had passed the edge by then, the line loses that much.
proof fn a_blank_front_is_lost<T: Owned + Copy>(
  now: State<T>,
  skip: Skip,
  ahead: [Message<T>],
  message: Message<T>,
  behind: [Message<T>],
) {
  spec since = skip.distance_after(message.deadline)
  spec at_deadline = now.front - room(ahead, now.gap) - since

  require now.gap > 0, identical(now.line, ahead + [message] + behind), message.deadline < skip.end
  require skip.spares(ahead, since), since >= now.length, at_deadline <= message.lead

  spec sooner = State { ..now, line: ahead + behind, front: now.front - max(at_deadline, 0) }
  claim identical(now.swept(skip), sooner.swept(skip))

  if at_deadline <= 0 {
    leaving_can_come_early(now, skip, ahead, message, behind)
  } else {
    turns_go_unseen(now, skip, since, ahead, [message] + behind)
    turns_go_unseen(sooner, skip, since, ahead, behind)
    spec first = State {
      ..now,
      line: [message] + behind + after_rounds(ahead, 1),
      front: since + at_deadline,
    }

    prove identical(first.after_missing(skip), State {
      ..now,
      line: behind + after_rounds(ahead, 1),
      front: since,
    })
  }
}

// If its ink had, it starts a trip, and so do those ahead of it.
proof fn a_last_trip_starts<T: Owned + Copy>(
  now: State<T>,
  skip: Skip,
  ahead: [Message<T>],
  message: Message<T>,
  behind: [Message<T>],
) {
  spec since = skip.distance_after(message.deadline)
  spec position = now.front - room(ahead, now.gap)

  require now.gap > 0, identical(now.line, ahead + [message] + behind)
  require skip.spares(ahead, since), since >= now.length, position - since > message.lead

  spec later = State {
    ..now,
    line: behind + after_rounds(ahead, 1) + message.rejoined(1),
    front: position - message.length - now.gap,
  }

  claim if position >= now.length + message.length {
    identical(now.swept(skip), later.swept(skip))
  } else {
    now.unseen_turns(skip) <= now.line.size and now.front - now.length < now.round()
  }

  turns_go_unseen(now, skip, since, ahead, [message] + behind)
  spec first = State { ..now, line: [message] + behind + after_rounds(ahead, 1), front: position }
  if position >= now.length + message.length { prove identical(first.after_turn(), later) }
}
