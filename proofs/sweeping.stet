// Lemmas that show that sweeping is the same as taking each field, and how few turns it takes.

part of belt

proof fn sweeping_takes_each_field<T: Owned + Copy>(start: State<T>, skip: Skip) {
  require start.is_sound(), start.is_settled(), start.has_no_deadline_before(skip.first)
  decreases skip.end - skip.first

  spec distance = skip.step * (skip.end - skip.first)
  claim identical(
    start.moved(distance).swept(skip),
    start.after_fields(skip.first, skip.end, skip.step),
  )

  if skip.first < skip.end {
    spec shorter = Skip { ..skip, end: skip.end - 1 }
    spec so_far = skip.step * (skip.end - 1 - skip.first)
    sweeping_takes_each_field(start, shorter)
    one_more_field(start.moved(so_far), shorter, skip)
    moves_add_up(start, so_far, skip.step)
  }
}

proof fn one_more_field<T: Owned + Copy>(now: State<T>, shorter: Skip, skip: Skip) {
  require now.gap > 0, skip.step == shorter.step, skip.end == shorter.end + 1
  decreases (max(now.front, 0), now.line.size)

  spec moved = now.moved(skip.step)
  claim identical(moved.swept(skip), now.swept(shorter).advanced(skip.step).expired(shorter.end))

  if now.line.first() is some(next) {
    prove skip.distance_after(next.deadline)
      == shorter.distance_after(next.deadline)
        + if next.deadline < shorter.end { skip.step } else { 0 }
    if now.is_in_time(shorter) {
      prove identical(moved.after_turn(), now.after_turn().moved(skip.step))
      one_more_field(now.after_turn(), shorter, skip)
    } else if next.deadline < shorter.end {
      one_more_field(now.after_missing(shorter), shorter, skip)
    } else {
      the_last_field(moved, skip)
    }
  }
}

// No message whose deadline was before the last field had reached the edge by then.
proof fn the_last_field<T: Owned + Copy>(now: State<T>, skip: Skip) {
  spec last = skip.end - 1

  require now.gap > 0
  require now.front
    <= skip.step
      + if now.line.first() is some(next) and next.deadline >= last { next.lead } else { 0 }
  decreases (max(now.front, 0), now.line.size)

  claim identical(now.swept(skip), now.keeping(last).settled().expired(last))

  if now.line.first() is some(next) {
    if next.deadline < last {
      prove skip.distance_after(next.deadline) >= skip.step
      the_last_field(now.after_missing(skip), skip)
    } else {
      prove skip.distance_after(next.deadline) == 0
      prove identical(
        now.keeping(last).line,
        [next] + now.line[1..].filter(message => message.deadline >= last),
      )
      if now.is_due() {
        prove identical(now.after_turn().keeping(last), now.keeping(last).after_turn())
        the_last_field(now.after_turn(), skip)
      } else {
        prove identical(now.keeping(last).settled(), now.keeping(last))
        deadlines_add_up(now, last)
      }
    }
  }
}

proof fn deadlines_add_up<T: Owned + Copy>(now: State<T>, field: Int) {
  decreases now.line.size

  claim identical(now.keeping(field).expired(field).line, now.keeping(field + 1).line)

  if now.line.size > 0 {
    deadlines_add_up(State { ..now, line: now.line[1..] }, field)
  }
}

// Sweeping only adds to the trips that are under way.
proof fn trips_play_no_part<T: Owned + Copy>(now: State<T>, skip: Skip, earlier: [Trip<T>]) {
  decreases (max(now.front, 0), now.line.size)

  spec (both, end) = (State { ..now, trips: earlier + now.trips }, now.swept(skip))
  claim identical(both.swept(skip), State { ..end, trips: earlier + end.trips })
  claim both.unseen_turns(skip) == now.unseen_turns(skip)

  if now.is_in_time(skip) {
    trips_play_no_part(now.after_turn(), skip, earlier)
    prove identical(both.after_turn(), State {
      ..now.after_turn(),
      trips: earlier + now.after_turn().trips,
    })
  } else if now.line.size > 0 {
    trips_play_no_part(now.after_missing(skip), skip, earlier)
  }
}

proof fn under_a_round_goes_unseen<T: Owned + Copy>(now: State<T>, skip: Skip, turns: Int) {
  require 0 <= turns <= now.line.size, skip.spares(now.line[..turns], now.length - 1)
  require now.line.size == 0 or now.front - now.length < room(now.line[..turns], now.gap)
  decreases turns

  claim now.unseen_turns(skip) <= turns

  if turns > 0 and now.front >= now.length {
    if now.is_in_time(skip) {
      prove room(now.line[..turns], now.gap)
        == now.line[0].length + now.gap + room(now.line[1..turns], now.gap)
      under_a_round_goes_unseen(now.after_turn(), skip, turns - 1)
    }
  }
}

proof fn the_last_round_is_short<T: Owned + Copy>(now: State<T>, skip: Skip) {
  require now.is_past_early_deadlines(skip),
    now.line.size == 0 or now.front - now.length < now.round()

  claim now.unseen_turns(skip) <= now.line.size

  if skip.spares(now.line, now.length - 1) { under_a_round_goes_unseen(now, skip, now.line.size) }
}

proof fn one_step_less<T: Owned + Copy>(now: State<T>, skip: Skip) {
  require now.line.size > 0, now.is_in_time(skip) or now.line[0].deadline < skip.end

  spec next = if now.is_in_time(skip) { now.after_turn() } else { now.after_missing(skip) }
  claim identical(next.swept(skip), now.swept(skip))
  claim next.unseen_turns(skip) + Int(now.is_in_time(skip))
    <= now.unseen_turns(skip) + next.trips.size - now.trips.size
}

proof fn no_circuit_is_needed<T: Owned + Copy>(now: State<T>, skip: Skip, earliest: Int) {
  require now.gap > 0, now.has_no_deadline_before(earliest)
  require skip.distance_after(earliest) < now.length
    or (now.front - now.length) / now.gap < now.line.size

  claim now.is_past_early_deadlines(skip)

  if skip.distance_after(earliest) >= now.length {
    a_short_move_has_few_turns(now, skip, now.line.size)
  }
}

// Each turn takes at least a gap.
proof fn a_short_move_has_few_turns<T: Owned + Copy>(now: State<T>, skip: Skip, turns: Int) {
  require turns >= 0, now.front - now.length < turns * now.gap
  decreases (max(now.front, 0), now.line.size)

  claim now.unseen_turns(skip) <= turns

  if now.line.size > 0 and now.front >= now.length {
    if now.is_in_time(skip) {
      a_short_move_has_few_turns(now.after_turn(), skip, turns - 1)
    } else {
      a_short_move_has_few_turns(now.after_missing(skip), skip, turns)
    }
  }
}

// A message whose front is short of the edge at its deadline may as well leave now, if none of
// those ahead of it has an earlier one.
proof fn leaving_can_come_early<T: Owned + Copy>(
  now: State<T>,
  skip: Skip,
  ahead: [Message<T>],
  message: Message<T>,
  behind: [Message<T>],
) {
  spec since = skip.distance_after(message.deadline)

  require now.gap > 0, identical(now.line, ahead + [message] + behind), message.deadline < skip.end
  require skip.spares(ahead, since), now.front - room(ahead, now.gap) <= since
  decreases ahead.size

  spec sooner = State { ..now, line: ahead + behind }
  claim identical(now.swept(skip), sooner.swept(skip))

  if ahead.size > 0 {
    if now.is_in_time(skip) {
      leaving_can_come_early(
        now.after_turn(),
        skip,
        ahead[1..],
        message,
        behind + ahead[0].rejoined(1),
      )
    } else if ahead[0].deadline < skip.end {
      leaving_can_come_early(now.after_missing(skip), skip, ahead[1..], message, behind)
    }
  }
}

// A message whose ink is short of the edge at its deadline may as well leave now, if none of those
// ahead of it has an earlier one. Those behind it can only move up to the edge, so the line goes
// back by as much of its blank front as had passed the edge by then.
proof fn a_blank_front_is_lost<T: Owned + Copy>(
  now: State<T>,
  skip: Skip,
  ahead: [Message<T>],
  message: Message<T>,
  behind: [Message<T>],
) {
  spec since = skip.distance_after(message.deadline)
  spec at_deadline = now.front - room(ahead, now.gap) - since

  require now.gap > 0, identical(now.line, ahead + [message] + behind), message.deadline < skip.end
  require skip.spares(ahead, since), since >= now.length, at_deadline <= message.lead

  spec sooner = State { ..now, line: ahead + behind, front: now.front - max(at_deadline, 0) }
  claim identical(now.swept(skip), sooner.swept(skip))

  if at_deadline <= 0 {
    leaving_can_come_early(now, skip, ahead, message, behind)
  } else {
    turns_go_unseen(now, skip, since, ahead, [message] + behind)
    turns_go_unseen(sooner, skip, since, ahead, behind)
    spec first = State {
      ..now,
      line: [message] + behind + after_rounds(ahead, 1),
      front: since + at_deadline,
    }

    prove identical(first.after_missing(skip), State {
      ..now,
      line: behind + after_rounds(ahead, 1),
      front: since,
    })
  }
}

// A message whose ink is past the edge by its deadline starts a trip, and so do those ahead of it,
// if none of them has an earlier one. Either that trip is over by the skip's end, and so are
// theirs, or else less than a round goes unseen.
proof fn a_last_trip_starts<T: Owned + Copy>(
  now: State<T>,
  skip: Skip,
  ahead: [Message<T>],
  message: Message<T>,
  behind: [Message<T>],
) {
  spec since = skip.distance_after(message.deadline)
  spec position = now.front - room(ahead, now.gap)

  require now.gap > 0, identical(now.line, ahead + [message] + behind)
  require skip.spares(ahead, since), since >= now.length, position - since > message.lead

  spec later = State {
    ..now,
    line: behind + after_rounds(ahead, 1) + message.rejoined(1),
    front: position - message.length - now.gap,
  }

  claim if position >= now.length + message.length {
    identical(now.swept(skip), later.swept(skip))
  } else {
    now.unseen_turns(skip) <= now.line.size and now.front - now.length < now.round()
  }

  turns_go_unseen(now, skip, since, ahead, [message] + behind)
  spec first = State { ..now, line: [message] + behind + after_rounds(ahead, 1), front: position }
  if position >= now.length + message.length { prove identical(first.after_turn(), later) }
}
