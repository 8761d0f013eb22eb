// Lemmas that show that taking many rounds or many fields at once changes nothing.

part of belt

proof fn rounds_only_get_shorter<T: Owned + Copy>(line: [Message<T>], gap: Length, rounds: Int) {
  require rounds > 0

  claim 0 <= room(line, gap) <= room_for_rounds(line, gap, rounds) <= rounds * room(line, gap)
  claim after_rounds(line, rounds).size <= line.size

  if line.size > 0 { rounds_only_get_shorter(line[1..], gap, rounds) }
}

proof fn rounds_add_up<T: Owned + Copy>(line: [Message<T>], gap: Length, rounds: Int) {
  require rounds > 1

  spec next = after_rounds(line, 1)
  claim identical(after_rounds(line, rounds), after_rounds(next, rounds - 1))
  claim room_for_rounds(line, gap, rounds)
    == room(line, gap) + room_for_rounds(next, gap, rounds - 1)

  if line.first() is some(first) {
    spec (again, rest) = (first.rejoined(1), after_rounds(line[1..], 1))
    prove identical(next, again + rest)
    prove room_for_rounds(next, gap, rounds - 1)
      == room_for_rounds(again, gap, rounds - 1) + room_for_rounds(rest, gap, rounds - 1)
    prove room_for_rounds(again, gap, rounds - 1)
      == (first.turns_in(rounds) - 1) * (first.length + gap)
    rounds_add_up(line[1..], gap, rounds)
  }
}

// The messages in `ahead` are all past `beyond`, which is out of the lane and in time for each of
// their deadlines. So they all have their turns, and leave no trips.
proof fn turns_go_unseen<T: Owned + Copy>(
  now: State<T>,
  skip: Skip,
  beyond: Int,
  ahead: [Message<T>],
  behind: [Message<T>],
) {
  require now.gap > 0, identical(now.line, ahead + behind), beyond >= now.length
  require ahead.size == 0 or room(ahead, now.gap) <= now.front - beyond
  require skip.spares(ahead, beyond)
  decreases ahead.size

  spec later = State {
    ..now,
    line: behind + after_rounds(ahead, 1),
    front: now.front - room(ahead, now.gap),
  }

  claim identical(now.swept(skip), later.swept(skip))
  claim now.unseen_turns(skip) <= ahead.size + later.unseen_turns(skip)

  if ahead.size > 0 {
    prove room(ahead, now.gap) == ahead[0].length + now.gap + room(ahead[1..], now.gap)
    prove room(ahead[1..], now.gap) >= 0
    prove now.is_in_time(skip)
    prove identical(now.swept(skip), now.after_turn().swept(skip))
    turns_go_unseen(now.after_turn(), skip, beyond, ahead[1..], behind + ahead[0].rejoined(1))
  }
}

proof fn rounds_go_unseen<T: Owned + Copy>(now: State<T>, skip: Skip, beyond: Int, rounds: Int) {
  require now.gap > 0, rounds > 0, beyond >= now.length, skip.spares(now.line, beyond)
  require room_for_rounds(now.line, now.gap, rounds) <= now.front - beyond
  decreases rounds

  claim identical(now.swept(skip), now.after_unseen(rounds).swept(skip))

  rounds_only_get_shorter(now.line, now.gap, 1)
  turns_go_unseen(now, skip, beyond, now.line, [])
  if rounds > 1 {
    rounds_add_up(now.line, now.gap, rounds)
    rounds_keep_deadlines(now.line, 1)
    rounds_go_unseen(now.after_unseen(1), skip, beyond, rounds - 1)
  }
}

proof fn rounds_keep_deadlines<T: Owned + Copy>(line: [Message<T>], rounds: Int) {
  claim every again in after_rounds(line, rounds) {
    any each in line { each.deadline == again.deadline }
  }

  if line.size > 0 { rounds_keep_deadlines(line[1..], rounds) }
}

proof fn moves_add_up<T: Owned + Copy>(start: State<T>, first: Int, second: Int) {
  require first >= 0, second >= 0, every trip in start.trips { trip.travelled >= 0 }
  decreases start.trips.size

  claim identical(start.moved(first).moved(second), start.moved(first + second))

  if start.trips.size > 0 {
    moves_add_up(State { ..start, trips: start.trips[1..] }, first, second)
  }
}

proof fn settling_can_wait<T: Owned + Copy>(now: State<T>, distance: Int) {
  require distance >= 0
  decreases max(now.front, 0)

  claim identical(now.settled().advanced(distance), now.advanced(distance))

  if now.is_due() {
    prove identical(now.moved(distance).after_turn(), now.after_turn().moved(distance))
    settling_can_wait(now.after_turn(), distance)
  }
}

proof fn expiring_early_changes_nothing<T: Owned + Copy>(
  start: State<T>,
  distance: Int,
  field: Int,
) {
  require start.has_no_deadline_before(field + 1)

  claim identical(start.advanced(distance).expired(field), start.advanced(distance))

  settling_keeps_the_lane(start.moved(distance))
}

// The fields from `field` up to `end` can be taken as one, if only the last of them is a deadline.
proof fn quiet_fields_add_up<T: Owned + Copy>(
  start: State<T>,
  first: Int,
  field: Int,
  end: Int,
  step: Int,
) {
  spec now = start.after_fields(first, field, step)

  require first <= field < end, step >= 0
  require now.has_no_deadline_before(end - 1), every trip in now.trips { trip.travelled >= 0 }
  decreases end - field

  claim identical(
    start.after_fields(first, end, step),
    now.advanced(step * (end - field)).expired(end - 1),
  )

  if end - 1 > field {
    spec so_far = step * (end - 1 - field)
    quiet_fields_add_up(start, first, field, end - 1, step)
    expiring_early_changes_nothing(now, so_far, end - 2)
    settling_can_wait(now.moved(so_far), step)
    moves_add_up(now, so_far, step)
  }
}

// From `start` to `now` is the fields from `first` up to `field`.
spec fn State.has_passed(self, start: State<T>, first: Int, field: Int, step: Int) -> Bool {
  @length == start.length
    and @has_moved(start, step * (field - first))
    and @has_nothing_new(start, step * (field - first))
    and @has_no_late_trips(start, first, field, step)
}

// All that `pass_fields` claims follows from passing one field at a time.
proof fn fields_keep_the_rules<T: Owned + Copy>(start: State<T>, first: Int, end: Int, step: Int) {
  require first <= end, step >= 0, start.is_sound(), start.is_settled()
  require start.has_no_deadline_before(first)
  decreases end - first

  spec after = start.after_fields(first, end, step)
  claim after.is_sound() and after.is_settled() and after.has_no_deadline_before(end)
  claim after.has_passed(start, first, end, step)

  if first < end {
    spec now = start.after_fields(first, end - 1, step)
    fields_keep_the_rules(start, first, end - 1, step)
    stretches_join_up(start, now, first, end - 1, end, step)
    advancing_is_sound(now, step)
    expiring_keeps_trips(start, now.advanced(step), first, end, step)
    leaving_is_sound(now.advanced(step), message => message.deadline <= end - 1)
  }
}

proof fn quiet_fields_feed_the_line<T: Owned + Copy>(
  start: State<T>,
  first: Int,
  end: Int,
  step: Int,
) {
  require first <= end, step >= 0, start.is_sound(), start.is_settled()

  spec distance = step * (end - first)
  claim if start.has_no_deadline_before(end) {
    start.after_fields(first, end, step).has_fed_line(start, distance)
  }

  if start.has_no_deadline_before(end) {
    advancing_feeds_the_line(start, distance)
    if first < end {
      quiet_fields_add_up(start, first, first, end, step)
      expiring_early_changes_nothing(start, distance, end - 1)
    }
  }
}

proof fn expiring_keeps_trips<T: Owned + Copy>(
  start: State<T>,
  now: State<T>,
  first: Int,
  field: Int,
  step: Int,
) {
  require now.has_passed(start, first, field, step)

  claim now.expired(field - 1).has_passed(start, first, field, step)
}

proof fn stretches_join_up<T: Owned + Copy>(
  start: State<T>,
  now: State<T>,
  first: Int,
  field: Int,
  end: Int,
  step: Int,
) {
  require first <= field <= end, step >= 0, now.is_sound(), now.is_settled()
  require now.has_passed(start, first, field, step), now.has_no_deadline_before(end - 1)

  spec (before, after) = (step * (field - first), step * (end - field))
  spec later = now.advanced(after)
  claim later.has_passed(start, first, end, step)

  advancing_is_sound(now, after)
  advancing_keeps_trips(now, after)
  settling_keeps_the_lane(now.moved(after))
  trips_move_on(start, now, later, before, after)
  nothing_is_new_twice(start, now, later, before, after)
  no_trip_gets_late(start, now, later, first, field, end, step)
}

proof fn trips_move_on<T: Owned + Copy>(
  start: State<T>,
  now: State<T>,
  later: State<T>,
  before: Int,
  after: Int,
) {
  require after >= 0, later.length == now.length
  require now.has_moved(start, before),
    later.has_moved(now, after),
    later.has_nothing_new(now, after)

  claim later.has_moved(start, before + after)
}

proof fn nothing_is_new_twice<T: Owned + Copy>(
  start: State<T>,
  now: State<T>,
  later: State<T>,
  before: Int,
  after: Int,
) {
  require before >= 0, now.has_nothing_new(start, before), later.has_nothing_new(now, after)

  claim later.has_nothing_new(start, before + after)
}

proof fn no_trip_gets_late<T: Owned + Copy>(
  start: State<T>,
  now: State<T>,
  later: State<T>,
  first: Int,
  field: Int,
  end: Int,
  step: Int,
) {
  require first <= field <= end, step >= 0, now.has_no_late_trips(start, first, field, step)
  require now.has_no_deadline_before(end - 1), later.has_nothing_new(now, step * (end - field))
  require every trip in later.trips { trip.travelled > trip.message.lead }

  claim later.has_no_late_trips(start, first, end, step)
}
