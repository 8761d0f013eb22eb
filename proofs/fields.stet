// Lemmas about what holds after any number of fields, taken one at a time.

part of belt

proof fn moves_add_up<T: Owned + Copy>(start: State<T>, first: Int, second: Int) {
  require first >= 0, second >= 0, every trip in start.trips { trip.travelled >= 0 }
  decreases start.trips.size

  claim identical(start.moved(first).moved(second), start.moved(first + second))

  if start.trips.size > 0 {
    moves_add_up(State { ..start, trips: start.trips[1..] }, first, second)
  }
}

proof fn settling_can_wait<T: Owned + Copy>(now: State<T>, distance: Int) {
  require distance >= 0
  decreases max(now.front, 0)

  claim identical(now.settled().advanced(distance), now.advanced(distance))

  if now.is_due() {
    prove identical(now.moved(distance).after_turn(), now.after_turn().moved(distance))
    settling_can_wait(now.after_turn(), distance)
  }
}

proof fn expiring_early_changes_nothing<T: Owned + Copy>(
  start: State<T>,
  distance: Int,
  field: Int,
) {
  require start.has_no_deadline_before(field + 1)

  claim identical(start.advanced(distance).expired(field), start.advanced(distance))

  settling_keeps_the_lane(start.moved(distance))
}

// The fields from `first` up to `end` can be taken as one, if only the last of them is a deadline.
proof fn quiet_fields_add_up<T: Owned + Copy>(start: State<T>, first: Int, end: Int, step: Int) {
  require first < end, step >= 0
  require start.has_no_deadline_before(end - 1), every trip in start.trips { trip.travelled >= 0 }
  decreases end - first

  claim identical(
    start.after_fields(first, end, step),
    start.advanced(step * (end - first)).expired(end - 1),
  )

  if end - 1 > first {
    spec so_far = step * (end - 1 - first)
    quiet_fields_add_up(start, first, end - 1, step)
    expiring_early_changes_nothing(start, so_far, end - 2)
    settling_can_wait(start.moved(so_far), step)
    moves_add_up(start, so_far, step)
  }
}

// All that `is_after_fields` says follows from taking one field at a time.
pub proof fn taking_each_field_is_enough<T: Owned + Copy>(
  belt: Belt<T>,
  first: Int,
  end: Int,
  step: Int,
) {
  spec start = belt.state()

  require first <= end, step >= 0, start.has_no_deadline_before(first)

  spec after = start.after_fields(first, end, step)
  claim after.is_after_fields(start, first, end, step)

  fields_keep_the_rules(start, first, end, step)
  quiet_fields_feed_the_line(start, first, end, step)
}

proof fn fields_keep_the_rules<T: Owned + Copy>(start: State<T>, first: Int, end: Int, step: Int) {
  require first <= end, step >= 0, start.is_sound(), start.is_settled()
  require start.has_no_deadline_before(first)
  decreases end - first

  spec after = start.after_fields(first, end, step)
  claim after.is_sound() and after.is_settled() and after.has_no_deadline_before(end)
  claim after.has_kept_the_rules(start, first, end, step)

  if first < end {
    spec now = start.after_fields(first, end - 1, step)
    fields_keep_the_rules(start, first, end - 1, step)
    a_field_keeps_the_rules(start, now, first, end - 1, step)
    advancing_is_sound(now, step)
    expiring_keeps_trips(start, now.advanced(step), first, end, step)
    leaving_is_sound(now.advanced(step), message => message.deadline <= end - 1)
  }
}

proof fn quiet_fields_feed_the_line<T: Owned + Copy>(
  start: State<T>,
  first: Int,
  end: Int,
  step: Int,
) {
  require first <= end, step >= 0, start.is_sound(), start.is_settled()

  spec distance = step * (end - first)
  claim if start.has_no_deadline_before(end) {
    start.after_fields(first, end, step).has_fed_line(start, distance)
  }

  if start.has_no_deadline_before(end) {
    advancing_feeds_the_line(start, distance)
    if first < end {
      quiet_fields_add_up(start, first, end, step)
      expiring_early_changes_nothing(start, distance, end - 1)
    }
  }
}

proof fn expiring_keeps_trips<T: Owned + Copy>(
  start: State<T>,
  now: State<T>,
  first: Int,
  field: Int,
  step: Int,
) {
  require now.has_kept_the_rules(start, first, field, step)

  claim now.expired(field - 1).has_kept_the_rules(start, first, field, step)
}

// If the rules held up to `field`, they still do once the belt has moved in that one.
proof fn a_field_keeps_the_rules<T: Owned + Copy>(
  start: State<T>,
  now: State<T>,
  first: Int,
  field: Int,
  step: Int,
) {
  require first <= field, step >= 0, now.is_sound(), now.is_settled()
  require now.has_kept_the_rules(start, first, field, step), now.has_no_deadline_before(field)

  spec (so_far, later) = (step * (field - first), now.advanced(step))
  claim later.has_kept_the_rules(start, first, field + 1, step)

  advancing_is_sound(now, step)
  advancing_keeps_trips(now, step)
  settling_keeps_the_lane(now.moved(step))
  trips_move_on(start, now, later, so_far, step)
}

proof fn trips_move_on<T: Owned + Copy>(
  start: State<T>,
  now: State<T>,
  later: State<T>,
  before: Int,
  after: Int,
) {
  require after >= 0, later.length == now.length
  require now.has_moved_trips(start, before),
    later.has_moved_trips(now, after),
    later.has_nothing_new(now, after)

  claim later.has_moved_trips(start, before + after)
}
