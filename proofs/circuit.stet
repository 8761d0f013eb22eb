// Lemmas that show that a circuit's steps don't change how a skip ends.

part of belt

proof fn rooms_are_right<T: Owned + Copy>(circuit: Circuit<T>, end: Size) {
  require end <= circuit.slots.size
  decreases end

  claim tally.room_of(circuit.totals.items()[..end]) == room_in(circuit.slots[..end], circuit.gap)

  if end > 0 { rooms_are_right(circuit, end - 1) }
}

proof fn totals_are_right<T: Owned + Copy>(circuit: Circuit<T>) {
  spec (whole, slots) = (circuit.totals.whole(), circuit.slots)
  claim whole.room == min(room_in(slots, circuit.gap), tally.most_room)
  claim whole.deadline >= circuit.skip.first and have_no_deadline_before(slots, whole.deadline)
  claim whole.deadline == no_deadline or whole.room > 0
  claim whole.trips == tally.no_trip_limit or whole.trips >= circuit.rounds
  claim every slot in slots {
    if slot is some(message) and message.trips_left is some(left) {
      whole.trips <= left and whole.trips != tally.no_trip_limit
    }
  }

  rooms_are_right(circuit, slots.size)
  spec (earliest, fewest) = (circuit.totals.find_earliest(), circuit.totals.find_fewest_trips())
  prove whole.deadline == summary(slots[earliest], circuit.gap).deadline
  prove whole.trips == summary(slots[fewest], circuit.gap).trips
  one_slot_less(slots, earliest, circuit.gap, 0)
}

// Splits the slots at one of them.
proof fn one_slot_less<T: Owned + Copy>(slots: [Message<T>?], at: Size, gap: Length, turns: Int) {
  require at < slots.size

  spec (ahead, behind) = (slots[..at], slots[at + 1..])
  spec rest = slots.with_item_at(at, none)
  claim identical(
    in_line(slots, turns),
    in_line(ahead, turns)
      + (if slots[at] is some(message) { message.rejoined(turns) } else { [] })
      + in_line(behind, turns),
  )
  claim identical(in_line(rest, turns), in_line(ahead, turns) + in_line(behind, turns))
  claim room_in(rest, gap) == room_in(ahead, gap) + room_in(behind, gap)
  claim room_in(slots, gap)
    == room_in(rest, gap) + if slots[at] is some(message) { message.length + gap } else { 0 }

  prove identical(slots, ahead + [slots[at]] + behind)
}

proof fn slots_split<T: Owned + Copy>(slots: [Message<T>?], at: Size, gap: Length, turns: Int) {
  require at <= slots.size

  claim identical(in_line(slots, turns), in_line(slots[..at], turns) + in_line(slots[at..], turns))
  claim room_in(slots, gap) == room_in(slots[..at], gap) + room_in(slots[at..], gap)
}

proof fn turns_add_up<T: Owned + Copy>(slots: [Message<T>?], gap: Length, turns: Int, more: Int) {
  require turns >= 0, more > 0, have_trips(slots, turns + more)

  spec line = in_line(slots, turns)
  claim room(line, gap) == room_in(slots, gap)
  claim identical(after_rounds(line, more), in_line(slots, turns + more))
  claim room_for_rounds(line, gap, more) == more * room_in(slots, gap)

  if slots.size > 0 {
    turns_add_up(slots[1..], gap, turns, more)
    spec (first, rest) = (in_line(slots[..1], turns), in_line(slots[1..], turns))
    slots_split(slots, 1, gap, turns)
    slots_split(slots, 1, gap, turns + more)
    prove identical(after_rounds(first, more), in_line(slots[..1], turns + more))
    prove room(first, gap) == room_in(slots[..1], gap)
    prove room_for_rounds(first, gap, more) == more * room_in(slots[..1], gap)
    prove room_for_rounds(line, gap, more)
      == room_for_rounds(first, gap, more) + room_for_rounds(rest, gap, more)
  }
}

proof fn turns_keep_deadlines<T: Owned + Copy>(slots: [Message<T>?], turns: Int, field: Int) {
  require have_no_deadline_before(slots, field)

  claim every message in in_line(slots, turns) { message.deadline >= field }

  if slots.size > 0 { turns_keep_deadlines(slots[1..], turns, field) }
}

proof fn slots_are_spared<T: Owned + Copy>(
  slots: [Message<T>?],
  turns: Int,
  skip: Skip,
  field: Int,
) {
  require have_no_deadline_before(slots, field)

  claim skip.spares(in_line(slots, turns), skip.distance_after(field))
}

proof fn line_has_no_deadline_before<T: Owned + Copy>(circuit: Circuit<T>, field: Int) {
  require have_no_deadline_before(circuit.slots, field)

  claim circuit.state().has_no_deadline_before(field)

  turns_keep_deadlines(circuit.slots[circuit.next..], circuit.rounds, field)
}

proof fn none_has_an_earlier_deadline<T: Owned + Copy>(circuit: Circuit<T>) {
  spec earliest = circuit.totals.whole().deadline
  claim circuit.skip.spares(circuit.state().line, circuit.skip.distance_after(earliest))

  line_has_no_deadline_before(circuit, earliest)
}

// First the line finishes the round that it's in, and then it makes whole ones.
proof fn rounds_are_only_counted<T: Owned + Copy>(circuit: Circuit<T>, more: Int) {
  spec (slots, gap, skip) = (circuit.slots, circuit.gap, circuit.skip)
  spec (rounds, next, earliest) = (circuit.rounds, circuit.next, circuit.totals.whole().deadline)
  spec (since, round) = (skip.distance_after(earliest), room_in(slots, gap))

  require more > 0, have_trips(slots, rounds + more), have_no_deadline_before(slots, earliest)
  require since >= circuit.length, more * round <= circuit.start - since

  spec later = circuit.state_with(slots, rounds + more, 0, circuit.start - more * round)
  claim identical(circuit.state().swept(skip), later.swept(skip))

  prove round <= more * round
  slots_split(slots, next, gap, rounds + 1)
  turns_add_up(slots[next..], gap, rounds, 1)
  slots_are_spared(slots[next..], rounds, skip, earliest)
  turns_go_unseen(
    circuit.state(),
    skip,
    since,
    in_line(slots[next..], rounds),
    in_line(slots[..next], rounds + 1),
  )
  spec finished = State {
    ..circuit.state(),
    line: in_line(slots, rounds + 1),
    front: circuit.start - round,
  }

  if more > 1 {
    turns_add_up(slots, gap, rounds + 1, more - 1)
    rounds_go_unseen(finished, skip, since, more - 1)
  }
}

// The message has the earliest deadline, which falls in this round and long before the skip's end.
spec fn Circuit.is_expiring(self, index: Size, message: Message<T>) -> Bool {
  since = @skip.distance_after(message.deadline)
  index < @slots.size
    and identical(@slots[index], some(message))
    and have_no_deadline_before(@slots, message.deadline)
    and have_trips(@slots, @rounds + 1)
    and since >= @length
    and @start - since < room_in(@slots, @gap)
}

// Splits the line at a message that hasn't had its turn in this round.
proof fn its_turn_is_to_come<T: Owned + Copy>(
  circuit: Circuit<T>,
  index: Size,
  message: Message<T>,
) {
  spec (slots, gap, rounds, next) = (circuit.slots, circuit.gap, circuit.rounds, circuit.next)

  require circuit.is_expiring(index, message), index >= next

  spec ahead = in_line(slots[next..index], rounds)
  spec behind = in_line(slots[index + 1..], rounds) + in_line(slots[..next], rounds + 1)
  spec rest = circuit.state_with(slots.with_item_at(index, none), rounds, next, circuit.start)
  claim identical(circuit.state().line, ahead + message.rejoined(rounds) + behind)
  claim identical(rest, State { ..circuit.state(), line: ahead + behind })
  claim circuit.state().front - room(ahead, gap) == circuit.start - room_in(slots[..index], gap)
  claim circuit.skip.spares(ahead, circuit.skip.distance_after(message.deadline))

  one_slot_less(slots[next..], index - next, gap, rounds)
  turns_add_up(slots[next..index], gap, rounds, 1)
  slots_are_spared(slots[next..index], rounds, circuit.skip, message.deadline)
}

proof fn its_turn_comes_in_time<T: Owned + Copy>(
  circuit: Circuit<T>,
  index: Size,
  message: Message<T>,
) {
  spec (slots, gap, skip) = (circuit.slots, circuit.gap, circuit.skip)
  spec (rounds, next) = (circuit.rounds, circuit.next)
  spec position = circuit.start - room_in(slots[..index], gap)

  require circuit.is_expiring(index, message), index >= next
  require position - skip.distance_after(message.deadline) > message.lead

  spec later = circuit.state_with(slots, rounds, index + 1, circuit.start)
  claim later.front == position - message.length - gap
  claim if position >= circuit.length + message.length {
    identical(circuit.state().swept(skip), later.swept(skip))
  } else {
    circuit.state().is_past_early_deadlines(skip)
  }

  spec ahead = in_line(slots[next..index], rounds)
  spec behind = in_line(slots[index + 1..], rounds) + in_line(slots[..next], rounds + 1)
  spec now = message.rejoined(rounds)[0]
  prove identical(message.rejoined(rounds), [now])
    and identical(now.rejoined(1), message.rejoined(rounds + 1))
  its_turn_is_to_come(circuit, index, message)
  a_last_trip_starts(circuit.state(), skip, ahead, now, behind)
  turns_add_up(slots[next..index], gap, rounds, 1)
  one_slot_less(slots[..index + 1], index, gap, rounds + 1)
  slots_split(slots[..index], next, gap, rounds + 1)
  prove identical(
    in_line(slots[..index + 1], rounds + 1),
    in_line(slots[..index], rounds + 1) + now.rejoined(1),
  )
  prove identical(
    in_line(slots[..index], rounds + 1),
    in_line(slots[..next], rounds + 1) + after_rounds(ahead, 1),
  )
  prove identical(later.line, behind + after_rounds(ahead, 1) + now.rejoined(1))
}

proof fn it_has_no_more_turns<T: Owned + Copy>(
  circuit: Circuit<T>,
  index: Size,
  message: Message<T>,
  lost: Int,
) {
  spec (slots, gap, skip) = (circuit.slots, circuit.gap, circuit.skip)
  spec (rounds, next) = (circuit.rounds, circuit.next)

  require circuit.is_expiring(index, message)

  spec at_deadline =
    circuit.start - room_in(slots[..index], gap) - skip.distance_after(message.deadline)

  require if index < next {
    lost == message.length + gap
  } else {
    at_deadline <= message.lead and lost == max(at_deadline, 0)
  }

  spec later =
    circuit.state_with(slots.with_item_at(index, none), rounds, next, circuit.start - lost)
  claim identical(circuit.state().swept(skip), later.swept(skip))
  claim later.front >= min(circuit.state().front, 0)

  if index >= next {
    spec ahead = in_line(slots[next..index], rounds)
    spec behind = in_line(slots[index + 1..], rounds) + in_line(slots[..next], rounds + 1)
    spec now = message.rejoined(rounds)[0]
    prove identical(message.rejoined(rounds), [now])
    its_turn_is_to_come(circuit, index, message)
    prove room(ahead, gap) >= 0
    a_blank_front_is_lost(circuit.state(), skip, ahead, now, behind)
    prove identical(later, State {
      ..circuit.state(),
      line: ahead + behind,
      front: circuit.state().front - lost,
    })
  } else {
    spec (this_round, next_round) =
      (in_line(slots[next..], rounds), in_line(slots[..index], rounds + 1))
    spec (ahead, behind) = (this_round + next_round, in_line(slots[index + 1..next], rounds + 1))
    one_slot_less(slots[..next], index, gap, rounds + 1)
    prove identical(slots[..next][..index], slots[..index])
    prove identical(slots[..next][index + 1..], slots[index + 1..next])
    prove identical(
      slots.with_item_at(index, none)[..next],
      slots[..next].with_item_at(index, none),
    )
    prove identical(slots.with_item_at(index, none)[next..], slots[next..])
    prove identical(circuit.state().line, ahead + message.rejoined(rounds + 1) + behind)
    prove identical(later, State { ..circuit.state(), line: ahead + behind })
    if message.rejoined(rounds + 1).first() is some(again) {
      turns_add_up(slots[next..], gap, rounds, 1)
      slots_split(slots, next, gap, rounds)
      slots_are_spared(slots[next..], rounds, skip, message.deadline)
      slots_are_spared(slots[..index], rounds + 1, skip, message.deadline)
      prove room(next_round, gap) >= 0
      prove room(ahead, gap) >= room_in(slots[next..], gap)
      leaving_can_come_early(circuit.state(), skip, ahead, again, behind)
    }
  }
}
