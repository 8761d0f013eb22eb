// Lemmas that show that a circuit's steps don't change how a skip ends.

part of belt

proof fn rooms_are_right<T: Owned + Copy>(circuit: Circuit<T>, end: Size) {
  require end <= circuit.places.size
  decreases end

  claim tally.room_of(circuit.totals.items()[..end]) == room_in(circuit.places[..end], circuit.gap)

  if end > 0 { rooms_are_right(circuit, end - 1) }
}

proof fn totals_are_right<T: Owned + Copy>(circuit: Circuit<T>) {
  spec (whole, places) = (circuit.totals.whole(), circuit.places)
  claim whole.room == min(room_in(places, circuit.gap), tally.most_room)
  claim whole.deadline >= circuit.skip.first and have_no_deadline_before(places, whole.deadline)
  claim whole.deadline == tally.unlimited or whole.room > 0
  claim whole.trips == tally.unlimited or whole.trips >= circuit.rounds
  claim every place in places {
    if place is some(message) and message.trips_left is some(left) {
      whole.trips <= left and whole.trips != tally.unlimited
    }
  }

  rooms_are_right(circuit, places.size)
  spec (earliest, fewest) = (circuit.totals.find_earliest(), circuit.totals.find_fewest_trips())
  prove whole.deadline == summary(places[earliest], circuit.gap).deadline
  prove whole.trips == summary(places[fewest], circuit.gap).trips
  one_place_less(places, earliest, circuit.gap, 0)
}

// Splits the places at one of them.
proof fn one_place_less<T: Owned + Copy>(places: [Message<T>?], at: Size, gap: Length, turns: Int) {
  require at < places.size

  spec (ahead, behind) = (places[..at], places[at + 1..])
  spec rest = places.with_item_at(at, none)
  claim identical(
    in_line(places, turns),
    in_line(ahead, turns)
      + (if places[at] is some(message) { message.rejoined(turns) } else { [] })
      + in_line(behind, turns),
  )
  claim identical(in_line(rest, turns), in_line(ahead, turns) + in_line(behind, turns))
  claim room_in(rest, gap) == room_in(ahead, gap) + room_in(behind, gap)
  claim room_in(places, gap)
    == room_in(rest, gap) + if places[at] is some(message) { message.length + gap } else { 0 }

  prove identical(places, ahead + [places[at]] + behind)
}

proof fn places_split<T: Owned + Copy>(places: [Message<T>?], at: Size, gap: Length, turns: Int) {
  require at <= places.size

  claim identical(
    in_line(places, turns),
    in_line(places[..at], turns) + in_line(places[at..], turns),
  )
  claim room_in(places, gap) == room_in(places[..at], gap) + room_in(places[at..], gap)
}

proof fn turns_add_up<T: Owned + Copy>(places: [Message<T>?], gap: Length, turns: Int, more: Int) {
  require turns >= 0, more > 0, have_trips(places, turns + more)

  spec line = in_line(places, turns)
  claim room(line, gap) == room_in(places, gap)
  claim identical(after_rounds(line, more), in_line(places, turns + more))
  claim room_for_rounds(line, gap, more) == more * room_in(places, gap)

  if places.size > 0 {
    turns_add_up(places[1..], gap, turns, more)
    spec (first, rest) = (in_line(places[..1], turns), in_line(places[1..], turns))
    places_split(places, 1, gap, turns)
    places_split(places, 1, gap, turns + more)
    prove identical(after_rounds(first, more), in_line(places[..1], turns + more))
    prove room(first, gap) == room_in(places[..1], gap)
    prove room_for_rounds(first, gap, more) == more * room_in(places[..1], gap)
    prove room_for_rounds(line, gap, more)
      == room_for_rounds(first, gap, more) + room_for_rounds(rest, gap, more)
  }
}

proof fn turns_keep_deadlines<T: Owned + Copy>(places: [Message<T>?], turns: Int, field: Int) {
  require have_no_deadline_before(places, field)

  claim every message in in_line(places, turns) { message.deadline >= field }

  if places.size > 0 { turns_keep_deadlines(places[1..], turns, field) }
}

proof fn places_are_spared<T: Owned + Copy>(
  places: [Message<T>?],
  turns: Int,
  skip: Skip,
  field: Int,
) {
  require have_no_deadline_before(places, field)

  claim skip.spares(in_line(places, turns), skip.distance_after(field))
}

proof fn line_has_no_deadline_before<T: Owned + Copy>(circuit: Circuit<T>, field: Int) {
  require have_no_deadline_before(circuit.places, field)

  claim circuit.state().has_no_deadline_before(field)

  turns_keep_deadlines(circuit.places[circuit.next..], circuit.rounds, field)
}

proof fn none_has_an_earlier_deadline<T: Owned + Copy>(circuit: Circuit<T>) {
  spec earliest = circuit.totals.whole().deadline
  claim circuit.skip.spares(circuit.state().line, circuit.skip.distance_after(earliest))

  line_has_no_deadline_before(circuit, earliest)
}

// First the line finishes the round that it's in, and then it makes whole ones.
proof fn rounds_are_only_counted<T: Owned + Copy>(circuit: Circuit<T>, more: Int) {
  spec (places, gap, skip) = (circuit.places, circuit.gap, circuit.skip)
  spec (rounds, next, earliest) = (circuit.rounds, circuit.next, circuit.totals.whole().deadline)
  spec (since, round) = (skip.distance_after(earliest), room_in(places, gap))

  require more > 0, have_trips(places, rounds + more), have_no_deadline_before(places, earliest)
  require since >= circuit.length, more * round <= circuit.start - since

  spec later = circuit.state_with(places, rounds + more, 0, circuit.start - more * round)
  claim identical(circuit.state().swept(skip), later.swept(skip))

  prove round <= more * round
  places_split(places, next, gap, rounds + 1)
  turns_add_up(places[next..], gap, rounds, 1)
  places_are_spared(places[next..], rounds, skip, earliest)
  turns_go_unseen(
    circuit.state(),
    skip,
    since,
    in_line(places[next..], rounds),
    in_line(places[..next], rounds + 1),
  )
  spec finished = State {
    ..circuit.state(),
    line: in_line(places, rounds + 1),
    front: circuit.start - round,
  }

  if more > 1 {
    turns_add_up(places, gap, rounds + 1, more - 1)
    rounds_go_unseen(finished, skip, since, more - 1)
  }
}

// The message has the earliest deadline, which falls in this round and long before the skip's end.
spec fn Circuit.is_expiring(self, place: Size, message: Message<T>) -> Bool {
  since = @skip.distance_after(message.deadline)
  place < @places.size
    and identical(@places[place], some(message))
    and have_no_deadline_before(@places, message.deadline)
    and have_trips(@places, @rounds + 1)
    and since >= @length
    and @start - since < room_in(@places, @gap)
}

// Splits the line at a message that hasn't had its turn in this round.
proof fn its_turn_is_to_come<T: Owned + Copy>(
  circuit: Circuit<T>,
  place: Size,
  message: Message<T>,
) {
  spec (places, gap, rounds, next) = (circuit.places, circuit.gap, circuit.rounds, circuit.next)

  require circuit.is_expiring(place, message), place >= next

  spec ahead = in_line(places[next..place], rounds)
  spec behind = in_line(places[place + 1..], rounds) + in_line(places[..next], rounds + 1)
  spec rest = circuit.state_with(places.with_item_at(place, none), rounds, next, circuit.start)
  claim identical(circuit.state().line, ahead + message.rejoined(rounds) + behind)
  claim identical(rest, State { ..circuit.state(), line: ahead + behind })
  claim circuit.state().front - room(ahead, gap) == circuit.start - room_in(places[..place], gap)
  claim circuit.skip.spares(ahead, circuit.skip.distance_after(message.deadline))

  one_place_less(places[next..], place - next, gap, rounds)
  turns_add_up(places[next..place], gap, rounds, 1)
  places_are_spared(places[next..place], rounds, circuit.skip, message.deadline)
}

proof fn its_turn_comes_in_time<T: Owned + Copy>(
  circuit: Circuit<T>,
  place: Size,
  message: Message<T>,
) {
  spec (places, gap, skip) = (circuit.places, circuit.gap, circuit.skip)
  spec (rounds, next) = (circuit.rounds, circuit.next)
  spec position = circuit.start - room_in(places[..place], gap)

  require circuit.is_expiring(place, message), place >= next
  require position - skip.distance_after(message.deadline) > message.lead

  spec later = circuit.state_with(places, rounds, place + 1, circuit.start)
  claim later.front == position - message.length - gap
  claim if position >= circuit.length + message.length {
    identical(circuit.state().swept(skip), later.swept(skip))
  } else {
    circuit.state().is_past_early_deadlines(skip)
  }

  spec ahead = in_line(places[next..place], rounds)
  spec behind = in_line(places[place + 1..], rounds) + in_line(places[..next], rounds + 1)
  spec now = message.rejoined(rounds)[0]
  prove identical(message.rejoined(rounds), [now])
    and identical(now.rejoined(1), message.rejoined(rounds + 1))
  its_turn_is_to_come(circuit, place, message)
  a_last_trip_starts(circuit.state(), skip, ahead, now, behind)
  turns_add_up(places[next..place], gap, rounds, 1)
  one_place_less(places[..place + 1], place, gap, rounds + 1)
  places_split(places[..place], next, gap, rounds + 1)
  prove identical(
    in_line(places[..place + 1], rounds + 1),
    in_line(places[..place], rounds + 1) + now.rejoined(1),
  )
  prove identical(
    in_line(places[..place], rounds + 1),
    in_line(places[..next], rounds + 1) + after_rounds(ahead, 1),
  )
  prove identical(later.line, behind + after_rounds(ahead, 1) + now.rejoined(1))
}

proof fn it_has_no_more_turns<T: Owned + Copy>(
  circuit: Circuit<T>,
  place: Size,
  message: Message<T>,
  lost: Int,
) {
  spec (places, gap, skip) = (circuit.places, circuit.gap, circuit.skip)
  spec (rounds, next) = (circuit.rounds, circuit.next)

  require circuit.is_expiring(place, message)

  spec at_deadline =
    circuit.start - room_in(places[..place], gap) - skip.distance_after(message.deadline)

  require if place < next {
    lost == message.length + gap
  } else {
    at_deadline <= message.lead and lost == max(at_deadline, 0)
  }

  spec later =
    circuit.state_with(places.with_item_at(place, none), rounds, next, circuit.start - lost)
  claim identical(circuit.state().swept(skip), later.swept(skip))
  claim later.front >= min(circuit.state().front, 0)

  if place >= next {
    spec ahead = in_line(places[next..place], rounds)
    spec behind = in_line(places[place + 1..], rounds) + in_line(places[..next], rounds + 1)
    spec now = message.rejoined(rounds)[0]
    prove identical(message.rejoined(rounds), [now])
    its_turn_is_to_come(circuit, place, message)
    prove room(ahead, gap) >= 0
    a_blank_front_is_lost(circuit.state(), skip, ahead, now, behind)
    prove identical(later, State {
      ..circuit.state(),
      line: ahead + behind,
      front: circuit.state().front - lost,
    })
  } else {
    spec (this_round, next_round) =
      (in_line(places[next..], rounds), in_line(places[..place], rounds + 1))
    spec (ahead, behind) = (this_round + next_round, in_line(places[place + 1..next], rounds + 1))
    one_place_less(places[..next], place, gap, rounds + 1)
    prove identical(places[..next][..place], places[..place])
    prove identical(places[..next][place + 1..], places[place + 1..next])
    prove identical(
      places.with_item_at(place, none)[..next],
      places[..next].with_item_at(place, none),
    )
    prove identical(places.with_item_at(place, none)[next..], places[next..])
    prove identical(circuit.state().line, ahead + message.rejoined(rounds + 1) + behind)
    prove identical(later, State { ..circuit.state(), line: ahead + behind })
    if message.rejoined(rounds + 1).first() is some(again) {
      turns_add_up(places[next..], gap, rounds, 1)
      places_split(places, next, gap, rounds)
      places_are_spared(places[next..], rounds, skip, message.deadline)
      places_are_spared(places[..place], rounds + 1, skip, message.deadline)
      prove room(next_round, gap) >= 0
      prove room(ahead, gap) >= room_in(places[next..], gap)
      leaving_can_come_early(circuit.state(), skip, ahead, again, behind)
    }
  }
}
