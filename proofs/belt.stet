// Lemmas about the line of waiting messages.

part of belt

proof fn joining_delays_nobody<T: Owned + Copy>(line: [Message<T>], last: Message<T>, gap: Length) {
  claim every each in line + [last] {
    room_ahead(line + [last], each.id, gap) == room_ahead(line, each.id, gap)
  }

  if line.size > 0 { joining_delays_nobody(line[1..], last, gap) }
}

proof fn leaving_delays_nobody<T: Owned + Copy>(line: [Message<T>], id: Int, gap: Length) {
  spec rest = line.filter(message => message.id != id)
  spec freed = if line.first() is some(first) and first.id == id { first.length } else { 0 }

  claim every other: Int {
    other == id or room_ahead(rest, other, gap) <= room_ahead(line, other, gap) - freed
  }

  if line.size > 0 { leaving_delays_nobody(line[1..], id, gap) }
}

proof fn neighbors_are_a_gap_apart<T: Owned + Copy>(line: [Message<T>], turn: Size, gap: Length) {
  require turn + 1 < line.size
  require every i, a in line {
    every j, b in line { i == j or a.id != b.id }
  }

  claim room_ahead(line, line[turn + 1].id, gap)
    == room_ahead(line, line[turn].id, gap) + line[turn].length + gap

  if turn > 0 { neighbors_are_a_gap_apart(line[1..], turn - 1, gap) }
}

proof fn one_more_round(distance: Int, round: Int) {
  claim if round > 0 and distance % round == 0 { (distance + round) % round == 0 }
}

proof fn rejoining_costs_a_round<T: Owned + Copy>(
  line: [Message<T>],
  front: Int,
  gap: Length,
  start: Belt<T>,
  distance: Int,
) {
  require line.size > 0, every each in line[1..] { each.id != line[0].id }

  spec first = line[0]
  claim if start.is_in_step(line, front, gap, distance) {
    first.repeats()
      and start.is_in_step(line[1..] + [first], front - first.length - gap, gap, distance)
  }

  joining_delays_nobody(line[1..], first, gap)
  prove room(line, gap) == first.length + gap + room(line[1..], gap)
  prove room_ahead(line[1..] + [first], first.id, gap) == room(line[1..], gap)
  one_more_round(start.place(first.id) + distance - front, start.round())
}

proof fn each_has_room<T: Owned + Copy>(line: [Message<T>], gap: Length) {
  claim room(line, gap) >= if line.first() is some(first) { first.length + gap } else { 0 }
  claim if every i, a in line {
    every j, b in line { i == j or a.id != b.id }
  } {
    every each in line {
      room_ahead(line, each.id, gap) + each.length + gap <= room(line, gap)
    }
  }

  if line.size > 0 { each_has_room(line[1..], gap) }
}

proof fn skipping_keeps_in_step<T: Owned + Copy>(start: Belt<T>, distance: Int, skipped: Int) {
  spec line = start.waiting.items()
  claim if every each in line { each.repeats() } {
    identical(repeating(line), line)
      and if start.round() > 0
          and (skipped == 0 or (skipped - start.round()) % start.round() == 0) {
            start.is_in_step(line, start.next_position + distance - skipped, start.gap, distance)
          }
  }
}

// The distance is less than the room that the first `turns` messages take.
spec fn is_within_turns<T: Owned + Copy>(
  distance: Int,
  line: [Message<T>],
  turns: Int,
  gap: Length,
) -> Bool {
  opaque

  line.size == 0 or (0 <= turns <= line.size and distance < room(line[..turns], gap))
}

proof fn one_turn_less<T: Owned + Copy>(
  beyond: Int,
  line: [Message<T>],
  turns: Int,
  gap: Length,
  next: [Message<T>],
) {
  require line.size > 0, is_within_turns(beyond, line, turns, gap)
  require identical(next, line[1..]) or identical(next, line[1..] + [line[0]])

  claim turns > 0 or beyond < 0
  claim is_within_turns(beyond - line[0].length - gap, next, max(turns - 1, 0), gap)
}

// There are no holes among the trips, or between them and the front of the line.
spec fn Belt.is_closed_up(self, trips: [Trip<T>], front: Int, distance: Int) -> Bool {
  opaque

  (every trip in trips { @is_close_behind(trips, trip.travelled, distance) })
    and @is_close_behind(trips, front, distance)
}

proof fn entering_leaves_no_hole<T: Owned + Copy>(
  start: Belt<T>,
  trips: [Trip<T>],
  message: Message<T>,
  front: Int,
  next: [Trip<T>],
  distance: Int,
) {
  require start.is_closed_up(trips, front, distance)
  require if front >= start.length + message.length {
    identical(next, trips)
  } else {
    next.last() is some(trip)
      and identical(next, trips + [trip])
      and trip.travelled == front
      and trip.message.length == message.length
  }

  claim start.is_closed_up(next, front - message.length - start.gap, distance)
}

// The back of the line has moved by `distance`, unless a message can rejoin it.
spec fn Belt.keeps_its_end(self, line: [Message<T>], front: Int, distance: Int) -> Bool {
  opaque

  (any message in line { message.repeats() })
    or front - room(line, @gap) == @next_position + distance - @round()
}

proof fn entering_keeps_the_end<T: Owned + Copy>(
  start: Belt<T>,
  line: [Message<T>],
  front: Int,
  next: [Message<T>],
  distance: Int,
) {
  require line.size > 0, start.keeps_its_end(line, front, distance)
  require identical(next, if line[0].repeats() { line[1..] + [line[0]] } else { line[1..] })

  claim start.keeps_its_end(next, front - line[0].length - start.gap, distance)
}
