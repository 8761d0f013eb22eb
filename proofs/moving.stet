// Lemmas about one move of a belt. Each follows the line through its turns.

part of belt

proof fn advancing_is_sound<T: Owned + Copy>(start: State<T>, distance: Int) {
  require start.is_sound(), distance >= 0

  spec end = start.advanced(distance)
  claim end.is_sound() and end.is_settled()

  moving_is_sound(start, distance)
  settling_is_sound(start.moved(distance))
}

proof fn advancing_keeps_trips<T: Owned + Copy>(start: State<T>, distance: Int) {
  require start.is_sound(), start.is_settled(), distance >= 0

  spec end = start.advanced(distance)
  claim end.has_moved_trips(start, distance)
  claim end.has_nothing_new(start, distance)

  settling_keeps_trips(start, start.moved(distance), distance)
  settling_adds_nothing(start, start.moved(distance), distance)
}

proof fn advancing_feeds_the_line<T: Owned + Copy>(start: State<T>, distance: Int) {
  require start.is_sound(), distance >= 0

  claim start.advanced(distance).has_fed_line(start, distance)

  spec now = start.moved(distance)
  moving_is_sound(start, distance)
  prove every message in start.line {
    now.settled().is_at(message, start.position_in_line(message.id) + distance)
      and if message.trips_left is none { now.settled().is_waiting(message.id) }
  } by {
    settling_keeps_position(now, message, start.position_in_line(message.id) + distance)
    if message.trips_left is none { settling_keeps_a_ticker(now, message.id) }
  }

  prove now.settled().has_gone_around(start, distance) by {
    if start.round() > 0 and every message in start.line { message.trips_left is none } {
      settling_keeps_in_step(start, now, distance)
    }
  }

  settling_leaves_no_hole(start, now, distance)
  settling_uses_up_the_backlog(now)
}

proof fn moving_is_sound<T: Owned + Copy>(start: State<T>, distance: Int) {
  require start.is_sound(), distance >= 0

  claim start.moved(distance).is_sound()
}

proof fn a_turn_is_sound<T: Owned + Copy>(now: State<T>) {
  require now.is_sound(), now.is_due()

  claim now.after_turn().is_sound()
}

proof fn settling_is_sound<T: Owned + Copy>(now: State<T>) {
  require now.is_sound()
  decreases max(now.front, 0)

  claim now.settled().is_sound() and now.settled().is_settled()

  if now.is_due() { settling_is_sound(now.after_turn()) }
}

proof fn settling_keeps_the_lane<T: Owned + Copy>(now: State<T>) {
  decreases max(now.front, 0)

  claim now.settled().length == now.length and now.settled().gap == now.gap
  claim every message in now.settled().line { now.has_in_line(message) }

  if now.is_due() { settling_keeps_the_lane(now.after_turn()) }
}

proof fn settling_keeps_an_entry<T: Owned + Copy>(
  now: State<T>,
  message: Message<T>,
  position: Int,
) {
  require now.has_entered(message, position)
  decreases max(now.front, 0)

  claim now.settled().has_entered(message, position)

  if now.is_due() { settling_keeps_an_entry(now.after_turn(), message, position) }
}

proof fn settling_keeps_trips<T: Owned + Copy>(start: State<T>, now: State<T>, distance: Int) {
  require now.has_moved_trips(start, distance)

  claim now.settled().has_moved_trips(start, distance)
}

proof fn settling_adds_nothing<T: Owned + Copy>(start: State<T>, now: State<T>, distance: Int) {
  require now.has_nothing_new(start, distance)

  // This limits how far in a new trip can start.
  require now.front <= distance + if now.line.first() is some(first) { first.lead } else { 0 }
  decreases max(now.front, 0)

  claim now.settled().has_nothing_new(start, distance)

  if now.is_due() { settling_adds_nothing(start, now.after_turn(), distance) }
}

// Leaving the line doesn't change a message's position.
proof fn settling_keeps_position<T: Owned + Copy>(
  now: State<T>,
  message: Message<T>,
  position: Int,
) {
  require now.is_sound(), now.is_in_line(message, position)
  decreases max(now.front, 0)

  claim now.settled().is_at(message, position)

  if not now.is_due() {
    // The message is no further along than the first in line, so it's still waiting.
    prove position <= message.lead
  } else if now.line[0].id == message.id {
    settling_keeps_an_entry(now.after_turn(), message, position)
  } else {
    a_turn_is_sound(now)
    if now.line[0].rejoined(1).first() is some(again) {
      joining_delays_nobody(now.line[1..], again, now.gap)
    }

    settling_keeps_position(now.after_turn(), message, position)
  }
}

proof fn settling_keeps_a_ticker<T: Owned + Copy>(now: State<T>, id: Int) {
  require any each in now.line { each.id == id and each.trips_left is none }
  decreases max(now.front, 0)

  claim now.settled().is_waiting(id)

  if now.is_due() { settling_keeps_a_ticker(now.after_turn(), id) }
}

proof fn settling_keeps_in_step<T: Owned + Copy>(start: State<T>, now: State<T>, distance: Int) {
  require now.is_sound(), start.is_in_step(now.line, now.front, now.gap, distance)
  decreases max(now.front, 0)

  spec end = now.settled()
  claim start.is_in_step(end.line, end.front, end.gap, distance)

  if now.is_due() {
    a_turn_is_sound(now)
    rejoining_costs_a_round(now.line, now.front, now.gap, start, distance)
    settling_keeps_in_step(start, now.after_turn(), distance)
  }
}

proof fn one_more_round(distance: Int, round: Int) {
  claim if round > 0 and distance % round == 0 { (distance + round) % round == 0 }
}

proof fn rejoining_costs_a_round<T: Owned + Copy>(
  line: [Message<T>],
  front: Int,
  gap: Length,
  start: State<T>,
  distance: Int,
) {
  require line.size > 0, every each in line[1..] { each.id != line[0].id }
  require start.is_in_step(line, front, gap, distance)

  spec first = line[0]
  claim start.is_in_step(line[1..] + first.rejoined(1), front - first.length - gap, gap, distance)

  spec again = Message { ..first, is_sent_next: false }
  prove identical(first.rejoined(1), [again])
  joining_delays_nobody(line[1..], again, gap)
  prove room(line, gap) == first.length + gap + room(line[1..], gap)
  prove room_ahead(line[1..] + [again], first.id, gap) == room(line[1..], gap)
  one_more_round(start.position_in_line(first.id) + distance - front, start.round())
}

// Each message enters right behind the one before, until the line runs out.
proof fn settling_leaves_no_hole<T: Owned + Copy>(start: State<T>, now: State<T>, distance: Int) {
  require now.length == start.length, now.gap == start.gap
  require every trip in now.trips { start.is_close_behind(now.trips, trip.travelled, distance) }
  require start.is_close_behind(now.trips, now.front, distance)
  decreases max(now.front, 0)

  claim now.settled().has_no_holes(start, distance)

  if now.is_due() { settling_leaves_no_hole(start, now.after_turn(), distance) }
}

proof fn settling_uses_up_the_backlog<T: Owned + Copy>(now: State<T>) {
  decreases max(now.front, 0)

  claim now.settled().line.size > 0 or now.settled().front == min(now.front - now.backlog(), 0)

  if now.is_due() {
    if now.line[0].trips_left is none {
      settling_keeps_a_ticker(now, now.line[0].id)
    } else {
      prove now.backlog() == now.line[0].length + now.gap + now.after_turn().backlog()
      settling_uses_up_the_backlog(now.after_turn())
    }
  }
}
