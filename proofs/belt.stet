// Lemmas about the line of waiting messages.

part of belt

proof fn joining_delays_nobody<T: Owned + Copy>(line: [Message<T>], last: Message<T>, gap: Length) {
  claim every each in line + [last] {
    room_ahead(line + [last], each.id, gap) == room_ahead(line, each.id, gap)
  }

  if line.size > 0 { joining_delays_nobody(line[1..], last, gap) }
}

proof fn leaving_delays_nobody<T: Owned + Copy>(line: [Message<T>], id: Int, gap: Length) {
  spec rest = line.filter(message => message.id != id)
  spec freed = if line.first() is some(first) and first.id == id { first.length } else { 0 }

  claim every other: Int {
    other == id or room_ahead(rest, other, gap) <= room_ahead(line, other, gap) - freed
  }

  if line.size > 0 { leaving_delays_nobody(line[1..], id, gap) }
}

proof fn neighbors_are_a_gap_apart<T: Owned + Copy>(line: [Message<T>], turn: Size, gap: Length) {
  require turn + 1 < line.size
  require every i, a in line {
    every j, b in line { i == j or a.id != b.id }
  }

  claim room_ahead(line, line[turn + 1].id, gap)
    == room_ahead(line, line[turn].id, gap) + line[turn].length + gap

  if turn > 0 { neighbors_are_a_gap_apart(line[1..], turn - 1, gap) }
}

proof fn one_more_round(distance: Int, round: Int) {
  claim if round > 0 and distance % round == 0 { (distance + round) % round == 0 }
}

proof fn rejoining_costs_a_round<T: Owned + Copy>(
  line: [Message<T>],
  front: Int,
  gap: Length,
  start: Belt<T>,
  distance: Int,
) {
  require line.size > 0, every each in line[1..] { each.id != line[0].id }

  spec first = line[0]
  claim if start.is_in_step(line, front, gap, distance) {
    first.repeats
      and start.is_in_step(line[1..] + [first], front - first.length - gap, gap, distance)
  }

  joining_delays_nobody(line[1..], first, gap)
  prove room(line, gap) == first.length + gap + room(line[1..], gap)
  prove room_ahead(line[1..] + [first], first.id, gap) == room(line[1..], gap)
  one_more_round(start.place(first.id) + distance - front, start.round())
}
