// Lemmas about the line of waiting messages.

part of belt

proof fn joining_delays_nobody<T: Owned + Copy>(line: [Message<T>], last: Message<T>, gap: Length) {
  claim every each in line + [last] {
    room_ahead(line + [last], each.id, gap) == room_ahead(line, each.id, gap)
  }

  if line.size > 0 { joining_delays_nobody(line[1..], last, gap) }
}

proof fn leaving_delays_nobody<T: Owned + Copy>(
  line: [Message<T>],
  leaves: fn(Message<T>) -> Bool,
  gap: Length,
) {
  require has_distinct_ids(line)

  spec rest = line.filter(message => not leaves(message))
  spec freed = if line.first() is some(first) and leaves(first) { first.length } else { 0 }

  claim every other in rest {
    room_ahead(rest, other.id, gap) <= room_ahead(line, other.id, gap) - freed
  }

  if line.size > 0 { leaving_delays_nobody(line[1..], leaves, gap) }
}

proof fn leaving_is_sound<T: Owned + Copy>(state: State<T>, leaves: fn(Message<T>) -> Bool) {
  require state.is_sound(), state.is_settled()

  spec after = state.without(leaves)
  claim after.is_sound() and after.is_settled()
  claim after.delays_nobody(state)

  leaving_delays_nobody(state.line, leaves, state.gap)
}

proof fn neighbors_are_a_gap_apart<T: Owned + Copy>(line: [Message<T>], index: Size, gap: Length) {
  require index + 1 < line.size, has_distinct_ids(line)

  claim room_ahead(line, line[index + 1].id, gap)
    == room_ahead(line, line[index].id, gap) + line[index].length + gap

  if index > 0 { neighbors_are_a_gap_apart(line[1..], index - 1, gap) }
}

proof fn sent_next_are_a_prefix<T: Owned + Copy>(line: [Message<T>], count: Size, index: Size) {
  require count <= index < line.size, has_distinct_ids(line)
  require every i, each in line { each.is_sent_next == (i < count) }

  spec id = line[index].id
  claim identical(line.filter(each => each.is_sent_next), line[..count])
  claim identical(
    line.filter(each => not each.is_sent_next and each.id != id),
    line.without(index)[count..],
  )

  if index > 0 {
    sent_next_are_a_prefix(line[1..], max(count - 1, 0), index - 1)
  } else {
    prove identical(line[1..].filter(each => not each.is_sent_next and each.id != id), line[1..])
  }
}
