// Lemmas that show that counting the rounds that nobody could see doesn't change how a skip ends.

part of belt

proof fn rounds_only_get_shorter<T: Owned + Copy>(line: [Message<T>], gap: Length, rounds: Int) {
  require rounds > 0

  claim 0 <= room(line, gap) <= room_for_rounds(line, gap, rounds) <= rounds * room(line, gap)
  claim after_rounds(line, rounds).size <= line.size

  if line.size > 0 { rounds_only_get_shorter(line[1..], gap, rounds) }
}

proof fn rounds_add_up<T: Owned + Copy>(line: [Message<T>], gap: Length, rounds: Int) {
  require rounds > 1

  spec next = after_rounds(line, 1)
  claim identical(after_rounds(line, rounds), after_rounds(next, rounds - 1))
  claim room_for_rounds(line, gap, rounds)
    == room(line, gap) + room_for_rounds(next, gap, rounds - 1)

  if line.first() is some(first) {
    spec (again, rest) = (first.rejoined(1), after_rounds(line[1..], 1))
    prove identical(next, again + rest)
    prove room_for_rounds(next, gap, rounds - 1)
      == room_for_rounds(again, gap, rounds - 1) + room_for_rounds(rest, gap, rounds - 1)
    prove room_for_rounds(again, gap, rounds - 1)
      == (first.turns_in(rounds) - 1) * (first.length + gap)
    rounds_add_up(line[1..], gap, rounds)
  }
}

// The messages in `ahead` are all past `beyond`, which is out of the lane and in time for each of
// their deadlines. So they all have their turns, and leave no trips.
proof fn turns_go_unseen<T: Owned + Copy>(
  now: State<T>,
  skip: Skip,
  beyond: Int,
  ahead: [Message<T>],
  behind: [Message<T>],
) {
  require now.gap > 0, identical(now.line, ahead + behind), beyond >= now.length
  require ahead.size == 0 or room(ahead, now.gap) <= now.front - beyond
  require skip.spares(ahead, beyond)
  decreases ahead.size

  spec later = State {
    ..now,
    line: behind + after_rounds(ahead, 1),
    front: now.front - room(ahead, now.gap),
  }

  claim identical(now.swept(skip), later.swept(skip))
  claim now.unseen_turns(skip) <= ahead.size + later.unseen_turns(skip)

  if ahead.size > 0 {
    prove room(ahead, now.gap) == ahead[0].length + now.gap + room(ahead[1..], now.gap)
    prove room(ahead[1..], now.gap) >= 0
    prove now.is_in_time(skip)
    prove identical(now.swept(skip), now.after_turn().swept(skip))
    turns_go_unseen(now.after_turn(), skip, beyond, ahead[1..], behind + ahead[0].rejoined(1))
  }
}

proof fn rounds_go_unseen<T: Owned + Copy>(now: State<T>, skip: Skip, beyond: Int, rounds: Int) {
  require now.gap > 0, rounds > 0, beyond >= now.length, skip.spares(now.line, beyond)
  require room_for_rounds(now.line, now.gap, rounds) <= now.front - beyond
  decreases rounds

  claim identical(now.swept(skip), now.after_unseen(rounds).swept(skip))

  rounds_only_get_shorter(now.line, now.gap, 1)
  turns_go_unseen(now, skip, beyond, now.line, [])
  if rounds > 1 {
    rounds_add_up(now.line, now.gap, rounds)
    rounds_keep_deadlines(now.line, 1)
    rounds_go_unseen(now.after_unseen(1), skip, beyond, rounds - 1)
  }
}

proof fn rounds_keep_deadlines<T: Owned + Copy>(line: [Message<T>], rounds: Int) {
  claim every again in after_rounds(line, rounds) {
    any each in line { each.deadline == again.deadline }
  }

  if line.size > 0 { rounds_keep_deadlines(line[1..], rounds) }
}
