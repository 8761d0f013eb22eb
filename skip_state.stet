// What a skip does once it has made its whole move, said slowly: a message at a time. The claims on
// a skip's steps are written in these terms. None of it is built.

part of belt

// How far the belt moves after the field of a deadline.
spec fn Skip.distance_after(self, deadline: Int) -> Int {
  claim result >= 0

  @step * max(@end - 1 - deadline, 0)
}

// A message that gets past `position` by the skip's end has started in time for its deadline.
spec fn Skip.spares<T: Owned + Copy>(self, line: [Message<T>], position: Int) -> Bool {
  every message in line { @distance_after(message.deadline) <= position }
}

// Each message that comes to the front starts a trip if it would have by its deadline, and leaves
// if that has gone by.
spec fn State.swept(self, skip: Skip) -> State<T> {
  opaque

  decreases (max(@front, 0), @line.size)

  next = @line.first() else return State { ..self, front: min(@front, 0) }
  if @is_in_time(skip) { return @after_turn().swept(skip) }
  if next.deadline < skip.end { return @after_missing(skip).swept(skip) }
  @keeping(skip.end)
}

// The ink of the first in line was past the edge by its deadline, or by the skip's end if that's
// sooner.
spec fn State.is_in_time(self, skip: Skip) -> Bool {
  @gap > 0 and @line.size > 0 and @front - skip.distance_after(@line[0].deadline) > @line[0].lead
}

// The first in line left at its deadline, and the next went on from the edge, or from further back.
spec fn State.after_missing(self, skip: Skip) -> State<T> {
  next = @line.first() else return self
  State { ..self, line: @line[1..], front: min(@front, skip.distance_after(next.deadline)) }
}

// Nobody is left to start a trip, or to leave from the front of the line.
spec fn State.is_swept(self, skip: Skip) -> Bool {
  next = @line.first() else return true
  not @is_in_time(skip) and next.deadline >= skip.end
}

// The line has only the messages that may start a trip in that field.
spec fn State.keeping(self, field: Int) -> State<T> {
  State { ..self, line: @line.filter(message => message.deadline >= field) }
}

// These take a line through whole rounds. A message is only in as many as it has trips left.

spec fn after_rounds<T: Owned + Copy>(line: [Message<T>], rounds: Int) -> [Message<T>] {
  line.flat_map(message => message.rejoined(rounds))
}

spec fn room_for_rounds<T: Owned + Copy>(line: [Message<T>], gap: Length, rounds: Int) -> Int {
  line.sum(message => message.turns_in(rounds) * (message.length + gap))
}

spec fn Message.turns_in(self, rounds: Int) -> Int {
  if @trips_left is some(left) { min(left, rounds) } else { rounds }
}

// The line has made that many rounds, and none of their trips is still in the lane.
spec fn State.after_unseen(self, rounds: Int) -> State<T> {
  State {
    ..self,
    line: after_rounds(@line, rounds),
    front: @front - room_for_rounds(@line, @gap, rounds),
  }
}

// These limit how many turns a skip takes one at a time.

// How many turns sweeping takes before the front of the line is short of the lane's far end. Each
// turn after those adds a trip.
spec fn State.unseen_turns(self, skip: Skip) -> Int {
  opaque

  decreases (max(@front, 0), @line.size)

  claim result >= 0

  next = @line.first() else return 0
  if @front < @length { return 0 }
  if @is_in_time(skip) { return 1 + @after_turn().unseen_turns(skip) }
  if next.deadline < skip.end { @after_missing(skip).unseen_turns(skip) } else { 0 }
}

// Either no deadline can cut an unseen round short, or there's less than one round to go.
spec fn State.is_past_early_deadlines(self, skip: Skip) -> Bool {
  skip.spares(@line, @length - 1)
    or (@front - @length < @round() and @unseen_turns(skip) <= @line.size)
}
