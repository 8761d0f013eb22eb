// Totals over a long line of messages, which stay up to date as messages leave it. Finding one,
// removing it and adding up those ahead of it each take about log n steps.

part proofs/tally

import ./motion { Ticks, no_deadline }

// No skip goes this far, so longer stretches of a line needn't be told apart.
pub const most_room: Ticks = 1 << 102

pub type Room = Ticks where 0 <= it <= most_room

// The room that some messages take, with the earliest of their deadlines and the fewest of their
// trips.
pub data Summary { room: Room, deadline: Int, trips: Int }

// No message that has a limit has this many trips.
pub const no_trip_limit: Int = Int.max_value()

pub const nothing: Summary = Summary { room: 0, deadline: no_deadline, trips: no_trip_limit }

fn joined(a: Summary, b: Summary) -> Summary {
  Summary {
    room: min(a.room + b.room, most_room),
    deadline: min(a.deadline, b.deadline),
    trips: min(a.trips, b.trips),
  }
}

// A binary tree in a list. The second half has the messages in order, and each node before that
// joins the two at twice its index. Node 1 joins them all, and node 0 isn't used.
pub type Tally { pub readonly size: Size, nodes: List<Summary> }
  where size > 0 and nodes.size == 2 * size
  claim every at in 1..@size { is_joined(@nodes, at) }

pub fn Tally.new(messages: [Summary]) -> Tally {
  require messages.size > 0

  claim result.items() == messages

  size = messages.size
  var nodes = List.filled(size, nothing)
  nodes.extend(messages)
  for at in reverse 1..size { nodes[at] = joined(nodes[2 * at], nodes[2 * at + 1]) }

  Tally { size, nodes }
}

// Leaves `nothing` at a message's index, so that the others keep theirs.
pub fn Tally.remove(edit self, index: Size) {
  require index < @size

  claim @items() == (old self).items().with_item_at(index, nothing)

  var at = @size + index
  @nodes[at] = nothing
  while at > 1 {
    invariant every other in 1..@size { other == at / 2 or is_joined(@nodes, other) }

    at /= 2
    @nodes[at] = joined(@nodes[2 * at], @nodes[2 * at + 1])
  }
}

pub fn Tally.whole(self) -> Summary {
  claim result.room == min(room_of(@items()), most_room)
  claim every each in @items() {
    result.deadline <= each.deadline and result.trips <= each.trips
  }

  proof a_level_has_everything(self, @size)
  @nodes[1]
}

// Returns the index of a message that has the earliest deadline.
pub fn Tally.find_earliest(self) -> Size {
  claim result < @size and @items()[result].deadline == @whole().deadline

  @find(each => each.deadline)
}

// Returns the index of a message that has the fewest trips.
pub fn Tally.find_fewest_trips(self) -> Size {
  claim result < @size and @items()[result].trips == @whole().trips

  @find(each => each.trips)
}

inline fn Tally.find(self, key: pure fn(Summary) -> Int) -> Size {
  proved require every a: Summary, b: Summary { key(joined(a, b)) == min(key(a), key(b)) }

  var at = 1
  while at < @size {
    invariant 1 <= at < 2 * @size and key(@nodes[at]) == key(@nodes[1])
    decreases 2 * @size - at

    at = if key(@nodes[2 * at]) == key(@nodes[1]) { 2 * at } else { 2 * at + 1 }
  }

  at - @size
}

// Returns the room that the messages ahead of this index take.
pub fn Tally.room_before(self, index: Size) -> Room {
  require index <= @size

  claim result == min(room_of(@items()[..index]), most_room)

  // A run of nodes adds up to the same as their parents do, once any odd one at each end is taken.
  var room: Room = 0, start = @size, end = @size + index
  while start < end {
    invariant 1 <= start <= end <= 2 * @size
    invariant min(room + room_of(@nodes[start..end]), most_room)
      == min(room_of(@items()[..index]), most_room)
    decreases end

    proof parents_add_up(self, (start + 1) / 2, end / 2)
    if start % 2 == 1 { room = min(room + @nodes[start].room, most_room) }
    if end % 2 == 1 { room = min(room + @nodes[end - 1].room, most_room) }
    start = (start + 1) / 2
    end /= 2
  }

  room
}

// The claims are written in these terms.

pub spec fn Tally.items(self) -> [Summary] { @nodes[@size..] }

pub spec fn room_of(messages: [Summary]) -> Int {
  claim result >= 0

  messages.sum(each => each.room)
}

spec fn is_joined(nodes: [Summary], at: Int) -> Bool {
  0 <= 2 * at < nodes.size - 1 and nodes[at] == joined(nodes[2 * at], nodes[2 * at + 1])
}
