// Lemmas about the levels of a tally's tree.

part of tally

proof fn parents_add_up(tally: Tally, start: Int, end: Int) {
  require 1 <= start <= end <= tally.size
  decreases end - start

  claim min(room_of(tally.nodes[2 * start..2 * end]), most_room)
    == min(room_of(tally.nodes[start..end]), most_room)

  if start < end { parents_add_up(tally, start, end - 1) }
}

// From any node up to its first child, the nodes have each message once between them.
proof fn a_level_has_everything(tally: Tally, start: Int) {
  require 1 <= start <= tally.size
  decreases start

  spec nodes = tally.nodes
  claim nodes[1].room == min(room_of(nodes[start..2 * start]), most_room)
  claim every at in start..2 * start {
    nodes[1].deadline <= nodes[at].deadline and nodes[1].trips <= nodes[at].trips
  }

  if start > 1 { a_level_has_everything(tally, start - 1) }
}
