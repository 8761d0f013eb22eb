// The order and the positions of one lane's messages, with no pixels.
//
// Messages wait in line outside the lane, and cross it one behind another, as on a conveyor belt. A
// message's position is how far its front has travelled past the edge where it enters.

import ./motion { Length, Ticks }

pub data Message<T: Owned + Copy> {
  id: Int,
  length: Length,
  // The blank stretch at its front. Nobody can see the message until it has travelled further.
  lead: Length,
  repeats: Bool,
  content: T,
} where lead <= length

// One crossing of the lane. A message that repeats can be on several at once.
pub data Trip<T: Owned + Copy> { message: Message<T>, travelled: Ticks }

pub type Belt<T: Owned + Copy> {
  pub readonly length: Length,
  pub readonly gap: Length,
  // The visible messages, oldest first.
  pub readonly trips: List<Trip<T>>,
  pub readonly waiting: Deque<Message<T>>,
  // The position of the first message that's waiting, or of the next one to be added. It's negative
  // until the one before has left enough room.
  next_position: Ticks,
} where length > 0 and gap > 0
  claim @keeps_gaps()
  claim every trip in @trips { @shows(trip.message, trip.travelled) }
  // No ink of a waiting message has passed the edge.
  claim @next_position <= if @waiting.first() is some(next) { next.lead } else { 0 }
  claim @next_position >= -(1 << 101)

pub fn Belt.new(length: Length, gap: Length) -> Belt<T> {
  require length > 0, gap > 0

  Belt { length, gap, trips: [], waiting: Deque(), next_position: 0 }
}

pub fn Belt.add(edit self, take message: Message<T>) {
  claim identical(@trips, old @trips)
  claim every id: Int {
    @is_waiting(id) == ((old self).is_waiting(id) or id == (old message).id)
  }

  @waiting.push_back(message)
}

pub fn Belt.is_waiting(self, id: Int) -> Bool {
  claim result == any message in @waiting { message.id == id }

  @waiting.any(message => message.id == id)
}

// Returns the position of a visible message, on its oldest trip.
pub fn Belt.position(self, id: Int) -> Ticks? {
  claim (result is not none) == @is_visible(id)
  claim if result is some(position) {
    any trip in @trips { trip.message.id == id and trip.travelled == position }
  }

  claim every trip in @trips {
    if trip.message.id == id { result is some(position) and position >= trip.travelled }
  }

  @trips.first_where(trip => trip.message.id == id)?.travelled
}

// Moves everything along. The cost depends on how many trips start, and not on the distance.
pub fn Belt.advance(edit self, distance: Length) {
  claim @has_moved(old self, distance)
  claim every trip in @trips { (old self).leads_to(trip, distance) }
  claim every id: Int {
    if @holds(id) { (old self).holds(id) }
  }

  claim every id: Int {
    if @is_waiting(id) { (old self).is_waiting(id) }
  }

  claim every message: Message<T> {
    if @carries(message) { (old self).carries(message) }
  }

  length = @length
  for edit trip in @trips { trip.travelled += distance }
  @trips.retain(trip => not trip.has_crossed(length))

  @next_position += distance
  while @waiting.first() is some(next) and @next_position > next.lead {
    invariant @next_position
      <= distance + if @waiting.first() is some(first) { first.lead } else { 0 }

    // Starting a trip leaves the others as they are.
    invariant @keeps_gaps() and @has_moved(old self, distance)

    invariant @next_position >= -(1 << 101)
    invariant every each in @trips { @shows(each.message, each.travelled) }
    invariant every each in @trips { (old self).carries(each.message) }
    invariant every each in @waiting { (old self).carries(each) }

    // The first invariant limits how far in a new trip can start.
    invariant every each in @trips { (old self).leads_to(each, distance) }
    invariant every each in @waiting { (old self).is_waiting(each.id) }

    decreases @next_position

    message = @waiting.pop_front() else panic("a message is waiting")
    trip = Trip { message, travelled: @next_position }
    @next_position -= message.length + @gap
    if message.repeats { @waiting.push_back(message) }
    if not trip.has_crossed(length) { @trips.push(trip) }
  }

  // An idle belt doesn't save up distance, or its next message would appear in mid-screen.
  if @waiting.is_empty() { @next_position = min(@next_position, 0) }
}

fn Trip.has_crossed(self, lane_length: Length) -> Bool {
  @travelled >= lane_length + @message.length
}

// Takes a message out of the line, and those behind it move up. Trips that have started carry on.
pub fn Belt.withdraw(edit self, id: Int) {
  claim identical(@trips, old @trips)
  claim every other: Int {
    @is_waiting(other) == ((old self).is_waiting(other) and other != id)
  }

  // Its blank front may have passed the edge already, and the next message mustn't inherit that.
  if @waiting.first() is some(next) and next.id == id { @next_position = min(@next_position, 0) }
  @waiting.retain(message => message.id != id)
}

// At that position, the message's ink has passed the edge and its tail hasn't left the lane.
pub spec fn Belt.shows(self, message: Message<T>, position: Int) -> Bool {
  message.lead < position < @length + message.length
}

pub spec fn Belt.carries(self, message: Message<T>) -> Bool {
  (any each in @waiting { identical(each, message) })
    or any trip in @trips { identical(trip.message, message) }
}

// It has no messages, and the next one starts from the edge.
pub spec fn Belt.is_idle(self) -> Bool {
  @trips.size == 0 and @waiting.size == 0 and @next_position == 0
}

pub spec fn Belt.is_visible(self, id: Int) -> Bool {
  any trip in @trips { trip.message.id == id }
}

pub spec fn Belt.holds(self, id: Int) -> Bool { @is_waiting(id) or @is_visible(id) }

// Each trip has gone exactly `distance` further, and is only over if that took its tail out of the
// lane.
pub spec fn Belt.has_moved(self, before: Belt<T>, distance: Int) -> Bool {
  every earlier in before.trips {
    earlier.travelled + distance >= before.length + earlier.message.length
      or any trip in @trips { trip.follows(earlier, distance) }
  }
}

// A trip was under way already, or else its message was waiting and has slid in from the edge.
spec fn Belt.leads_to(self, trip: Trip<T>, distance: Int) -> Bool {
  (@is_waiting(trip.message.id) and trip.travelled <= trip.message.lead + distance)
    or any earlier in @trips { trip.follows(earlier, distance) }
}

spec fn Trip.follows(self, earlier: Trip<T>, distance: Int) -> Bool {
  identical(@message, earlier.message) and @travelled == earlier.travelled + distance
}

// No message runs into the one ahead, and nor will the next one to enter.
spec fn Belt.keeps_gaps(self) -> Bool {
  (every trip in @trips { trip.tail() - @next_position >= @gap })
    and every later in 0..@trips.size {
      every earlier in 0..later { @trips[earlier].tail() - @trips[later].travelled >= @gap }
    }
}

spec fn Trip.tail(self) -> Int { @travelled - @message.length }
