// What a caller sees over several calls. These follow from the claims in crawl.stet, and are stated
// only in terms of what the caller gives and gets. Nothing calls them.

import ./belt { Belt, Message, State }
import ./crawl { Area, Dimension, Distance, FieldRate, MessageId, Motion, Screen, Speed, Status }
import ./crawl { Strip }
import ./lane { Lane, Look }
import ./motion { no_deadline }

pub data Report { status: Status, position: Distance? }

fn report(screen: Screen, message: MessageId) -> Report {
  Report { status: screen.status(message), position: screen.position(message) }
}

// A message is exactly where its speeds put it, whatever else is on the screen.
pub fn follows_its_speeds(
  edit screen: Screen,
  motion: Motion,
  area: Area,
  strip: Frozen<Strip>,
  first: Speed,
  fields: u32,
  second: Speed,
) -> Report {
  spec rate = (old screen).format.rate
  spec travelled = covered(first, fields, rate) + covered(second, 1, rate)

  claim succeeds == (is_on(screen, area) and fits(strip, motion, area))
  claim if succeeds { result.is_right_for(travelled, strip, motion, area, rate) }

  target = screen.add_lane(motion, area, first)
  message = screen.add(target, strip)
  spec added = screen.lane_of(message)?.belt.waiting.last()
  prove is_at(screen, message, added, 0)

  spec at_start = screen
  screen.skip_fields(fields)
  proof moves_on(at_start, screen, message, added, 0, fields)
  prove is_at(screen, message, added, covered(first, fields, rate))

  screen.set_speed(target, second)
  prove is_at(screen, message, added, covered(first, fields, rate))
  spec at_change = screen
  _ = screen.draw_field()
  proof moves_on(at_change, screen, message, added, covered(first, fields, rate), 1)
  proof is_reported(screen, message, added, travelled)

  report(screen, message)
}

// A message that has to wait gets on the air, exactly the gap behind the tail of the one ahead.
pub fn follows_the_one_ahead(
  edit screen: Screen,
  motion: Motion,
  area: Area,
  ahead: Frozen<Strip>,
  gap: Dimension,
  strip: Frozen<Strip>,
  speed: Speed,
  fields: u32,
) -> Report {
  spec rate = (old screen).format.rate
  spec delay = gap + if motion is :crawl { ahead.width } else { ahead.height }
  spec travelled = covered(speed, fields, rate) - delay * pixel(rate)

  claim succeeds
    == (is_on(screen, area) and fits(ahead, motion, area) and fits(strip, motion, area))
  claim if succeeds { result.is_right_for(travelled, strip, motion, area, rate) }

  target = screen.add_lane(motion, area, speed, gap)
  _ = screen.add(target, ahead)
  message = screen.add(target, strip)
  spec added = screen.lane_of(message)?.belt.waiting.last()
  prove is_at(screen, message, added, -delay * pixel(rate))

  spec at_start = screen
  screen.skip_fields(fields)
  proof moves_on(at_start, screen, message, added, -delay * pixel(rate), fields)
  proof is_reported(screen, message, added, travelled)

  report(screen, message)
}

// Skipping fields leaves every message just as drawing them would, whatever is on the screen.
pub fn skips_as_it_draws(screen: Screen, fields: u32) -> (Screen, Screen) {
  claim result.0.has_same_messages(result.1)

  var skipped = copy screen, drawn = copy screen
  skipped.skip_fields(fields)
  proof crawl.no_field_changes_nothing(screen)
  for done in 0..fields {
    invariant drawn.is_after_fields(screen, done)

    spec so_far = drawn
    _ = drawn.draw_field()
    proof crawl.one_field_later(screen, so_far, drawn)
  }

  (skipped, drawn)
}

// Distances here are fractions of a pixel, which all have this denominator.
spec fn pixel(rate: FieldRate) -> Int { rate.fields * 1000 }

spec fn covered(speed: Speed, fields: Int, rate: FieldRate) -> Int {
  match speed {
    :per_second(pace) => pace.units * rate.seconds * fields
    :per_field(pace) => pace.units * rate.fields * fields
  }
}

// A message waits until its first ink has passed the lane's edge, and is gone once its tail has
// left.
spec fn Report.is_right_for(
  self,
  travelled: Int,
  strip: Strip,
  motion: Motion,
  area: Area,
  rate: FieldRate,
) -> Bool {
  start = if motion is :crawl { strip.blank_columns() } else { strip.blank_rows() }
  end = if motion is :crawl { area.width + strip.width } else { area.height + strip.height }
  if travelled <= start * pixel(rate) { return @status is :waiting and @position is none }
  if travelled >= end * pixel(rate) { return @status is :gone and @position is none }
  @status is :visible and @position is some(distance) and distance.equals(travelled, pixel(rate))
}

spec fn is_on(screen: Screen, area: Area) -> Bool {
  area.left + area.width <= screen.format.width and area.top + area.height <= screen.format.height
}

spec fn fits(strip: Strip, motion: Motion, area: Area) -> Bool {
  if motion is :crawl { strip.height <= area.height } else { strip.width <= area.width }
}

// The steps above use these to follow a message from one call to the next.

spec fn is_at(screen: Screen, id: MessageId, added: Message<Look>?, position: Int) -> Bool {
  screen.lane_of(id) is some(its)
    and added is some(message)
    and id.has_serial(message.id)
    and lane.is_measured(message, its.motion, its.area, its.rate)
    and is_on_course(its.belt.state(), message, position)
}

// The message only ever had one trip, and nothing in line has a deadline.
spec fn is_on_course(state: State<Look>, message: Message<Look>, position: Int) -> Bool {
  opaque

  state.is_at(message, position)
    and message.trips_left == 1
    and state.has_no_deadline_before(no_deadline)
    and (every each in state.line { each.id != message.id or each.trips_left == 1 })
    and every trip in state.trips {
      trip.message.id != message.id or trip.message.trips_left == 1
    }
}

proof fn stays_on_course(
  before: Lane,
  after: Lane,
  message: Message<Look>,
  position: Int,
  first: Size,
  fields: u32,
) {
  require is_on_course(before.belt.state(), message, position),
    after.is_after_fields(before, first, first + fields)

  spec distance = covered(before.speed, fields, before.rate)
  claim is_on_course(after.belt.state(), message, position + distance)

  prove distance >= 0 and distance == before.rate.ticks_per_field(before.speed) * fields
  prove before.belt.state().has_no_deadline_before(first + fields)
  prove after.belt.state().is_at(message, position + distance)
}

proof fn moves_on(
  before: Screen,
  after: Screen,
  id: MessageId,
  added: Message<Look>?,
  position: Int,
  fields: u32,
) {
  require is_at(before, id, added, position)
  require before.lane_of(id) is some(was)
    and after.lane_of(id) is some(its)
    and its.rate == was.rate
    and its.is_after_fields(was, before.fields_elapsed, before.fields_elapsed + fields)

  claim before.lane_of(id) is some(its)
    and is_at(after, id, added, position + covered(its.speed, fields, its.rate))

  if before.lane_of(id) is some(was) and after.lane_of(id) is some(its) and added is some(message) {
    stays_on_course(was, its, message, position, before.fields_elapsed, fields)
  }
}

proof fn is_the_only_copy(on: Belt<Look>, message: Message<Look>, position: Int) {
  require is_on_course(on.state(), message, position)

  spec shows = on.state().shows(message, position)
  claim on.is_visible(message.id) == shows
  claim on.holds(message.id) == (shows or position <= message.lead)
  claim every trip in on.trips { trip.message.id != message.id or trip.travelled == position }
}

proof fn is_reported(screen: Screen, id: MessageId, added: Message<Look>?, position: Int) {
  require is_at(screen, id, added, position)

  claim screen.lane_of(id) is some(its)
    and added is some(message)
    and report(screen, id)
      .is_right_for(position, message.content.strip, its.motion, its.area, its.rate)

  if screen.lane_of(id) is some(its) and added is some(message) {
    is_the_only_copy(its.belt, message, position)
  }
}
