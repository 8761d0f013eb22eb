// What a caller sees over several calls. These follow from the claims in crawl.stet, and are stated
// only in terms of what the caller gives and gets. Nothing calls them.

import ./belt { Message }
import ./crawl { Area, Dimension, Distance, FieldRate, MessageId, Motion, Screen, Speed, Status }
import ./crawl { Strip }
import ./lane { Look }

pub data Report { status: Status, position: Distance? }

fn report(screen: Screen, message: MessageId) -> Report {
  Report { status: screen.status(message), position: screen.position(message) }
}

// A message is exactly where its speeds put it, whatever else is on the screen.
pub fn follows_its_speeds(
  edit screen: Screen,
  motion: Motion,
  area: Area,
  strip: Frozen<Strip>,
  first: Speed,
  fields: u32,
  second: Speed,
) -> Report {
  spec rate = (old screen).format.rate
  spec travelled = covered(first, fields, rate) + covered(second, 1, rate)

  claim succeeds == (is_on(screen, area) and fits(strip, motion, area))
  claim if succeeds { result.is_right_for(travelled, strip, motion, area, rate) }

  target = screen.add_lane(motion, area, first)
  message = screen.add(target, strip)
  spec added = screen.lane_of(message)?.belt.waiting.last()
  prove is_at(screen, message, added, 0)

  screen.skip_fields(fields)
  prove is_at(screen, message, added, covered(first, fields, rate))

  screen.set_speed(target, second)
  prove is_at(screen, message, added, covered(first, fields, rate))
  _ = screen.draw_field()
  proof is_reported(screen, message, added, travelled)

  report(screen, message)
}

// A message that has to wait gets on the air, exactly the gap behind the tail of the one ahead.
pub fn follows_the_one_ahead(
  edit screen: Screen,
  motion: Motion,
  area: Area,
  ahead: Frozen<Strip>,
  gap: Dimension,
  strip: Frozen<Strip>,
  speed: Speed,
  fields: u32,
) -> Report {
  spec rate = (old screen).format.rate
  spec delay = gap + if motion is :crawl { ahead.width } else { ahead.height }
  spec travelled = covered(speed, fields, rate) - delay * pixel(rate)

  claim succeeds
    == (is_on(screen, area) and fits(ahead, motion, area) and fits(strip, motion, area))
  claim if succeeds { result.is_right_for(travelled, strip, motion, area, rate) }

  target = screen.add_lane(motion, area, speed, gap)
  _ = screen.add(target, ahead)
  message = screen.add(target, strip)
  spec added = screen.lane_of(message)?.belt.waiting.last()
  prove is_at(screen, message, added, -delay * pixel(rate))

  screen.skip_fields(fields)
  proof is_reported(screen, message, added, travelled)

  report(screen, message)
}

// Distances here are fractions of a pixel, which all have this denominator.
spec fn pixel(rate: FieldRate) -> Int { rate.fields * 1000 }

spec fn covered(speed: Speed, fields: Int, rate: FieldRate) -> Int {
  match speed {
    :per_second(pace) => pace.units * rate.seconds * fields
    :per_field(pace) => pace.units * rate.fields * fields
  }
}

// A message waits until its first ink has passed the lane's edge, and is gone once its tail has
// left.
spec fn Report.is_right_for(
  self,
  travelled: Int,
  strip: Strip,
  motion: Motion,
  area: Area,
  rate: FieldRate,
) -> Bool {
  start = if motion is :crawl { strip.blank_columns() } else { strip.blank_rows() }
  end = if motion is :crawl { area.width + strip.width } else { area.height + strip.height }
  if travelled <= start * pixel(rate) { return @status is :waiting and @position is none }
  if travelled >= end * pixel(rate) { return @status is :gone and @position is none }
  @status is :visible and @position is some(distance) and distance.equals(travelled, pixel(rate))
}

spec fn is_on(screen: Screen, area: Area) -> Bool {
  area.left + area.width <= screen.format.width and area.top + area.height <= screen.format.height
}

spec fn fits(strip: Strip, motion: Motion, area: Area) -> Bool {
  if motion is :crawl { strip.height <= area.height } else { strip.width <= area.width }
}

// The steps above use these to follow a message from one call to the next.

spec fn is_at(screen: Screen, id: MessageId, added: Message<Look>?, position: Int) -> Bool {
  screen.lane_of(id) is some(its)
    and added is some(message)
    and id.has_serial(message.id)
    and not message.repeats()
    and lane.is_measured(message, its.motion, its.area, its.rate)
    and its.belt.is_at(message, position)
}

proof fn is_reported(screen: Screen, id: MessageId, added: Message<Look>?, position: Int) {
  require is_at(screen, id, added, position)

  claim screen.lane_of(id) is some(its)
    and added is some(message)
    and report(screen, id)
      .is_right_for(position, message.content.strip, its.motion, its.area, its.rate)
}
