// A part of the screen that messages cross at one speed.

import ./belt { Belt, Message, NotInLine, Trip, TripCount }
import ./field { Dimension, Field, Motion, Placement }
import ./motion { Distance, FieldRate, Length, Speed, Ticks, farthest }
import ./pixels { Color, Pixel, is_premultiplied }
import ./span { Span }
import ./strip { Align, Strip }

// A rectangle, in the columns and rows of a whole frame.
pub data Area { left: u16, top: u16, width: Dimension, height: Dimension }

internal fn Area.is_within(self, width: Int, height: Int) -> Bool {
  @left + @width <= width and @top + @height <= height
}

// A strip is taller than its crawl, or wider than its roll, so part of it would be cut off.
pub data DoesNotFit { needed: Int, available: Int }

DoesNotFit is Shown {
  fn text(self) -> Text {
    "the text needs {@needed} pixels across its lane, which has {@available}"
  }
}

internal data Look { strip: Frozen<Strip>, color: Color }

internal type Lane {
  pub readonly motion: Motion,
  pub readonly area: Area,
  pub readonly rate: FieldRate,
  pub speed: Speed,
  pub readonly belt: Belt<Look>,
}
  claim @belt.length == along(@motion, @area.width, @area.height) * @rate.ticks_per_pixel()
  claim every message in @belt.waiting { is_measured(message, @motion, @area, @rate) }
  claim every trip in @belt.trips { is_measured(trip.message, @motion, @area, @rate) }

internal fn Lane.new(
  motion: Motion,
  area: Area,
  rate: FieldRate,
  speed: Speed,
  gap: Dimension,
) -> Lane {
  claim result.is_laid_out(motion, area, gap) and result.rate == rate and result.speed == speed
  claim result.belt.is_idle()

  length = match motion {
    :crawl => area.width
    :roll => area.height
  }

  belt = Belt<Look>.new(rate.ticks(length), rate.ticks(gap))
  Lane { motion, area, rate, speed, belt }
}

// `now` is the number of the next field.
internal fn Lane.add(
  edit self,
  id: Int,
  take look: Look,
  trips: TripCount?,
  deadline: Int,
  now: Size,
) fails DoesNotFit {
  proved require not @belt.holds(id)

  (length, lead) = @measure(look.strip)
  if deadline < now { return }
  @belt.add(Message { id, length, lead, trips_left: trips, deadline, content: look })
}

internal fn Lane.correct(edit self, id: Int, take look: Look) fails NotInLine | DoesNotFit {
  index = @belt.index_of(id)
  (length, lead) = @measure(look.strip)
  @belt.correct(index, length, lead, look)
}

// Returns a strip's length along the lane, and that of its blank front.
fn Lane.measure(self, strip: Strip) -> (Length, Length) fails DoesNotFit {
  (length, lead, needed, available) = match @motion {
    :crawl => (strip.width, strip.blank_columns(), strip.height, @area.height)
    :roll => (strip.height, strip.blank_rows(), strip.width, @area.width)
  }

  if needed > available { fail DoesNotFit { needed, available } }
  (@rate.ticks(length), @rate.ticks(lead))
}

internal fn Lane.position(self, id: Int) -> Distance? {
  claim @is_position(id, result)

  prove every trip in @belt.trips { 0 <= trip.travelled <= @rate.ticks(farthest) }
  @rate.distance(try @belt.position(id))
}

internal fn Lane.withdraw(edit self, id: Int) { @belt.withdraw(id) }

internal fn Lane.clear(edit self) { @belt.clear() }

internal fn Lane.send_next(edit self, id: Int) fails NotInLine { @belt.send_next(id) }

internal fn Lane.pass_fields(edit self, first: Size, fields: u32) {
  proved require @belt.state().has_no_deadline_before(first)

  @belt.pass_fields(first, fields, @rate.ticks_per_field(@speed))
}

internal fn Lane.draw(self, edit field: Field) {
  require @area.is_within(field.width, field.frame_height)

  claim every row in 0..field.row_count() {
    every x in 0..field.width {
      field.pixel(x, row) == @pixel(@belt.trips, x, field.frame_row(row), (old field).pixel(x, row))
    }
  }

  columns = Span { start: @area.left, end: Int(@area.left) + @area.width }
  rows = Span { start: @area.top, end: Int(@area.top) + @area.height }
  for done, trip in @belt.trips {
    invariant every row in 0..field.row_count() {
      every x in 0..field.width {
        field.pixel(x, row)
          == @pixel(@belt.trips[..done], x, field.frame_row(row), (old field).pixel(x, row))
      }
    }

    look = trip.message.content
    at = @placement(look.strip, trip.travelled)
    field.paint(look.strip, look.color.pixel(), at, columns, rows)
  }
}

fn Lane.placement(self, strip: Strip, travelled: Ticks) -> Placement {
  require 0 <= travelled <= @rate.ticks(farthest), @motion is :crawl or strip.width <= @area.width

  claim every x: u16, y: u16, color: Pixel, under: Pixel {
    result.pixel(strip, color, x, y, under) == @strip_pixel(strip, color, travelled, x, y, under)
  }

  subpixels = @rate.subpixels(travelled)
  (x, y) = match @motion {
    :crawl => (@area.width - subpixels / 256, (@area.height - strip.height) / 2)
    :roll => (strip.align.offset(@area.width - strip.width), @area.height - subpixels / 256)
  }

  Placement { left: @area.left + x, top: @area.top + y, motion: @motion, phase: subpixels % 256 }
}

// The claims here and in crawl.stet are written in these terms.

// Of a width and a height, returns the one that lies along the motion.
internal spec fn along(motion: Motion, width: Int, height: Int) -> Int {
  if motion is :crawl { width } else { height }
}

internal spec fn fits(strip: Strip, motion: Motion, area: Area) -> Bool {
  if motion is :crawl { strip.height <= area.height } else { strip.width <= area.width }
}

// A message is as long as its strip, and its lead is the strip's blank front.
internal spec fn is_measured(
  message: Message<Look>,
  motion: Motion,
  area: Area,
  rate: FieldRate,
) -> Bool {
  strip = message.content.strip
  pixel = rate.ticks_per_pixel()
  fits(strip, motion, area)
    and message.length == along(motion, strip.width, strip.height) * pixel
    and message.lead == along(motion, strip.blank_columns(), strip.blank_rows()) * pixel
}

internal spec fn Lane.is_laid_out(self, motion: Motion, area: Area, gap: Int) -> Bool {
  @motion == motion and @area == area and @belt.gap == gap * @rate.ticks_per_pixel()
}

internal spec fn Lane.has_same_layout(self, before: Lane) -> Bool {
  @motion == before.motion and @area == before.area and @belt.gap == before.belt.gap
}

// The answer is the belt's position for the message, in pixels and with no rounding.
internal spec fn Lane.is_position(self, id: Int, answer: Distance?) -> Bool {
  ticks = @belt.position(id) else return answer is none
  answer is some(distance) and distance.equals(ticks, @rate.ticks_per_pixel())
}

// The fields from `first` up to `end` have gone by at the lane's speed, and it hasn't been edited.
internal spec fn Lane.is_after_fields(self, before: Lane, first: Int, end: Int) -> Bool {
  step = before.rate.ticks_per_field(before.speed)
  @belt.state().is_after_fields(before.belt.state(), first, end, step)
    and @has_same_layout(before)
    and @speed == before.speed
    and @belt.is_cleared == before.belt.is_cleared
}

// What those trips make of the frame's pixel at (x, y). They only reach the lane's own area.
internal spec fn Lane.pixel(self, trips: [Trip<Look>], x: Int, y: Int, under: Pixel) -> Pixel {
  claim if not @area.has(x, y) { result == under }
  claim if is_premultiplied(under) { is_premultiplied(result) }

  trip = trips.last() else return under
  if not @area.has(x, y) { return under }
  look = trip.message.content
  earlier = @pixel(trips[..trips.size - 1], x, y, under)
  @strip_pixel(look.strip, look.color.pixel(), trip.travelled, x, y, earlier)
}

// A strip's front is `travelled` from the right of a crawl or the bottom of a roll, rounded down to
// a 256th of a pixel.
spec fn Lane.strip_pixel(
  self,
  strip: Strip,
  color: Pixel,
  travelled: Int,
  x: Int,
  y: Int,
  under: Pixel,
) -> Pixel {
  steps = max(travelled, 0) * 256 / @rate.ticks_per_pixel()
  (near, far) = if @motion is :crawl {
    column = x - (@area.left + @area.width) + steps / 256
    row = y - @area.top - (@area.height - strip.height) / 2
    (strip.ink(column, row), strip.ink(column + 1, row))
  } else {
    column = x - @area.left - room_on_the_left(strip.align, @area.width - strip.width)
    row = y - (@area.top + @area.height) + steps / 256
    (strip.ink(column, row), strip.ink(column, row + 1))
  }

  pixels.painted(near, far, steps % 256, color, under)
}

// This doesn't call `Align.offset`, since it's what that is checked against.
spec fn room_on_the_left(align: Align, spare: Int) -> Int {
  match align {
    :left => 0
    :center => spare / 2
    :right => spare
  }
}

internal spec fn Area.has(self, x: Int, y: Int) -> Bool {
  0 <= x - @left < @width and 0 <= y - @top < @height
}
