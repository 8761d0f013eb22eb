// Draws scrolling headlines and rolling credits into the alternating fields of an interlaced
// screen.
//
// Make a Font from your glyphs, and a Screen with a lane for each crawl or roll. Add the font's
// strips to the lanes, and call `draw_frame` for each frame that goes on the air, or `draw_field`
// for each field.

pub module

// A panic takes the graphics off the air, so each index and sum in the package has to be proved.
must only panic explicitly

part proofs/frames

import ./belt
import ./field
import ./font
import ./lane { Lane, Look }
import ./motion { no_deadline }
import ./pixels
import ./strip

pub type Align = strip.Align
pub type Area = lane.Area
pub type Color = pixels.Color
pub type Dimension = field.Dimension
pub type Distance = motion.Distance
pub type DoesNotFit = lane.DoesNotFit
pub type Field = field.Field
pub type FieldRate = motion.FieldRate
pub type Font = font.Font
pub type FontError = font.FontError
pub type FontLimits = font.FontLimits
pub type Glyph = font.Glyph
pub type Motion = field.Motion
pub type NotInLine = belt.NotInLine
pub type Pace = motion.Pace
pub type Parity = field.Parity
pub type Pixel = pixels.Pixel
pub type RateTerm = motion.RateTerm
pub type Speed = motion.Speed
pub type Strip = strip.Strip
pub type TextError = font.TextError
pub type Thousandths = motion.Thousandths
pub type TripCount = belt.TripCount

// The width and height are those of a whole frame.
pub data Format { width: Dimension, height: Dimension, rate: FieldRate, first_field: Parity = :top }

const rate_50 = FieldRate { fields: 50 }
const rate_59_94 = FieldRate { fields: 60_000, seconds: 1001 }

pub const hd_1080i50: Format = Format { width: 1920, height: 1080, rate: rate_50 }
pub const hd_1080i59_94: Format = Format { width: 1920, height: 1080, rate: rate_59_94 }
pub const sd_576i50: Format = Format { width: 720, height: 576, rate: rate_50 }

pub const sd_480i59_94: Format = Format {
  width: 720,
  height: 480,
  rate: rate_59_94,
  first_field: :bottom,
}

// Use an id only with the screen that it came from.
pub type LaneId { index: Size }
pub type MessageId { lane: Size, serial: Int }

LaneId is Equal
MessageId is Equal

// A lane's area reaches past the edge of the frame.
pub data OffScreen {}

OffScreen is Shown {
  fn text(self) -> Text { "the lane's area reaches past the edge of the screen" }
}

pub type Screen {
  pub readonly format: Format,
  // How many fields have gone by, which is also the number of the next one.
  pub readonly fields_elapsed: Size = 0,
  top: Field,
  bottom: Field,
  lanes: List<Lane> = [],
  messages_added: Int = 0,
}
  claim @top.parity == :top and @bottom.parity == :bottom
  claim @top.width == @format.width and @top.frame_height == @format.height
  claim @bottom.width == @format.width and @bottom.frame_height == @format.height
  claim every each in @lanes { each.rate == @format.rate }
  claim every each in @lanes { each.area.is_within(@format.width, @format.height) }
  claim every each in @lanes {
    every serial: Int {
      if each.belt.holds(serial) { serial < @messages_added }
    }
  }
  // No message is still in line after its deadline.
  claim every each in @lanes { each.belt.state().has_no_deadline_before(@fields_elapsed) }
  // A message that's gone never comes back.
  claim every pub method {
    every message: MessageId {
      if (old self).is_gone(message) { @is_gone(message) }
    }
  }
  // One that has left the line, as all do in a clear, never rejoins it or starts another trip.
  claim every pub method {
    every message: MessageId {
      if (old self).has_left_line(message) {
        @has_left_line(message) and @has_no_new_trip(old self, message)
      }
    }
  }
  // A lane that's been cleared stays ready for a fresh start, until a message is added.
  claim every pub method except [add, clear] {
    every i, earlier in old @lanes { @lanes.get(i)?.belt.is_cleared == earlier.belt.is_cleared }
  }
  // A lane keeps its direction, its area and its gap, and only `set_speed` changes its speed.
  claim every pub method {
    @format == old @format
      and @lanes.size >= old @lanes.size
      and every i, earlier in old @lanes { @lanes[i].has_same_layout(earlier) }
  }
  claim every pub method except [set_speed] {
    every i, earlier in old @lanes { @lanes.get(i)?.speed == earlier.speed }
  }
  // No other call changes which field is next, or a field that's waiting to be mixed.
  claim every pub method except [draw_field, draw_frame, skip_fields] {
    @fields_elapsed == old @fields_elapsed
  }
  // Nor does one move, change or remove a copy that's on the screen.
  claim every pub method except [draw_field, draw_frame, skip_fields] { @has_same_trips(old self) }
  claim every pub method except [draw_field, draw_frame] {
    identical(@top, old @top) and identical(@bottom, old @bottom)
  }

pub fn Screen.new(format: Format) -> Screen {
  claim result.format == format and result.lanes.size == 0 and result.fields_elapsed == 0

  top = Field.new(:top, format.width, format.height)
  bottom = Field.new(:bottom, format.width, format.height)
  Screen { format, top, bottom }
}

// Adds a crawl or a roll, with `gap` pixels between its messages. Where lanes overlap, the later
// one is drawn on top.
pub fn Screen.add_lane(
  edit self,
  direction: Motion,
  area: Area,
  speed: Speed,
  gap: Dimension = 32,
) -> LaneId fails OffScreen {
  claim fails == (area.left + area.width > @format.width or area.top + area.height > @format.height)
  claim if fails {
    identical(self, old self)
  } else {
    result.index == old @lanes.size
      and @lanes.size == result.index + 1
      and @changes_only(result.index, old self)
      and @lanes[result.index].is_laid_out(direction, area, gap)
      and @lanes[result.index].speed == speed
      and @lanes[result.index].belt.is_idle()
  }

  if not area.is_within(@format.width, @format.height) { fail OffScreen {} }

  @lanes.push(Lane.new(direction, area, @format.rate, speed, gap))
  LaneId { index: @lanes.size - 1 }
}

fn Screen.lane(self, index: Size) -> edit Lane {
  @lanes.get(index) else panic("an id is only used with the screen that it came from")
}

// Puts a message at the back of a lane's line. One that repeats rejoins the line each time that it
// enters. If you give a number of `trips`, it does so until it has started that many, whatever
// `repeats` says.
//
// A `deadline` is the last field in which it may start a trip, counting as `fields_elapsed` does.
// Once that field has gone by, it's as if you had withdrawn the message.
pub fn Screen.add(
  edit self,
  to: LaneId,
  take text: Frozen<Strip>,
  color: Color = pixels.white,
  repeats: Bool = false,
  trips: TripCount? = none,
  deadline: Int? = none,
) -> MessageId fails DoesNotFit {
  spec is_late = deadline is some(field) and field < old @fields_elapsed
  claim if succeeds {
    @status(result) == if is_late { :gone } else { :waiting }
  }

  claim (old @lanes).get(to.index) is some(target)
    and succeeds == lane.fits(old text, target.motion, target.area)
  claim if fails {
    identical(self, old self)
  } else if is_late {
    @is_gone(result) and identical(@lanes, old @lanes)
  } else {
    result.lane == to.index
      and @changes_only(to.index, old self)
      and @lanes[to.index].belt.has_added((old @lanes)[to.index].belt)
      and @lanes[to.index].belt.waiting.last() is some(added)
      and added.id == result.serial
      and added.trips_left == if trips is none and not repeats { 1 } else { trips }
      and added.deadline == (deadline else no_deadline)
      and not added.is_sent_next
      and identical(added.content.strip, old text)
      and added.content.color == color
  }

  serial = @messages_added
  look = Look { strip: text, color }
  limit = if repeats { trips } else { trips else 1 }
  now = @fields_elapsed
  @lane(to.index).add(serial, look, limit, deadline else no_deadline, now)
  @messages_added += 1
  MessageId { lane: to.index, serial }
}

// A message is visible from the first field in which its ink has passed the lane's edge, until its
// tail has left.
pub type Status = waiting | visible | gone

pub fn Screen.status(self, message: MessageId) -> Status {
  claim @lanes.get(message.lane) is some(its)
    and (result is :visible) == its.belt.is_visible(message.serial)
    and (result is :gone) != its.belt.holds(message.serial)

  its_belt = @lane(message.lane).belt
  if its_belt.position(message.serial) is not none { return :visible }
  if its_belt.is_waiting(message.serial) { :waiting } else { :gone }
}

// Returns how far a visible message's front has travelled from the edge where it entered. If it
// repeats, that's for the oldest copy on the screen.
pub fn Screen.position(self, message: MessageId) -> Distance? {
  claim @lanes.get(message.lane) is some(its) and its.is_position(message.serial, result)

  @lane(message.lane).position(message.serial)
}

// A message is in line while it has a trip still to start, even if a copy is on the screen.
// `trips_left` counts those trips, and is none if it has no limit. To give that to `add`, pass
// `repeats: true` too, or none will mean one trip.
pub data InLine { message: MessageId, trips_left: TripCount? }

// Returns a lane's messages that are in line, from first to last.
pub fn Screen.order(self, of: LaneId) -> List<InLine> {
  claim @lanes.get(of.index) is some(its)
    and result.size == its.belt.waiting.size
    and every index, entry in result {
      message = its.belt.waiting[index]
      entry.message == MessageId { lane: of.index, serial: message.id }
        and entry.trips_left == message.trips_left
    }

  @lane(of.index).belt.waiting.map(each => InLine {
    message: MessageId { lane: of.index, serial: each.id },
    trips_left: each.trips_left,
  })
}

// A message that's visible finishes its trip, and doesn't repeat. One that's waiting never appears.
pub fn Screen.withdraw(edit self, message: MessageId) {
  claim @status(message) != :waiting
  claim if (old self).status(message) == :waiting { @is_gone(message) }
  claim @changes_only(message.lane, old self)
  claim @lanes.get(message.lane) is some(its)
    and its.belt.state().has_dropped((old @lanes)[message.lane].belt.state(), message.serial)

  @lane(message.lane).withdraw(message.serial)
}

// Withdraws all of a lane's messages, and returns those that were in line, as `order` would. Copies
// that are on the screen finish their trips. The next message to be added starts from the edge,
// unless it has to stay the gap behind one of those.
pub fn Screen.clear(edit self, of: LaneId) -> List<InLine> {
  claim result == (old self).order(of) and @order(of).size == 0
  claim @changes_only(of.index, old self)
  claim @lanes.get(of.index) is some(its) and its.belt.has_cleared((old @lanes)[of.index].belt)
  claim every message: MessageId {
    if message.lane == of.index and message.serial < @messages_added {
      @has_left_line(message)
        and (@is_gone(message) or (old @lanes)[of.index].belt.is_visible(message.serial))
    }
  }

  cleared = @order(of)
  @lane(of.index).clear()
  cleared
}

// Moves a message ahead of all the others in line, except those that were sent next before it and
// haven't started that trip. It lasts for one trip, and sending it again meanwhile changes nothing.
pub fn Screen.send_next(edit self, message: MessageId) fails NotInLine {
  claim @changes_only(message.lane, old self)
  claim fails == not (old self).is_in_line(message)
  claim if fails {
    identical(self, old self)
  } else {
    @lanes.get(message.lane) is some(its)
      and its.belt.state().has_sent_next((old @lanes)[message.lane].belt.state(), message.serial)
  }

  @lane(message.lane).send_next(message.serial)
}

// Gives a message that's in line a new strip and color, and changes nothing else about it. Copies
// that are on the screen finish as they were.
pub fn Screen.correct(edit self, message: MessageId, take text: Frozen<Strip>, color: Color)
    fails NotInLine | DoesNotFit {
  claim @changes_only(message.lane, old self)
  claim if not (old self).is_in_line(message) {
    fails NotInLine
  } else if @lanes.get(message.lane) is some(its) and lane.fits(old text, its.motion, its.area) {
    succeeds
  } else {
    fails DoesNotFit
  }

  claim if fails {
    identical(self, old self)
  } else {
    @lanes.get(message.lane) is some(its) and any index, each in its.belt.waiting.items() {
      each.id == message.serial
        and identical(each.content.strip, old text)
        and each.content.color == color
        and its.belt.state().has_corrected((old @lanes)[message.lane].belt.state(), index)
    }
  }

  @lane(message.lane).correct(message.serial, Look { strip: text, color })
}

// The lane carries on from exactly where it is. A speed of 0 holds it still.
pub fn Screen.set_speed(edit self, of: LaneId, speed: Speed) {
  claim @changes_only(of.index, old self)
  claim @lanes.get(of.index) is some(its)
    and its.speed == speed
    and identical(its.belt, (old @lanes)[of.index].belt)

  @lane(of.index).speed = speed
}

// Lets fields go by without drawing them, as when the caller has fallen behind the screen.
pub fn Screen.skip_fields(edit self, count: u32) {
  claim never panics except [ran_out_of_fields]
  claim terminates
  claim @is_after_fields(old self, count)

  first = @fields_elapsed
  @fields_elapsed = Size.of(first + count) else ran_out_of_fields()
  for edit each in @lanes { each.pass_fields(first, count) }
}

// At 60 fields a second, that takes 38 million years.
fn ran_out_of_fields() -> never { panic("a screen can't count more than 2^56 fields") }

pub fn Screen.next_parity(self) -> Parity {
  claim (result == @format.first_field) == (@fields_elapsed % 2 == 0)

  if (@fields_elapsed + @format.first_field.first_row) % 2 == 0 { :top } else { :bottom }
}

// Moves everything on by one field's time, draws that field, and says which of the two it was.
pub fn Screen.draw_field(edit self) -> Parity {
  claim never panics except [ran_out_of_fields]
  claim terminates
  claim @is_after_fields(old self, 1)
  claim result == (old self).next_parity() and @next_parity() != result
  claim if result is :top { identical(@bottom, old @bottom) } else { identical(@top, old @top) }
  claim shows(if result is :top { @top } else { @bottom }, @lanes)

  parity = @next_parity()
  @skip_fields(1)

  edit target = match parity {
    :top => @top
    :bottom => @bottom
  }

  target.clear()
  for done, each in @lanes {
    invariant shows(target, @lanes[..done])

    each.draw(edit target)
  }

  parity
}

// Draws the two fields of a frame, and lays them over that frame of video. If the next field is the
// second of its frame, as it can be after a skip, that one goes by undrawn first.
pub fn Screen.draw_frame(edit self, edit frame: [Pixel]) {
  require frame.size == @format.width * @format.height

  claim never panics except [ran_out_of_fields]
  claim terminates
  claim @is_after_fields(old self, 2 + old @fields_elapsed % 2)
  claim @holds_a_frame(old self)
  claim @top.is_mixed_over(old frame, frame) and @bottom.is_mixed_over(old frame, frame)

  if @next_parity() != @format.first_field { @skip_fields(1) }
  proof no_field_changes_nothing(old self)

  spec at_start = self
  first = @draw_field()
  proof one_field_later(old self, at_start, self)
  @field(first).mix_over(edit frame)

  spec (halfway, half_mixed) = (self, frame)
  second = @draw_field()
  proof one_field_later(old self, halfway, self)
  @field(second).mix_over(edit frame)
  proof field.mixing_keeps_both(@field(first), @field(second), old frame, half_mixed, frame)
}

// Returns the top or the bottom field, as it was last drawn.
pub fn Screen.field(self, parity: Parity) -> read Field {
  claim result.parity == parity
  claim identical(result, if parity is :top { @top } else { @bottom })

  match parity {
    :top => @top
    :bottom => @bottom
  }
}

// The claims above are written in these terms.

// The message was added once, and is now neither visible nor waiting.
spec fn Screen.is_gone(self, message: MessageId) -> Bool {
  message.lane < @lanes.size
    and message.serial < @messages_added
    and not @lanes[message.lane].belt.holds(message.serial)
}

spec fn Screen.is_in_line(self, message: MessageId) -> Bool {
  @lanes.get(message.lane) is some(its) and its.belt.state().is_waiting(message.serial)
}

// The message was added once, and has no trip still to start.
spec fn Screen.has_left_line(self, message: MessageId) -> Bool {
  message.lane < @lanes.size and message.serial < @messages_added and not @is_in_line(message)
}

// Each of the message's copies was on the screen before, and has only moved on at its lane's speed.
spec fn Screen.has_no_new_trip(self, before: Screen, message: MessageId) -> Bool {
  its = @lanes.get(message.lane) else return false
  was = before.lanes.get(message.lane) else return false
  distance = was.rate.ticks_per_field(was.speed) * (@fields_elapsed - before.fields_elapsed)
  every trip in its.belt.trips {
    trip.message.id != message.serial or was.belt.state().has_under_way(trip, distance)
  }
}

spec fn Screen.has_same_trips(self, before: Screen) -> Bool {
  @lanes.size >= before.lanes.size
    and every i, earlier in before.lanes { identical(@lanes[i].belt.trips, earlier.belt.trips) }
}

spec fn Screen.changes_only(self, index: Int, before: Screen) -> Bool {
  @lanes.size >= before.lanes.size
    and every i, earlier in before.lanes { i == index or identical(@lanes[i], earlier) }
}

// That many fields have gone by, drawn or skipped, and no lane or message has been added.
internal spec fn Screen.is_after_fields(self, before: Screen, fields: Int) -> Bool {
  @fields_elapsed == before.fields_elapsed + fields
    and @format == before.format
    and @messages_added == before.messages_added
    and @lanes.size == before.lanes.size
    and every i, earlier in before.lanes {
      @lanes[i].is_after_fields(earlier, before.fields_elapsed, @fields_elapsed)
    }
}

// The field that's played second shows the screen as it is now, and the one that's played first
// shows it a field earlier.
spec fn Screen.holds_a_frame(self, before: Screen) -> Bool {
  (first, second) = if @format.first_field is :top { (@top, @bottom) } else { (@bottom, @top) }
  fields = @fields_elapsed - before.fields_elapsed
  shows(second, @lanes) and any earlier: Screen {
    shows(first, earlier.lanes) and earlier.is_after_fields(before, fields - 1)
  }
}

// Each pixel is what the lanes' visible messages make of a clear one, with later lanes on top.
spec fn shows(drawn: Field, lanes: [Lane]) -> Bool {
  every row in 0..drawn.row_count() {
    every x in 0..drawn.width {
      drawn.pixel(x, row) == picture(lanes, x, drawn.frame_row(row))
    }
  }
}

spec fn picture(lanes: [Lane], x: Int, y: Int) -> Pixel {
  // Nothing covers the video, except in a lane that has a visible message.
  claim result == 0 or any each in lanes { each.area.has(x, y) and each.belt.trips.size > 0 }

  // No channel is above the key, so mixing can't carry one channel into another.
  claim pixels.is_premultiplied(result)

  last = lanes.last() else return 0
  last.pixel(last.belt.trips, x, y, picture(lanes[..lanes.size - 1], x, y))
}

// proved.stet follows a message from one call to the next with these.
internal spec fn Screen.lane_of(self, id: MessageId) -> Lane? { @lanes.get(id.lane) }
internal spec fn MessageId.has_serial(self, serial: Int) -> Bool { @serial == serial }

internal spec fn Screen.has_same_messages(self, other: Screen) -> Bool {
  @fields_elapsed == other.fields_elapsed
    and @lanes.size == other.lanes.size
    and every i, its in @lanes {
      identical(its.belt.state(), other.lanes[i].belt.state())
        and its.belt.is_cleared == other.lanes[i].belt.is_cleared
    }
}
