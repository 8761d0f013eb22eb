// A slow screen that works out each pixel from scratch. It uses the package's plain data types, and
// none of its code.

import crawl { Align, Area, Color, Distance, Format, Glyph, Motion, Parity, Pixel, Speed, Status }

// Sharp text, with a blank row above and below it.
pub type Picture { width: Int, height: Int, ink: List<Int> }

pub data NoGlyph {}

pub fn typeset(glyphs: Map<Char, Glyph>, line_height: Int, text: Str, align: Align) -> Picture {
  var lines =
    text.lines().map(line => line.char_list().map(char => glyphs.get(char) else fail NoGlyph {}))
  if lines.is_empty() { lines.push([]) }

  // Lines are aligned by their advances alone. The strip then takes in those and every picture.
  longest = lines.map(line => pen(line)).max() else 0
  indents = lines.map(line => (longest - pen(line)) * halves(align) / 2)
  var edges = List<Int>()
  for number, line in lines { edges.append(edges_of(line).map(x => indents[number] + x)) }
  edges.sort()

  (width, height) = (edges[edges.size - 1] - edges[0], lines.size * line_height + 2)
  var ink = List.filled(width * height, 0)
  for number, line in lines {
    for index, glyph in line {
      for at, coverage in glyph.coverage {
        x = indents[number] - edges[0] + pen(line[..index]) + glyph.left + at % glyph.width
        y = 1 + number * line_height + glyph.top + at / glyph.width
        ink[y * width + x] += coverage
      }
    }
  }

  Picture { width, height, ink }
}

// How many halves of the spare room are on the left.
table halves(align: Align) -> Int {
  :left   => 0
  :center => 1
  :right  => 2
}

fn pen(glyphs: [Glyph]) -> Int { glyphs.sum(glyph => Int(glyph.advance)) }

// Returns the columns where a line's advances and its pictures start and end, from the pen's first
// position.
fn edges_of(line: [Glyph]) -> List<Int> {
  var edges: List<Int> = [0, pen(line)]
  for index, glyph in line {
    left = pen(line[..index]) + glyph.left
    edges.extend([left, left + glyph.width])
  }

  edges
}

fn Picture.sharp(self, x: Int, y: Int) -> Int {
  if 0 <= x < @width and 0 <= y < @height { min(@ink[y * @width + x], 255) } else { 0 }
}

fn Picture.soft(self, x: Int, y: Int) -> Int {
  (@sharp(x, y - 1) + 2 * @sharp(x, y) + @sharp(x, y + 1) + 2) / 4
}

// `trips` is how many it may make in all, or none if it has no limit.
pub data Message {
  id: Int,
  picture: Frozen<Picture>,
  align: Align,
  color: Color,
  trips: Int?,
  deadline: Int?,
}

// Nothing is ever forgotten: each trip keeps the odometer's reading from when it started.
type Lane {
  motion: Motion,
  area: Area,
  speed: Speed,
  gap: Int,
  // Distances are in these parts of a pixel.
  unit: Int,
  odometer: Int = 0,
  next_start: Int = 0,
  line: List<Message> = [],
  // The ids that have been sent next, and haven't started that trip.
  sent_next: List<Int> = [],
  trips: List<(Message, Int)> = [],
  // Nothing has joined the line since the lane was cleared.
  is_fresh: Bool = false,
}

fn Lane.along(self, x: Int, y: Int) -> Int {
  if @motion is :crawl { x } else { y }
}

fn Lane.length(self, message: Message) -> Int {
  @along(message.picture.width, message.picture.height)
}

fn Lane.fits(self, picture: Picture) -> Bool {
  @along(picture.height, picture.width) <= @along(@area.height, @area.width)
}

fn Lane.first_ink(self, message: Message) -> Int {
  picture = message.picture
  for step in 0..@length(message) {
    for across in 0..@along(picture.height, picture.width) {
      if picture.soft(@along(step, across), @along(across, step)) > 0 { return step }
    }
  }

  @length(message)
}

fn Lane.pass_field(edit self, format: Format) {
  @odometer += match @speed {
    :per_field(pace) => pace.units * @unit / 1000
    :per_second(pace) => pace.units * @unit * format.rate.seconds / format.rate.fields / 1000
  }

  while @line.size > 0 and @odometer > @next_start + @first_ink(@line[0]) * @unit {
    message = @line.remove(0)
    @sent_next.retain(id => id != message.id)
    @trips.push((message, @next_start))
    @next_start += (@length(message) + @gap) * @unit
    if @trips_left(message) != 0 { @line.push(message) }
  }
}

fn Lane.trips_left(self, message: Message) -> Int? {
  (try message.trips) - @trips.count(((started, _)) => started.id == message.id)
}

// Returns the messages that are in the lane, oldest first, with their positions.
fn Lane.visible(self) -> List<(Message, Int)> {
  side = @along(@area.width, @area.height)
  @trips
    .map(((message, start)) => (message, @odometer - start))
    .filter(((message, position)) => position < (side + @length(message)) * @unit)
}

// Returns how much of a message's ink is on a pixel, which is counted from the lane's corner.
fn Lane.coverage(self, message: Message, position: Int, x: Int, y: Int) -> Int {
  picture = message.picture
  (whole, part) = (position / @unit, position % @unit * 256 / @unit)
  (near, far) = if @motion is :crawl {
    (column, row) = (x - @area.width + whole, y - (@area.height - picture.height) / 2)
    (picture.soft(column, row), picture.soft(column + 1, row))
  } else {
    spare = @area.width - picture.width
    (column, row) = (x - spare * halves(message.align) / 2, y - @area.height + whole)
    (picture.soft(column, row), picture.soft(column, row + 1))
  }

  (near * (256 - part) + far * part + 128) / 256
}

fn scaled(channel: Int, amount: Int) -> Int { (channel * amount + 127) / 255 }

fn tinted(color: Color, coverage: Int) -> Pixel {
  var pixel = 0
  for channel in [255, color.red, color.green, color.blue] {
    pixel = pixel * 256 + scaled(scaled(channel, color.alpha), coverage)
  }

  u32(pixel)
}

pub fn over(top: Pixel, bottom: Pixel) -> Pixel {
  var pixel = 0
  for shift in [24, 16, 8, 0] {
    showing = scaled((bottom >> shift) & 255, 255 - Int(top >> 24))
    pixel = pixel * 256 + u8(showing + ((top >> shift) & 255))
  }

  u32(pixel)
}

pub type Model { format: Format, lanes: List<Lane> = [], pub readonly fields: Int = 0 }

pub fn Model.new(format: Format) -> Model { Model { format } }

pub fn Model.add_lane(edit self, motion: Motion, area: Area, speed: Speed, gap: Int) {
  @lanes.push(Lane { motion, area, speed, gap, unit: @format.rate.fields * 1000 })
}

// Returns false if the message doesn't fit across the lane.
pub fn Model.add(edit self, to: Int, take message: Message) -> Bool {
  edit lane = @lanes[to]
  if not lane.fits(message.picture) { return false }

  if message.deadline is some(field) and field < @fields { return true }

  // In a lane that was cleared, there's nothing to wait for but what can still be seen.
  if lane.is_fresh {
    lane.next_start = lane.odometer
    for (ahead, position) in lane.visible() {
      room = (lane.length(ahead) + lane.gap) * lane.unit
      lane.next_start = max(lane.next_start, lane.odometer - position + room)
    }
  }

  if lane.line.is_empty() { lane.next_start = max(lane.next_start, lane.odometer) }
  lane.line.push(message)
  lane.is_fresh = false
  true
}

fn Model.withdraw_stale(edit self) {
  for message in @lanes.flat_map(lane => lane.line) {
    if message.deadline is some(field) and field < @fields { @withdraw(message.id) }
  }
}

pub fn Model.withdraw(edit self, id: Int) {
  for edit lane in @lanes {
    if lane.line.first()?.id == id { lane.next_start = max(lane.next_start, lane.odometer) }
    lane.line.retain(message => message.id != id)
  }
}

// Returns the order as it was.
pub fn Model.clear(edit self, of: Int) -> List<(Int, Int?)> {
  order = @order(of)
  for (id, _) in order { @withdraw(id) }
  @lanes[of].is_fresh = true
  order
}

// Returns false if the message isn't in line.
pub fn Model.send_next(edit self, id: Int) -> Bool {
  edit lane =
    @lanes.first_where(lane => lane.line.any(message => message.id == id)) else return false
  first = lane.line[0].id
  lane.sent_next.push_unique(id)
  urgent = lane.sent_next
  lane.line.sort_by(message => urgent.find(message.id) else urgent.size)
  if lane.line[0].id != first { lane.next_start = max(lane.next_start, lane.odometer) }
  true
}

pub type Answer = accepted | not_in_line | does_not_fit

pub fn Model.correct(
  edit self,
  id: Int,
  picture: Frozen<Picture>,
  align: Align,
  color: Color,
) -> Answer {
  for edit lane in @lanes {
    at = lane.line.find_where(message => message.id == id) else continue
    if not lane.fits(picture) { return :does_not_fit }

    lane.line[at] = Message { ..lane.line[at], picture, align, color }
    overshoot = lane.odometer - lane.next_start - lane.first_ink(lane.line[0]) * lane.unit
    if overshoot > 0 { lane.next_start += overshoot }
    return :accepted
  }

  :not_in_line
}

pub fn Model.set_speed(edit self, of: Int, speed: Speed) { @lanes[of].speed = speed }

// Returns the parity of the field that went by.
pub fn Model.pass_field(edit self) -> Parity {
  for edit lane in @lanes { lane.pass_field(@format) }
  @fields += 1
  @withdraw_stale()
  if (@fields % 2 == 1) == (@format.first_field is :top) { :top } else { :bottom }
}

pub fn Model.position(self, id: Int) -> Distance? {
  for lane in @lanes {
    for (message, position) in lane.visible() {
      if message.id != id { continue }
      common = position.gcd(lane.unit)
      (numerator, denominator) = (position % lane.unit / common, lane.unit / common)
      return Distance { pixels: position / lane.unit, numerator, denominator }
    }
  }

  none
}

pub fn Model.status(self, id: Int) -> Status {
  if @position(id) is not none { return :visible }
  if @lanes.any(lane => lane.line.any(message => message.id == id)) { :waiting } else { :gone }
}

// Returns the ids that are in a lane's line, and how many trips each has left.
pub fn Model.order(self, of: Int) -> List<(Int, Int?)> {
  lane = @lanes[of]
  lane.line.map(message => (message.id, lane.trips_left(message)))
}

// Returns the graphics for one row of the frame. Within a lane, the ink of different messages is
// simply added, so any two that touch show up as a difference.
pub fn Model.row(self, y: Int) -> List<Pixel> {
  var row = List.filled(@format.width, Pixel(0))
  for lane in @lanes {
    if not 0 <= y - lane.area.top < lane.area.height { continue }
    visible = lane.visible()
    for x in 0..lane.area.width {
      ink = visible.sum(((message, position)) => {
        tinted(message.color, lane.coverage(message, position, x, y - lane.area.top))
      })

      row[lane.area.left + x] = over(u32(ink), row[lane.area.left + x])
    }
  }

  row
}
