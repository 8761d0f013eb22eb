// Compares the package, pixel for pixel, with a slow screen that works each one out from scratch.

import crawl { Align, Area, FieldRate, Font, Format, Glyph, MessageId, Motion, Screen, Speed }
import crawl { Parity, Status, Thousandths }

const format = Format { width: 9, height: 9, rate: FieldRate { fields: 7, seconds: 3 } }
const area = Area { left: 1, top: 2, width: 7, height: 6 }

// Distances are in these parts of a pixel.
const unit = 7000

// Each character is a single pixel, whose ink goes by its digit.
const texts: List<Text> = ["9", "0190", "00\n59", "", "307\n060\n902", "9\n0"]

fn ink_of(digit: u8) -> u8 { (digit - '0') * 28 }

fn digit_font() -> Font {
  var glyphs = Map<Char, Glyph>()
  for digit in "0123456789".bytes {
    glyphs[Char(digit)] = Glyph { width: 1, height: 1, coverage: [ink_of(digit)], advance: 1 }
  }

  Font.new(1, glyphs)
}

data Message { id: Int, lines: List<Text>, align: Align, repeats: Bool }

fn Message.width(self) -> Int { @lines[0].size }
fn Message.height(self) -> Int { @lines.size + 2 }

fn Message.sharp(self, x: Int, y: Int) -> Int {
  if 0 <= x < @width() and 0 <= y - 1 < @lines.size { ink_of(@lines[y - 1][x]) } else { 0 }
}

fn Message.soft(self, x: Int, y: Int) -> Int {
  (@sharp(x, y - 1) + 2 * @sharp(x, y) + @sharp(x, y + 1) + 2) / 4
}

// Nothing is ever forgotten: each trip keeps the odometer's reading from when it started.
data Model {
  motion: Motion,
  gap: Int,
  odometer: Int = 0,
  next_start: Int = 0,
  line: List<Message> = [],
  trips: List<(Message, Int)> = [],
}

fn Model.length(self, message: Message) -> Int {
  if @motion is :crawl { message.width() } else { message.height() }
}

fn Model.first_ink(self, message: Message) -> Int {
  var first = @length(message)
  for y in 0..message.height() {
    for x in 0..message.width() {
      if message.soft(x, y) > 0 {
        first = min(first, if @motion is :crawl { x } else { y })
      }
    }
  }

  first
}

fn Model.pass_field(edit self, speed: Speed) {
  @odometer += match speed {
    :per_field(pace) => pace.units * unit / 1000
    :per_second(pace) => pace.units * unit * 3 / 7 / 1000
  }

  while @line.size > 0 and @odometer > @next_start + @first_ink(@line[0]) * unit {
    message = @line.remove(0)
    @trips.push((message, @next_start))
    @next_start += (@length(message) + @gap) * unit
    if message.repeats { @line.push(message) }
  }
}

fn Model.position(self, id: Int) -> Int? {
  lane_length = if @motion is :crawl { area.width } else { area.height }
  for (message, start) in @trips {
    position = @odometer - start
    if message.id == id and position < (lane_length + @length(message)) * unit { return position }
  }

  none
}

fn Model.status(self, id: Int) -> Status {
  if @position(id) is not none { return :visible }
  if @line.any(message => message.id == id) { :waiting } else { :gone }
}

// The ink of different messages is simply added, so any two that touch show up as a difference.
fn Model.coverage(self, frame_x: Int, frame_y: Int) -> Int {
  (x, y) = (frame_x - area.left, frame_y - area.top)
  if not (0 <= x < area.width and 0 <= y < area.height) { return 0 }

  @trips.sum(((message, start)) => {
    whole = (@odometer - start) / unit
    part = (@odometer - start) % unit * 256 / unit
    (near, far) = if @motion is :crawl {
      (column, row) = (x - area.width + whole, y - (area.height - message.height()) / 2)
      (message.soft(column, row), message.soft(column + 1, row))
    } else {
      spare = area.width - message.width()
      (column, row) = (x - spare * Int(message.align) / 2, y - area.height + whole)
      (message.soft(column, row), message.soft(column, row + 1))
    }

    (near * (256 - part) + far * part + 128) / 256
  })
}

type Few = Int where 0 <= it < 6
type Slow = Int where 0 <= it <= 9000
type Step = add(Few, Align, Bool) | withdraw(Few) | set_speed(Bool, Slow) | skip(Few) | draw(Few)
type Steps = List<Step> where it.size <= 24

test "a screen agrees with the model" (motion: Motion, first: Parity, gap: Few, steps: Steps) {
  set_time_limit(120s)

  var screen = Screen.new(Format { ..format, first_field: first }), font = digit_font()
  var speed = Speed.per_second(3.1), ids = List<MessageId>(), fields = 0
  lane = screen.add_lane(motion, area, speed, gap + 1)
  var model = Model { motion, gap: gap + 1 }
  for step in steps {
    match step {
      :add(pick, align, repeats) => {
        lines = texts[pick].split('\n').map(line => Text(line))
        if model.line.is_empty() { model.next_start = max(model.next_start, model.odometer) }
        model.line.push(Message { id: ids.size, lines, align, repeats })
        ids.push(screen.add(lane, font.prepare(texts[pick], align), repeats: repeats))
      }
      :withdraw(id) => if id < ids.size {
        screen.withdraw(ids[id])
        if model.line.first()?.id == id { model.next_start = max(model.next_start, model.odometer) }
        model.line.retain(message => message.id != id)
      }
      :set_speed(is_per_field, units) => {
        pace = Thousandths.units(units)
        speed = if is_per_field { :per_field(pace) } else { :per_second(pace) }
        screen.set_speed(lane, speed)
      }
      :skip(count) => {
        screen.skip_fields(u32(count))
        for _ in 0..count { model.pass_field(speed) }
        fields += count
      }
      :draw(count) => for _ in 0..=count {
        model.pass_field(speed)
        expect_field(edit screen, model, if fields % 2 == 0 { first } else { other(first) })
        fields += 1
      }
    }

    expect screen.fields_elapsed == fields
    for id, message in ids {
      expect screen.status(message) == model.status(id)
      expect model.position(id) == screen.position(message).map(position => {
        position.pixels * unit + position.numerator * unit / position.denominator
      })
    }
  }
}

fn other(parity: Parity) -> Parity {
  if parity is :top { :bottom } else { :top }
}

fn expect_field(edit screen: Screen, model: Model, parity: Parity) {
  other_before = copy screen.field(other(parity)).pixels
  expect screen.draw_field() == parity
  expect screen.field(other(parity)).pixels == other_before

  // White over solid black gives a gray that equals the coverage.
  black: u32 = 0xff00_0000
  var frame = List.filled(81, black)
  screen.field(parity).mix_over(edit frame)
  expect frame == List.filled_by(81, at => {
    (x, y) = (at % 9, at / 9)
    is_own_row = (y % 2 == 0) == (parity is :top)
    if is_own_row { black + u32(model.coverage(x, y)) * 0x01_0101 } else { black }
  })
}
