// A harness for tests of one lane's running order. A test that makes a Show runs four times: in a
// crawl and in a roll, and with its fields drawn and skipped.

import crawl { Area, Color, Font, Format, Glyph, LaneId, MessageId, Motion, Screen, Status, Strip }
import crawl { Dimension, InLine, TripCount }

const white = Color { red: 255, green: 255, blue: 255 }
const red = Color { red: 255, green: 0, blue: 0 }

pub const whole = Area { left: 0, top: 0, width: 100, height: 100 }

// One lane that's 100 pixels long, at 10 pixels a field. Messages are named by letters.
pub type Show {
  pub screen: Screen,
  pub lane: LaneId,
  pub motion: Motion,
  draws: Bool,
  pub ids: Map<Char, MessageId> = Map(),
}

pub fn Show.new(gap: Dimension = 10) -> Show {
  var screen = Screen.new(Format { ..crawl.sd_576i50, width: 100, height: 100 })
  motion = each(Motion.all)
  lane = screen.add_lane(motion, whole, :per_field(10), gap)
  Show { screen, lane, motion, draws: each(true, false) }
}

// Returns a strip that's solid, apart from its blank front. `across` is its size across the lane.
pub fn Show.strip(self, length: Int = 40, blank: Int = 0, across: Int = 6) -> Frozen<Strip> {
  // Softening adds a row above the glyph and a row below it.
  (width, height, left, top) = match @motion {
    :crawl => (length - blank, across - 2, blank, 0)
    :roll => (across, length - blank - 2, 0, blank)
  }

  glyph = Glyph {
    width: u16(width),
    height: u16(height),
    coverage: List.filled(width * height, u8(255)),
    advance: u16(left + width),
    left: i16(left),
    top: u16(top),
  }

  var font = Font.new(u16(top + height), Map.of_pairs([('#', glyph)]))
  font.prepare("#")
}

pub fn Show.add(
  edit self,
  names: Str,
  repeats: Bool = false,
  length: Int = 40,
  blank: Int = 0,
  trips: TripCount? = none,
  deadline: Int? = none,
) {
  for name in names.chars {
    @ids[name] = @screen.add(@lane, @strip(length, blank), white, repeats, trips, deadline)
  }
}

pub fn Show.send_next(edit self, names: Str) {
  for name in names.chars { @screen.send_next(@ids[name]) }
}

pub fn Show.correct(edit self, name: Char, length: Int = 40, blank: Int = 0, across: Int = 6) {
  @screen.correct(@ids[name], @strip(length, blank, across), red)
}

// Goes on until that many fields have gone by since the screen's start.
pub fn Show.after(edit self, fields: Int) {
  count = fields - @screen.fields_elapsed
  if not @draws { return @screen.skip_fields(u32(count)) }
  for _ in 0..count { _ = @screen.draw_field() }
}

pub fn Show.order(self) -> Text { @names(@screen.order(@lane)) }

pub fn Show.clear(edit self) -> Text {
  cleared = @screen.clear(@lane)
  @names(cleared)
}

// Returns the messages' names, each with its trips left, or a star if it has no limit.
pub fn Show.names(self, entries: [InLine]) -> Text {
  var words = List<Text>()
  for entry in entries {
    trips = if entry.trips_left is some(count) { "{count}" } else { "*" }
    for name, id in @ids {
      if id == entry.message { words.push("{name}{trips}") }
    }
  }

  words.join(" ")
}

pub fn Show.status(self, name: Char) -> Status { @screen.status(@ids[name]) }

pub fn Show.are_gone(self, names: Str) -> Bool { names.chars.all(name => @status(name) == :gone) }

// Returns the position of a message's oldest copy, in pixels.
pub fn Show.at(self, name: Char) -> Int? {
  distance = try @screen.position(@ids[name])
  expect distance.numerator == 0
  distance.pixels
}

// Returns each copy that's on the screen, oldest first: its color, and how far its front and its
// tail are from the edge. Those are cut to the lane's 0 to 100.
pub fn Show.picture(self) -> List<Text> {
  // Two more fields are drawn with the lane held still, so that a roll has all of its rows.
  var screen = copy @screen, frame = List.filled(100 * 100, crawl.Pixel(0))
  screen.set_speed(@lane, :per_field(0))
  for _ in 0..2 {
    parity = screen.draw_field()
    screen.field(parity).mix_over(edit frame)
  }

  var runs = List<Text>(), position = 100
  middle = List.filled_by(100, i => frame[if @motion is :crawl { 5000 + i } else { 100 * i + 50 }])
  for run in middle.chunks_by(pixel => (pixel != 0, (pixel & 255) != 0)) {
    color = if (run[0] & 255) != 0 { "white" } else { "red" }
    if run[0] != 0 { runs.push("{color} {position}..{position - run.size}") }
    position -= run.size
  }

  runs
}
