// The cases that the owner gave for editing and clearing the running order, each in a crawl and in
// a roll, and each with its fields drawn and skipped.

import crawl { Area, Color, Font, Format, Glyph, LaneId, MessageId, Motion, Screen, Status, Strip }
import crawl { Dimension, DoesNotFit, InLine, NotInLine, TripCount }

const white = Color { red: 255, green: 255, blue: 255 }
const red = Color { red: 255, green: 0, blue: 0 }

const whole = Area { left: 0, top: 0, width: 100, height: 100 }

// One lane that's 100 pixels long, at 10 pixels a field. Messages are named by letters.
type Show {
  screen: Screen,
  lane: LaneId,
  motion: Motion,
  draws: Bool,
  ids: Map<Char, MessageId> = Map(),
}

fn Show.new(gap: Dimension = 10) -> Show {
  var screen = Screen.new(Format { ..crawl.sd_576i50, width: 100, height: 100 })
  motion = each(Motion.all)
  lane = screen.add_lane(motion, whole, :per_field(10), gap)
  Show { screen, lane, motion, draws: each(true, false) }
}

// Returns a strip that's solid, apart from its blank front. `across` is its size across the lane.
fn Show.strip(self, length: Int = 40, blank: Int = 0, across: Int = 6) -> Frozen<Strip> {
  // Softening adds a row above the glyph and a row below it.
  (width, height, left, top) = match @motion {
    :crawl => (length - blank, across - 2, blank, 0)
    :roll => (across, length - blank - 2, 0, blank)
  }

  glyph = Glyph {
    width: u16(width),
    height: u16(height),
    coverage: List.filled(width * height, u8(255)),
    advance: u16(left + width),
    left: i16(left),
    top: u16(top),
  }

  var font = Font.new(u16(top + height), Map.of_pairs([('#', glyph)]))
  font.prepare("#")
}

fn Show.add(
  edit self,
  names: Str,
  repeats: Bool = false,
  length: Int = 40,
  blank: Int = 0,
  trips: TripCount? = none,
  deadline: Int? = none,
) {
  for name in names.chars {
    @ids[name] = @screen.add(@lane, @strip(length, blank), white, repeats, trips, deadline)
  }
}

fn Show.send_next(edit self, names: Str) {
  for name in names.chars { @screen.send_next(@ids[name]) }
}

fn Show.correct(edit self, name: Char, length: Int = 40, blank: Int = 0, across: Int = 6) {
  @screen.correct(@ids[name], @strip(length, blank, across), red)
}

// Goes on until that many fields have gone by since the screen's start.
fn Show.after(edit self, fields: Int) {
  count = fields - @screen.fields_elapsed
  if not @draws { return @screen.skip_fields(u32(count)) }
  for _ in 0..count { _ = @screen.draw_field() }
}

fn Show.order(self) -> Text { @names(@screen.order(@lane)) }

fn Show.clear(edit self) -> Text {
  cleared = @screen.clear(@lane)
  @names(cleared)
}

// Returns the messages' names, each with its trips left, or a star if it has no limit.
fn Show.names(self, entries: [InLine]) -> Text {
  var words = List<Text>()
  for entry in entries {
    trips = if entry.trips_left is some(count) { "{count}" } else { "*" }
    for name, id in @ids {
      if id == entry.message { words.push("{name}{trips}") }
    }
  }

  words.join(" ")
}

fn Show.status(self, name: Char) -> Status { @screen.status(@ids[name]) }

fn Show.are_gone(self, names: Str) -> Bool { names.chars.all(name => @status(name) == :gone) }

// Returns the position of a message's oldest copy, in pixels.
fn Show.at(self, name: Char) -> Int? {
  distance = try @screen.position(@ids[name])
  expect distance.numerator == 0
  distance.pixels
}

// Returns each copy that's on the screen, oldest first: its color, and how far its front and its
// tail are from the edge. Those are cut to the lane's 0 to 100.
fn Show.picture(self) -> List<Text> {
  // Two more fields are drawn with the lane held still, so that a roll has all of its rows.
  var screen = copy @screen, frame = List.filled(100 * 100, crawl.Pixel(0))
  screen.set_speed(@lane, :per_field(0))
  for _ in 0..2 {
    parity = screen.draw_field()
    screen.field(parity).mix_over(edit frame)
  }

  var runs = List<Text>(), position = 100
  middle = List.filled_by(100, i => frame[if @motion is :crawl { 5000 + i } else { 100 * i + 50 }])
  for run in middle.chunks_by(pixel => (pixel != 0, (pixel & 255) != 0)) {
    color = if (run[0] & 255) != 0 { "white" } else { "red" }
    if run[0] != 0 { runs.push("{color} {position}..{position - run.size}") }
    position -= run.size
  }

  runs
}

test "the order has each message that has a trip to start, even if it's on the screen" {
  var show = Show.new()
  expect show.order() == ""
  show.add("AB", repeats: true)
  show.add("C")
  expect show.order() == "A* B* C1"
  show.after(2)
  expect show.order() == "B* C1 A*"
  show.after(11)
  expect show.order() == "A* B*"
}

test "a message makes its number of trips" {
  var show = Show.new()
  show.add("A", repeats: each(false, true), trips: 2)
  show.add("B", repeats: true)
  show.after(1)
  expect show.order() == "B* A1"
  show.after(11)
  expect show.at('A') == 110 and show.at('B') == 60 and show.order() == "B*"
  expect show.picture() == ["white 100..70", "white 60..20", "white 10..0"]
  expect show.send_next("A") fails NotInLine {}
  expect show.correct('A', across: each(6, 101)) fails NotInLine {}
  show.after(23)
  expect show.status('A') == :visible
  show.after(24)
  expect show.status('A') == :gone
}

test "trips in a long skip count, and take no time" {
  var show = Show.new()
  show.add("A", length: 70, trips: 300_000_001)
  show.add("B", repeats: true)
  show.screen.skip_fields(4_294_967_295)
  expect show.status('A') == :gone and show.at('B') == 120
  expect show.picture() == ["white 100..80", "white 70..30", "white 20..0"]
}

test "the largest number of trips is counted to the last" {
  var show = Show.new()
  show.add("A", length: 10, trips: 1_000_000_000)
  show.screen.skip_fields(1_999_999_998)
  expect show.order() == "A1"
  show.after(1_999_999_999)
  expect show.order() == ""
}

test "a message may start in the field of its deadline, and then finishes its trip" {
  var show = Show.new()
  show.add("A")
  show.add("B", deadline: 5)
  show.add("C")
  show.after(6)
  expect show.at('B') == 10
  show.after(18)
  expect show.at('B') == 130
  show.after(19)
  expect show.status('B') == :gone
}

test "a message that misses its deadline never appears" {
  var show = Show.new()
  show.add("A")
  show.add("B", deadline: 4)
  show.add("C")
  if each(true, false) {
    show.after(4)
    expect show.status('B') == :waiting
    show.after(5)
    expect show.status('B') == :gone
  }

  show.after(6)
  expect show.status('B') == :gone and show.at('C') == 10
  expect show.picture() == ["white 60..20", "white 10..0"]
}

test "deadlines go by in a lane that's held still" {
  var show = Show.new()
  show.screen.set_speed(show.lane, :per_field(0))
  show.add("A", deadline: 2)
  show.after(2)
  expect show.status('A') == :waiting
  show.after(3)
  expect show.status('A') == :gone
  show.add("B", deadline: 2)
  expect show.status('B') == :gone and show.order() == ""
}

test "a deadline in a long skip is met, and takes no time" {
  var show = Show.new()
  show.add("A", repeats: true, length: 70, deadline: 999_999_999)
  show.add("B", repeats: true)
  show.screen.skip_fields(4_294_967_295)
  expect show.status('A') == :gone and show.at('B') == 90
  expect show.picture() == ["white 90..50", "white 40..0"]
}

test "the message behind one that misses its deadline starts from the edge" {
  var show = Show.new()
  show.add("A", blank: 25, deadline: 1)
  show.add("B")
  show.after(5)
  expect show.status('A') == :gone and show.at('B') == 30
}

test "a deadline may be any number" {
  var show = Show.new()
  show.add("A", deadline: each(Int.min_value(), -1))
  show.add("B", deadline: 0)
  show.add("C", repeats: true, deadline: each(Int.max_value(), 1 << 56))
  expect show.status('A') == :gone and show.order() == "B1 C*"
  show.after(6)
  expect show.at('B') == 60 and show.at('C') == 10 and show.order() == "C*"
}

test "a strip that doesn't fit is refused, even after its deadline" {
  var show = Show.new()
  expect show.screen.add(show.lane, show.strip(across: 101), deadline: -1) fails DoesNotFit {
    needed: 101,
    available: 100,
  }
}

test "messages that are sent next go first, in the order that they were sent" {
  var show = Show.new()
  show.add("ABC", repeats: true)
  show.after(2)
  expect show.order() == "B* C* A*"
  show.add("XY")
  show.send_next("YXY")
  expect show.order() == "Y1 X1 B* C* A*"
  show.after(6)
  expect show.at('A') == 60 and show.at('Y') == 10
  show.after(11)
  expect show.at('X') == 10
  show.after(16)
  expect show.at('B') == 10
}

test "being sent next lasts for one trip" {
  var show = Show.new()
  show.add("ABC", repeats: true)
  show.after(2)
  show.send_next("A")
  expect show.order() == "A* B* C*"
  show.after(6)
  expect show.picture() == ["white 60..20", "white 10..0"] and show.status('B') == :waiting
  expect show.order() == "B* C* A*"
  show.send_next("CA")
  expect show.order() == "C* A* B*"
}

test "being sent next is over after a skip of many rounds" {
  var show = Show.new()
  show.add("ABC", repeats: true)
  show.send_next("CB")
  show.after(1500)
  expect show.order() == "C* B* A*"
  show.send_next("AB")
  expect show.order() == "A* B* C*"
}

test "a message that's sent ahead of a blank front starts from the edge" {
  var show = Show.new()
  show.add("A", blank: 25)
  show.add("B")
  show.after(2)
  expect show.status('A') == :waiting and show.status('B') == :waiting
  show.send_next("B")
  show.after(3)
  expect show.at('B') == 10
  show.after(9)
  expect show.status('A') == :waiting
  show.after(10)
  expect show.at('A') == 30
}

test "the first in line keeps its position if it's sent next, and stays ahead" {
  var show = Show.new()
  show.add("A", blank: 25)
  show.add("BC")
  show.after(2)
  show.send_next("AC")
  expect show.order() == "A1 C1 B1"
  show.after(3)
  expect show.at('A') == 30
}

test "a correction shows from the next trip on, and one that doesn't fit changes nothing" {
  var show = Show.new()
  show.add("AB", repeats: true)
  show.after(2)
  show.correct('A', length: 70)
  expect show.correct('A', across: 101) fails DoesNotFit { needed: 101, available: 100 }
  show.after(11)
  expect show.at('A') == 110 and show.at('B') == 60
  expect show.picture() == ["white 100..70", "white 60..20", "red 10..0"]
  expect show.correct('A', across: 101) fails DoesNotFit { needed: 101, available: 100 }
  show.after(19)
  expect show.at('A') == 90 and show.picture() == ["red 90..20", "white 10..0"]
}

test "a corrected first in line only moves back to keep its ink from being past the edge" {
  (blank, position) = each((5, 15), (25, 30))
  var show = Show.new()
  show.add("A", blank: 25)
  show.add("B")
  show.after(2)
  show.correct('A', blank: blank)
  expect show.status('A') == :waiting
  show.after(3)
  expect show.at('A') == position
}

test "a score that's corrected in every field still gets on" {
  var show = Show.new()
  show.add("A", blank: 25)
  for field in 1..=3 {
    show.correct('A', length: 40 + field, blank: 25)
    show.after(field)
  }

  expect show.at('A') == 30
}

test "a corrected message keeps its place, being sent next, its trips and its deadline" {
  var show = Show.new()
  show.add("AB")
  show.add("C", trips: 9, deadline: 10)
  show.send_next("C")
  show.correct('C', length: 20)
  show.send_next("B")
  expect show.order() == "C9 B1 A1"
  show.after(10)
  expect show.order() == "C8" and show.at('B') == 70
  show.after(11)
  expect show.order() == ""
}

test "a message that was withdrawn or missed its deadline can't be edited back into line" {
  var show = Show.new()
  show.add("AB", repeats: true)
  show.add("CD", repeats: true, deadline: 0)
  show.send_next("AC")
  show.after(1)
  for name in "AB".chars { show.screen.withdraw(show.ids[name]) }
  for name in "ABCD".chars {
    expect show.send_next("{name}") fails NotInLine {}
    expect show.correct(name) fails NotInLine {}
  }

  show.after(7)
  expect show.order() == "" and show.picture() == ["white 70..30"]
}

fn Show.add_one_of_each_kind(edit self) {
  @add("A", repeats: true)
  @add("B", trips: 3)
  @add("C", deadline: 50)
  @send_next("C")
}

test "clearing withdraws every kind of message, and returns the order" {
  var show = Show.new()
  show.add_one_of_each_kind()
  expect show.clear() == "C1 A* B3"
  for fields in 0..=60 {
    show.after(fields)
    expect show.order() == "" and show.are_gone("ABC") and show.picture().is_empty()
  }
}

test "the id of a message that was cleared never comes to mean a new one" {
  var show = Show.new()
  show.add_one_of_each_kind()
  _ = show.clear()
  show.add("D")
  expect show.correct('A') fails NotInLine {}
  expect show.send_next("B") fails NotInLine {}
  show.screen.withdraw(show.ids['C'])
  for fields in 1..=13 {
    show.after(fields)
    expect show.at('D') == 10 * fields and show.are_gone("ABC")
  }

  show.after(14)
  expect show.are_gone("ABCD")
}

test "a message doesn't jump in where a blank front was cleared" {
  var show = Show.new()
  show.add("A", blank: 25)
  show.add("B")
  show.after(2)
  expect show.status('A') == :waiting and show.status('B') == :waiting
  expect show.clear() == "A1 B1"
  show.add("C")
  show.after(3)
  expect show.at('C') == 10
}

test "a lane that's held still stays still when it's cleared" {
  var show = Show.new()
  show.screen.set_speed(show.lane, :per_field(0))
  show.add("AB")
  show.after(5)
  expect show.clear() == "A1 B1" and show.screen.fields_elapsed == 5
  show.add("C")
  show.after(8)
  expect show.status('C') == :waiting
  show.screen.set_speed(show.lane, :per_field(10))
  show.after(9)
  expect show.at('C') == 10
}

test "a lane that's cleared keeps its gap, but not behind a message that has left" {
  var show = Show.new(gap: 200)
  show.add("AB")
  show.after(14)
  expect show.status('A') == :gone and show.status('B') == :waiting
  expect show.clear() == "B1"
  show.add("CD")
  show.after(15)
  expect show.at('C') == 10
  show.after(38)
  expect show.status('D') == :waiting
  show.after(39)
  expect show.at('D') == 10
}

test "clearing one lane changes nothing in another" {
  var show = Show.new()
  show.screen.set_speed(show.lane, :per_field(0))
  show.add("A")
  second = show.screen.add_lane(show.motion, whole, :per_field(10), 10)
  show.ids['B'] = show.screen.add(second, show.strip(), repeats: true)
  show.after(2)
  expect show.clear() == "A1"
  expect show.clear() == ""
  expect show.at('B') == 20 and show.names(show.screen.order(second)) == "B*"
  show.after(3)
  expect show.at('B') == 30
}

// The owner's cases stop short of clearing a lane while a message is visible. NOTES.md asks about
// that.

test "copies that are on the screen when their lane is cleared finish, and no more start" {
  var show = Show.new()
  show.add("A", repeats: true)
  show.add("B")
  show.add("C", trips: 3)
  show.after(7)
  expect show.clear() == "C3 A*"
  expect show.at('A') == 70 and show.at('B') == 20 and show.are_gone("C")
  expect show.correct('A') fails NotInLine {}
  expect show.send_next("A") fails NotInLine {}
  show.after(13)
  expect show.at('A') == 130 and show.picture() == ["white 100..90", "white 80..40"]
  show.after(19)
  expect show.are_gone("ABC") and show.picture().is_empty()
}

test "a message added after a clear stays the gap behind a copy that's on the screen" {
  (fields, position) = each((2, 30), (4, 30), (5, 30), (7, 10))
  var show = Show.new()
  show.add("A")
  show.after(fields)
  expect show.clear() == ""
  show.add("B")
  show.after(8)
  expect show.at('A') == 80 and show.at('B') == position
}

test "a message added after a clear has nothing to wait for once the last copy has left" {
  (fields, first_seen) = each((13, 25), (14, 15))
  var show = Show.new(gap: 200)
  show.add("AB")
  show.after(2)
  expect show.clear() == "B1"
  show.add("X", deadline: 1)
  show.after(fields)
  show.add("C")
  show.after(first_seen)
  expect show.at('C') == 10
}

test "only the first message added after a clear is spared the gap" {
  var show = Show.new(gap: 200)
  expect show.clear() == ""
  show.add("A")
  show.after(14)
  show.add("B")
  show.after(25)
  expect show.at('B') == 10
}
