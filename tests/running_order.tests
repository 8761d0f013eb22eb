// The cases that the owner gave for editing the running order, each in a crawl and in a roll, and
// each with its fields drawn and skipped.

import crawl { Area, Color, Font, Format, Glyph, LaneId, MessageId, Motion, Screen, Status, Strip }
import crawl { TripCount }

const white = Color { red: 255, green: 255, blue: 255 }

// One lane that's 100 pixels long, at 10 pixels a field and with a gap of 10. Messages are named by
// letters.
type Show {
  screen: Screen,
  lane: LaneId,
  motion: Motion,
  draws: Bool,
  ids: Map<Char, MessageId> = Map(),
}

fn Show.new() -> Show {
  var screen = Screen.new(Format { ..crawl.sd_576i50, width: 100, height: 100 })
  motion = each(Motion.all)
  lane =
    screen.add_lane(motion, Area { left: 0, top: 0, width: 100, height: 100 }, :per_field(10), 10)
  Show { screen, lane, motion, draws: each(true, false) }
}

// Returns a strip that's solid, apart from its blank front. `across` is its size across the lane.
fn Show.strip(self, length: Int = 40, blank: Int = 0, across: Int = 6) -> Frozen<Strip> {
  // Softening adds a row above the glyph and a row below it.
  (width, height, left, top) = match @motion {
    :crawl => (length - blank, across - 2, blank, 0)
    :roll => (across, length - blank - 2, 0, blank)
  }

  glyph = Glyph {
    width: u16(width),
    height: u16(height),
    coverage: List.filled(width * height, u8(255)),
    advance: u16(left + width),
    left: i16(left),
    top: u16(top),
  }

  var font = Font.new(u16(top + height), Map.of_pairs([('#', glyph)]))
  font.prepare("#")
}

fn Show.add(edit self, names: Str, repeats: Bool = false, length: Int = 40, blank: Int = 0) {
  for name in names.chars {
    @ids[name] = @screen.add(@lane, @strip(length, blank), white, repeats)
  }
}

// Goes on until that many fields have gone by since the screen's start.
fn Show.after(edit self, fields: Int) {
  count = fields - @screen.fields_elapsed
  if not @draws { return @screen.skip_fields(u32(count)) }
  for _ in 0..count { _ = @screen.draw_field() }
}

// Returns the names in line, each with its trips left, or a star if it has no limit.
fn Show.order(self) -> Text {
  var words = List<Text>()
  for entry in @screen.order(@lane) {
    trips = if entry.trips_left is some(count) { "{count}" } else { "*" }
    for name, id in @ids {
      if id == entry.message { words.push("{name}{trips}") }
    }
  }

  words.join(" ")
}

test "the order has each message that has a trip to start, even if it's on the screen" {
  var show = Show.new()
  expect show.order() == ""
  show.add("AB", repeats: true)
  show.add("C")
  expect show.order() == "A* B* C1"
  show.after(2)
  expect show.order() == "B* C1 A*"
  show.after(11)
  expect show.order() == "A* B*"
}
