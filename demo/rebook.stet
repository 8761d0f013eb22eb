// Logs what a clear returned, and books it again.

import crawl { Area, Color, Font, Glyph, LaneId, MessageId, Screen, TripCount }

// `clear` only returns ids and trips left, so keep the rest yourself.
data Booking { words: Text, color: Color, deadline: Int? = none }

type Ticker { screen: Screen, lane: LaneId, font: Font, bookings: Map<MessageId, Booking> = Map() }

// `trips` is none for no limit, as `trips_left` is.
fn Ticker.book(edit self, take booking: Booking, trips: TripCount?) {
  Booking { words, color, deadline } = booking
  strip = @font.prepare(words)

  // Without `repeats`, none would mean one trip. If `trips` is a number, that still decides.
  id = @screen.add(@lane, strip, color, repeats: true, trips: trips, deadline: deadline)
  @bookings[id] = booking
}

// Returns what was in line, each with its trips left.
fn Ticker.clear(edit self) -> List<(Booking, TripCount?)> {
  bookings = replace(edit @bookings, Map())
  @screen.clear(@lane).map(entry => (bookings[entry.message], entry.trips_left))
}

fn Ticker.new() -> Ticker {
  dash = Glyph { width: 4, height: 1, coverage: [255, 255, 255, 255], advance: 6, top: 10 }
  var screen = Screen.new(crawl.hd_1080i50)
  band = Area { left: 0, top: 980, width: 1920, height: 60 }
  lane = screen.add_lane(:crawl, band, :per_field(4))
  Ticker { screen, lane, font: Font.new(20, Map.of_pairs([('-', dash)])) }
}

fn main() {
  var ticker = Ticker.new()
  gold = Color { red: 255, green: 200, blue: 80 }
  ticker.book(Booking { words: "-", color: gold }, none)
  ticker.book(Booking { words: "--", color: Color { ..gold, blue: 0 } }, 3)
  ticker.book(Booking { words: "---", color: Color { ..gold, green: 0 }, deadline: 50 }, 1)

  // This prints "-: no limit", "--: 3" and "---: 1".
  for (booking, trips_left) in ticker.clear() {
    left = if trips_left is some(count) { "{count}" } else { "no limit" }
    Console.print("{booking.words}: {left}")
    ticker.book(booking, trips_left)
  }
}
