import crawl { Pixel }

const red = Color { red: 255, green: 0, blue: 0 }
const green = Color { red: 0, green: 255, blue: 0 }
const blue = Color { red: 0, green: 0, blue: 255 }

// These don't go through `book`, so they can't share a mistake with it.
fn Ticker.add(edit self, take booking: Booking, repeats: Bool, trips: TripCount?) {
  strip = @font.prepare(booking.words)
  @bookings[@screen.add(@lane, strip, booking.color, repeats, trips, booking.deadline)] = booking
}

fn Ticker.book_again(edit self) {
  for (booking, trips_left) in @clear() { @book(booking, trips_left) }
}

fn Ticker.order(self) -> List<(Text, TripCount?)> {
  @screen.order(@lane).map(entry => (@bookings[entry.message].words, entry.trips_left))
}

// Draws a field, and returns its rows of the band.
fn Ticker.band(edit self) -> List<Pixel> {
  parity = @screen.draw_field()
  copy @screen.field(parity).pixels[490 * 1920..520 * 1920]
}

test "messages that are booked again keep their trips, deadlines, words and colors" {
  var ticker = Ticker.new()
  ticker.add(Booking { words: "-", color: red }, true, none)
  ticker.add(Booking { words: "--", color: green }, false, 3)
  ticker.add(Booking { words: "---", color: blue, deadline: 50 }, false, none)
  var undisturbed = copy ticker, moving = copy ticker
  moving.book_again()
  ticker.book_again()
  expect ticker.order() == [("-", none), ("--", 3), ("---", 1)]

  ticker.screen.set_speed(ticker.lane, :per_field(0))
  last = ticker.screen.order(ticker.lane)[2].message
  ticker.screen.skip_fields(50)
  expect ticker.screen.order(ticker.lane)[2].message == last
  ticker.screen.skip_fields(1)
  expect ticker.screen.status(last) == :gone

  // By then all three are on the screen.
  moving.screen.skip_fields(30)
  undisturbed.screen.skip_fields(30)
  expect moving.band() == undisturbed.band()
}

type OneToFive = Int where 1 <= it <= 5

// A message's number of dashes, its color, whether it repeats, its trips and its deadline.
type Messages = List<(OneToFive, Color, Bool, OneToFive?, u8?)> where it.size <= 6

test "booking any line again gives the same line" (messages: Messages, fields: u8, later: u8) {
  var ticker = Ticker.new()
  for (dashes, color, repeats, trips, last_field) in messages {
    booking = Booking { words: "-".repeat(dashes), color, deadline: last_field.map(at => Int(at)) }
    ticker.add(booking, repeats, trips.map(count => TripCount(count)))
  }

  ticker.screen.skip_fields(fields)
  ticker.screen.set_speed(ticker.lane, :per_field(0))
  var undisturbed = copy ticker
  ticker.book_again()
  expect ticker.order() == undisturbed.order()

  // The same deadlines go by.
  ticker.screen.skip_fields(later)
  undisturbed.screen.skip_fields(later)
  expect ticker.clear() == undisturbed.clear()
}
