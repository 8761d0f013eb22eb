// Runs the largest inputs through a built program. Skips past deadlines are in deadlines.stet.

import crawl { Area, Font, Glyph, InLine, Pixel, Screen }
import ../demo/letters
import ../tests/checks { check, draws_ink }

const format = crawl.hd_1080i59_94
const whole = Area { left: 0, top: 0, width: 1920, height: 1080 }

fn main() {
  roll_largest_strip()
  overflow_the_cache()
  run_long_line()
  edit_long_line()
  run_out_of_trips()
  clear_long_line()
  use_longest_sides()
}

// The default limit of 256 MiB has room for 2,518 lines as wide as the screen.
fn roll_largest_strip() {
  var screen = Screen.new(format), font = letters.block_font(5)
  line = "{"M".repeat(64)}\n"
  var is_refused = false
  _ = font.prepare(line.repeat(2519)) catch :too_large { is_refused = true }
  check(is_refused, "one more line is refused")

  strip = font.prepare(line.repeat(2518))
  message = screen.add(screen.add_lane(:roll, whole, :per_field(1)), strip)
  screen.skip_fields(u32(strip.height))
  check(draws_ink(edit screen), "the last lines are drawn")
  screen.skip_fields(1079)
  check(screen.status(message) == :gone and not draws_ink(edit screen), "the roll ends on time")
}

// 700 lines of 1,920 by 55 are more than the default cache of 64 MiB holds.
fn overflow_the_cache() {
  glyph = Glyph { width: 1, height: 1, coverage: [255], advance: 1920 }
  var font = Font.new(55, Map.of_pairs([('.', glyph)])), counts = List<Int>()
  for lines in [1, 700, 700, 1] {
    _ = font.prepare(".\n".repeat(lines))
    counts.push(font.strips_drawn)
  }

  check(counts == [1, 2, 3, 3], "a strip that's too large for the cache pushes no other out")
}

// Each headline is 240 pixels long with its gap, so one enters every 100 fields.
fn run_long_line() {
  var screen = Screen.new(format), font = letters.block_font(5)
  ticker = screen.add_lane(:crawl, whole, :per_field(2.4), gap: 30)
  ids = List.filled_by(100_000, n => screen.add(ticker, font.prepare("ITEM {n % 90 + 10}")))
  check(font.strips_drawn == 90, "strips are reused")

  for id in ids[..1000] { screen.withdraw(id) }
  screen.skip_fields(99_000 * 100)
  check(screen.position(ids[99_999])?.pixels == 240, "the last headline is in place")
  check(draws_ink(edit screen), "the last headlines are drawn")
}

fn edit_long_line() {
  var screen = Screen.new(format), font = letters.block_font(5)
  ticker = screen.add_lane(:crawl, whole, :per_field(2.4), gap: 30)
  ids = List.filled_by(100_000, _ => screen.add(ticker, font.prepare("ITEM 10")))
  for id in reverse ids[99_000..] {
    screen.send_next(id)
    screen.correct(id, font.prepare("ITEM 100"), crawl.Color { red: 255, green: 0, blue: 0 })
  }

  order = screen.order(ticker).map(entry => entry.message)
  check(order == ids[99_000..].reversed() + ids[..99_000], "the last thousand are first")

  // Each of those is now 270 pixels long with its gap.
  screen.skip_fields(112_500 + 100)
  check(screen.position(ids[0])?.pixels == 240, "the others have moved back")
}

// Each headline has its own number of trips, so no two rounds are alike.
fn run_out_of_trips() {
  var screen = Screen.new(format), font = letters.block_font(5)
  ticker = screen.add_lane(:crawl, whole, :per_field(960_000), gap: 30)
  ids = List.filled_by(
    100_000,
    n => screen.add(ticker, font.prepare("ITEM 10"), trips: 1000 * (n + 1)),
  )

  // They have 5,000,050,000,000 trips in all, and 4,000 start in each field.
  screen.skip_fields(1_250_012_499)
  left = screen.order(ticker).map(entry => entry.trips_left else panic("it has a limit"))
  check(left.sum() == 4000 and left.size == 3, "three headlines have one field's trips left")
  check(draws_ink(edit screen) and screen.order(ticker).is_empty(), "the last trip starts on time")
  check(screen.position(ids[99_999]) is not none, "the last headline is on the screen")
}

fn clear_long_line() {
  var screen = Screen.new(format), font = letters.block_font(5)
  ticker = screen.add_lane(:crawl, Area { ..whole, width: 100 }, :per_field(10), gap: 10)
  ids = List.filled_by(100_000, n => {
    screen.add(ticker, font.prepare("A"), repeats: true, deadline: 1000 * (n + 1))
  })

  start = Clock.monotonic()
  cleared = screen.clear(ticker)
  screen.skip_fields(4_294_967_295)
  check(Clock.monotonic() - start < 500ms, "clearing and the longest skip are quick")
  check(cleared == ids.map(id => InLine { message: id, trips_left: none }), "all are returned")
  check(ids.all(id => screen.status(id) == :gone) and not draws_ink(edit screen), "all are gone")
}

fn use_longest_sides() {
  for (width, height) in [(65_535, 100), (100, 65_535)] {
    for motion in crawl.Motion.all {
      var screen = Screen.new(crawl.Format { ..format, width, height })
      var font = letters.block_font(2)
      lane = screen.add_lane(motion, Area { ..whole, width, height }, :per_field(65_534.5))
      _ = screen.add(lane, font.prepare("A"), repeats: true)
      check(draws_ink(edit screen) and draws_ink(edit screen), "both fields are drawn")

      var frame = List.filled(width * height, Pixel(0))
      screen.skip_fields(4_294_967_295)
      screen.draw_frame(edit frame)
      check(screen.fields_elapsed == 4_294_967_300, "a frame starts with its first field")
      check(frame.any(pixel => pixel != 0), "the frame is drawn")
    }
  }
}
