// Checks the formats and the defaults against the numbers that the standards and README.md give.

import crawl { Area, Distance, Font, FontLimits, Format, Glyph, Parity, Screen, Strip }

// A solid stroke that's 10 pixels long.
fn stroke() -> Frozen<Strip> {
  glyph = Glyph { width: 10, height: 1, coverage: List.filled(10, u8(255)), advance: 10 }
  var font = Font.new(1, Map.of_pairs([('-', glyph)]))
  font.prepare("-")
}

fn whole(format: Format) -> Area {
  Area { left: 0, top: 0, width: format.width, height: format.height }
}

fn exactly(pixels: Int) -> Distance { Distance { pixels, numerator: 0, denominator: 1 } }

test "each standard format has its size, its first field and its number of fields a second" {
  (format, size, first, fields_in_1001_seconds) = each(
    (crawl.hd_1080i50, (1920, 1080), Parity.top, 50_050),
    (crawl.hd_1080i59_94, (1920, 1080), Parity.top, 60_000),
    (crawl.sd_576i50, (720, 576), Parity.top, 50_050),
    (crawl.sd_480i59_94, (720, 480), Parity.bottom, 60_000),
  )

  var screen = Screen.new(format)
  message = screen.add(screen.add_lane(:crawl, whole(format), :per_second(0.5)), stroke())
  expect screen.draw_field() == first
  expect (screen.field(first).width, screen.field(first).frame_height) == size

  screen.skip_fields(u32(fields_in_1001_seconds - 1))
  expect screen.position(message) == Distance { pixels: 500, numerator: 1, denominator: 2 }
}

test "by default, messages are 32 pixels apart and cross once" {
  var screen = Screen.new(crawl.sd_576i50)
  ticker = screen.add_lane(:crawl, whole(crawl.sd_576i50), :per_field(1))
  (first, second) = (screen.add(ticker, stroke()), screen.add(ticker, stroke()))
  screen.skip_fields(100)
  expect screen.position(first) == exactly(100)
  expect screen.position(second) == exactly(100 - 10 - 32)

  screen.skip_fields(630)
  expect screen.status(first) == :gone
}

test "by default, text is white and centered" {
  var screen = Screen.new(crawl.sd_576i50)
  _ = screen.add(screen.add_lane(:roll, whole(crawl.sd_576i50), :per_field(577)), stroke())
  _ = screen.draw_field()

  // The stroke has reached the first row, which keeps half of its ink.
  expect screen.field(:top).pixels[354..366] == [0] + List.filled(10, u32(0x8080_8080)) + [0]
}

expect FontLimits {} == FontLimits { strip_bytes: 268_435_456, cache_bytes: 67_108_864 }
