const small = Format { width: 6, height: 6, rate: rate_50 }
const whole = Area { left: 0, top: 0, width: 6, height: 6 }

// Each character is one row high. "." is a dot, and "-" is a stroke.
fn prepared(text: Str, align: Align = :center) -> Frozen<Strip> {
  glyphs = Map.of_pairs([
    ('.', Glyph { width: 1, height: 1, coverage: [200], advance: 1 }),
    ('-', Glyph { width: 3, height: 1, coverage: [255, 255, 255], advance: 3 }),
    (' ', Glyph { width: 0, height: 0, coverage: [], advance: 1 }),
  ])

  var typeface = Font.new(1, glyphs)
  typeface.prepare(text, align)
}

fn Screen.next_field(edit self) -> Field {
  parity = @draw_field()
  @field(parity)
}

fn keys(drawn: Field) -> List<List<u32>> {
  drawn.pixels.chunks(drawn.width).map(row => row.map(pixel => pixel >> 24))
}

const clear_row: List<u32> = [0, 0, 0, 0, 0, 0]

test "a crawl has moved on between the two fields of a frame" {
  var screen = Screen.new(small)
  ticker = screen.add_lane(:crawl, whole, :per_second(75))
  _ = screen.add(ticker, prepared("."))
  expect keys(screen.next_field()) == [clear_row, [0, 0, 0, 0, 50, 50], clear_row]
  expect keys(screen.next_field()) == [[0, 0, 0, 50, 0, 0], [0, 0, 0, 50, 0, 0], clear_row]
}

test "a roll rises from the bottom, where its alignment puts it" {
  (align, x) = each((Align.left, 0), (:center, 2), (:right, 5))
  var screen = Screen.new(small)
  credits = screen.add_lane(:roll, whole, :per_field(1.5))
  _ = screen.add(credits, prepared(".", align))
  expect keys(screen.next_field()).map(row => row[x]) == [0, 0, 25]
  expect keys(screen.next_field()).map(row => row[x]) == [0, 50, 50]
}

test "fields alternate, starting with the format's first" {
  var hd = Screen.new(small), sd = Screen.new(sd_480i59_94)
  for parity in [Parity.top, :bottom, :top] {
    expect hd.draw_field() == parity and sd.draw_field() != parity
  }
}

test "a later lane is drawn over an earlier one" {
  var screen = Screen.new(small)
  for color in [Color { red: 255, green: 0, blue: 0 }, Color { red: 0, green: 0, blue: 255 }] {
    _ = screen.add(screen.add_lane(:crawl, whole, :per_field(3)), prepared("-\n-\n-"), color)
  }

  expect screen.next_field().pixels[6 + 4] == 0xff00_00ff
}

test "a lane has to be on the screen" {
  var screen = Screen.new(small)
  expect screen.add_lane(:crawl, Area { ..whole, left: 1 }, :per_field(1)) fails OffScreen {}
  expect screen.add_lane(:roll, Area { ..whole, top: 65_535 }, :per_field(1)) fails OffScreen {}
}

test "text has to fit across its lane, softened edges included" {
  var screen = Screen.new(small)
  ticker = screen.add_lane(:crawl, Area { ..whole, height: 3 }, :per_field(1))
  credits = screen.add_lane(:roll, whole, :per_field(1))
  expect screen.add(ticker, prepared("---")) succeeds
  expect screen.add(ticker, prepared(".\n.")) fails DoesNotFit { needed: 4, available: 3 }
  expect screen.add(credits, prepared("--")) succeeds
  expect screen.add(credits, prepared("--.")) fails DoesNotFit { needed: 7, available: 6 }
}

test "a roll has to have room for the overhangs of all of a text's lines" {
  dot = Glyph { width: 1, height: 1, coverage: [200], advance: 10 }
  glyphs = Map.of_pairs([('j', Glyph { ..dot, left: -3 }), ('f', Glyph { ..dot, left: 12 })])
  var screen = Screen.new(sd_576i50), typeface = Font.new(1, glyphs)
  text = typeface.prepare("j\nf", each(Align.all))
  wide = screen.add_lane(:roll, Area { ..whole, width: 16 }, :per_field(1))
  narrow = screen.add_lane(:roll, Area { ..whole, width: 15 }, :per_field(1))
  expect screen.add(wide, text) succeeds
  expect screen.add(narrow, text) fails DoesNotFit { needed: 16, available: 15 }
}

fn is_clear(drawn: Field) -> Bool { drawn.pixels.all(pixel => pixel == 0) }

test "a withdrawn message that's visible finishes its trip as if nothing had happened" {
  var screen = Screen.new(small)
  ticker = screen.add_lane(each(Motion.all), whole, :per_field(0.75))
  var undisturbed = copy screen
  message = screen.add(ticker, prepared("-"), repeats: true)
  _ = undisturbed.add(ticker, prepared("-"))
  expect screen.next_field().pixels == undisturbed.next_field().pixels

  screen.withdraw(message)
  expect screen.status(message) == :visible
  for _ in 0..100 {
    expect screen.next_field().pixels == undisturbed.next_field().pixels
  }

  expect screen.status(message) == :gone
}

test "a withdrawn message never appears, even if only blanks kept it from view" {
  (direction, text) = each((Motion.crawl, "   -"), (:roll, "\n\n\n-"))
  var screen = Screen.new(small)
  message = screen.add(screen.add_lane(direction, whole, :per_field(1)), prepared(text))
  for _ in 0..each(0..=3) { expect is_clear(screen.next_field()) }
  expect screen.status(message) == :waiting

  screen.withdraw(message)
  screen.withdraw(message)
  expect screen.status(message) == :gone
  for _ in 0..20 { expect is_clear(screen.next_field()) }
}

test "a change of speed carries on from the exact position" {
  var screen = Screen.new(Format { ..small, rate: rate_59_94 })
  ticker = screen.add_lane(:crawl, whole, :per_second(20))
  message = screen.add(ticker, prepared("-"))
  expect screen.position(message) is none
  for speed in [Speed.per_second(20), :per_field(0), :per_field(1.5)] {
    screen.set_speed(ticker, speed)
    _ = screen.draw_field()
  }

  // 20 * 1001 / 60000 + 1.5
  expect screen.position(message) == Distance { pixels: 1, numerator: 2501, denominator: 3000 }
}

test "a ticker is exactly in place after a year" {
  var screen = Screen.new(Format { ..small, rate: rate_59_94 })
  ticker = screen.add_lane(:crawl, whole, :per_second(0.007), gap: 4)
  message = screen.add(ticker, prepared("-"), repeats: true)

  // That's 31,531,500 seconds, and so 31,531.5 repeats of 7 pixels.
  screen.skip_fields(1_890_000_000)
  expect screen.position(message) == Distance { pixels: 3, numerator: 1, denominator: 2 }
}

test "the highest speed and the longest skip don't overflow" {
  term = each(1, (1 << 32) - 1)
  rate = FieldRate { fields: term, seconds: (1 << 32) - term }
  var screen = Screen.new(Format { ..small, rate })
  ticker = screen.add_lane(:crawl, whole, each(Speed.per_second(1_000_000), :per_field(1_000_000)))
  message = screen.add(ticker, prepared("-"))
  screen.skip_fields(0xffff_ffff)
  expect screen.status(message) == :gone and screen.next_field().parity == :bottom
}

test "a ticker gets through the longest skip at the highest speed" {
  var screen = Screen.new(small)
  ticker = screen.add_lane(:crawl, whole, :per_field(999_999.999), gap: 4)
  once = screen.add(ticker, prepared("."))
  message = screen.add(ticker, prepared("-"), repeats: true)

  // It starts 5 pixels back, and repeats every 7.
  screen.skip_fields(0xffff_ffff)
  expect screen.status(once) == :gone
  expect screen.position(message) == Distance { pixels: 6, numerator: 141, denominator: 200 }
}

test "a ticker is drawn however far one field takes it" {
  var screen = Screen.new(Format { ..small, rate: FieldRate { fields: 1, seconds: 0xffff_ffff } })
  ticker = screen.add_lane(:crawl, whole, :per_second(1_000_000), gap: 4)
  _ = screen.add(ticker, prepared("-"), repeats: true)

  // 1,000,000 * (2^32 - 1) pixels is 3 more than a whole number of repeats.
  expect keys(screen.next_field()) == [clear_row, [0, 0, 0, 128, 128, 128], clear_row]
}

test "a ticker is in place after any skip" (rate: FieldRate, speed: Speed, count: u32) {
  var screen = Screen.new(Format { ..small, rate })
  ticker = screen.add_lane(:crawl, whole, speed, gap: 4)
  message = screen.add(ticker, prepared("-"), repeats: true)
  screen.skip_fields(count)

  // A copy enters every 7 pixels and has left after 9. `position` is for the oldest.
  pixel = i128(rate.fields) * 1000
  travelled = match speed {
    :per_second(pace) => i128(pace.units) * rate.seconds * count
    :per_field(pace) => i128(pace.units) * rate.fields * count
  }

  oldest = if travelled < 9 * pixel {
    travelled
  } else {
    2 * pixel + (travelled - 2 * pixel) % (7 * pixel)
  }

  expect screen.position(message) == if oldest > 0 { rate.distance(oldest) } else { none }
}

test "each refusal says what's wrong" {
  expect "{OffScreen {}}" == "the lane's area reaches past the edge of the screen"
  expect "{DoesNotFit { needed: 7, available: 6 }}"
    == "the text needs 7 pixels across its lane, which has 6"
  expect "{NotInLine {}}" == "the message isn't in line, since it has no trip still to start"
  expect "{FontError.taller_than_line('g')}" == "the glyph for U+0067 reaches below the line"
  expect "{FontError.wrong_coverage_size('g')}".contains("width by height")
  expect "{TextError.too_large}".contains("strip_bytes")
}

test "a screen of one pixel, and text with no width or no height, can be drawn" {
  var screen = Screen.new(Format { ..small, width: 1, height: 1 }), flat = Font.new(0, Map())
  credits = screen.add_lane(:roll, Area { ..whole, width: 1, height: 1 }, :per_field(0.5), gap: 1)
  for text in [prepared("."), prepared(""), flat.prepare("")] {
    _ = screen.add(credits, text, repeats: true)
  }

  // The three strips and their gaps take 22 fields. The bottom field has no rows.
  for _ in 0..2 {
    for key in [25, 75, 75, 25, 0, 0, 0, 0, 0, 0, 0] {
      expect keys(screen.next_field()) == [[u32(key)]]
      expect screen.next_field().pixels.is_empty()
    }
  }
}
