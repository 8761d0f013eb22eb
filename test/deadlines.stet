// Times skips past 100,000 deadlines in a built program.

import crawl { Area, Font, Glyph, Pace, Screen, Strip }

const count = 100_000
const longest_skip = 4_294_967_295

fn main() {
  outlast_the_others(1, 180_000, 10, 126)
  outlast_the_others(1000, longest_skip, 10, 131)
  outlast_the_others(1000, longest_skip, 1_000_000, 97)
}

fn check(is_true: Bool, what: Str) {
  if not is_true { panic("expected that {what}") }
}

// Returns a strip that has one dot, after `blank` columns.
fn strip(width: Int, blank: Int = 0) -> Frozen<Strip> {
  dot = Glyph { width: 1, height: 1, coverage: [255], advance: 1 }
  space = Glyph { width: 0, height: 0, coverage: [], advance: 1 }
  var font = Font.new(1, Map.of_pairs([('.', dot), (' ', space)]))
  font.prepare("{" ".repeat(blank)}.{" ".repeat(width - blank - 1)}")
}

fn skip_in_time(edit screen: Screen, fields: u32, what: Str) {
  start = Clock.monotonic()
  screen.skip_fields(fields)
  time = Clock.monotonic() - start
  check(time <= 5s, "the skip takes 5 seconds at most, and not {time}, with {what}")
}

// All of the messages repeat, and only the last has no deadline.
fn outlast_the_others(spacing: Int, fields: u32, pace: Pace, position: Int) {
  var screen = Screen.new(crawl.hd_1080i50)
  band = Area { left: 0, top: 0, width: 100, height: 3 }
  ticker = screen.add_lane(:crawl, band, :per_field(pace), gap: 10)
  headline = strip(40)
  others = List.filled_by(count, n => {
    screen.add(ticker, headline, repeats: true, deadline: spacing * (n + 1))
  })

  last = screen.add(ticker, strip(47), repeats: true)
  skip_in_time(edit screen, fields, "deadlines {spacing} apart")
  check(screen.order(ticker).map(entry => entry.message) == [last], "only the last is in line")
  check(others.all(id => screen.status(id) == :gone), "the others are gone")

  exact = crawl.Distance { pixels: position, numerator: 0, denominator: 1 }
  check(screen.position(last) == exact, "the last is at {position}")
}
