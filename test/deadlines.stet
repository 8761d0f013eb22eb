// Takes lines of 100,000 messages past their deadlines in a built program, and times the skips.

import crawl { Area, Pace, Screen, TripCount }
import random
import ../demo/letters
import ../tests/checks { check, draws_ink }
import ../tests/samples { dot }

const count = 100_000
const longest_skip = 4_294_967_295

fn main() {
  for seed in 0..60 { skip_any_line(seed) }
  outlast_the_others(1, 180_000, 10, 126)
  outlast_the_others(1000, longest_skip, 10, 131)
  outlast_the_others(1000, longest_skip, 1_000_000, 97)
  miss_deadlines()
}

fn skip_in_time(edit screen: Screen, fields: u32, what: Str) {
  start = Clock.monotonic()
  screen.skip_fields(fields)
  time = Clock.monotonic() - start
  check(time <= 5s, "the skip takes 5 seconds at most, and not {time}, with {what}")
}

// All of the messages repeat, and only the last has no deadline.
fn outlast_the_others(spacing: Int, fields: u32, pace: Pace, position: Int) {
  var screen = Screen.new(crawl.hd_1080i50)
  band = Area { left: 0, top: 0, width: 100, height: 3 }
  ticker = screen.add_lane(:crawl, band, :per_field(pace), gap: 10)
  headline = dot(40)
  others = List.filled_by(count, n => {
    screen.add(ticker, headline, repeats: true, deadline: spacing * (n + 1))
  })

  last = screen.add(ticker, dot(47), repeats: true)
  skip_in_time(edit screen, fields, "deadlines {spacing} apart")
  check(screen.order(ticker).map(entry => entry.message) == [last], "only the last is in line")
  check(others.all(id => screen.status(id) == :gone), "the others are gone")

  exact = crawl.Distance { pixels: position, numerator: 0, denominator: 1 }
  check(screen.position(last) == exact, "the last is at {position}")
}

fn miss_deadlines() {
  var screen = Screen.new(crawl.hd_1080i59_94), font = letters.block_font(5)
  whole = Area { left: 0, top: 0, width: 1920, height: 1080 }
  ticker = screen.add_lane(:crawl, whole, :per_field(2.4), gap: 30)
  for n in 0..count {
    // Most share one deadline, and the rest each have their own.
    deadline = if n < 95_000 { 200_000 } else { (n - 94_999) * 800_000 }
    _ = screen.add(ticker, font.prepare("ITEM 10"), repeats: true, deadline: deadline)
  }

  screen.skip_fields(200_000)
  check(screen.order(ticker).size == count, "no deadline has gone by")
  check(draws_ink(edit screen) and screen.order(ticker).size == 5000, "one field ends most of them")
  screen.skip_fields(4_000_000_000 - 200_001)
  check(screen.order(ticker).size == 1, "only the last is left for the field of its deadline")
  check(
    draws_ink(edit screen) and screen.order(ticker).is_empty(),
    "the last one has left the line",
  )
}

fn pick(edit rng: random.Rng, choices: [Int]) -> Int { choices[rng.below(choices.size)] }

// Each seed has its own lane, speed, strips and trips, and its own spacing and order of deadlines.
// A wide lane shows thousands of short strips at once, and one long strip can outweigh a whole
// line.
fn skip_any_line(seed: Int) {
  var rng = random.new(seed)
  var screen = Screen.new(crawl.Format { ..crawl.hd_1080i50, width: 65_535, height: 3 })
  band = Area { left: 0, top: 0, width: pick(edit rng, [1, 100, 65_535]), height: 3 }
  pace = crawl.Thousandths.units(pick(edit rng, [0, 1, 500, 10_000, 987_654, 1_000_000_000]))
  ticker = screen.add_lane(:crawl, band, :per_field(pace), gap: pick(edit rng, [1, 10]))

  spacing = pick(edit rng, [1, 7, 1000, 42_000])
  var deadlines = List.filled_by(count, n => spacing * n + rng.below(spacing))
  match rng.below(3) {
    0 => deadlines.reverse()
    1 => rng.shuffle(edit deadlines)
    else => {}
  }

  strips = [dot(1), dot(40, blank: 30), dot(1_000_000)]
  (kinds, most_trips) = (rng.below(3) + 1, pick(edit rng, [3, count, 1_000_000_000]))
  for deadline in deadlines {
    trips: TripCount? = if rng.below(3) == 0 { none } else { rng.below(most_trips) + 1 }
    _ = screen.add(
      ticker,
      strips[rng.below(kinds)],
      repeats: true,
      trips: trips,
      deadline: deadline,
    )
  }

  last = screen.add(ticker, strips[0], repeats: true)
  fields = pick(edit rng, [spacing * count / 2, spacing * count, longest_skip])
  var paused = copy screen
  skip_in_time(edit screen, u32(fields), "seed {seed}")

  // A pause partway changes nothing.
  pause = rng.below(min(fields, spacing * count))
  for part in [pause, fields - pause] { skip_in_time(edit paused, u32(part), "seed {seed}") }
  check(paused.order(ticker) == screen.order(ticker), "seed {seed} has the same order")
  check(paused.position(last) == screen.position(last), "seed {seed} has the same position")
}
