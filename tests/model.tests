// Compares the package with the model, pixel for pixel, over generated shows.

import crawl { FieldRate, Thousandths, TripCount }
import random
import ./samples { Few }
import ./twins { Twins }

const rate = FieldRate { fields: 7, seconds: 3 }
const green = Color { red: 0, green: 255, blue: 0 }

type Slow = Int where 0 <= it <= 9000

// The first number of an `add`, an `add_limited`, a `clear` or a `set_speed` picks the lane.
type Step =
  | add(Few, Few, Align, Color, Bool)
  | add_limited(Few, Few, Bool, Few?, Few?)
  | withdraw(Few)
  | clear(Few)
  | send_next(Few)
  | correct(Few, Few, Align, Color)
  | set_speed(Few, Bool, Slow)
  | skip(Few)
  | draw(Few)

type Steps = List<Step> where it.size <= 24

fn take_step(edit show: Twins, step: Step, texts: [Text]) {
  match step {
    :add(lane, pick, align, color, repeats) => {
      show.add(lane % show.lanes.size, texts[pick], align, color, repeats)
    }
    :add_limited(lane, pick, repeats, more_trips, wait) => {
      trips = more_trips.map(more => TripCount(more + 1))
      deadline = wait.map(fields => show.screen.fields_elapsed + 2 * fields - 1)
      show.add(lane % show.lanes.size, texts[pick], :left, green, repeats, trips, deadline)
    }
    :withdraw(id) => if id < show.messages.size { show.withdraw(id) }
    :clear(lane) => show.clear(lane % show.lanes.size)
    :send_next(id) => if id < show.messages.size { show.send_next(id) }
    :correct(id, pick, align, color) => {
      if id < show.messages.size { show.correct(id, texts[pick], align, color) }
    }
    :set_speed(lane, is_per_field, units) => {
      pace = Thousandths.units(units)
      speed: Speed = if is_per_field { :per_field(pace) } else { :per_second(pace) }
      show.set_speed(lane % show.lanes.size, speed)
    }
    :skip(count) => show.skip_fields(count)
    :draw(count) => for _ in 0..=count { show.draw_field() }
  }
}

// Each character is a single pixel, whose ink goes by its digit.
const numbers: List<Text> = ["9", "0190", "00\n59", "", "307\n060\n902", "9\n0"]

fn digits() -> Map<Char, Glyph> {
  Map.of("0123456789".bytes, digit => {
    (Char(digit), Glyph { width: 1, height: 1, coverage: [(digit - '0') * 28], advance: 1 })
  })
}

test "one lane agrees with the model" (motion: Motion, first: Parity, gap: Few, steps: Steps) {
  set_time_limit(120s)

  var show = Twins.new(Format { width: 9, height: 9, rate, first_field: first }, 1, digits())
  show.add_lane(motion, Area { left: 1, top: 2, width: 7, height: 6 }, :per_second(3.1), gap + 1)
  for step in steps { take_step(edit show, step, numbers) }
}

// A generated list of steps seldom has a long line to edit. This show always does.
test "a long run of edits agrees with the model" (motion: Motion, seed: u64) {
  set_time_limit(120s)

  var show = Twins.new(Format { width: 9, height: 9, rate }, 1, digits()), rng = random.new(seed)
  show.add_lane(motion, Area { left: 1, top: 2, width: 7, height: 4 }, :per_field(0.7), 1)
  texts: List<Text> = ["9", "0009", "00\n59", "", "0\n0\n7", "00000009"]
  for _ in 0..60 {
    line = show.screen.order(show.lanes[0])
    (text, now) = (texts[rng.below(texts.size)], show.screen.fields_elapsed)
    if line.size < 4 {
      trips: TripCount? = if rng.below(2) == 0 { rng.below(8) + 1 } else { none }
      deadline = if rng.below(2) == 0 { now + rng.below(30) - 1 } else { none }
      show.add(0, text, :left, green, true, trips, deadline)
      continue
    }

    id = show.messages.find(line[rng.below(line.size)].message) else panic("it was added")
    match rng.below(10) {
      0 => show.withdraw(id)
      1 | 2 => show.send_next(id)
      3 | 4 => show.correct(id, text, :right, Color { ..green, red: u8(rng.below(256)) })
      5 => show.set_speed(0, :per_field(Thousandths.units([0, 700, 2000, 31_300][rng.below(4)])))
      6 => show.skip_fields(rng.below(12))
      else => show.draw_field()
    }
  }
}

// Only a gap that's longer than its lane can outlast the message ahead of it.
test "a lane that's often cleared agrees with the model" (motion: Motion, gap: Few, seed: u64) {
  set_time_limit(120s)

  var show = Twins.new(Format { width: 9, height: 9, rate }, 1, digits()), rng = random.new(seed)
  show.add_lane(motion, Area { left: 1, top: 2, width: 5, height: 5 }, :per_field(1.7), 4 * gap + 1)
  for _ in 0..60 {
    (text, now) = (numbers[rng.below(numbers.size)], show.screen.fields_elapsed)
    match rng.below(8) {
      0 | 1 => show.clear(0)
      2 => show.add(0, text, :left, green, true)
      3 => show.add(0, text, :left, green, false, deadline: now + rng.below(6) - 2)
      4 | 5 => show.skip_fields(rng.below(8))
      else => show.draw_field()
    }
  }
}

// "o" has a hole, "f" and "j" hang over their neighbors, and "_" is one row high.
const words: List<Text> = ["o", " jo", "off_", "f\nojo", "\n_ j", "of_jo foo_off jo_"]

fn letters() -> Map<Char, Glyph> {
  ring: List<u8> = [90, 255, 70, 255, 0, 240, 60, 230, 1]
  hook: List<u8> = [0, 0, 180, 255, 0, 255, 30, 0, 200, 255, 210, 0, 0, 250, 0, 0]
  tail: List<u8> = [0, 0, 255, 0, 9, 255, 220, 250, 40]
  Map.of_pairs([
    ('o', Glyph { width: 3, height: 3, coverage: ring, advance: 4, top: 1 }),
    ('f', Glyph { width: 4, height: 4, coverage: hook, advance: 2 }),
    ('j', Glyph { width: 3, height: 3, coverage: tail, advance: 2, left: -2, top: 2 }),
    ('_', Glyph { width: 3, height: 1, coverage: [255, 255, 255], advance: 4, left: 1, top: 4 }),
    (' ', Glyph { width: 0, height: 0, coverage: [], advance: 3 }),
  ])
}

// These overlap, start on odd and even rows, and between them touch every edge of the screen.
const areas: List<Area> = [
  Area { left: 0, top: 3, width: 45, height: 12 },
  Area { left: 5, top: 0, width: 17, height: 19 },
  Area { left: 14, top: 6, width: 30, height: 13 },
]

// Each lane starts with its own speed and gap, and a message in its own see-through color.
fn busy_show(motions: [Motion; 3], first: Parity) -> Twins {
  var show = Twins.new(Format { width: 45, height: 19, rate, first_field: first }, 5, letters())
  for lane, motion in motions {
    show.add_lane(motion, areas[lane], :per_field(Thousandths.units(2300 - 550 * lane)), lane + 1)
    color = Color { red: u8(250 - 100 * lane), green: 128, blue: u8(90 * lane), alpha: 200 }
    show.add(lane, words[lane], :center, color, true)
  }

  show.skip_fields(12)
  show
}

test "three lanes agree with the model" (motions: [Motion; 3], first: Parity, steps: Steps) {
  set_time_limit(120s)

  var show = busy_show(motions, first)
  for step in steps + [:draw(1)] { take_step(edit show, step, words) }
}

test "each call reaches the lane that it names, and no other" {
  lane = each(0..3)
  var show = busy_show([:crawl, :roll, :crawl], :top)
  faint = Color { red: 10, green: 255, blue: 99, alpha: 77 }
  for step in [
    Step.set_speed(lane, true, 4125),
    :add(lane, 3, :right, faint, false),
    :withdraw(lane),
    :clear(lane),
  ] {
    take_step(edit show, step, words)
    take_step(edit show, :draw(2), words)
  }

  expect show.screen.status(show.messages[3]) == :visible
}

// A glyph's width, its rows of ink, its advance, its left and its top.
type Shape = (Few, [[u8; 5]; 2], Few, Few, Bool)

fn glyph_of(shape: Shape) -> Glyph {
  (width, rows, advance, left, is_low) = shape
  Glyph {
    width: u16(width),
    height: 2,
    coverage: concat([rows[0][..width], rows[1][..width]]),
    advance: u16(advance),
    left: i16(left - 3),
    top: u16(Int(is_low)),
  }
}

type Picks = List<Few> where it.size <= 8

test "any font's text is set as the model sets it" (shapes: [Shape; 3], picks: Picks, to: Align) {
  set_time_limit(120s)

  // The characters take one, two and four bytes, and the last has no glyph.
  pieces: List<Text> = ["a", "é", "😀", "\n", "\r\n", "\t"]
  glyphs = Map.of_pairs(List.filled_by(3, i => (pieces[i].char_list()[0], glyph_of(shapes[i]))))
  var show = Twins.new(Format { width: 48, height: 30, rate }, 3, glyphs)
  show.add_lane(:roll, Area { left: 0, top: 0, width: 48, height: 30 }, :per_field(28), 1)
  show.add(
    0,
    picks.map(pick => pieces[pick]).join(""),
    to,
    Color { red: 1, green: 2, blue: 3 },
    false,
  )
  show.draw_field()
  show.set_speed(0, :per_field(0))
  show.draw_field()
}
