// Measures the fields as a viewer sees them, with no knowledge of how they're filtered.

import crawl { Area, Field, FieldRate, Format, Glyph, Motion, Screen, Thousandths }
import ./samples { dot }
import ./viewer

const format = Format { width: 40, height: 40, rate: FieldRate { fields: 50 } }

type Pace = Int where 250 <= it <= 5000

// Returns a field's total ink, and the column and the row of the ink's center.
fn measure(field: Field) -> (Int, F64, F64) {
  var ink = 0, x = 0, y = 0
  for at, pixel in field.pixels {
    key = Int(pixel >> 24)
    ink += key
    x += key * (at % field.width)
    y += key * (at / field.width * 2 + field.parity.first_row)
  }

  (ink, F64(x) / F64(ink), F64(y) / F64(ink))
}

fn expect_steady_dot(motion: Motion, top: u16, pace: Pace) {
  var screen = Screen.new(format)
  area = Area { left: 0, top, width: 40, height: 39 }
  lane = screen.add_lane(motion, area, :per_field(Thousandths.units(pace)))
  _ = screen.add(lane, dot())

  // Let it get clear of the edge.
  screen.skip_fields(u32(4000 / pace + 1))
  for _ in 0..6 {
    parity = screen.draw_field()
    (ink, x, y) = measure(screen.field(parity))

    // Each field has half of the dot. It's on at most four pixels, and each is rounded.
    expect 126 <= ink <= 130

    travelled = F64(screen.fields_elapsed * pace) / 1000.0
    error = match motion {
      :crawl => x - (40.0 - travelled)
      :roll => y - (F64(top) + 40.0 - travelled)
    }

    expect error.abs() < 0.025
  }
}

test "a dot keeps its brightness and moves evenly" (motion: Motion, is_odd: Bool, pace: Pace) {
  expect_steady_dot(motion, u16(Int(is_odd)), pace)
}

// At an odd number of rows a field, a roll shows the same half of its rows in every field.
test "a dot is steady at whole and half speeds too" {
  expect_steady_dot(each(Motion.all), each(0, 1), each(500, 1000, 1500, 2000, 3000))
}

// Four rows of four pixels, which aren't all blank.
type Shape = [u8; 16] where it.any(ink => ink > 0)

test "any shape is steady for its whole trip" (shape: Shape, motion: Motion, pace: Pace) {
  letter = Glyph { width: 4, height: 4, coverage: copy shape[..], advance: 4 }
  speed = crawl.Speed.per_field(Thousandths.units(pace))
  sightings = viewer.watch(format, motion, each(0, 1), speed, [letter, letter])
  expect sightings.size >= 10
  for seen in sightings {
    // It's on at most 16 of a field's pixels. Each is rounded twice, by up to a half, and is less
    // than 5 pixels from the center.
    expect (seen.ink - seen.ink_due).abs() <= 16.0
    expect seen.moment <= 16.0 * 5.0
  }
}

// README.md's limits give the two cases below, in which a stroke does flicker.

// Draws four fields, and returns the total key of each.
fn next_keys(edit screen: Screen) -> List<Int> {
  List.filled_by(4, _ => {
    parity = screen.draw_field()
    measure(screen.field(parity)).0
  })
}

test "a dot flickers where its drop shadow overlaps it, and not if the two are apart" {
  (drop, dimmer) = each((2, 240), (3, 256))
  var screen = Screen.new(format)
  for top in [drop, 0] {
    area = Area { left: 0, top: u16(top), width: 40, height: 3 }
    _ = screen.add(screen.add_lane(:crawl, area, :per_field(1)), dot())
  }

  expect next_keys(edit screen) == [dimmer, 256, dimmer, 256]
}

test "a dot flickers while a roll is held with its edge across it, and not once it's clear" {
  (rows, top, bottom) = each((1, 0, 64), (2, 64, 128), (3, 128, 128))
  var screen = Screen.new(format)
  roll = screen.add_lane(:roll, Area { left: 0, top: 0, width: 40, height: 40 }, :per_field(0.5))
  _ = screen.add(roll, dot())
  screen.skip_fields(u32(2 * rows))
  screen.set_speed(roll, :per_field(0))
  expect next_keys(edit screen) == [top, bottom, top, bottom]
}
