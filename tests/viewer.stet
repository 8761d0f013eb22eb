// Follows each letter of a line across a screen, as a viewer's eye does. It knows where the letter
// should be, and nothing of how it's filtered.

import crawl { Area, Field, Font, Format, Glyph, Motion, Screen, Speed }

// One letter, in one field.
pub data Sighting {
  ink: F64,
  // A field should have half of the letter's ink.
  ink_due: F64,
  // How far the ink's center is from where it should be, times `ink`. It's for the worse of the two
  // directions.
  moment: F64,
}

// Returns each letter in each field of the line's trip, unless it's at the lane's edge. The lane
// covers the screen from row `top` down.
pub fn watch(
  format: Format,
  motion: Motion,
  top: u16,
  speed: Speed,
  letters: [Glyph],
) -> List<Sighting> {
  (width, height) = (letters[0].width, letters[0].height)
  pitch = width + 2 * margin
  var glyphs = Map<Char, Glyph>(), text = ""
  for index, letter in letters {
    char = Char(u8(65 + index))
    glyphs[char] = Glyph { ..letter, left: margin, top: 0, advance: pitch }
    text.push_char(char)
  }

  var font = Font.new(height, glyphs), screen = Screen.new(format), sightings = List<Sighting>()
  area = Area { left: 0, top, width: format.width, height: format.height - top }
  message = screen.add(screen.add_lane(motion, area, speed), font.prepare(text, :left))
  while screen.status(message) != :gone {
    parity = screen.draw_field()
    travelled = F64(screen.fields_elapsed) * pixels_per_field(format, speed)
    (x, y) = match motion {
      :crawl => (F64(format.width) - travelled, F64(top + (area.height - height) / 2))
      :roll => (0.0, F64(format.height + 1) - travelled)
    }

    for index, letter in letters {
      left = x + F64(index * pitch + margin)
      if sight(screen.field(parity), area, letter, left, y) is some(seen) { sightings.push(seen) }
    }
  }

  sightings
}

// How many pixels around a letter count as its own.
const margin = 3

fn pixels_per_field(format: Format, speed: Speed) -> F64 {
  match speed {
    :per_field(pace) => F64(pace)
    :per_second(pace) => F64(pace) * F64(format.rate.seconds) / F64(format.rate.fields)
  }
}

// Measures a letter whose corner should be at (left, top).
fn sight(field: Field, area: Area, letter: Glyph, left: F64, top: F64) -> Sighting? {
  first_x = (try left.floor().to_int()) - margin
  first_y = (try top.floor().to_int()) - margin
  (end_x, end_y) = (first_x + letter.width + 2 * margin, first_y + letter.height + 2 * margin)
  if first_x < 0 or first_y < area.top or end_x > field.width or end_y > field.frame_height {
    return none
  }

  var sharp = Weight {}, seen = Weight {}
  for at, ink in letter.coverage { sharp.add(ink, at % letter.width, at / letter.width) }
  for y in first_y..end_y {
    if (y % 2 == 0) != (field.parity is :top) { continue }
    for x in first_x..end_x { seen.add(field.pixels[y / 2 * field.width + x] >> 24, x, y) }
  }

  across = seen.x - seen.ink * (left + sharp.x / sharp.ink)
  down = seen.y - seen.ink * (top + sharp.y / sharp.ink)
  Sighting { ink: seen.ink, ink_due: sharp.ink / 2.0, moment: max(across.abs(), down.abs()) }
}

// A total of ink, and the totals of its columns and its rows.
type Weight { ink: F64 = 0.0, x: F64 = 0.0, y: F64 = 0.0 }

fn Weight.add(edit self, ink: Int, x: Int, y: Int) {
  @ink += F64(ink)
  @x += F64(ink * x)
  @y += F64(ink * y)
}
