// Text that has been drawn and softened once, so that each field only has to shift it.

// Where lines of different widths sit in a strip, and where the strip sits in a roll.
pub type Align = left | center | right

// Returns where something starts, given the room that's left over beside it.
pub fn Align.offset(self, spare: Size) -> Size {
  match self {
    :left => 0
    :center => spare / 2
    :right => spare
  }
}

pub type Strip {
  pub readonly width: Size,
  // This includes the row above the text and the row below it that softening spreads into.
  pub readonly height: Size,
  pub readonly align: Align,
  // How many columns at the left, and rows at the top, have no ink.
  pub readonly blank_columns: Size,
  pub readonly blank_rows: Size,
  // How much of each pixel is ink, from 0 to 255, row by row.
  coverage: List<u8>,
} where coverage.size == width * height and blank_columns <= width and blank_rows <= height

// Softens a picture of sharp text. Its first and last rows have to be blank.
pub fn Strip.soften(width: Size, height: Size, align: Align, take coverage: List<u8>) -> Strip {
  require height >= 2, coverage.size == width * height

  // Rows are softened in place, so these keep the sharp rows that are still needed.
  var above = List.filled(width, u8(0)), sharp = List.filled(width, u8(0))
  blank = List.filled(width, u8(0))
  var blank_columns = width, blank_rows = height
  for y in 0..height {
    start = y * width
    end = start + width
    sharp.copy_from(coverage[start..end])
    if y + 1 < height {
      soften_row(above, sharp, coverage[end..end + width], edit coverage[start..end])
    } else {
      soften_row(above, sharp, blank, edit coverage[start..end])
    }

    swap(edit above, edit sharp)
    if coverage[start..start + blank_columns].find_where(ink => ink > 0) is some(x) {
      blank_columns = x
      blank_rows = min(blank_rows, y)
    }
  }

  Strip { width, height, align, blank_columns, blank_rows, coverage }
}

pub fn Strip.row(self, y: Size) -> [u8] {
  require y < @height

  @coverage[y * @width..(y + 1) * @width]
}

simd fn soften_row(above: [u8], row: [u8], below: [u8], edit out: [u8]) {
  require above.size == out.size, row.size == out.size, below.size == out.size

  for x in 0..out.size { out[x] = softened(above[x], row[x], below[x]) }
}

// Each row keeps half of its ink, and gives a quarter to each neighbor. The neighbors are both in
// the other field, so each field gets half, whichever one the row is in.
fn softened(above: u8, middle: u8, below: u8) -> u8 {
  u8((u16(above) + 2 * u16(middle) + u16(below) + 2) / 4)
}
