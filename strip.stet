// Text that has been drawn and softened once, so that each field only has to shift it.

import ./grid { row_of }
import ./span { Span, empty_span }

// Where lines of different widths sit in a strip, and where the strip sits in a roll.
pub type Align = left | center | right

// Returns where something starts, given the room that's left over beside it.
internal fn Align.offset(self, spare: Size) -> Size {
  match self {
    :left => 0
    :center => spare / 2
    :right => spare
  }
}

// Softening spreads into a row above the text and a row below it, which are part of the strip.
// Around those is a blank border of one pixel, which isn't. It lets drawing blend any pixel with
// its neighbor, with no special case at the edges.
pub type Strip {
  pub readonly width: Size,
  pub readonly height: Size,
  pub readonly align: Align,
  // How much of each pixel is ink, from 0 to 255, row by row. This includes the border.
  coverage: List<u8>,
  // The columns that have ink, for each row of `coverage`.
  inked: List<Span>,
} where height >= 2 and coverage.size == (width + 2) * (height + 2) and inked.size == height + 2
  claim @width <= 1 << 48 and @height <= 1 << 48
  claim every span in @inked { 0 <= span.start <= span.end <= @width }
  claim @inked[0].is_empty() and @inked[@height + 1].is_empty()
  claim every row, span in @inked { is_inked_span(span, row_of(@coverage, row, @width + 2)) }

// Returns the memory that a strip takes, for text of this size.
internal fn strip_bytes(text_width: Size, text_height: Size) -> i128 {
  span_bytes = 16
  (i128(text_width) + 2 + span_bytes) * (text_height + 4)
}

internal fn Strip.bytes(self) -> Int { Int(strip_bytes(@width, @height - 2)) }

// Returns part of a row. Both may reach into the border.
internal fn Strip.run(self, y: Int, columns: Span) -> [u8] {
  require -1 <= y <= @height, -1 <= columns.start <= columns.end <= @width + 1

  claim result.size == columns.end - columns.start
  claim every i, ink in result { ink == @ink(columns.start + i, y) }

  spec row = row_of(@coverage, y + 1, @width + 2)
  prove is_inked_span(@inked[y + 1], row)
  origin = (y + 1) * (@width + 2) + 1
  @coverage[origin + columns.start..origin + columns.end]
}

internal fn Strip.inked_columns(self, y: Int) -> Span {
  require -1 <= y <= @height

  claim 0 <= result.start <= result.end <= @width
  claim every x in 0..@width { @ink(x, y) == 0 or result.has(x) }

  @inked[y + 1]
}

// Returns how many rows at the top have no ink.
internal fn Strip.blank_rows(self) -> Int {
  claim 0 <= result <= @height
  claim every y in 0..result {
    every x in 0..@width { @ink(x, y) == 0 }
  }

  claim result == @height or any x in 0..@width { @ink(x, result) > 0 }

  @inked[1..=@height].find_where(span => not span.is_empty()) else @height
}

// Returns how many columns at the left have no ink.
internal fn Strip.blank_columns(self) -> Int {
  claim 0 <= result <= @width
  claim every y in 0..@height {
    every x in 0..result { @ink(x, y) == 0 }
  }

  claim result == @width or any y in 0..@height { @ink(result, y) > 0 }

  var blank = @width
  for row, span in @inked {
    invariant every done in @inked[..row] { done.is_empty() or blank <= done.start }

    if not span.is_empty() { blank = min(blank, span.start) }
  }

  blank
}

// Sharp text that's on its way to being a strip, and is already laid out as one.
internal type Sketch { pub readonly width: Size, pub readonly height: Size, coverage: List<u8> }
  where coverage.size == (width + 2) * (height + 4)
  // The margins are blank.
  claim every y in 0..@height + 4 {
    every x, ink in row_of(@coverage, y, @width + 2) {
      ink == 0 or (1 <= x <= @width and 2 <= y < @height + 2)
    }
  }

internal fn Sketch.new(width: Size, height: Size) -> Sketch {
  require (width + 2) * (height + 4) <= Int.max_value()

  Sketch { width, height, coverage: List.filled((width + 2) * (height + 4), u8(0)) }
}

// Ink adds up, so that letters that join show no seam in a pixel that they share.
internal fn Sketch.add_ink(edit self, x: Size, y: Size, ink: [u8]) {
  require x + ink.size <= @width, y < @height

  start = (y + 2) * (@width + 2) + x + 1
  edit row = @coverage[start..start + ink.size]
  for i in 0..ink.size { row[i] = row[i].saturating_add(ink[i]) }
}

internal fn Sketch.soften(take self, align: Align) -> Strip {
  claim result.width == old @width and result.height == old @height + 2 and result.align == align
  claim every y in 0..result.height {
    every x in 0..result.width {
      sketch = old self
      result.ink(x, y) == softened(sketch.ink(x, y - 2), sketch.ink(x, y - 1), sketch.ink(x, y))
    }
  }

  spec drawn = @coverage
  spec rows = @height + 4
  var coverage = take @coverage, inked: List<Span> = [empty_span]
  stride = @width + 2

  // Rows are softened in place, so these keep the sharp rows that are still needed.
  var above = List.filled(stride, u8(0)), sharp = List.filled(stride, u8(0))
  for y in 1..@height + 3 {
    invariant inked.size == y and above.size == stride and sharp.size == stride
    invariant above == row_of(drawn, y - 1, stride)
    invariant every row in y..rows { row_of(coverage, row, stride) == row_of(drawn, row, stride) }
    invariant every row, span in inked { is_inked_span(span, row_of(coverage, row, stride)) }
    invariant every row in 1..y {
      is_softened(row_of(coverage, row, stride), drawn, row, stride)
    }

    start = y * stride
    end = start + stride
    sharp.copy_from(coverage[start..end])
    soften_row(above, sharp, coverage[end..end + stride], edit coverage[start..end])
    spec soft = row_of(coverage, y, stride)
    prove is_softened(soft, drawn, y, stride)
    swap(edit above, edit sharp)
    inked.push(inked_span(coverage[start + 1..end - 1]))
  }

  inked.push(empty_span)
  Strip { width: @width, height: @height + 2, align, coverage, inked }
}

fn inked_span(row: [u8]) -> Span {
  claim 0 <= result.start <= result.end <= row.size
  claim every x, ink in row { ink == 0 or result.has(x) }
  claim result.is_empty() or row[result.start] > 0

  first = row.find_where(ink => ink > 0) else return empty_span
  last = row.find_last_where(ink => ink > 0) else panic("the row has ink")
  Span { start: first, end: last + 1 }
}

simd fn soften_row(above: [u8], row: [u8], below: [u8], edit out: [u8]) {
  require above.size == out.size, row.size == out.size, below.size == out.size

  claim every x, ink in out { ink == softened(above[x], row[x], below[x]) }

  for x in 0..out.size { out[x] = softened(above[x], row[x], below[x]) }
}

// Each row keeps half of its ink, and gives a quarter to each neighbor. The neighbors are both in
// the other field, so each field gets half, whichever one the row is in.
fn softened(above: u8, middle: u8, below: u8) -> u8 {
  claim -2 <= 4 * result - (above + 2 * middle + below) <= 2

  u8((u16(above) + 2 * u16(middle) + u16(below) + 2) / 4)
}

// In each column, the odd rows have as much ink as the even ones, to within half a level a row.
internal proof fn fields_share_the_ink(sketch: Sketch, align: Align, x: Size) {
  spec strip = sketch.soften(align)

  claim -strip.height <= 2 * strip.imbalance(x, strip.height) <= strip.height

  prove every rows in 0..=strip.height {
    -2 * rows
      <= 4 * strip.imbalance(x, rows) - sketch.ink(x, rows - 2) - sketch.ink(x, rows - 1)
      <= 2 * rows
  }
}

// The claims are written in these terms.

// There's no ink outside the strip.
internal spec fn Strip.ink(self, x: Int, y: Int) -> u8 {
  if not (0 <= x < @width and 0 <= y < @height) { return 0 }
  row_of(@coverage, y + 1, @width + 2)[x + 1]
}

internal spec fn Sketch.ink(self, x: Int, y: Int) -> u8 {
  if not (0 <= x < @width and 0 <= y < @height) { return 0 }
  row_of(@coverage, y + 2, @width + 2)[x + 1]
}

// Adds and subtracts the ink of a column's first rows, by turns.
internal spec fn Strip.imbalance(self, x: Int, rows: Int) -> Int {
  if rows <= 0 { 0 } else { @ink(x, rows - 1) - @imbalance(x, rows - 1) }
}

// The span holds all the ink of a row that has a border, and starts at the first of it.
spec fn is_inked_span(span: Span, row: [u8]) -> Bool {
  (every at, ink in row { ink == 0 or span.has(at - 1) })
    and (span.is_empty() or row.get(span.start + 1) is some(first) and first > 0)
}

spec fn is_softened(soft: [u8], sharp: [u8], y: Int, stride: Int) -> Bool {
  (above, row, below) =
    (row_of(sharp, y - 1, stride), row_of(sharp, y, stride), row_of(sharp, y + 1, stride))
  every x, ink in soft {
    ink == softened(above.get(x) else 0, row.get(x) else 0, below.get(x) else 0)
  }
}
