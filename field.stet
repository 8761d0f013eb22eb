// Half of an interlaced picture: every second row, as it is at one instant.

import ./pixels { Phase, Pixel }
import ./span { Span, empty_span }
import ./strip { Strip }

pub type Dimension = Int where 1 <= it <= 65_535

// The top field has rows 0, 2, 4 and so on of a frame, and the bottom field has the rest.
pub table Parity | first_row: Int {
  top            | 0
  bottom         | 1
}

// A crawl moves left, and a roll moves up. The columns say which neighbor slides into a pixel.
pub table Motion | right: Int | down: Int {
  crawl          | 1          | 0
  roll           | 0          | 1
}

// A column or a row, which may be as far off the screen as a strip is long.
internal type Coordinate = Int where -(1 << 57) <= it <= 1 << 57

// A strip's top left corner is at (left, top), and then `phase` further along its motion.
internal data Placement { left: Coordinate, top: Coordinate, motion: Motion, phase: Phase }

// The rest of the frame is out of a field's reach, since it only holds its own rows.
pub type Field {
  pub readonly parity: Parity,
  pub readonly width: Dimension,
  pub readonly frame_height: Dimension,
  // The field's rows, one after another.
  pub readonly pixels: List<Pixel>,
  // Each row is clear outside its span, so clearing and mixing can skip most of a screen.
  painted: List<Span>,
}
  where painted.size == (frame_height + 1 - parity.first_row) / 2
    and pixels.size == painted.size * width
  claim every span in @painted { 0 <= span.start <= span.end <= @width }

internal fn Field.new(parity: Parity, width: Dimension, frame_height: Dimension) -> Field {
  rows = (frame_height + 1 - parity.first_row) / 2
  pixels = List.filled(rows * width, Pixel(0))
  Field { parity, width, frame_height, pixels, painted: List.filled(rows, empty_span) }
}

// Lays the field over its own rows of a whole frame of video.
pub fn Field.mix_over(self, edit frame: [Pixel]) {
  require frame.size == @width * @frame_height

  claim never panics
  claim every at in 0..frame.size {
    if at / @width % 2 != @parity.first_row { frame[at] == (old frame)[at] }
  }

  for row, span in @painted {
    y = 2 * row + @parity.first_row
    from = span.shifted(row * @width)
    to = span.shifted(y * @width)
    pixels.mix(@pixels[from.start..from.end], edit frame[to.start..to.end])
  }
}

internal fn Field.clear(edit self) {
  for row in 0..@painted.size {
    span = replace(edit @painted[row], empty_span).shifted(row * @width)
    @pixels[span.start..span.end].fill(0)
  }
}

// Paints the part of a strip that's within the given columns and rows of the frame.
internal fn Field.paint(
  edit self,
  strip: Strip,
  color: Pixel,
  at: Placement,
  columns: Span,
  rows: Span,
) {
  require 0 <= columns.start <= columns.end <= @width, 0 <= rows.start <= rows.end <= @frame_height

  reached = rows.overlap(Span { start: at.top - at.motion.down, end: at.top + strip.height })
  first = reached.start + (reached.start + @parity.first_row) % 2
  for y in first..reached.end by 2 { @paint_row(y / 2, strip, y - at.top, color, at, columns) }
}

// Paints row `strip_y` of a strip into one of the field's rows.
fn Field.paint_row(
  edit self,
  row: Size,
  strip: Strip,
  strip_y: Int,
  color: Pixel,
  at: Placement,
  columns: Span,
) {
  require row < @painted.size, -at.motion.down <= strip_y < strip.height
  require 0 <= columns.start <= columns.end <= @width

  (right, down) = (at.motion.right, at.motion.down)
  inked = strip.inked_columns(strip_y).hull(strip.inked_columns(strip_y + down).shifted(-right))
  source = inked.overlap(columns.shifted(-at.left))
  if source.is_empty() { return }

  near = strip.run(strip_y, source)
  far = strip.run(strip_y + down, source.shifted(right))
  reach = source.shifted(at.left)
  edit target = @pixels[row * @width + reach.start..row * @width + reach.end]
  if reach.overlap(@painted[row]).is_empty() {
    pixels.paint_clear(near, far, at.phase, color, edit target)
  } else {
    pixels.paint(near, far, at.phase, color, edit target)
  }

  @painted[row] = @painted[row].hull(reach)
}
