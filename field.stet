// Half of an interlaced picture: every second row, as it is at one instant.

import ./grid { row_of }
import ./pixels { Phase, Pixel }
import ./span { Span, empty_span }
import ./strip { Strip }

pub type Dimension = Int where 1 <= it <= 65_535

// The top field has rows 0, 2, 4 and so on of a frame, and the bottom field has the rest.
pub table Parity | first_row: Int {
  top            | 0
  bottom         | 1
}

// A crawl moves left, and a roll moves up. The columns say which neighbor slides into a pixel.
pub table Motion | right: Int | down: Int {
  crawl          | 1          | 0
  roll           | 0          | 1
}

// A column or a row, which may be as far off the screen as a strip is long.
internal type Coordinate = Int where -(1 << 57) <= it <= 1 << 57

// A strip's top left corner is at (left, top), and then `phase` further along its motion.
internal data Placement { left: Coordinate, top: Coordinate, motion: Motion, phase: Phase }

// The rest of the frame is out of a field's reach, since it only holds its own rows.
pub type Field {
  pub readonly parity: Parity,
  pub readonly width: Dimension,
  pub readonly frame_height: Dimension,
  // The field's rows, one after another.
  pub readonly pixels: List<Pixel>,
  // Each row is clear outside its span, so clearing and mixing can skip most of a screen.
  painted: List<Span>,
}
  where painted.size == (frame_height + 1 - parity.first_row) / 2
    and pixels.size == painted.size * width
  claim every span in @painted { 0 <= span.start <= span.end <= @width }
  claim every row, span in @painted {
    every x, pixel in row_of(@pixels, row, @width) { pixel == 0 or span.has(x) }
  }

internal fn Field.new(parity: Parity, width: Dimension, frame_height: Dimension) -> Field {
  rows = (frame_height + 1 - parity.first_row) / 2
  pixels = List.filled(rows * width, Pixel(0))
  Field { parity, width, frame_height, pixels, painted: List.filled(rows, empty_span) }
}

// Lays the field over its own rows of a whole frame of video.
pub fn Field.mix_over(self, edit frame: [Pixel]) {
  require frame.size == @width * @frame_height

  claim never panics
  claim @spares_other_rows(old frame, frame) and @is_mixed_over(old frame, frame)

  for row, span in @painted {
    invariant every done in 0..row { @is_mixed(done, old frame, frame) }
    invariant every later in 2 * row..@frame_height {
      row_of(frame, later, @width) == row_of(old frame, later, @width)
    }

    y = 2 * row + @parity.first_row
    from = span.shifted(row * @width)
    to = span.shifted(y * @width)
    pixels.mix(@pixels[from.start..from.end], edit frame[to.start..to.end])
  }
}

internal fn Field.clear(edit self) {
  claim every row in 0..@painted.size {
    every x in 0..@width { @pixel(x, row) == 0 }
  }

  for row in 0..@painted.size {
    span = replace(edit @painted[row], empty_span).shifted(row * @width)
    @pixels[span.start..span.end].fill(0)
  }
}

// Paints the part of a strip that's within the given columns and rows of the frame.
internal fn Field.paint(
  edit self,
  strip: Strip,
  color: Pixel,
  at: Placement,
  columns: Span,
  rows: Span,
) {
  require 0 <= columns.start <= columns.end <= @width, 0 <= rows.start <= rows.end <= @frame_height

  claim every row in 0..@painted.size {
    y = @frame_row(row)
    every x in 0..@width {
      under = (old self).pixel(x, row)
      @pixel(x, row)
        == if columns.has(x) and rows.has(y) { at.pixel(strip, color, x, y, under) } else { under }
    }
  }

  reached = rows.overlap(Span { start: at.top - at.motion.down, end: at.top + strip.height })
  first = reached.start + (reached.start + @parity.first_row) % 2
  for y in first..reached.end by 2 {
    invariant every row in 0..@painted.size {
      each = @frame_row(row)
      every x in 0..@width {
        under = (old self).pixel(x, row)
        is_done = columns.has(x) and first <= each < y
        @pixel(x, row) == if is_done { at.pixel(strip, color, x, each, under) } else { under }
      }
    }

    @paint_row(y / 2, strip, y - at.top, color, at, columns)
  }
}

// Paints row `strip_y` of a strip into one of the field's rows.
fn Field.paint_row(
  edit self,
  row: Size,
  strip: Strip,
  strip_y: Int,
  color: Pixel,
  at: Placement,
  columns: Span,
) {
  require row < @painted.size, -at.motion.down <= strip_y < strip.height
  require 0 <= columns.start <= columns.end <= @width

  claim every each in 0..@painted.size {
    every x in 0..@width {
      under = (old self).pixel(x, each)
      @pixel(x, each)
        == if each == row and columns.has(x) {
          at.pixel(strip, color, x, at.top + strip_y, under)
        } else {
          under
        }
    }
  }

  (right, down) = (at.motion.right, at.motion.down)
  inked = strip.inked_columns(strip_y).hull(strip.inked_columns(strip_y + down).shifted(-right))
  source = inked.overlap(columns.shifted(-at.left))
  if source.is_empty() { return }

  near = strip.run(strip_y, source)
  far = strip.run(strip_y + down, source.shifted(right))
  reach = source.shifted(at.left)
  edit target = @pixels[row * @width + reach.start..row * @width + reach.end]
  if reach.overlap(@painted[row]).is_empty() {
    pixels.paint_clear(near, far, at.phase, color, edit target)
  } else {
    pixels.paint(near, far, at.phase, color, edit target)
  }

  @painted[row] = @painted[row].hull(reach)
}

// Mixing two fields in turn lays each of them over the video itself.
internal proof fn mixing_keeps_both(
  first: Field,
  second: Field,
  video: [Pixel],
  half: [Pixel],
  whole: [Pixel],
) {
  spec width = first.width

  require first.parity != second.parity, video.size == width * first.frame_height
  require second.width == width, second.frame_height == first.frame_height
  require first.spares_other_rows(video, half), first.is_mixed_over(video, half)
  require second.spares_other_rows(half, whole), second.is_mixed_over(half, whole)

  claim first.is_mixed_over(video, whole) and second.is_mixed_over(video, whole)

  prove every row in 0..first.row_count() {
    row_of(whole, first.frame_row(row), width) == row_of(half, first.frame_row(row), width)
  }
}

// The claims are written in these terms.

internal spec fn Field.row_count(self) -> Int { @painted.size }

internal spec fn Field.frame_row(self, row: Int) -> Int {
  2 * row + if @parity is :top { 0 } else { 1 }
}

internal spec fn Field.pixel(self, x: Int, row: Int) -> Pixel {
  row_of(@pixels, row, @width).get(x) else 0
}

// What a strip that's placed here makes of the frame's pixel at (x, y).
internal spec fn Placement.pixel(
  self,
  strip: Strip,
  color: Pixel,
  x: Int,
  y: Int,
  under: Pixel,
) -> Pixel {
  near = strip.ink(x - @left, y - @top)
  far = strip.ink(x - @left + @motion.right, y - @top + @motion.down)
  pixels.painted(near, far, @phase, color, under)
}

spec fn Field.spares_other_rows(self, before: [Pixel], after: [Pixel]) -> Bool {
  after.size == before.size and every at in 0..after.size {
    if at / @width % 2 != @parity.first_row { after[at] == before[at] }
  }
}

// Each of the field's rows has been laid over its own row of the frame.
internal spec fn Field.is_mixed_over(self, before: [Pixel], after: [Pixel]) -> Bool {
  every row in 0..@painted.size { @is_mixed(row, before, after) }
}

spec fn Field.is_mixed(self, row: Int, before: [Pixel], after: [Pixel]) -> Bool {
  y = @frame_row(row)
  every x, video in row_of(before, y, @width) {
    row_of(after, y, @width).get(x) == pixels.mixed(@pixel(x, row), video)
  }
}
