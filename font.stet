// Sets text in a caller's glyphs, and keeps the strips for reuse.

import lru { Lru }
import ./strip { Align, Sketch, Strip, strip_bytes }

// The picture of one character. The pen is at the top of the line.
pub data Glyph {
  width: u16,
  height: u16,
  // How much of each pixel is ink, from 0 to 255, row by row from the top.
  coverage: List<u8>,
  // How far the pen moves on afterward.
  advance: u16,
  // Where the picture's top left corner is, from the pen.
  left: i16 = 0,
  top: u16 = 0,
}

pub data FontLimits {
  // A strip takes a byte for each pixel, so a long text could otherwise use up all the memory.
  strip_bytes: Size = 256 << 20,
  // Once the strips that are kept for reuse weigh this much, the least recently used are dropped.
  cache_bytes: Size = 64 << 20,
}

pub type FontError = wrong_coverage_size(Char) | taller_than_line(Char)

FontError is Shown {
  fn text(self) -> Text {
    match self {
      :wrong_coverage_size(char) => "the glyph for {code_point(char)} isn't width by height bytes"
      :taller_than_line(char) => "the glyph for {code_point(char)} reaches below the line"
    }
  }
}

pub type TextError = no_glyph(Char) | too_large

TextError is Shown {
  fn text(self) -> Text {
    match self {
      :no_glyph(char) => "the font has no glyph for {code_point(char)}"
      :too_large => "the text's strip would be larger than the font's strip_bytes limit"
    }
  }
}

fn code_point(char: Char) -> Text { "U+{Int(char).hex(4).upper_ascii()}" }

pub type Font {
  pub readonly line_height: u16,
  typeface: Typeface,
  cache: Lru<(Text, Align), Frozen<Strip>>,
  // How many calls of `prepare` had to draw their strip, and couldn't reuse one.
  pub readonly strips_drawn: Int = 0,
}
  claim @line_height == @typeface.line_height and lru.is_well_formed(@cache)
  // A strip that's kept can't go stale.
  claim every key: (Text, Align) {
    if lru.value_of(@cache, key) is some(kept) { @typeface.draws(key.0, key.1, kept) }
  }

// All that a strip depends on, besides its text and its alignment.
type Typeface { line_height: u16, glyphs: Map<Char, Glyph>, limits: FontLimits }
  claim every _, glyph in @glyphs {
    glyph.coverage.size == glyph.width * glyph.height and glyph.top + glyph.height <= @line_height
  }

// Roughly what a cached strip takes besides its pixels and its text.
const entry_overhead = 256

pub fn Font.new(
  line_height: u16,
  take glyphs: Map<Char, Glyph>,
  limits: FontLimits = FontLimits {},
) -> Font fails FontError {
  for char, glyph in glyphs {
    if glyph.coverage.size != Int(glyph.width) * glyph.height { fail :wrong_coverage_size(char) }

    // It would be cut off, or run into the next line.
    if Int(glyph.top) + glyph.height > line_height { fail :taller_than_line(char) }
  }

  cache = Lru<(Text, Align), Frozen<Strip>>.new(Int.max_value(), limits.cache_bytes)
  Font { line_height, typeface: Typeface { line_height, glyphs, limits }, cache }
}

pub fn Font.has_glyph(self, char: Char) -> Bool { @typeface.glyphs.has(char) }

// Returns the strip for a text of one or more lines. It's shared with any earlier call for the same
// text, and stays valid for as long as it's held.
pub fn Font.prepare(edit self, text: Str, align: Align = :center) -> Frozen<Strip> fails TextError {
  claim if succeeds { @typeface.draws(text, align, result) }
  claim identical(@typeface, old @typeface)

  key: (Text, Align) = (text, align)
  if @cache.get(key) is some(kept) { return kept }

  strip = Frozen.of(@typeface.draw(text, align))
  @strips_drawn += 1

  // The cache holds each key twice. It turns down a strip that weighs more than its whole limit.
  _ = @cache.put(key, strip, strip.bytes() + 2 * text.size + entry_overhead)
  strip
}

fn Typeface.draw(self, text: Str, align: Align) -> Strip fails TextError {
  lines = @measure_lines(text)
  layout = lay_out(lines, align)
  var sketch = @blank_sketch(layout.width, lines.size)
  for index, line in lines {
    @write(edit sketch, line.text, layout.margin + layout.indents[index], index * @line_height)
  }

  sketch.soften(align)
}

fn Typeface.measure_lines(self, text: Str) -> List<Line> fails TextError {
  from text

  claim if succeeds {
    every line in result {
      @is_inside(line.text, line.overhang, line.overhang + line.reach)
    }
  }

  // Listing the lines takes memory too, even if they have no height, so their number comes first.
  rows = Size.of(i128(text.count("\n")) * max(@line_height, 1)) else fail :too_large
  @check_size(0, rows)

  var lines = text.lines().map(line => @measure(line))
  if lines.is_empty() { lines.push(@measure("")) }
  lines
}

// Each line's pen starts at its indent from the margin, which leaves room for ink that overhangs.
type Layout { indents: List<Size>, margin: Size, width: Size }

// Lines are aligned by their advances alone. Ink that overhangs only widens the strip.
fn lay_out(lines: [Line], align: Align) -> Layout fails TextError {
  claim if succeeds {
    result.indents.size == lines.size and every index, line in lines {
      line.overhang <= result.margin + result.indents[index] <= result.width - line.reach
    }
  }

  var longest: Size = 0
  for line in lines { longest = max(longest, line.advance) }

  var indents = List.filled(lines.size, Size(0)), margin: Size = 0, right = 0
  for index, line in lines {
    indent = align.offset(longest - line.advance)
    indents[index] = indent
    margin = max(margin, line.overhang - indent)
    right = max(right, indent + line.reach)
  }

  width = Size.of(margin + right) else fail :too_large
  Layout { indents, margin, width }
}

fn Typeface.blank_sketch(self, width: Size, lines: Size) -> Sketch fails TextError {
  height = Size.of(i128(lines) * @line_height) else fail :too_large
  @check_size(width, height)
  Sketch.new(width, height)
}

fn Typeface.check_size(self, width: Size, height: Size) fails TextError {
  if strip_bytes(width, height) > @limits.strip_bytes { fail :too_large }
}

// These are measured from where the pen starts. The line's pictures go `overhang` to the left of
// that, and they and the pen go `reach` to the right.
type Line { text: Str, advance: Size, overhang: Size, reach: Size }

fn Typeface.measure(self, text: Str) -> Line fails TextError {
  from text

  claim if succeeds {
    result.text == text and @is_inside(text, result.overhang, result.overhang + result.reach)
  }

  var pen: Size = 0, left = 0, right = 0
  for char in text.chars {
    invariant min(left, pen + @leftmost(utf8_chars(_rest))) == min(0, @leftmost(utf8_chars(text)))
    invariant max(right, pen + @rightmost(utf8_chars(_rest)))
      == max(0, @rightmost(utf8_chars(text)))

    glyph = @glyph(char)
    left = min(left, pen + glyph.left)
    right = max(right, pen + glyph.left + glyph.width)
    pen = Size.of(pen + glyph.advance) else fail :too_large
  }

  reach = Size.of(max(right, pen)) else fail :too_large
  Line { text, advance: pen, overhang: -left, reach }
}

fn Typeface.glyph(self, char: Char) -> read Glyph fails TextError {
  @glyphs.get(char) else fail :no_glyph(char)
}

fn Typeface.write(self, edit sketch: Sketch, text: Str, start: Size, top: Size) fails TextError {
  proved require @is_inside(text, start, sketch.width), top + @line_height <= sketch.height

  var pen = start
  for char in text.chars {
    invariant @is_inside(_rest, pen, sketch.width)

    glyph = @glyph(char)
    glyph.stamp(edit sketch, pen, top)
    pen += glyph.advance
  }
}

fn Glyph.stamp(self, edit sketch: Sketch, pen_x: Size, pen_y: Size) {
  require @coverage.size == @width * @height
  require 0 <= pen_x + @left <= sketch.width - @width, pen_y + @top + @height <= sketch.height

  width = Int(@width)
  for y in 0..Int(@height) {
    sketch.add_ink(pen_x + @left, pen_y + @top + y, @coverage[y * width..(y + 1) * width])
  }
}

// Drawing the text afresh gives this strip.
spec fn Typeface.draws(self, text: Str, align: Align, strip: Strip) -> Bool {
  @draw(text, align) returns fresh and identical(fresh, strip)
}

// If the pen starts at column `pen`, both it and the text's ink stay between 0 and `width`.
spec fn Typeface.is_inside(self, text: Str, pen: Int, width: Int) -> Bool {
  0 <= pen + @leftmost(utf8_chars(text)) and pen + @rightmost(utf8_chars(text)) <= width
}

spec fn Typeface.leftmost(self, chars: [Int]) -> Int {
  glyph = @first_glyph(chars) else return 0
  min(Int(glyph.left), glyph.advance + @leftmost(chars[1..]))
}

spec fn Typeface.rightmost(self, chars: [Int]) -> Int {
  claim result >= 0

  glyph = @first_glyph(chars) else return 0
  max(Int(glyph.left) + glyph.width, glyph.advance + @rightmost(chars[1..]))
}

spec fn Typeface.first_glyph(self, chars: [Int]) -> Glyph? {
  @glyphs.get(try Char.of(try u32.of(try chars.first())))
}
