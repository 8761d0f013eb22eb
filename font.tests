import tasks
import ./span { Span }

// "a" is a dot, "b" is a bar on the second row, and "j" hangs out on both sides of its advance.
fn small_font(limits: FontLimits = FontLimits {}) -> Font {
  glyphs = Map.of_pairs([
    ('a', Glyph { width: 1, height: 1, coverage: [200], advance: 2 }),
    ('b', Glyph { width: 2, height: 1, coverage: [40, 80], advance: 2, top: 1 }),
    ('j', Glyph { width: 3, height: 1, coverage: [100, 100, 100], advance: 1, left: -1 }),
    (' ', Glyph { width: 0, height: 0, coverage: [], advance: 3 }),
  ])

  Font.new(2, glyphs, limits)
}

fn rows_of(text: Str, align: Align = :center) -> List<List<u8>> {
  var font = small_font()
  strip = font.prepare(text, align)
  List.filled_by(strip.height, y => copy strip.run(y, Span { start: 0, end: strip.width }))
}

test "glyphs follow the pen, each at its own height" {
  expect rows_of("ab") == [[50, 0, 0, 0], [100, 0, 10, 20], [50, 0, 20, 40], [0, 0, 10, 20]]
  expect rows_of(" a")[1] == [0, 0, 0, 100, 0]
}

test "ink that overhangs is kept, and overlapping ink adds up to no more than solid" {
  expect rows_of("jj")[1] == [50, 100, 100, 50]
  expect rows_of("jjj")[1] == [50, 100, 128, 100, 50]
}

test "lines are aligned with the widest" {
  expect rows_of("a\naaa", :left)[1] == [100, 0, 0, 0, 0, 0]
  expect rows_of("a\naaa", :center)[1] == [0, 0, 100, 0, 0, 0]
  expect rows_of("a\naaa", :right)[1] == [0, 0, 0, 0, 100, 0]
  expect rows_of("a\naaa")[3] == [100, 0, 100, 0, 100, 0]
}

test "blank lines take room, and a final line ending doesn't" {
  expect rows_of("").size == 4 and rows_of("a\n\na").size == 8
  expect rows_of("a\r\nb\n") == rows_of("a\nb")
}

test "a character with no glyph is refused" {
  expect rows_of("aé") fails :no_glyph('é')
  expect "{TextError.no_glyph('é')}" == "the font has no glyph for U+00E9"
  expect small_font().has_glyph('a') and not small_font().has_glyph('é')
}

// Both glyphs have one pixel at the pen and an advance of 10, but the picture of "w" is 15 wide.
fn padded_font() -> Font {
  dot = Glyph { width: 1, height: 1, coverage: [255], advance: 10 }
  padded = Glyph { ..dot, width: 15, coverage: [u8(255)] + List.filled(14, u8(0)) }
  Font.new(1, Map.of_pairs([('n', dot), ('w', padded)]))
}

test "a byte order mark is only dropped at the start, and a lone carriage return ends no line" {
  var font = padded_font()
  marked = font.prepare("\u{feff}n")
  expect marked == font.prepare("n") and (marked.width, marked.height) == (10, 3)
  expect font.prepare(each("n\u{feff}", "n\n\u{feff}n")) fails :no_glyph('\u{feff}')
  expect font.prepare("n\rn") fails :no_glyph('\r')
}

test "a picture takes room even where it's blank" {
  (text, width) = each(("w", 15), ("wn", 20), ("nw", 25))
  var font = padded_font()
  expect font.prepare(text).width == width
}

test "a strip can be as large as the limit, and no larger" {
  var font = small_font(FontLimits { strip_bytes: Int(strip_bytes(4, 2)) })
  expect font.prepare("aa") succeeds
  expect font.prepare("a ") fails :too_large
}

test "a text with too many lines is refused before it fills the memory" {
  text = "\n".repeat(1_000_000)
  expect tasks.isolated(limits: tasks.Limits { memory: 4 << 20 }, () => {
    var font = small_font(FontLimits { strip_bytes: 1 << 16 })
    font.prepare(text).height
  }) fails TextError.too_large
}

type UpToThree = Int where 0 <= it < 4
type Doublings = Int where 0 <= it <= 17

test "any text takes a few times the limit at most" (
  height: UpToThree,
  width: UpToThree,
  lines: Doublings,
) {
  limit = 1 << 16
  text = "{" ".repeat(width)}{each("\n", "\r\n")}".repeat(1 << lines)
  is_accepted = tasks.isolated(limits: tasks.Limits { memory: text.size + 16 * limit }, () => {
    space = Glyph { width: 0, height: 0, coverage: [], advance: 1 }
    var font =
      Font.new(u16(height), Map.of_pairs([(' ', space)]), FontLimits { strip_bytes: limit })
    _ = font.prepare(text) catch :too_large { return false }
    true
  })

  // A text that fits is accepted, unless it only does because its lines have no height.
  if strip_bytes(width, max(height, 1) << lines) <= limit { expect is_accepted }
  if strip_bytes(width, height << lines) > limit { expect not is_accepted }
}

test "glyphs that don't fit their own size, or the line, are refused" {
  dot = Glyph { width: 1, height: 1, coverage: [255], advance: 1 }
  expect Font.new(2, Map.of_pairs([('x', Glyph { ..dot, width: 2 })])) fails :wrong_coverage_size(
    'x'
  )
  expect Font.new(2, Map.of_pairs([('x', Glyph { ..dot, top: 2 })])) fails :taller_than_line('x')
}

test "a text is drawn once for each alignment" {
  var font = small_font()
  for align in [Align.left, :left, :right, :left, :right] { _ = font.prepare("a\naa", align) }
  expect font.strips_drawn == 2
}

test "a full cache drops the strip that was used longest ago" {
  var font = small_font(FontLimits { cache_bytes: 800 })
  for text in ["a", "b", "a", "j", "a"] { _ = font.prepare(text) }
  expect font.strips_drawn == 3
  _ = font.prepare("b")
  expect font.strips_drawn == 4
}

test "a strip's pixels count toward the cache's limit" {
  // The text is 100 bytes, and its strip has 1,200 pixels.
  var font = small_font(FontLimits { cache_bytes: 1200 })
  for _ in 0..2 { _ = font.prepare(" ".repeat(100)) }
  expect font.strips_drawn == 2
}

test "a reused strip is the same as a fresh one" (calls: List<(UpToThree, Align)>) {
  texts = ["a", "a\nbb", "a\nbj", ""]
  var font = small_font(FontLimits { cache_bytes: each(0, 800, 1 << 20) })
  for (pick, align) in calls {
    var fresh = small_font()
    expect font.prepare(texts[pick], align) == fresh.prepare(texts[pick], align)
  }
}

// Every glyph has an advance of 10. The others are one pixel, which for "j" and "f" is outside it.
fn overhanging_font() -> Font {
  dot = Glyph { width: 1, height: 1, coverage: [200], advance: 10, top: 1 }
  glyphs = Map.of_pairs([
    ('n', dot),
    ('|', dot),
    ('j', Glyph { ..dot, left: -3 }),
    ('f', Glyph { ..dot, left: 12 }),
    (' ', Glyph { width: 0, height: 0, coverage: [], advance: 10 }),
  ])

  Font.new(3, glyphs)
}

// Returns a strip's width, and the columns where each of its lines has ink. Lines are 3 rows high.
fn columns_of(strip: Strip) -> (Int, List<List<Int>>) {
  lines = List.filled_by(strip.height / 3, line => {
    row = strip.run(3 * line + 2, Span { start: 0, end: strip.width })
    List.filled_by(row.size, x => x).filter(x => row[x] > 0)
  })

  (strip.width, lines)
}

test "an overhang doesn't move its line against the others" {
  var font = overhanging_font()
  align = each(Align.all)
  expect columns_of(font.prepare("n |\nj |", align)) == (33, [[3, 23], [0, 23]])
  expect columns_of(font.prepare("| n\n| f", align)) == (33, [[0, 20], [0, 32]])
}

test "a short line's overhang only widens the strip if it reaches past the long one" {
  var font = overhanging_font()
  expect columns_of(font.prepare("nnn\nj", :center)) == (30, [[0, 10, 20], [7]])
  expect columns_of(font.prepare("nnn\nj", :right)) == (30, [[0, 10, 20], [17]])
  expect columns_of(font.prepare("nnn\nj", :left)) == (33, [[3, 13, 23], [0]])
}

test "a strip has room for overhangs on both sides, in one line or in two" {
  var font = overhanging_font()
  align = each(Align.all)
  expect columns_of(font.prepare("j\nf", align)) == (16, [[0], [15]])
  expect columns_of(font.prepare("jf", align)) == (26, [[0, 25]])
}

type Overhang = Int where -12 <= it <= 12

// Each line has some spaces, a dot that's some way from its pen, and some more spaces.
type Lines = List<(UpToThree, Overhang, UpToThree)> where 1 <= it.size <= 6

fn set_dots(lines: [(UpToThree, Overhang, UpToThree)], align: Align) -> (Int, List<List<Int>>) {
  var glyphs = Map.of_pairs([(' ', Glyph { width: 0, height: 0, coverage: [], advance: 3 })])
  var text = ""
  for index, (before, left, after) in lines {
    dot = Char(u8(65 + index))
    glyphs[dot] = Glyph {
      width: 1,
      height: 1,
      coverage: [200],
      advance: 2,
      left: i16(left),
      top: 1,
    }

    text.add("{" ".repeat(before)}{dot}{" ".repeat(after)}\n")
  }

  var font = Font.new(3, glyphs)
  columns_of(font.prepare(text, align))
}

test "no overhang is cut off, or moves one line against another" (lines: Lines, align: Align) {
  (_, dots) = set_dots(lines, align)
  (_, pens) = set_dots(lines.map(((before, _, after)) => (before, Overhang(0), after)), align)
  expect dots.all(line => line.size == 1)

  moves = List.filled_by(lines.size, line => dots[line][0] - lines[line].1 - pens[line][0])
  expect moves.min() == moves.max()
}
