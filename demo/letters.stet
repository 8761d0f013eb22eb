// A blocky font of capitals, which stands in for a graphics system's glyphs.

import crawl { Font, Glyph }

// Each line has a character, and then its seven rows of five dots.
const sheet: [u8] = embed "letters.txt"

// Each dot becomes a square of `scale` pixels.
pub fn block_font(scale: u16) -> Font { Font.new(11 * scale, block_glyphs(scale)) }

pub fn block_glyphs(scale: u16) -> Map<Char, Glyph> {
  (width, height) = (5 * scale, 7 * scale)
  var glyphs = Map<Char, Glyph>()
  for line in sheet.trim_end().split('\n') {
    rows = line[2..].words().list()
    coverage = List.filled_by(width * height, at => {
      if rows[at / width / scale][at % width / scale] == '#' { u8(255) } else { 0 }
    })

    glyphs[Char(line[0])] = Glyph { width, height, coverage, advance: 6 * scale, top: 2 * scale }
  }

  glyphs
}
