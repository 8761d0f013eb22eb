// Small inputs that several tests share.

import crawl { Font, Glyph, Strip }

// It's small so that generated steps often pick the same lane or message.
pub type Few = Int where 0 <= it < 6

// Returns a strip of one line that's one row high. It has one solid dot, after `blank` columns.
pub fn dot(width: Int = 1, blank: Int = 0) -> Frozen<Strip> {
  ink = Glyph { width: 1, height: 1, coverage: [255], advance: 1 }
  space = Glyph { width: 0, height: 0, coverage: [], advance: 1 }
  var font = Font.new(1, Map.of_pairs([('.', ink), (' ', space)]))
  font.prepare("{" ".repeat(blank)}.{" ".repeat(width - blank - 1)}")
}
