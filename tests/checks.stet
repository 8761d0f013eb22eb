// Helpers for the programs in test/, which can't use `expect`.

import crawl { Pixel, Screen }

pub fn check(is_true: Bool, what: Str) {
  if is_true { return }

  // A built program doesn't print the values in a panic's message.
  Log.line("expected that {what}")
  panic("a check failed")
}

// Draws the next field, and says whether anything shows in it.
pub fn draws_ink(edit screen: Screen) -> Bool {
  parity = screen.draw_field()
  var frame = List.filled(screen.format.width * screen.format.height, Pixel(0))
  screen.field(parity).mix_over(edit frame)
  frame.any(pixel => pixel != 0)
}
