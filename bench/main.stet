// Times preparing, drawing and mixing at 1080i, where a field has to be ready every 16.7 ms.

import crawl { Area, Motion, Pixel, Screen }
import ../demo/letters

const format = crawl.hd_1080i59_94
const headline = "COUNCIL APPROVES THE NEW HARBOR BRIDGE AFTER A 12 HOUR DEBATE"

fn main() {
  credits = "ASSISTANT DIRECTOR - FELIX AMARI\n".repeat(1000)
  time_prepare("a headline", headline)
  time_prepare("1,000 lines of credits", credits)

  whole = Area { left: 0, top: 0, width: format.width, height: format.height }
  time_fields("a ticker", :crawl, whole, headline, 60_000)
  time_fields("credits", :roll, whole, credits, 4000)
  time_fields("a screen full of text", :roll, whole, "{"M".repeat(64)}\n".repeat(100), 4000)
}

fn time_prepare(title: Str, text: Str) {
  var font = letters.block_font(5)
  start = Clock.monotonic()
  strip = font.prepare(text)
  drawn = Clock.monotonic()
  _ = font.prepare(text)
  reused = Clock.monotonic()
  size = "{strip.width} by {strip.height}"
  Console.print("{title} ({size}): {drawn - start} to prepare, {reused - drawn} to reuse")
}

fn time_fields(title: Str, motion: Motion, area: Area, text: Str, fields: Int) {
  var screen = Screen.new(format), font = letters.block_font(5)
  lane = screen.add_lane(motion, area, :per_second(217.3))
  _ = screen.add(lane, font.prepare(text), repeats: true)
  screen.skip_fields(600)

  var frame = List.filled(format.width * format.height, Pixel(0xff20_4060))
  var drawing = 0s, mixing = 0s
  for _ in 0..fields {
    start = Clock.monotonic()
    parity = screen.draw_field()
    drawn = Clock.monotonic()
    screen.field(parity).mix_over(edit frame)
    drawing += drawn - start
    mixing += Clock.monotonic() - drawn
  }

  Console.print("{title}: {drawing / fields} to draw a field, {mixing / fields} to mix it")
}
