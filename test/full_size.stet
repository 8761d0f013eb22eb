// Looks at the pixels of real screens, with the demo's letters.

import crawl { Area, Color, Motion, Speed }
import ../demo/letters
import ../tests/checks { check }
import ../tests/twins { Twins }
import ../tests/viewer

fn main() {
  compare_show()
  for format in [crawl.hd_1080i50, crawl.hd_1080i59_94, crawl.sd_576i50, crawl.sd_480i59_94] {
    for motion in Motion.all {
      // At the first scale, every stroke is one row high or one column wide.
      watch_alphabet(format, motion, 1, :per_second(217.3))
      watch_alphabet(format, motion, 1, :per_field(1))
      watch_alphabet(format, motion, 2, :per_field(2.375))
    }
  }
}

// Credits roll through two tickers, which change on the air. Each field that's drawn is compared
// with the model, pixel for pixel.
fn compare_show() {
  white = Color { red: 255, green: 255, blue: 255 }
  gold = Color { red: 255, green: 200, blue: 80, alpha: 170 }
  var show = Twins.new(crawl.hd_1080i59_94, 55, letters.block_glyphs(5))
  show.add_lane(:crawl, Area { left: 0, top: 981, width: 1920, height: 60 }, :per_second(241.7), 32)
  show.add_lane(:roll, Area { left: 431, top: 0, width: 1001, height: 1080 }, :per_field(1.3), 1)
  show.add_lane(:crawl, Area { left: 97, top: 40, width: 1700, height: 57 }, :per_field(5.125), 90)
  for headline in ["FOG CLOSES HARBOR BRIDGE", "  SUNNY BY NOON, HIGH OF 18", "MAYOR TO RESIGN"] {
    show.add(0, headline, :center, white, true)
  }

  show.add(1, "PRESENTED BY\nMARA OKONKWO\n\nASSISTANT DIRECTOR - FELIX AMARI", :center, gold, true)
  show.add(1, "CAMERAS\nJO BAPTISTE\nELI VANCE\n".repeat(8), :right, white, false)
  show.add(2, "THE QUICK BROWN FOX JUMPS OVER THE LAZY DOG ".repeat(3), :left, gold, true)
  for round in 0..16 {
    for _ in 0..3 { show.draw_field() }
    show.skip_fields(150)
    if round == 1 {
      show.withdraw(0)
      show.withdraw(2)
    }

    if round == 6 {
      show.set_speed(1, :per_field(3))
      show.add(0, "BRIDGE REOPENS AT 9:30", :center, gold, false)
    }
  }
}

fn watch_alphabet(format: crawl.Format, motion: Motion, scale: u16, speed: Speed) {
  glyphs = letters.block_glyphs(scale)
  alphabet = "ABCDEFGHIJKLMNOPQRSTUVWXYZ0123456789-".char_list().map(char => glyphs[char])
  sightings = viewer.watch(format, motion, scale - 1, speed, alphabet)
  check(sightings.size > 100 * alphabet.size, "the letters are seen in many fields")
  for seen in sightings {
    check((seen.ink / seen.ink_due - 1.0).abs() < 0.015, "no letter flickers: {seen}")
    check(seen.moment / seen.ink < 0.025, "no letter judders: {seen}")
  }
}
