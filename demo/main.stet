// Writes the end of a morning show to standard output, as an interlaced YUV4MPEG2 video: credits
// roll above a ticker whose headlines change on the air.

import crawl { Area, Color, Pixel, Screen }
import io
import ./letters

const format = crawl.sd_576i50
const frames_per_second = 25
const band_top = 496
const band_height = 44

const gold = Color { red: 255, green: 200, blue: 80 }

const credits: List<(Text, Text)> = [
  ("PRESENTED BY", "MARA OKONKWO\nTOM LINDQVIST"),
  ("WEATHER", "PRIYA RAMAN"),
  ("CAMERAS", "JO BAPTISTE\nELI VANCE\nNOOR HADDAD"),
  ("GRAPHICS", "QUINN ZHAO"),
  ("DIRECTED BY", "FELIX AMARI"),
]

fn main() {
  var screen = Screen.new(format), small = letters.block_font(2), large = letters.block_font(3)

  above_band = Area { left: 60, top: 0, width: 600, height: band_top }
  roll = screen.add_lane(:roll, above_band, :per_field(1.3), gap: 1)
  for (role, names) in credits {
    _ = screen.add(roll, small.prepare("\n{role}"), gold)
    _ = screen.add(roll, large.prepare(names))
  }

  band = Area { left: 0, top: band_top, width: format.width, height: band_height }
  ticker = screen.add_lane(:crawl, band, :per_second(185), gap: 60)
  fog = screen.add(ticker, large.prepare("FOG CLOSES HARBOR BRIDGE"), repeats: true)
  rumor = screen.add(ticker, large.prepare("MAYOR TO RESIGN"), repeats: true)
  _ = screen.add(ticker, large.prepare("SUNNY BY NOON, HIGH OF 18"), repeats: true)

  io.write_stdout("YUV4MPEG2 W{format.width} H{format.height} F{frames_per_second}:1 It C444\n")
  video = backdrop()
  for number in 0..18 * frames_per_second {
    if number == 2 * frames_per_second {
      screen.withdraw(fog)    // It's visible, so it finishes its trip.
      screen.withdraw(rumor)  // It's still waiting, so nobody sees it.
      _ = screen.add(ticker, large.prepare("BRIDGE REOPENS AT 9:30"), gold, repeats: true)
    }

    var frame = copy video
    screen.draw_frame(edit frame)
    io.write_stdout(encode_frame(frame))
  }
}

// A dawn sky, with a dark band for the ticker.
fn backdrop() -> List<Pixel> {
  List.filled_by(format.width * format.height, at => {
    y = at / format.width
    if band_top <= y < band_top + band_height {
      return Color { red: 10, green: 16, blue: 40 }.pixel()
    }

    Color { red: u8(20 + y / 4), green: u8(30 + y / 12), blue: u8(90 - y / 24) }.pixel()
  })
}

// Converts a frame to the three planes of BT.601 video.
fn encode_frame(frame: [Pixel]) -> List<u8> {
  var out = copy "FRAME\n".bytes
  for (base, red, green, blue) in [(16, 66, 129, 25), (128, -38, -74, 112), (128, 112, -94, -18)] {
    for pixel in frame {
      sum = red * u8.wrap(pixel >> 16) + green * u8.wrap(pixel >> 8) + blue * u8.wrap(pixel)
      out.push(u8(base + ((sum + 128) >> 8)))
    }
  }

  out
}
