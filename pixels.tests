fn channels(pixel: Pixel) -> List<Int> { [24, 16, 8, 0].map(shift => Int((pixel >> shift) & 255)) }

fn plain_scaled(channel: Int, amount: Int) -> Int { (channel * amount + 127) / 255 }

fn plain_over(top: [Int], bottom: [Int]) -> List<Int> {
  List.filled_by(4, c => top[c] + plain_scaled(bottom[c], 255 - top[0]))
}

expect white.pixel() == 0xffff_ffff
expect Color { red: 255, green: 100, blue: 0, alpha: 128 }.pixel() == 0x8080_3200

test "every channel is scaled by every amount to the nearest value" {
  for channel in 0..256 {
    for amount in 0..256 {
      expected = u32(plain_scaled(channel, amount)) * 0x0101_0101
      expect scaled(u32(channel) * 0x0101_0101, u8(amount)) == expected
    }
  }
}

test "mixing works on each channel by itself" (color: Color, video: Pixel) {
  var row = [video]
  mix([color.pixel()], edit row)
  expect channels(row[0]) == plain_over(channels(color.pixel()), channels(video))
}

test "a clear pixel leaves the video alone, and a solid one hides it" (video: Pixel) {
  var row = [video, video]
  mix([0, 0xff12_3456], edit row)
  expect row == [video, 0xff12_3456]
}

test "paint slides from one coverage to the other" {
  var row = [Pixel(0); 4]
  paint([200, 0, 255, 0], [0, 200, 255, 0], 64, white.pixel(), edit row)
  expect row == [0x9696_9696, 0x3232_3232, 0xffff_ffff, 0]
}

test "paint goes over what's there" (near: u8, far: u8, phase: Phase, color: Color, under: Pixel) {
  var row = [under]
  paint([near], [far], phase, color.pixel(), edit row)
  coverage = (Int(near) * (256 - phase) + Int(far) * phase + 128) / 256
  ink = channels(color.pixel()).map(channel => plain_scaled(channel, coverage))
  expect channels(row[0]) == plain_over(ink, channels(under))
}

test "the fast way to paint a clear row agrees" (inks: List<(u8, u8)>, phase: Phase, color: Color) {
  (near, far) = (inks.map(ink => ink.0), inks.map(ink => ink.1))
  var plain = List.filled(inks.size, Pixel(0)), fast = List.filled(inks.size, Pixel(1))
  paint(near, far, phase, color.pixel(), edit plain)
  paint_clear(near, far, phase, color.pixel(), edit fast)
  expect fast == plain
}
