// Lemmas about the channels that are packed into a pixel.

part of pixels

proof fn picks_two_channels(word: u32) {
  claim ((word >> 8) & two_channels) == word / 0x100_0000 * 0x1_0000 + word % 0x1_0000 / 256
}

proof fn splits_into_pairs(pixel: Pixel) {
  spec red_blue = pixel & two_channels
  spec alpha_green = (pixel >> 8) & two_channels

  claim channel(pixel, 0) == (red_blue & 255) and channel(pixel, 2) == (red_blue >> 16)
  claim channel(pixel, 1) == (alpha_green & 255) and channel(pixel, 3) == (alpha_green >> 16)
}

proof fn channels_add_up(a: Pixel, b: Pixel) {
  claim if every c in 0..4 { channel(a, c) + channel(b, c) <= 255 } {
    every c in 0..4 { channel(a +% b, c) == channel(a, c) + channel(b, c) }
  }
}
