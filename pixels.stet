// Colors, and the inner loops that blend them.

part proofs/pixels

// 0xAARRGGBB. Alpha is the mixer's key, and the other three are already multiplied by it.
pub type Pixel = u32

// An ordinary color, which isn't multiplied by its alpha.
pub data Color { red: u8, green: u8, blue: u8, alpha: u8 = 255 }

pub const white = Color { red: 255, green: 255, blue: 255 }

pub fn Color.pixel(self) -> Pixel {
  claim channel(result, 3) == @alpha
  claim channel(result, 2) == share(@red, @alpha)
  claim channel(result, 1) == share(@green, @alpha)
  claim channel(result, 0) == share(@blue, @alpha)
  claim is_premultiplied(result)

  scaled(0xff00_0000 | (u32(@red) << 16) | (u32(@green) << 8) | u32(@blue), @alpha)
}

// A fraction of a pixel, in 256ths.
pub type Phase = Int where 0 <= it < 256

// Paints in a color whose coverage is `phase` of the way from `near` to `far`.
pub simd fn paint(near: [u8], far: [u8], phase: Phase, color: Pixel, edit out: [Pixel]) {
  require near.size == out.size, far.size == out.size

  claim every x, pixel in out {
    pixel == painted(near[x], far[x], phase, color, (old out)[x])
  }

  for x in 0..out.size {
    out[x] = over(scaled(color, between(near[x], far[x], phase)), out[x])
  }
}

// Does what `paint` does to a clear row, without reading it.
pub simd fn paint_clear(near: [u8], far: [u8], phase: Phase, color: Pixel, edit out: [Pixel]) {
  require near.size == out.size, far.size == out.size

  claim every x, pixel in out { pixel == painted(near[x], far[x], phase, color, 0) }

  for x in 0..out.size { out[x] = scaled(color, between(near[x], far[x], phase)) }
}

// Lays a row of graphics over a row of video.
pub simd fn mix(graphics: [Pixel], edit video: [Pixel]) {
  require graphics.size == video.size

  claim every x, pixel in video { pixel == mixed(graphics[x], (old video)[x]) }

  for x in 0..video.size { video[x] = over(graphics[x], video[x]) }
}

inline fn between(near: u8, far: u8, phase: Phase) -> u8 {
  claim -128 < 256 * result - (near * (256 - phase) + far * phase) <= 128

  u8((u16(near) * u16(256 - phase) + u16(far) * u16(phase) + 128) >> 8)
}

// No channel of `top` is above its alpha, so none of the sums carries into its neighbor.
inline fn over(top: Pixel, bottom: Pixel) -> Pixel {
  claim if is_premultiplied(top) {
    every c in 0..4 {
      channel(result, c) == channel(top, c) + share(channel(bottom, c), 255 - channel(top, 3))
    }
  }

  showing = scaled(bottom, 255 - u8(top >> 24))
  prove every c in 0..4 { channel(showing, c) <= 255 - channel(top, 3) }

  // Without this, the search for a proof barely succeeds.
  proof channels_add_up(top, showing)
  top +% showing
}

const two_channels: u32 = 0x00ff_00ff

// Multiplies each channel by `amount / 255`, and rounds to the nearest.
inline fn scaled(pixel: Pixel, amount: u8) -> Pixel {
  claim every c in 0..4 { channel(result, c) == share(channel(pixel, c), amount) }
  claim (amount != 0 or result == 0) and (amount != 255 or result == pixel)

  red_blue = scaled_pair(pixel & two_channels, amount)
  alpha_green = scaled_pair((pixel >> 8) & two_channels, amount)
  proof splits_into_pairs(red_blue | (alpha_green << 8))
  red_blue | (alpha_green << 8)
}

// Each of the two channels has 16 bits to itself, which is room for its product.
inline fn scaled_pair(pair: u32, amount: u8) -> u32 {
  require pair <= two_channels
  proved require (pair & two_channels) == pair

  claim (result & two_channels) == result
  claim (result >> 16) == share(pair >> 16, amount) and (result & 255) == share(pair & 255, amount)

  product = pair * u32(amount) + 0x0080_0080
  spec high = (pair >> 16) * amount + 128
  spec low = (pair & 255) * amount + 128
  prove pair == (pair >> 16) * 0x1_0000 + (pair & 255)
  prove product == high * 0x1_0000 + low
  proof picks_two_channels(product)

  // Each half gains its own 256th, which turns a division by 256 into one by 255.
  prove ((product >> 8) & two_channels) == high / 256 * 0x1_0000 + low / 256
  proof picks_two_channels(product + ((product >> 8) & two_channels))
  ((product + ((product >> 8) & two_channels)) >> 8) & two_channels
}

// What painting and mixing do to one pixel.

pub spec fn painted(near: u8, far: u8, phase: Phase, color: Pixel, under: Pixel) -> Pixel {
  opaque

  claim if near == 0 and far == 0 { result == under }
  claim if is_premultiplied(color) and is_premultiplied(under) { is_premultiplied(result) }

  over(scaled(color, between(near, far, phase)), under)
}

pub spec fn mixed(graphics: Pixel, video: Pixel) -> Pixel {
  opaque

  claim if graphics == 0 { result == video }

  over(graphics, video)
}

// Channels 0 to 3 are blue, green, red and alpha.
spec fn channel(pixel: Pixel, index: Int) -> Int {
  match index {
    0 => pixel & 255
    1 => (pixel >> 8) & 255
    2 => (pixel >> 16) & 255
    else => pixel >> 24
  }
}

// It's `amount / 255` of a level, to the nearest.
spec fn share(level: Int, amount: Int) -> Int { (level * amount + 127) / 255 }

pub spec fn is_premultiplied(pixel: Pixel) -> Bool {
  every c in 0..3 { channel(pixel, c) <= channel(pixel, 3) }
}
